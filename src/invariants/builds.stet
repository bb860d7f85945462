// The rules for builds, and for which of them is current.
part of state

fn check_builds(before: State, after: State, edit tx: Tx) {
  State { builds, current_build, .. } = after

  // If a name could come to mean another build, a late report would count for the wrong one.
  builds_stay = builds.all_changes(before.builds, (_, was, now) => {
    was is none or was?.branch_count == now?.branch_count
  })

  tx.guard_rule("a build keeps its name and its branch count", builds_stay)

  stay_closed = builds.all_changes(before.builds, (_, was, now) => {
    was?.is_open != false or now?.is_open == false
  })

  tx.guard_rule("a closed build stays closed", stay_closed)

  if current_build is some(name) {
    tx.guard_rule("the current build is open", builds.get(name)?.is_open == true)
  }

  never_none = current_build is not none or before.current_build is none
  new_is_current = builds.all_changes(before.builds, (name, was, _) => {
    was is not none or current_build == name
  })

  tx.guard_rule(
    "a build is current from when it's added until another is",
    never_none and new_is_current,
  )
}
