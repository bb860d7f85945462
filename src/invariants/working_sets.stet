// The rules that make each open build's working set reach just what its reports have.
part of state

fn check_working_sets(before: State, after: State, edit tx: Tx) {
  State { builds, inputs, measurements, working, .. } = after
  all_recorded = measurements.all_changes(before.measurements, ((name, _), _, now) => {
    measurement = now else return true
    builds.get(name) is some(build) and cover.includes(build.reached, measurement.branches)
  })

  none_forgotten = builds.all_changes(before.builds, (_, was, now) => {
    earlier = was else return true
    now is some(build) and (not build.is_open or cover.includes(build.reached, earlier.reached))
  })

  tx.guard_rule(
    "a build records every branch that's reported on it",
    all_recorded and none_forgotten,
  )

  all_covered = builds_to_check(before, after).all(name => is_covered(after, name))
  tx.guard_rule("a working set reaches exactly its build's branches", all_covered)

  all_kept = working.all_changes(before.working, ((_, id), _, now) => now is none or inputs.has(id))
  tx.guard_rule("a working set has only inputs that are kept", all_kept)
}

// Returns the builds whose reached branches or working set a change has touched.
fn builds_to_check(before: State, after: State) -> Set<Name> {
  var names = Set<Name>()
  _ = after.builds.all_changes(before.builds, (name, _, _) => {
    names.add(name)
    true
  })

  _ = after.working.all_changes(before.working, ((name, _), _, _) => {
    names.add(name)
    true
  })

  _ = after.measurements.all_changes(before.measurements, (key, _, _) => {
    if after.working.has(key) { names.add(key.0) }
    true
  })

  names
}

// This adds up the working set's branches for itself, and doesn't rely on how the set was chosen.
fn is_covered(state: State, name: Name) -> Bool {
  build = state.builds.get(name) else return false
  if not build.is_open { return true }

  var is_reached = List.filled(build.branch_count, false)
  for row in state.working.all().under(name) {
    measurement = state.measurements.get(row.key()) else return false
    for branch in measurement.branches { is_reached[branch] = true }
  }

  build.reached.all(branch => is_reached[branch])
    and is_reached.count(it => it) == build.reached.size
}
