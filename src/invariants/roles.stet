// The rules for who may change what.
part of state

fn check_roles(before: State, after: State, edit tx: Tx) {
  if tx.role >= maintainer_role { return }

  leaves_settings = after.keys.all_changes(before.keys, (_, _, _) => false)
    and after.builds.all_changes(before.builds, (_, was, now) => was?.is_open == now?.is_open)
    and after.current_build == before.current_build
    and after.grace_seconds == before.grace_seconds
  tx.guard_rule("only a maintainer manages keys, builds and the grace period", leaves_settings)

  leaves_pins = after.inputs.all_changes(before.inputs, (_, was, now) => was?.pin == now?.pin)
  tx.guard_rule("only a maintainer changes a pin", leaves_pins)

  // A job has no role, so it can't copy one build's reports to another later.
  tx.guard_rule(
    "only a contributor reports",
    tx.role >= contributor_role or builds_reported_on(before, after).is_empty(),
  )
}
