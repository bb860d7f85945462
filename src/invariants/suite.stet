// The rules for the suite's totals and its list of changes.
part of state

inline fn check_suite(before: State, after: State, edit tx: Tx) {
  check_suite_revisions(before, after, edit tx)
  check_suite_totals(before, after, edit tx)

  State { suite_revision, suite_history, suite_histories, .. } = after
  only_adds = suite_histories.all_changes(before.suite_histories, (name, was, _) => {
    was is none and name == suite_history
  })

  kept_history = tx.keeps_rule(
    "each of the suite's revisions has a history of its own, for good",
    only_adds and suite_histories.get(suite_history) == suite_revision,
  )
  proved require kept_history
}

fn check_suite_revisions(before: State, after: State, edit tx: Tx) {
  State { suite, suite_revision, .. } = after
  is_exact = suite.all_changes(before.suite, (_, was, now) => {
    entry = now else return false
    if was is some(earlier) and (earlier.place is :left) == (entry.place is :left) {
      entry.revision == earlier.revision
    } else {
      before.suite_revision < entry.revision <= suite_revision
    }
  })

  tx.guard_rule(
    "an input is announced just when it joins or leaves the suite",
    is_exact and suite_revision >= before.suite_revision,
  )
}

fn check_suite_totals(before: State, after: State, edit tx: Tx) {
  State { suite, suite_totals: now, .. } = after
  was = before.suite_totals
  inputs = suite.total_change(before.suite, entry => if entry.place is :left { 0 } else { 1 })
  bytes =
    suite.total_change(before.suite, entry => if entry.place is :left { 0 } else { entry.size })
  working_or_carried = suite.total_change(
    before.suite,
    entry => if entry.place is :working_or_carried { 1 } else { 0 },
  )
  tx.guard_rule(
    "the suite's totals add up",
    inputs == now.inputs - was.inputs
      and bytes == now.bytes - was.bytes
      and working_or_carried == now.working_or_carried - was.working_or_carried,
  )
}
