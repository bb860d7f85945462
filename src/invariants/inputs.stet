// The rules for an input's content and rank.
part of state

fn check_inputs(before: State, after: State, edit tx: Tx) {
  State { inputs, contents, .. } = after
  paired = inputs.all_changes(before.inputs, (id, _, _) => inputs.has(id) == contents.has(id))
  fixed = contents.all_changes(before.contents, (id, was, now) => {
    inputs.has(id) == contents.has(id) and (was is none or now is none)
  })

  tx.guard_rule("an input has its content, which never changes", paired and fixed)

  // The working set is chosen by these ranks, and the quotas add up their sizes.
  true_ranks = inputs.all_changes(before.inputs, (id, was, now) => {
    rank = now?.rank else return true
    if was is some(earlier) { return rank == earlier.rank }
    contents.get(id)?.size == rank.size and rank.arrival > before.revision
  })

  tx.guard_rule("an input is ranked by its size and arrival, for good", true_ranks)
}
