// The rules for the candidates, from which a working set is chosen.
part of state

fn check_candidates(before: State, after: State, edit tx: Tx) {
  State { measurements, candidates, .. } = after
  all_measured = candidates.all_changes(
    before.candidates,
    (key, _, now) => now is none or measurements.has(key),
  )
    and measurements.all_changes(
      before.measurements,
      (key, _, now) => now is not none or not candidates.has(key),
    )
  tx.guard_rule("a candidate has been measured on its build", all_measured)

  true_candidates = candidates.all_changes(
    before.candidates,
    (key, _, _) => has_true_candidate(after, key),
  ) and measurements.all_changes(before.measurements, (key, _, _) => has_true_candidate(after, key))
  tx.guard_rule("a candidate has its input's rank and its measurement's size", true_candidates)
}

fn has_true_candidate(state: State, key: (Name, InputId)) -> Bool {
  candidate = state.candidates.get(key) else return true
  state.inputs.get(key.1)?.rank == candidate.rank
    and state.measurements.get(key)?.branches.size == candidate.branches_reached
}
