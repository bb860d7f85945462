// The limits on what's stored. A request may break these rules. They have messages, so it then gets
// 409 and not 500.
part of state

const max_contributor_bytes = 1 << 30

// These keep the choice of a working set within the time that one change may take.
const max_candidates = 20_000
const max_candidate_branches = 50_000_000

fn check_quotas(before: State, after: State, edit tx: Tx) {
  used = bytes_stored_by(after, tx.user_id)
  tx.guard_rule(
    "a contributor stores at most 1 GiB",
    used <= max_contributor_bytes or used <= bytes_stored_by(before, tx.user_id),
    message: "Your inputs and reports would take more than 1 GiB.",
  )

  has_room = after.candidates.all_changes(before.candidates, ((name, _), _, now) => {
    now is none
      or (after.candidates.count_under(name) <= max_candidates
        and after.candidates.sum_by(it => it.branches, name) <= max_candidate_branches)
  })

  tx.guard_rule(
    "a build has room for its candidates",
    has_room,
    message: "This build has too many inputs that are each the shortest for some branch.",
  )
}

fn bytes_stored_by(state: State, user: Str) -> Int {
  state.inputs.sum_by(it => it.bytes, user) + state.measurements.sum_by(it => it.bytes, user)
}
