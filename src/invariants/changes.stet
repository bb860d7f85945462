// The rules for the corpus's list of changes.
part of state

inline fn check_changes(before: State, after: State, edit tx: Tx) {
  kept_announced =
    tx.keeps_rule("each addition and retirement is announced", is_announced(before, after))
  proved require kept_announced

  State { revision, history, histories, .. } = after
  only_adds =
    histories.all_changes(before.histories, (name, was, _) => was is none and name == history)
  kept_history = tx.keeps_rule(
    "each revision has a history of its own, for good",
    only_adds and histories.get(history) == revision,
  )
  proved require kept_history
}

// A machine's cursor is at most `before.revision`, so it will be sent whatever has a later one.
fn is_announced(before: State, after: State) -> Bool {
  State { inputs, changes, revision, .. } = after
  all_listed = inputs.all_changes(before.inputs, (id, was, now) => {
    (was is none) == (now is none)
      or (changes.get(id) is some(change) and change.revision > before.revision)
  })

  only_forward = revision >= before.revision
    and changes.all_changes(before.changes, (_, _, now) => {
      now is some(change) and before.revision < change.revision <= revision
    })

  all_listed and only_forward
}
