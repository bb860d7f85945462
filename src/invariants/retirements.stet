// The rules for which inputs may retire.
part of state

inline fn check_retirements(before: State, after: State, edit tx: Tx) {
  State { current_build, inputs, working, .. } = after
  pinned_stay =
    inputs.all_changes(before.inputs, (_, was, now) => now is not none or was?.pin is none)
  kept_pinned = tx.keeps_rule("a pinned input stays", pinned_stay)
  proved require kept_pinned

  unmeasured_stay = inputs.all_changes(before.inputs, (id, _, now) => {
    now is not none or (current_build is some(name) and before.measurements.has((name, id)))
  })

  kept_unmeasured =
    tx.keeps_rule("an input stays until it's measured on the current build", unmeasured_stay)
  proved require kept_unmeasured

  working_stay = inputs.all_changes(before.inputs, (id, _, now) => {
    now is not none or working.count_by(it => it.input, id) == 0
  })

  kept_working = tx.keeps_rule("an input in a working set stays", working_stay)
  proved require kept_working

  waits_out_grace = inputs.all_changes(before.inputs, (_, was, now) => {
    if now is not none { return true }
    countdown = was?.countdown else return false
    countdown.build == current_build and countdown.ends <= tx.now
  })

  kept_grace = tx.keeps_rule("an input stays until its countdown ends", waits_out_grace)
  proved require kept_grace
}
