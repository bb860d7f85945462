// The rules that keep measurements from being lost, or mixed between builds.
part of state

fn check_measurements(before: State, after: State, edit tx: Tx) {
  State { builds, inputs, measurements, .. } = after
  none_lost = measurements.all_changes(before.measurements, ((name, id), was, now) => {
    earlier = was else return true
    if now is some(later) { return cover.includes(later.branches, earlier.branches) }
    not inputs.has(id) or builds.get(name)?.is_open == false
  })

  tx.guard_rule("a measurement stays whole until its input retires or its build closes", none_lost)

  // If one outlasted its input, that input would count as measured when it was uploaded again.
  all_kept = measurements.all_changes(before.measurements, ((_, id), _, now) => {
    now is none or inputs.has(id)
  })

  none_left = inputs.all_changes(before.inputs, (id, _, now) => {
    now is not none or measurements.count_by(it => it.input, id) == 0
  })

  tx.guard_rule("only an input that's kept has measurements", all_kept and none_left)

  // A build gains branches only through its own measurements, so these keep builds apart.
  reported_on = builds_reported_on(before, after)
  tx.guard_rule("a new build has no measurements", reported_on.all(name => before.builds.has(name)))
  tx.guard_rule("a change reports on one build at most", reported_on.size <= 1)
}

fn builds_reported_on(before: State, after: State) -> Set<Name> {
  var names = Set<Name>()
  _ = after.measurements.all_changes(before.measurements, ((name, _), _, now) => {
    if now is not none { names.add(name) }
    true
  })

  names
}
