test "each addition and retirement is announced" {
  rule = "each addition and retirement is announced"
  unannounced = broken_rule(state => {
    state.inputs.put("c", Input { rank, contributor: "ann" })
    state.contents.put("c", Frozen.of([1]))
  })

  expect unannounced == rule
  expect broken_rule(state => state.changes.put("a", Change { revision: 1 })) == rule
  expect broken_rule(state => { state.revision -= 1 }) == rule

  var before = sample()
  before.record_change("a")
  expect broken_from(before, maintainer_role, state => state.changes.remove("a")) == rule
}

test "each revision has a history of its own, for good" {
  rule = "each revision has a history of its own, for good"
  var before = sample()
  before.record_change("a")
  before.history = "second"
  for revision, history in ["first", "second"] { before.histories.put(history, revision) }

  expect broken_from(before, maintainer_role, state => state.record_change("b")) is none
  expect broken_from(before, maintainer_role, state => state.histories.remove("first")) == rule
  expect broken_from(before, maintainer_role, state => state.histories.put("third", 0)) == rule
  reused = broken_from(before, maintainer_role, state => {
    state.record_change("b")
    state.histories.put("second", 2)
  })

  expect reused == rule
}
