// These tests break each rule in `State.rules` on purpose. The routes never do, so nothing else
// would notice if a rule were weakened or removed.

fn sample() -> State {
  var state = State { current_build: "v1" }
  state.builds.put("v1", Build { branch_count: 10 })
  state.inputs.put("a", Input { size: 1, contributor: "ann" })
  state.contents.put("a", Frozen.of([1]))
  state
}

// Returns the name of the first rule that the edit breaks.
fn broken_rule(make_edit: fn(edit State), role: Int = maintainer_role) -> Text? {
  before = sample()
  var after = copy before, tx = saved_state.fake_tx("mia", Moment.epoch(), role)
  make_edit(edit after)
  saved_state.run_rules(before, after, edit tx)
  tx.broken_rule.map(rule => "{rule.text()}")
}

test "a build keeps its name and its branch count" {
  rule = "a build keeps its name and its branch count"
  expect broken_rule(state => state.builds.put("v2", Build { branch_count: 5 })) is none
  expect broken_rule(state => state.builds.put("v1", Build { branch_count: 5 })) == rule
  expect broken_rule(state => state.builds.remove("v1")) == rule
}

test "only a maintainer manages keys and builds" {
  rule = "only a maintainer manages keys and builds"
  key = Key { role: :reader, hash: "00" }
  expect broken_rule(state => state.keys.put("ann", key)) is none
  expect broken_rule(state => state.keys.put("ann", key), role: 1) == rule
  expect broken_rule(state => state.builds.put("v2", Build { branch_count: 5 }), role: 1) == rule
  expect broken_rule(state => { state.current_build = none }, role: 1) == rule
}

test "an input has its content, which never changes" {
  rule = "an input has its content, which never changes"
  expect broken_rule(state => state.contents.remove("a")) == rule
  expect broken_rule(state => state.contents.put("a", Frozen.of([2]))) == rule
  expect broken_rule(state => state.inputs.put("b", Input { size: 1, contributor: "ann" })) == rule
}
