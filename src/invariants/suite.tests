// "a" has joined the suite, and "b" has left it.
fn sample_with_suite() -> State {
  var state = State { ..sample(), suite_revision: 2, suite_history: "second" }
  state.suite.put("a", SuiteEntry { place: :working_or_carried, size: 1, revision: 1 })
  state.suite.put("b", SuiteEntry { place: :left, size: 1, revision: 2 })
  state.suite_totals = SuiteTotals { inputs: 1, bytes: 1, working_or_carried: 1 }
  for i, history in ["first", "second"] { state.suite_histories.put(history, i + 1) }
  state
}

fn broken_in_suite(make_edit: fn(edit State)) -> Text? {
  broken_from(sample_with_suite(), maintainer_role, make_edit)
}

fn broken_by_moving(id: InputId, place: Place, revision: Int) -> Text? {
  broken_in_suite(state => {
    state.suite.put(id, SuiteEntry { place, size: 1, revision })
    state.suite_revision = 3
    members = state.suite.all().values().filter(entry => entry.place is not :left)
    working_or_carried = members.count(entry => entry.place is :working_or_carried)
    state.suite_totals = SuiteTotals {
      inputs: members.size,
      bytes: members.size,
      working_or_carried,
    }
  })
}

test "an input is announced just when it joins or leaves the suite" {
  rule = "an input is announced just when it joins or leaves the suite"
  expect broken_by_moving("a", :just_pinned, 1) is none
  expect broken_by_moving("a", :just_pinned, 3) == rule
  expect broken_in_suite(state => state.suite.remove("b")) == rule
  expect broken_in_suite(state => { state.suite_revision -= 1 }) == rule

  (id, place) = each(("a", Place.left), ("b", Place.working_or_carried), ("c", Place.just_pinned))
  expect broken_by_moving(id, place, 3) is none
  expect broken_by_moving(id, place, each(1, 2, 4)) == rule
}

test "the suite's totals add up" {
  rule = "the suite's totals add up"
  expect broken_in_suite(state => state.suite_totals.inputs += 1) == rule
  expect broken_in_suite(state => state.suite_totals.bytes -= 1) == rule
  expect broken_in_suite(state => state.suite_totals.working_or_carried += 1) == rule
  entry = SuiteEntry { place: :just_pinned, size: 1, revision: 1 }
  expect broken_in_suite(state => state.suite.put("a", entry)) == rule
}

test "each of the suite's revisions has a history of its own, for good" {
  rule = "each of the suite's revisions has a history of its own, for good"
  expect broken_in_suite(state => state.suite_histories.remove("first")) == rule
  expect broken_in_suite(state => state.suite_histories.put("third", 0)) == rule
  reused = broken_in_suite(state => {
    state.suite_revision = 3
    state.suite_histories.put("second", 3)
  })

  expect reused == rule
}
