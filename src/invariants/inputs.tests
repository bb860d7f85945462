test "an input has its content, which never changes" {
  rule = "an input has its content, which never changes"
  expect broken_rule(state => state.contents.remove("a")) == rule
  expect broken_rule(state => state.contents.put("a", Frozen.of([2]))) == rule
  expect broken_rule(state => state.inputs.put("c", Input { rank, contributor: "ann" })) == rule
}

test "an input is ranked by its size and arrival, for good" {
  rule = "an input is ranked by its size and arrival, for good"
  expect broken_rule(state => add_own_input(edit state, 1, rank)) is none

  wrong = each(Rank { ..rank, size: 0 }, Rank { ..rank, size: 2 }, Rank { ..rank, arrival: 0 })
  expect broken_rule(state => add_own_input(edit state, 1, wrong)) == rule
  expect broken_rule(state => state.inputs.put("b", Input { rank: wrong, contributor: "ann" }))
    == rule
}
