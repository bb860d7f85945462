test "a candidate has been measured on its build" {
  rule = "a candidate has been measured on its build"
  expect broken_rule(state => state.candidates.put(("v2", "b"), candidate)) == rule

  var before = sample()
  before.candidates.put(("v1", "b"), candidate)
  expect broken_from(before, maintainer_role, state => state.measurements.remove(("v1", "b")))
    == rule
}

test "a candidate has its input's rank and its measurement's size" {
  rule = "a candidate has its input's rank and its measurement's size"
  expect broken_rule(state => state.candidates.put(("v1", "b"), candidate)) is none

  wrong = each(
    Candidate { ..candidate, rank: Rank { ..rank, size: 0 } },
    Candidate { ..candidate, rank: Rank { ..rank, arrival: 0 } },
    Candidate { ..candidate, branches_reached: 0 },
  )
  expect broken_rule(state => state.candidates.put(("v1", "b"), wrong)) == rule

  var before = sample()
  before.candidates.put(("v1", "b"), candidate)
  expect broken_from(before, maintainer_role, state => measure(edit state, "v1", "b", [1, 2]))
    == rule
}
