test "only a maintainer manages keys, builds and the grace period" {
  rule = "only a maintainer manages keys, builds and the grace period"
  key = Key { role: :reader, hash: "00" }
  expect broken_rule(state => state.keys.put("ann", key)) is none
  expect broken_rule(state => state.keys.put("ann", key), role: 1) == rule
  expect broken_rule(state => state.builds.put("v2", Build { branch_count: 5 }), role: 1) == rule
  expect broken_rule(state => { state.grace_seconds = 1 }, role: 1) == rule
  expect broken_rule(state => { state.current_build = none }, role: 1) == rule
}

test "only a maintainer closes a build" {
  var before = sample()
  before.builds.put("v0", Build { branch_count: 10 })
  expect broken_from(before, maintainer_role, state => state.builds.put("v0", closed_build()))
    is none
  expect broken_from(before, contributor_role, state => state.builds.put("v0", closed_build()))
    == "only a maintainer manages keys, builds and the grace period"
}

test "only a maintainer goes back" {
  var before = sample_with_two_builds()
  pin(edit before, "b")
  expect broken_from(before, maintainer_role, state => go_back(edit state)) is none
  expect broken_from(before, each(0, contributor_role), state => go_back(edit state))
    == "only a maintainer manages keys, builds and the grace period"
}

test "only a maintainer changes a pin" {
  expect broken_rule(state => pin(edit state, "b")) is none
  expect broken_rule(state => pin(edit state, "b"), role: 1) == "only a maintainer changes a pin"
}

test "neither a reader nor a job records a report" {
  expect broken_rule(state => measure(edit state, "v1", "b", [1, 2]), role: 0)
    == "only a contributor reports"
}
