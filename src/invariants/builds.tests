test "a build keeps its name and its branch count" {
  rule = "a build keeps its name and its branch count"
  expect broken_rule(state => add_build(edit state, "v2")) is none
  expect broken_rule(state => state.builds.put("v1", Build { branch_count: 5 })) == rule
  expect broken_rule(state => state.builds.remove("v1")) == rule
}

test "a closed build stays closed" {
  var before = sample()
  before.builds.put("v0", closed_build())
  expect broken_from(before, maintainer_role, state => state.builds.put("v0", build_with([])))
    == "a closed build stays closed"
}

test "the current build can't be closed, nor a closed one made current" {
  rule = "the current build is open"
  expect broken_rule(state => state.builds.put("v1", closed_build())) == rule

  var before = sample_with_two_builds()
  pin(edit before, "b")
  before.builds.put("v1", closed_build())
  expect broken_from(before, maintainer_role, state => go_back(edit state)) == rule
}

test "a build is current from when it's added until another is" {
  rule = "a build is current from when it's added until another is"
  expect broken_rule(state => state.builds.put("v2", build_with([]))) == rule
  expect broken_rule(state => { state.current_build = none }) == rule
}
