test "a build records every branch that's reported on it" {
  rule = "a build records every branch that's reported on it"
  expect broken_rule(state => measure(edit state, "v1", "b", [1, 2])) is none
  expect broken_rule(state => measure(edit state, "v1", "b", [2, 3])) == rule
  expect broken_rule(state => measure(edit state, "v2", "b", [2])) == rule
  expect broken_rule(state => state.builds.put("v1", build_with([1, 3]))) == rule
}

test "a working set reaches exactly its build's branches" {
  rule = "a working set reaches exactly its build's branches"
  expect broken_rule(state => state.working.put(("v1", "b"), Chosen {})) is none
  expect broken_rule(state => state.working.remove(("v1", "a"))) == rule
  expect broken_rule(state => state.measurements.remove(("v1", "a"))) == rule
  expect broken_rule(state => measure(edit state, "v1", "a", [1])) == rule
  expect broken_rule(state => state.builds.put("v1", build_with([1, 2, 3]))) == rule
}

test "another build's measurement doesn't count for a working set" {
  broken = broken_rule(state => {
    add_build(edit state, "v2", [1, 2])
    state.working.put(("v2", "a"), Chosen {})
  })

  expect broken == "a working set reaches exactly its build's branches"
}

test "a working set has only inputs that are kept" {
  broken = broken_rule(state => {
    measure(edit state, "v1", "c", [1])
    state.working.put(("v1", "c"), Chosen {})
  })

  expect broken == "a working set has only inputs that are kept"
}
