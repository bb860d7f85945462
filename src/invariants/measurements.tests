test "a measurement stays whole until its input retires or its build closes" {
  rule = "a measurement stays whole until its input retires or its build closes"
  expect broken_rule(state => measure(edit state, "v1", "b", [])) == rule
  expect broken_rule(state => measure(edit state, "v1", "b", [1])) == rule
  expect broken_rule(state => state.measurements.remove(("v1", "b"))) == rule

  is_open = each(true, false)
  var before = sample()
  before.builds.put("v0", Build { branch_count: 10, is_open })
  measure(edit before, "v0", "b", [])
  broken = broken_from(before, maintainer_role, state => state.measurements.remove(("v0", "b")))
  expect if is_open { broken == rule } else { broken is none }
}

test "only an input that's kept has measurements" {
  rule = "only an input that's kept has measurements"
  expect broken_rule(state => measure(edit state, "v1", "c", [1])) == rule
  expect broken_rule(state => remove_input(edit state, "b")) == rule
}

test "a new build doesn't start with an older one's measurements" {
  broken = broken_rule(state => {
    add_build(edit state, "v2", [1, 2])
    measure(edit state, "v2", "a", [1, 2])
    state.working.put(("v2", "a"), Chosen {})
  })

  expect broken == "a new build has no measurements"
}

test "a change reports on one build at most" {
  before = sample_with_two_builds()
  expect broken_from(before, contributor_role, state => measure(edit state, "v2", "b", [])) is none
  broken = broken_from(before, contributor_role, state => {
    measure(edit state, "v1", "b", [1, 2])
    measure(edit state, "v2", "b", [])
  })

  expect broken == "a change reports on one build at most"
}
