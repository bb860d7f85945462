// Returns the first rule that retiring "b" breaks, once its countdown has ended and `prepare` has
// been applied.
fn broken_by_retiring(prepare: fn(edit State)) -> Text? {
  var before = sample()
  count_down(edit before, "b", "v1", 0s)
  prepare(edit before)
  broken_from(before, maintainer_role, state => {
    remove_input(edit state, "b")
    state.measurements.remove(("v1", "b"))
  })
}

test "only an input that's redundant, and has waited, may retire" {
  expect broken_by_retiring(_ => {}) is none
  expect broken_by_retiring(state => pin(edit state, "b")) == "a pinned input stays"
  expect broken_by_retiring(state => state.measurements.remove(("v1", "b")))
    == "an input stays until it's measured on the current build"
  expect broken_by_retiring(state => state.working.put(("v0", "b"), Chosen {}))
    == "an input in a working set stays"

  too_soon = "an input stays until its countdown ends"
  expect broken_by_retiring(state => count_down(edit state, "b", "v1", 1ms)) == too_soon
  expect broken_by_retiring(state => count_down(edit state, "b", "v0", 0s)) == too_soon
}
