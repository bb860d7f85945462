const start = Moment.epoch()

test "a closed build is cleared in batches, and no other build is touched" {
  tx = saved_state.fake_tx("ann", start)
  var state = State { current_build: "v10" }
  for name in ["v1", "v10"] { state.builds.put(name, Build { branch_count: 1 }) }
  for i in 0..=clearing_batch {
    _ = add_input(edit state, "{i}", "{i}", "ann")
    report(edit state, tx, "v1", "{i}", [0])
  }

  report(edit state, tx, "v10", "7", [0])
  close_build(edit state, "v1", start)
  clear_build(edit state, "v1", start)
  expect state.measurements.count_under("v1") == 1
    and state.builds.get("v1")?.clear_at == start + 1ms

  clear_build(edit state, "v1", start + 1ms)
  expect state.builds.get("v1")?.clear_at is none
  expect state.measurements.all().keys() == [("v10", "7")]
  expect state.working.all().keys() == [("v10", "7")]
}

// "a" has a countdown on v1 that ends a minute after `start`, and v2 has been added since.
fn interrupted(replaced_at: Moment?) -> State {
  var state = State { current_build: "v1", grace_seconds: 60 }
  for name in ["v1", "v2"] { state.builds.put(name, Build { branch_count: 1 }) }
  _ = add_input(edit state, "a", "a", "ann")
  report(edit state, saved_state.fake_tx("ann", start), "v1", "a", [])
  state.current_build = "v2"
  if replaced_at is some(time) { state.replaced_at.put("v1", time) }
  state
}

test "a countdown that had run out resumes with nothing left" {
  var state = interrupted(replaced_at: start + 61s)
  report(edit state, saved_state.fake_tx("ann", start + 1h), "v2", "a", [])
  expect state.inputs.get("a")?.countdown?.ends == start + 1h
}

test "a countdown starts afresh if the data doesn't say when it was interrupted" {
  var state = interrupted(replaced_at: none)
  report(edit state, saved_state.fake_tx("ann", start + 1h), "v2", "a", [])
  expect state.inputs.get("a")?.countdown?.ends == start + 1h + 60s
}

test "going back starts a countdown afresh if the data doesn't say when it was interrupted" {
  var state = interrupted(replaced_at: none)
  make_current(edit state, "v1", start + 1h)
  expect state.inputs.get("a")?.countdown?.ends == start + 1h + 60s
}
