const start = Moment.epoch()

test "a closed build is cleared in batches, and no other build is touched" {
  tx = saved_state.fake_tx("ann", start)
  var state = State { current_build: "v10" }
  for name in ["v1", "v10"] { state.builds.put(name, Build { branch_count: 1 }) }
  for i in 0..=clearing_batch {
    _ = add_input(edit state, "{i}", "{i}", "ann")
    report(edit state, tx, "v1", "{i}", [0])
  }

  report(edit state, tx, "v10", "7", [0])
  close_build(edit state, "v1", start)
  clear_build(edit state, "v1", start)
  expect state.measurements.count_under("v1") == 1
    and state.builds.get("v1")?.clear_at == start + 1ms

  clear_build(edit state, "v1", start + 1ms)
  expect state.builds.get("v1")?.clear_at is none
  expect state.measurements.all().keys() == [("v10", "7")]
  expect state.working.all().keys() == [("v10", "7")]
}
