const week = 168h

// The countdown of "b" was paused three hours ago, with this much left, and it's now measured
// again.
fn sample_with_pause(left: Duration) -> State {
  var state = sample_with_two_builds()
  state.replaced_at.put("v1", Moment.epoch() - 3h)
  count_down(edit state, "b", "v1", left - 3h)
  measure(edit state, "v2", "b", [])
  state
}

fn cancel_countdown(edit state: State) {
  expect state.inputs.update("b", input => { input.countdown = none })
}

fn park_countdown(edit state: State) {
  expect state.inputs.update("b", input => {
    if edit input.countdown is some(countdown) { countdown.is_parked = true }
  })
}

test "a countdown lasts a whole grace period" {
  rule = "a countdown runs for just one grace period in all"
  expect broken_rule(state => count_down(edit state, "b", "v1", week)) is none
  expect broken_rule(state => count_down(edit state, "b", "v1", week - 1ms)) == rule
  expect broken_rule(state => count_down(edit state, "b", "v1", week + 1ms)) == rule
  expect broken_rule(state => count_down(edit state, "b", "v2", week)) == rule

  var running = sample()
  count_down(edit running, "b", "v1", 1h)
  ends_in = each(1h - 1ms, week)
  expect broken_from(running, maintainer_role, state => count_down(edit state, "b", "v1", ends_in))
    == rule
}

test "a countdown resumes with just the time that it had left" {
  rule = "a countdown runs for just one grace period in all"
  (left, fair) = each((1h, 1h), (5h, 5h), (-1s, 0s))
  paused = sample_with_pause(left)
  expect broken_from(paused, maintainer_role, state => count_down(edit state, "b", "v2", fair))
    is none

  wrong = each(fair - 1ms, fair + 1ms, left - 3h, week)
  expect broken_from(paused, maintainer_role, state => count_down(edit state, "b", "v2", wrong))
    == rule
}

test "an input that's pinned or in a working set has no countdown" {
  rule = "an input that's pinned or in a working set has no countdown"
  expect broken_rule(state => count_down(edit state, "a", "v1", week)) == rule
  broken = broken_rule(state => {
    pin(edit state, "b")
    count_down(edit state, "b", "v1", week)
  })

  expect broken == rule
}

test "a countdown doesn't start until its input is measured" {
  before = sample_with_two_builds()
  expect broken_from(before, maintainer_role, state => count_down(edit state, "b", "v2", week))
    == "a countdown doesn't start until its input is measured"
}

test "only a pin or a working set cancels a countdown" {
  var paused = sample_with_pause(1h)
  expect broken_from(paused, maintainer_role, state => cancel_countdown(edit state))
    == "only a pin or a working set cancels a countdown"

  if each(true, false) { pin(edit paused, "b") } else { paused.working.put(("v1", "b"), Chosen {}) }
  expect broken_from(paused, maintainer_role, state => cancel_countdown(edit state)) is none
}

test "a running countdown isn't parked" {
  expect broken_from(sample_with_pause(1h), maintainer_role, state => park_countdown(edit state))
    is none
  broken = broken_rule(state => {
    count_down(edit state, "b", "v1", week)
    park_countdown(edit state)
  })

  expect broken == "a running countdown isn't parked"
}

test "countdowns pause when their build is replaced" {
  rule = "countdowns pause when their build is replaced"
  expect broken_rule(state => state.replaced_at.put("v1", Moment.epoch())) == rule
  expect broken_from(
    sample_with_two_builds(),
    maintainer_role,
    state => state.replaced_at.remove("v1"),
  ) == rule

  is_left_out = each(true, false)
  broken = broken_rule(state => {
    add_build(edit state, "v2")
    if is_left_out {
      state.replaced_at.remove("v1")
    } else {
      state.replaced_at.put("v1", Moment.epoch() + 1ms)
    }
  })

  expect broken == rule
}

test "going back runs just the redundant inputs' countdowns, from where they were" {
  rule = "going back runs just the redundant inputs' countdowns, from where they were"
  var before = sample_with_pause(1h)
  fair = match each("paused", "running", "none") {
    "paused" => 1h
    "running" => {
      left = each(2h, -2h)
      count_down(edit before, "b", "v2", left)
      left
    }
    else => {
      cancel_countdown(edit before)
      week
    }
  }

  expect broken_from(before, maintainer_role, state => go_back(edit state)) == rule

  error = each(0s, -1ms, 1ms)
  broken = broken_from(before, maintainer_role, state => {
    go_back(edit state)
    count_down(edit state, "b", "v1", fair + error)
  })

  expect if error == 0s {
    broken is none
  } else {
    broken == "a countdown runs for just one grace period in all"
  }
}

test "going back doesn't run the countdown of an input that's unmeasured there" {
  var before = sample_with_pause(1h)
  before.measurements.remove(("v1", "b"))
  expect broken_from(before, maintainer_role, state => go_back(edit state))
    == "going back runs just the redundant inputs' countdowns, from where they were"

  count_down(edit before, "b", "v2", 2h)
  expect broken_from(before, maintainer_role, state => go_back(edit state)) is none
}
