// Keeps each input's countdown, which adds up the time that it has spent redundant. One starts with
// a whole grace period, and is canceled if its input is pinned or joins a working set. Until then
// it's in one of three phases:
// - Running: it's on the current build, and its input retires at `ends`.
// - Paused: it's on a build that has been replaced, and its input is unmeasured on the current one.
//   Pausing doesn't touch the row, so what it has left is the time from that build's `replaced_at`
//   to `ends`. It resumes with that much once its input is redundant again.
// - Parked: it's paused, and is also marked so that it doesn't come due at `ends`. That only saves
//   the job that retires inputs from visiting it, and it resumes like any other that's paused.
import ./state { Countdown, Input, InputId, Name, State }

pub fn is_running(state: State, countdown: Countdown) -> Bool {
  countdown.build == state.current_build
}

// Call this after an input is pinned, unpinned or reported, or joins or leaves a working set.
pub fn update(edit state: State, id: InputId, now: Moment) {
  claim state.has_inputs_of(old state)
  claim state.has_pins_of(old state)
  claim if (old state).has_true_ranks() { state.has_true_ranks() }

  current = state.current_build else panic("there's a build before there's an input")
  update_for(edit state, current, id, now)
}

// Call this just before `build` replaces the current one. The countdown of each input that's
// redundant on `build` will then be running, and every other will be paused.
pub fn hand_over(edit state: State, build: Name, now: Moment) {
  claim state.has_inputs_of(old state)
  claim state.has_pins_of(old state)
  claim if (old state).has_true_ranks() { state.has_true_ranks() }

  for (_, id) in state.measurements.all().under(build).keys() {
    update_for(edit state, build, id, now)
  }

  // These come last, since the countdowns resume from the times as they were.
  state.replaced_at.remove(build)
  if state.current_build is some(replaced) { state.replaced_at.insert(replaced, now) }
}

// Makes an input's countdown right for `build`, which is current or is about to be.
fn update_for(edit state: State, build: Name, id: InputId, now: Moment) {
  claim state.has_inputs_of(old state)
  claim state.has_pins_of(old state)
  claim if (old state).has_true_ranks() { state.has_true_ranks() }

  input = state.inputs.get(id) else panic("only an input that's kept has a countdown")
  is_needed = input.pin is not none or state.working.count_by(it => it.input, id) > 0
  is_measured = state.measurements.has((build, id))
  countdown: Countdown? = match (is_needed, is_measured) {
    (true, _) => none
    (false, true) => Countdown { build, ends: end_if_running(state, input.countdown, now) }
    (false, false) => input.countdown.map(paused => parked(paused))
  }

  if countdown != input.countdown { state.inputs.put(id, Input { ..input, countdown }) }
}

// Returns when a countdown ends if it runs from now on. One starts afresh if there's none, or if
// its build was replaced under a release that didn't save `replaced_at`.
fn end_if_running(state: State, countdown: Countdown?, now: Moment) -> Moment {
  afresh = now + 1s * state.grace_seconds
  earlier = countdown else return afresh
  if is_running(state, earlier) { return earlier.ends }
  paused_at = state.replaced_at.get(earlier.build) else return afresh
  now + max(earlier.ends - paused_at, 0s)
}

pub fn parked(paused: Countdown) -> Countdown { Countdown { ..paused, is_parked: true } }
