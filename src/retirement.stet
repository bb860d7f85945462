// Decides which inputs are redundant, and when they retire.
import json { Json }
import server/http { Request, Response }
import server/saved_state { Tx }
import server/verbs { Verbs }
import ./access { Maintainer, Reader }
import ./state { Name, database, Countdown, GraceSeconds, InputId, State }
import ./turns

pub fn add_routes(edit router: http.Router<Text>, is_held: Bool) {
  claim before retire(_, _) { not is_held }

  router.read("GET /grace-period", show_grace_period)
  router.write("PUT /grace-period", set_grace_period)

  // The job's other work, parking, only saves it from visiting a countdown again.
  if is_held { return }
  router.background(() => {
    turns.when_due(state => state.inputs.times(it => it.countdown_ends), end_countdown)
  })
}

data GracePeriod is Json { seconds: GraceSeconds }

fn show_grace_period(_: Reader) -> GracePeriod {
  GracePeriod { seconds: database.state().grace_seconds }
}

// Countdowns that have begun keep their ends.
fn set_grace_period(caller: Maintainer, request: Request, period: GracePeriod) -> Response {
  turns.write(request, caller, (state, _) => {
    state.grace_seconds = period.seconds
    http.json_of(200, period)
  })
}

// Why an input is kept. If there are several reasons, it's the first of them.
pub type Standing = pinned | working | unmeasured | needed_by_older_build | redundant
pub Standing is Json

pub fn standing(state: State, id: InputId) -> Standing {
  if state.inputs.get(id)?.pin is not none { return :pinned }
  current = state.current_build else return :unmeasured
  if state.working.has((current, id)) { return :working }
  if not state.measurements.has((current, id)) { return :unmeasured }
  if state.working.count_by(it => it.input, id) > 0 { :needed_by_older_build } else { :redundant }
}

// Starts, parks, resumes or cancels an input's countdown, or leaves it as it is. Call this after
// anything that may have changed the input's standing, or put it in a working set.
pub fn update_countdown(edit state: State, id: InputId, now: Moment) {
  claim state.has_inputs_of(old state)
  claim state.has_pins_of(old state)
  claim if (old state).has_true_ranks() { state.has_true_ranks() }

  var input = state.inputs.get(id) else panic("only an input that's kept has a standing")
  if input.pin is not none or state.working.count_by(it => it.input, id) > 0 {
    if input.countdown is none { return }
    input.countdown = none
  } else if standing(state, id) is :redundant and state.current_build is some(build) {
    if input.countdown?.build == build { return }
    input.countdown = Countdown { build, ends: now + time_left(state, input.countdown) }
  } else {
    paused = input.countdown else return
    input.countdown = Countdown { ..paused, is_parked: true }
  }

  state.inputs.put(id, input)
}

// Call this in place of `update_countdown` just after going back to a build, when even a countdown
// that's on that build is paused. One on the build that was `replaced` has been running until now.
pub fn resume_countdown(edit state: State, id: InputId, replaced: Name?, now: Moment) {
  claim state.has_inputs_of(old state)
  claim state.has_pins_of(old state)
  claim if (old state).has_true_ranks() { state.has_true_ranks() }

  if standing(state, id) is :redundant and state.current_build is some(build) {
    var input = state.inputs.get(id) else panic("only an input that's kept has a standing")
    ends = if input.countdown is some(running) and running.build == replaced {
      running.ends
    } else {
      now + time_left(state, input.countdown)
    }

    input.countdown = Countdown { build, ends }
    state.inputs.put(id, input)
  }
}

// Returns what a paused countdown has left. That's a whole grace period if there's none, or if its
// build was replaced under a release that didn't save `replaced_at`.
fn time_left(state: State, paused: Countdown?) -> Duration {
  if paused is some(countdown) and state.replaced_at.get(countdown.build) is some(paused_at) {
    max(countdown.ends - paused_at, 0s)
  } else {
    1s * state.grace_seconds
  }
}

pub fn end_countdown(edit state: State, edit tx: Tx, id: InputId) {
  claim if (old state).is_valid() { state.is_valid() }
  claim state.keeps_coverage_of(old state) and state.keeps_builds_apart(old state)
  claim if (old state).has_true_suite() { state.has_true_suite() and state.carries_from(old state) }

  input = state.inputs.get(id) else panic("a row that's due is there")
  is_over = input.countdown is some(countdown)
    and countdown.build == state.current_build
    and countdown.ends <= tx.now
  if is_over and standing(state, id) is :redundant {
    retire(edit state, id)
  } else {
    update_countdown(edit state, id, tx.now)
  }
}

// Each build still counts the input's branches as reached, and its working set reaches them.
fn retire(edit state: State, id: InputId) {
  proved require every key: (Name, InputId) { key.1 != id or state.working.row(key) is none }
  claim if (old state).is_valid() { state.is_valid() }
  claim state.keeps_coverage_of(old state) and state.keeps_builds_apart(old state)
  claim every key: (Name, InputId) {
    identical(
      state.measurements.row(key),
      if key.1 == id { none } else { (old state).measurements.row(key) },
    )
  }

  state.record_change(id)
  state.inputs.remove(id)
  state.contents.remove(id)
  keys = state.measurements.all_with_key(it => it.input, id).keys()
  prove every key in keys { key.1 == id }
  prove every key: (Name, InputId) {
    if key.1 == id and state.measurements.row(key) is not none { keys.has(key) }
  }

  for done, key in keys {
    invariant every each: (Name, InputId) {
      identical(
        state.measurements.row(each),
        if keys[..done].has(each) { none } else { (old state).measurements.row(each) },
      )
    }

    invariant every each: (Name, InputId) {
      identical(
        state.candidates.row(each),
        if keys[..done].has(each) { none } else { (old state).candidates.row(each) },
      )
    }

    state.measurements.remove(key)
    state.candidates.remove(key)
  }

  prove if (old state).has_linked_rows() { state.has_linked_rows() }
  prove state.revision_of(id) == state.revision
  prove if (old state).has_complete_feed() { state.has_complete_feed() }
  prove if (old state).has_linked_rows() and (old state).has_true_ranks() { state.has_true_ranks() }
  prove if (old state).records_every_report() { state.records_every_report() }

  prove every name: Name {
    if (old state).has_exact_working_set(name) { state.has_exact_working_set(name) }
  }
}
