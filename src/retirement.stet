// Decides which inputs are redundant, and when they retire.
import json { Json }
import ./state { Countdown, InputId, State }

// Why an input is kept. If there are several reasons, it's the first of them.
pub type Standing = pinned | working | unmeasured | needed_by_older_build | redundant
pub Standing is Json

pub fn standing(state: State, id: InputId) -> Standing {
  if state.inputs.get(id)?.pin is not none { return :pinned }
  current = state.current_build else return :unmeasured
  if state.working.has((current, id)) { return :working }
  if not state.measurements.has((current, id)) { return :unmeasured }
  if state.working.count_by(it => it.input, id) > 0 { :needed_by_older_build } else { :redundant }
}

// Starts or stops an input's countdown, or leaves it running. Call this after anything that may
// have changed the input's standing.
pub fn update_countdown(edit state: State, id: InputId, now: Moment) {
  var input = state.inputs.get(id) else panic("only an input that's kept has a standing")
  if standing(state, id) is :redundant and state.current_build is some(build) {
    if input.countdown?.build == build { return }
    input.countdown = Countdown { build, ends: now + 1s * state.grace_seconds }
  } else {
    if input.countdown is none { return }
    input.countdown = none
  }

  state.inputs.put(id, input)
}
