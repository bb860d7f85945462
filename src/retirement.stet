// Decides which inputs are redundant, and when they retire.
import json { Json }
import server/http { Request, Response }
import server/jobs
import server/saved_state { Tx }
import server/verbs { Verbs }
import ./access { Maintainer, Reader }
import ./state { database, Countdown, GraceSeconds, InputId, State }

pub fn add_routes(edit router: http.Router<Text>) {
  router.read("GET /grace-period", show_grace_period)
  router.write("PUT /grace-period", set_grace_period)
  router.background(() => {
    jobs.when_due(database, state => state.inputs.times(it => it.countdown_ends), end_countdown)
  })
}

data GracePeriod is Json { seconds: GraceSeconds }

fn show_grace_period(_: Reader) -> GracePeriod {
  GracePeriod { seconds: database.state().grace_seconds }
}

// Countdowns that have begun keep their ends.
fn set_grace_period(caller: Maintainer, request: Request, period: GracePeriod) -> Response {
  database.write(request, caller, (state, _) => {
    state.grace_seconds = period.seconds
    http.json_of(200, period)
  })
}

// Why an input is kept. If there are several reasons, it's the first of them.
pub type Standing = pinned | working | unmeasured | needed_by_older_build | redundant
pub Standing is Json

pub fn standing(state: State, id: InputId) -> Standing {
  if state.inputs.get(id)?.pin is not none { return :pinned }
  current = state.current_build else return :unmeasured
  if state.working.has((current, id)) { return :working }
  if not state.measurements.has((current, id)) { return :unmeasured }
  if state.working.count_by(it => it.input, id) > 0 { :needed_by_older_build } else { :redundant }
}

// Starts or stops an input's countdown, or leaves it running. Call this after anything that may
// have changed the input's standing.
pub fn update_countdown(edit state: State, id: InputId, now: Moment) {
  var input = state.inputs.get(id) else panic("only an input that's kept has a standing")
  if standing(state, id) is :redundant and state.current_build is some(build) {
    if input.countdown?.build == build { return }
    input.countdown = Countdown { build, ends: now + 1s * state.grace_seconds }
  } else {
    if input.countdown is none { return }
    input.countdown = none
  }

  state.inputs.put(id, input)
}

pub fn end_countdown(edit state: State, edit tx: Tx, id: InputId) {
  input = state.inputs.get(id) else panic("a row that's due is there")
  is_over = input.countdown is some(countdown)
    and countdown.build == state.current_build
    and countdown.ends <= tx.now
  if is_over and standing(state, id) is :redundant {
    retire(edit state, id)
  } else {
    update_countdown(edit state, id, tx.now)
  }
}

// Each build still counts the input's branches as reached, and its working set reaches them.
fn retire(edit state: State, id: InputId) {
  state.record_change(id)
  state.inputs.remove(id)
  state.contents.remove(id)
  _ = state.measurements.remove_range_by(it => it.input, :exactly(id))
  _ = state.candidates.remove_range_by(it => it.input, :exactly(id))
}
