// Says why each input is kept, and retires a redundant one when its countdown has run out.
import json { Json }
import server/http { Request, Response }
import server/saved_state { Tx }
import server/verbs { Verbs }
import ./access { Maintainer, Reader }
import ./countdowns
import ./state { database, GraceSeconds, Input, InputId, Name, State }
import ./turns

pub fn add_routes(edit router: http.Router<Text>, is_held: Bool) {
  router.read("GET /grace-period", show_grace_period)
  router.write("PUT /grace-period", set_grace_period)

  // A hold stops parking too, which does no harm.
  if is_held { return }
  router.background(() => {
    turns.when_due(state => state.inputs.times(it => it.countdown_ends), retire_or_park)
  })
}

data GracePeriod is Json { seconds: GraceSeconds }

fn show_grace_period(_: Reader) -> GracePeriod {
  GracePeriod { seconds: database.state().grace_seconds }
}

// Countdowns that have begun keep their ends.
fn set_grace_period(caller: Maintainer, request: Request, period: GracePeriod) -> Response {
  turns.write(request, caller, (state, _) => {
    state.grace_seconds = period.seconds
    http.json_of(200, period)
  })
}

// Why an input is kept. If there are several reasons, it's the first of them.
pub type Standing = pinned | working | unmeasured | needed_by_older_build | redundant
pub Standing is Json

pub fn standing(state: State, id: InputId) -> Standing {
  if state.inputs.get(id)?.pin is not none { return :pinned }
  current = state.current_build else return :unmeasured
  if state.working.has((current, id)) { return :working }
  if not state.measurements.has((current, id)) { return :unmeasured }
  if state.working.count_by(it => it.input, id) > 0 { :needed_by_older_build } else { :redundant }
}

// The job's step for a countdown that has come due. A paused one still has time left.
fn retire_or_park(edit state: State, edit tx: Tx, id: InputId) {
  claim if (old state).is_valid() { state.is_valid() }
  claim state.keeps_coverage_of(old state) and state.keeps_builds_apart(old state)
  claim if (old state).has_true_suite() { state.has_true_suite() and state.carries_from(old state) }

  input = state.inputs.get(id) else panic("a row that's due is there")
  countdown = input.countdown else panic("a row that's due has a countdown")
  if not countdowns.is_running(state, countdown) {
    state.inputs.put(id, Input { ..input, countdown: countdowns.parked(countdown) })
  } else if countdown.ends <= tx.now and standing(state, id) is :redundant {
    retire(edit state, id)
  }
}

// Each build still counts the input's branches as reached, and its working set reaches them.
fn retire(edit state: State, id: InputId) {
  proved require every key: (Name, InputId) { key.1 != id or state.working.row(key) is none }
  claim if (old state).is_valid() { state.is_valid() }
  claim state.keeps_coverage_of(old state) and state.keeps_builds_apart(old state)
  claim every key: (Name, InputId) {
    identical(
      state.measurements.row(key),
      if key.1 == id { none } else { (old state).measurements.row(key) },
    )
  }

  state.record_change(id)
  state.inputs.remove(id)
  state.contents.remove(id)
  keys = state.measurements.all_with_key(it => it.input, id).keys()
  prove every key in keys { key.1 == id }
  prove every key: (Name, InputId) {
    if key.1 == id and state.measurements.row(key) is not none { keys.has(key) }
  }

  for done, key in keys {
    invariant every each: (Name, InputId) {
      identical(
        state.measurements.row(each),
        if keys[..done].has(each) { none } else { (old state).measurements.row(each) },
      )
    }

    invariant every each: (Name, InputId) {
      identical(
        state.candidates.row(each),
        if keys[..done].has(each) { none } else { (old state).candidates.row(each) },
      )
    }

    state.measurements.remove(key)
    state.candidates.remove(key)
  }

  prove if (old state).has_linked_rows() { state.has_linked_rows() }
  prove state.revision_of(id) == state.revision
  prove if (old state).has_complete_feed() { state.has_complete_feed() }
  prove if (old state).has_linked_rows() and (old state).has_true_ranks() { state.has_true_ranks() }
  prove if (old state).records_every_report() { state.records_every_report() }

  prove every name: Name {
    if (old state).has_exact_working_set(name) { state.has_exact_working_set(name) }
  }
}
