// Keeps the suite, which is the inputs that are pinned, in the current build's working set, or
// carried.
import json { Json }
import server/http { Request }
import server/verbs { Verbs }
import ./access { Reader }
import ./state { database, InputId, Name, Place, State, SuiteEntry, SuiteTotals }

pub fn add_routes(edit router: http.Router<Text>) { router.read("GET /suite", show_counts) }

data SuiteView { build: Name?, inputs: Int, bytes: Int, carried: Int }
SuiteView is Json { writes_null = true }

fn show_counts(_: Reader, request: Request) -> SuiteView {
  database.read(request, state => view(state))
}

fn view(state: State) -> SuiteView {
  SuiteTotals { inputs, bytes, working_or_carried } = state.suite_totals
  working = if state.current_build is some(name) { state.working.count_under(name) } else { 0 }
  SuiteView { build: state.current_build, inputs, bytes, carried: working_or_carried - working }
}

pub fn has(state: State, id: InputId) -> Bool {
  claim result == state.is_in_suite(id)

  state.suite.get(id) is some(entry) and entry.place is not :left
}

// Call this after an input is pinned, unpinned or reported, or joins or leaves a working set, and
// after going back to a build that it's measured on.
pub fn update_place(edit state: State, id: InputId) {
  claim state.has_true_place(id) and state.keeps_suite_of(old state)
  claim state.suite.differs_only_at(old state.suite, id)

  set_place(edit state, id, carries: state.suite.get(id)?.place == :working_or_carried)
}

// Gives a suite to data from a release that had none. That doesn't say what was in a working set
// when its build was replaced, so what's in an open build's now stands in for it.
pub fn fill(edit state: State) {
  claim not (old state).has_begun_suite() and state.announces_suite_from(old state)
  claim if (old state).has_true_suite() { state.has_true_suite() }
  claim if is_older_data(old state) { state.has_true_suite() }
  claim if is_older_data(old state) {
    every id: InputId {
      state.is_carried(id)
        == (not state.is_measured(id) and any key: (Name, InputId) {
          key.1 == id and state.is_open(key.0) and state.working.row(key) is not none
        })
    }
  }

  if state.has_suite_history() { panic("the data has a suite already") }
  place_working_sets(edit state)
  place_pins(edit state)
}

fn place_working_sets(edit state: State) {
  claim state.announces_suite_from(old state)
  claim if (old state).has_complete_suite_feed() { state.has_complete_suite_feed() }
  claim every key: (Name, InputId) {
    if state.is_open(key.0) and state.working.row(key) is not none {
      state.has_true_place(key.1) and state.is_carried(key.1) == not state.is_measured(key.1)
    }
  }

  claim every id: InputId {
    identical(state.suite.row(id), (old state).suite.row(id)) or any key: (Name, InputId) {
      key.1 == id and state.is_open(key.0) and state.working.row(key) is not none
    }
  }

  keys = state.working.all().keys()
  for done, key in keys {
    invariant every i in 0..done {
      if state.is_open(keys[i].0) {
        state.has_true_place(keys[i].1)
          and state.is_carried(keys[i].1) == not state.is_measured(keys[i].1)
      }
    }

    if state.builds.get(key.0)?.is_open == true { set_place(edit state, key.1, carries: true) }
  }
}

fn place_pins(edit state: State) {
  claim state.keeps_suite_of(old state)
  claim every id: InputId {
    if state.is_pinned(id) { state.has_true_place(id) }
  }

  ids = state.inputs.all_by(it => it.pinned_at).keys()
  prove every id: InputId {
    if state.is_pinned(id) { ids.has(id) }
  }

  for done, id in ids {
    invariant every i in 0..done { state.has_true_place(ids[i]) }

    update_place(edit state, id)
  }
}

spec fn is_older_data(state: State) -> Bool {
  state.is_valid()
    and state.has_open_current_build()
    and state.suite_revision == 0
    and every id: InputId { state.suite.row(id) is none }
}

// `carries` says whether the input is to be carried, if it's unmeasured on the current build.
fn set_place(edit state: State, id: InputId, carries: Bool) {
  claim state.has_true_place(id)
  claim state.is_carried(id) == (carries and not state.is_measured(id))
  claim state.suite.differs_only_at(old state.suite, id) and state.announces_suite_from(old state)
  claim if (old state).has_complete_suite_feed() { state.has_complete_suite_feed() }

  input = state.inputs.get(id) else panic("only an input that's kept has a place")
  is_working_or_carried = if state.current_build is some(name)
      and state.measurements.has((name, id)) {
    state.working.has((name, id))
  } else {
    carries
  }

  place: Place = if is_working_or_carried {
    :working_or_carried
  } else if input.pin is none {
    :left
  } else {
    :just_pinned
  }

  earlier = state.suite.get(id) else SuiteEntry { place: :left, size: 0, revision: 0 }
  if place == earlier.place { return }

  // A test machine hears only that an input has joined or left, and not why it's there.
  var entry = SuiteEntry { place, size: input.rank.size, revision: earlier.revision }
  if earlier.place is :left or place is :left {
    state.suite_revision += 1
    entry.revision = state.suite_revision
  }

  add_to_totals(edit state.suite_totals, earlier, times: -1)
  add_to_totals(edit state.suite_totals, entry, times: 1)
  state.suite.put(id, entry)
}

fn add_to_totals(edit totals: SuiteTotals, entry: SuiteEntry, times: Int) {
  if entry.place is :left { return }
  totals.inputs += times
  totals.bytes += times * entry.size
  if entry.place is :working_or_carried { totals.working_or_carried += times }
}
