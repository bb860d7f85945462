// Keeps the suite, which is the inputs that are pinned, in the current build's working set, or
// carried.
import json { Json }
import server/http { Request }
import server/verbs { Verbs }
import ./access { Reader }
import ./state { database, InputId, Name, Place, State, SuiteEntry }

pub fn add_routes(edit router: http.Router<Text>) { router.read("GET /suite", show_counts) }

data SuiteView { build: Name?, inputs: Int, bytes: Int, carried: Int }
SuiteView is Json { writes_null = true }

fn show_counts(_: Reader, request: Request) -> SuiteView {
  database.read(request, state => view(state))
}

fn view(state: State) -> SuiteView {
  (chosen, just_pinned) = (Place.chosen.name, Place.just_pinned.name)
  chosen_count = state.suite.count_by(it => it.place, chosen)
  working = if state.current_build is some(name) { state.working.count_under(name) } else { 0 }
  SuiteView {
    build: state.current_build,
    inputs: chosen_count + state.suite.count_by(it => it.place, just_pinned),
    bytes: state.suite.sum_by(it => it.place, chosen)
      + state.suite.sum_by(it => it.place, just_pinned),
    carried: chosen_count - working,
  }
}

pub fn has(state: State, id: InputId) -> Bool {
  state.suite.get(id) is some(entry) and entry.place is not :left
}

// Call this after an input is pinned, unpinned or reported, or joins or leaves a working set.
pub fn update_place(edit state: State, id: InputId) {
  set_place(edit state, id, carries: state.suite.get(id)?.place == :chosen)
}

// Gives a suite to data from a release that had none. That doesn't say what was in a working set
// when its build was replaced, so what's in an open build's now stands in for it.
pub fn fill(edit state: State) {
  if state.has_suite_history() { panic("the data has a suite already") }
  for (name, id) in state.working.all().keys() {
    if state.builds.get(name)?.is_open == true { set_place(edit state, id, carries: true) }
  }

  for id in state.inputs.all_by(it => it.pinned_at).keys() { update_place(edit state, id) }
}

// `carries` says whether the input is to be carried, if it's unmeasured on the current build.
fn set_place(edit state: State, id: InputId, carries: Bool) {
  input = state.inputs.get(id) else panic("only an input that's kept has a place")
  is_chosen = if state.current_build is some(name) and state.measurements.has((name, id)) {
    state.working.has((name, id))
  } else {
    carries
  }

  place: Place = if is_chosen { :chosen } else if input.pin is none { :left } else { :just_pinned }
  earlier = state.suite.get(id)?.place else :left
  if place == earlier { return }

  // A test machine hears only that an input has joined or left, and not why it's there.
  revision = if state.suite.get(id) is some(entry) and earlier is not :left and place is not :left {
    entry.revision
  } else {
    state.suite_revision += 1
    state.suite_revision
  }

  state.suite.put(id, SuiteEntry { place, size: input.rank.size, revision })
}
