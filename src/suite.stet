// Keeps the suite, which is the inputs that are pinned, in the current build's working set, or
// carried.
import json { Json }
import server/http { Request }
import server/verbs { Verbs }
import ./access { Reader }
import ./state { database, InputId, Name, Place, State, SuiteEntry, SuiteTotals }

pub fn add_routes(edit router: http.Router<Text>) { router.read("GET /suite", show_counts) }

data SuiteView { build: Name?, inputs: Int, bytes: Int, carried: Int }
SuiteView is Json { writes_null = true }

fn show_counts(_: Reader, request: Request) -> SuiteView {
  database.read(request, state => view(state))
}

fn view(state: State) -> SuiteView {
  SuiteTotals { inputs, bytes, chosen } = state.suite_totals
  working = if state.current_build is some(name) { state.working.count_under(name) } else { 0 }
  SuiteView { build: state.current_build, inputs, bytes, carried: chosen - working }
}

pub fn has(state: State, id: InputId) -> Bool {
  state.suite.get(id) is some(entry) and entry.place is not :left
}

// Call this after an input is pinned, unpinned or reported, or joins or leaves a working set.
pub fn update_place(edit state: State, id: InputId) {
  set_place(edit state, id, carries: state.suite.get(id)?.place == :chosen)
}

// Gives a suite to data from a release that had none. That doesn't say what was in a working set
// when its build was replaced, so what's in an open build's now stands in for it.
pub fn fill(edit state: State) {
  if state.has_suite_history() { panic("the data has a suite already") }
  for (name, id) in state.working.all().keys() {
    if state.builds.get(name)?.is_open == true { set_place(edit state, id, carries: true) }
  }

  for id in state.inputs.all_by(it => it.pinned_at).keys() { update_place(edit state, id) }
}

// `carries` says whether the input is to be carried, if it's unmeasured on the current build.
fn set_place(edit state: State, id: InputId, carries: Bool) {
  input = state.inputs.get(id) else panic("only an input that's kept has a place")
  is_chosen = if state.current_build is some(name) and state.measurements.has((name, id)) {
    state.working.has((name, id))
  } else {
    carries
  }

  place: Place = if is_chosen { :chosen } else if input.pin is none { :left } else { :just_pinned }
  earlier = state.suite.get(id) else SuiteEntry { place: :left, size: 0, revision: 0 }
  if place == earlier.place { return }

  // A test machine hears only that an input has joined or left, and not why it's there.
  var entry = SuiteEntry { place, size: input.rank.size, revision: earlier.revision }
  if earlier.place is :left or place is :left {
    state.suite_revision += 1
    entry.revision = state.suite_revision
  }

  add_to_totals(edit state.suite_totals, earlier, times: -1)
  add_to_totals(edit state.suite_totals, entry, times: 1)
  state.suite.put(id, entry)
}

fn add_to_totals(edit totals: SuiteTotals, entry: SuiteEntry, times: Int) {
  if entry.place is :left { return }
  totals.inputs += times
  totals.bytes += times * entry.size
  if entry.place is :chosen { totals.chosen += times }
}
