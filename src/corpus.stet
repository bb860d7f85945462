// How the corpus takes in inputs, reports and pins, and adds a build, goes back to one or gives one
// up. These functions work on a plain State. One that fails may leave it half edited, and the store
// then discards the change.
import error
import server/saved_state { Tx }
import ./countdowns
import ./cover { Branch, BranchCount }
import ./state {
  Build, Candidate, Chosen, Input, InputId, Measurement, Name, Pin, Rank, State,
  closed_build_is_ignored,
}
import ./suite
import ./working_set

pub fn find_build(state: State, name: Name) -> Build {
  build = state.builds.get(name) else fail error.not_found("there's no such build")
  if not build.is_open {
    fail error.new(410, "that build has been closed", code: "closed")
  }

  build
}

pub fn find_input(state: State, id: InputId) -> Input {
  state.inputs.get(id) else fail error.not_found("there's no such input")
}

// Returns false if the corpus already has this input.
pub fn add_input(edit state: State, id: InputId, content: [u8], contributor: Str) -> Bool {
  claim if (old state).is_valid() { state.is_valid() }
  claim if (old state).has_true_suite() { state.has_true_suite() }

  if state.inputs.has(id) { return false }
  state.record_change(id)
  rank = Rank { size: content.size, arrival: state.revision }
  state.inputs.insert(id, Input { rank, contributor })
  state.contents.insert(id, Frozen.of(copy content))
  true
}

// Records that an input reached these branches on a build, as well as any reported earlier.
pub fn report(edit state: State, tx: Tx, name: Name, id: InputId, branches: [Branch]) {
  claim state.has_inputs_of(old state)
  claim if succeeds and (old state).is_valid() { state.is_valid() }
  claim if succeeds {
    state.keeps_coverage_of(old state) and state.keeps_builds_apart(old state)
  }

  claim state.announces_suite_from(old state)
  claim if succeeds and (old state).has_true_suite() {
    state.has_true_suite() and state.carries_from(old state)
  }

  // It's refused only for a build that isn't open, an input that isn't kept or an unknown branch.
  claim succeeds == is_acceptable(old state, name, id, branches)

  // The report is recorded as it was sent, and no other build changes.
  claim if succeeds { state.adds_report(old state, (name, id), branches) }
  claim every other: Name { other == name or state.has_same_build(old state, other) }

  // The working set is chosen afresh, even if the report has no new branch.
  claim if succeeds { working_set.choose(name: name) returned _ }
  claim before working_set.choose(given, _, _, _) { given.candidates.row((name, id)) is not none }

  spec before = state
  branch_count = find_build(state, name).branch_count
  add_measurement(edit state, tx, name, id, branches)

  // The old working set and this input are all candidates, so a choice among them loses nothing.
  prove every branch: Branch {
    if before.is_valid() and state.build_reaches(name, branch) {
      state.candidates_reach(name, branch)
    }
  }

  working_set.choose(edit state, name, branch_count, tx.now)
  countdowns.update(edit state, id, tx.now)
  suite.update_place(edit state, id)

  prove every other: Name {
    if before.is_valid() and other != name { state.has_exact_working_set(other) }
  }
}

spec fn is_acceptable(state: State, name: Name, id: InputId, branches: [Branch]) -> Bool {
  state.builds.row(name) is some(build)
    and build.is_open
    and state.inputs.row(id) is not none
    and every branch in branches { branch < build.branch_count }
}

// Saves a report, and makes its input a candidate for the working set.
fn add_measurement(edit state: State, tx: Tx, name: Name, id: InputId, branches: [Branch]) {
  claim if succeeds { state.adds_report(old state, (name, id), branches) }
  claim every other: Name { other == name or state.has_same_build(old state, other) }
  claim if (old state).has_linked_rows() { state.has_linked_rows() }
  claim if (old state).has_true_ranks() { state.has_true_ranks() }
  claim if (old state).records_every_report() { state.records_every_report() }
  claim if succeeds and (old state).has_linked_rows() and (old state).has_exact_working_set(name) {
    every branch: Branch {
      if state.build_reaches(name, branch) { state.candidates_reach(name, branch) }
    }
  }

  var build = find_build(state, name)
  rank = find_input(state, id).rank
  error.check(
    branches.all(branch => branch < build.branch_count),
    "this build's branches are numbered from 0 to {build.branch_count - 1}",
    code: "unknown_branch",
  )

  // A row is written whole, even if it's unchanged, and this one may take megabytes.
  earlier = state.measurements.get((name, id))?.branches
  all = cover.union(earlier else cover.no_branches(), branches)
  if earlier != all {
    state.measurements.put((name, id), Measurement { branches: all, last_reporter: tx.user_id })
  }

  candidate = Candidate { rank, branches_reached: all.size }
  if state.candidates.get((name, id)) != candidate { state.candidates.put((name, id), candidate) }

  reached = cover.union(build.reached, branches)
  if reached != build.reached {
    build.reached = reached
    state.builds.put(name, build)
  }
}

// Pins have no say in the working set, so taking one away can't lose a branch.
pub fn set_pin(edit state: State, id: InputId, take pin: Pin?, now: Moment) {
  var input = find_input(state, id)
  input.pin = pin
  state.inputs.put(id, input)
  countdowns.update(edit state, id, now)
  suite.update_place(edit state, id)
}

// A new build becomes the current one.
pub fn add_build(edit state: State, name: Name, branch_count: BranchCount, now: Moment) {
  if state.builds.has(name) {
    fail error.conflict("that name has been used", code: "taken")
  }

  state.builds.insert(name, Build { branch_count })
  make_current(edit state, name, now)
}

// Makes an open build the current one. This visits just the inputs that are measured on it, so none
// for a new build. Any other's countdown is paused, and it's carried if it was working or carried.
pub fn make_current(edit state: State, name: Name, now: Moment) {
  claim succeeds == (old state).is_open(name)
  claim if succeeds { state.current_build == name }
  claim if fails or (old state).current_build == name { identical(state, old state) }
  claim state.has_builds_of(old state) and state.has_inputs_of(old state)
  claim if (old state).is_valid() { state.is_valid() }
  claim state.announces_suite_from(old state)
  claim if (old state).has_linked_rows() and (old state).has_true_suite() {
    state.has_true_suite() and state.carries_from(old state)
  }

  _ = find_build(state, name)
  if state.current_build == name { return }
  countdowns.hand_over(edit state, name, now)
  state.current_build = name

  spec switched = state
  keys = state.measurements.all().under(name).keys()
  prove every id: InputId {
    if switched.is_measured(id) { keys.has((name, id)) }
  }

  for done, key in keys {
    invariant state.keeps_suite_of(switched)
    invariant every i in 0..done { state.has_true_place(keys[i].1) }

    suite.update_place(edit state, key.1)
  }

  prove every id: InputId {
    if (old state).has_true_place(id) { state.has_true_place(id) }
  }
}

// Gives up a build's working set. `clear_build` does the work, which may be too much for one
// change.
pub fn close_build(edit state: State, name: Name, now: Moment) {
  branch_count = find_build(state, name).branch_count
  if state.current_build == name {
    fail error.conflict("the current build can't be closed", code: "is_current")
  }

  state.builds.put(name, Build { branch_count, is_open: false, clear_at: now })
}

const clearing_batch = 500

// Removes the next batch of a closed build's measurements.
pub fn clear_build(edit state: State, name: Name, now: Moment) {
  claim state.has_inputs_of(old state)
  claim if (old state).is_valid() { state.is_valid() }
  claim state.keeps_coverage_of(old state) and state.keeps_builds_apart(old state)
  claim if (old state).has_true_suite() { state.has_true_suite() and state.carries_from(old state) }

  var build = state.builds.get(name) else panic("a row that's due is there")
  if build.is_open { panic("only a closed build is due to be cleared") }
  for key in state.measurements.all().under(name).limit(clearing_batch).keys() {
    invariant if (old state).has_linked_rows() { state.has_linked_rows() }
    invariant if (old state).has_true_ranks() { state.has_true_ranks() }
    invariant state.has_pins_of(old state)
    invariant every other: Name { other == name or state.has_same_build(old state, other) }

    state.measurements.remove(key)
    state.candidates.remove(key)
    state.working.remove(key)
    countdowns.update(edit state, key.1, now)
  }

  build.clear_at = if state.measurements.count_under(name) == 0 { none } else { now + 1ms }
  state.builds.put(name, build)
  prove if (old state).is_valid() { state.is_valid() } by {
    closed_build_is_ignored(old state, state, name)
  }
}
