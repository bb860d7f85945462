// How the corpus takes in inputs, reports and pins, and gives up a build. These functions work on a
// plain State. One that fails may leave it half edited, and the store then discards the change.
import error
import server/saved_state { Tx }
import ./cover { Branch, BranchCount, Verdict }
import ./retirement
import ./state {
  Build, Candidate, Chosen, Input, InputId, Measurement, Name, Pin, Rank, State,
  same_build_stays_exact, closed_build_is_ignored,
}

pub fn find_build(state: State, name: Name) -> Build {
  build = state.builds.get(name) else fail error.not_found("there's no such build")
  if not build.is_open {
    fail error.new(410, "that build has been closed", code: "closed")
  }

  build
}

pub fn find_input(state: State, id: InputId) -> Input {
  state.inputs.get(id) else fail error.not_found("there's no such input")
}

// Returns false if the corpus already has this input.
pub fn add_input(edit state: State, id: InputId, content: [u8], contributor: Str) -> Bool {
  if state.inputs.has(id) { return false }
  state.record_change(id)
  rank = Rank { size: content.size, arrival: state.revision }
  state.inputs.insert(id, Input { rank, contributor })
  state.contents.insert(id, Frozen.of(copy content))
  true
}

// Records that an input reached these branches on a build, as well as any reported earlier.
pub fn report(edit state: State, tx: Tx, name: Name, id: InputId, branches: [Branch]) {
  claim state.has_inputs_of(old state)
  claim if succeeds and (old state).is_valid() { state.is_valid() }
  claim if succeeds {
    state.keeps_coverage_of(old state) and state.keeps_builds_apart(old state)
  }

  // It's refused only for a build that isn't open, an input that isn't kept or an unknown branch.
  claim succeeds == is_acceptable(old state, name, id, branches)

  // The report is recorded as it was sent, and no other build changes.
  claim if succeeds { state.adds_report(old state, (name, id), branches) }
  claim every other: Name { other == name or state.has_same_build(old state, other) }

  spec before = state
  branch_count = find_build(state, name).branch_count
  add_measurement(edit state, tx, name, id, branches)
  spec measured = state
  choose_working_set(edit state, name, branch_count, tx.now)
  retirement.update_countdown(edit state, id, tx.now)

  prove every other: Name { other == name or state.has_same_build(before, other) }
  prove if before.is_valid() { state.has_linked_rows() }
  prove if before.is_valid() { state.has_true_ranks() }
  prove if before.is_valid() { state.records_every_report() }
  prove if before.is_valid() { state.has_exact_working_set(name) } by {
    prove before.has_exact_working_set(name)
    prove every branch: Branch {
      if state.build_reaches(name, branch) { measured.candidates_reach(name, branch) }
    }
  }

  prove every other: Name {
    if before.is_valid() and other != name { state.has_exact_working_set(other) }
  } by {
    same_build_stays_exact(before, state, other)
  }
}

spec fn is_acceptable(state: State, name: Name, id: InputId, branches: [Branch]) -> Bool {
  state.builds.row(name) is some(build)
    and build.is_open
    and state.inputs.row(id) is not none
    and every branch in branches { branch < build.branch_count }
}

// Saves a report, and makes its input a candidate for the working set.
fn add_measurement(edit state: State, tx: Tx, name: Name, id: InputId, branches: [Branch]) {
  claim if succeeds { state.adds_report(old state, (name, id), branches) }
  claim every other: Name { other == name or state.has_same_build(old state, other) }
  claim if (old state).has_linked_rows() { state.has_linked_rows() }
  claim if (old state).has_true_ranks() { state.has_true_ranks() }
  claim if (old state).records_every_report() { state.records_every_report() }
  claim if succeeds and (old state).has_linked_rows() and (old state).has_exact_working_set(name) {
    every branch: Branch {
      if state.build_reaches(name, branch) { state.candidates_reach(name, branch) }
    }
  }

  spec before = state
  var build = find_build(state, name)
  rank = find_input(state, id).rank
  error.check(
    branches.all(branch => branch < build.branch_count),
    "this build's branches are numbered from 0 to {build.branch_count - 1}",
    code: "unknown_branch",
  )

  earlier = state.measurements.get((name, id))?.branches else cover.no_branches()
  all = cover.union(earlier, branches)
  state.measurements.put((name, id), Measurement { branches: all, last_reporter: tx.user_id })
  state.candidates.put((name, id), Candidate { rank, branches_reached: all.size })

  reached = cover.union(build.reached, branches)
  if reached != build.reached {
    build.reached = reached
    state.builds.put(name, build)
  }

  prove state.adds_report(before, (name, id), branches)
  prove every other: Name { state.is_open(other) == before.is_open(other) }
  prove every branch in branches { state.input_reaches((name, id), branch) }
  prove every branch: Branch {
    if branches.has(branch) { state.candidates_reach(name, branch) }
  }

  prove every branch: Branch {
    if before.has_linked_rows() and before.working_set_reaches(name, branch) {
      state.candidates_reach(name, branch)
    }
  }
}

// Returns a build's candidates, shortest first.
fn ranked_candidates(state: State, name: Name) -> List<(Name, InputId)> {
  claim every key in result { key.0 == name and state.candidates.row(key) is not none }
  claim every key: (Name, InputId) {
    if key.0 == name and state.candidates.row(key) is not none { result.has(key) }
  }

  claim if state.has_true_ranks() { is_shortest_first(state, result) }

  keys = state.candidates.all_by(it => it.rank).under(name).keys()
  prove every key in keys { key.0 == name and state.candidates.row(key) is not none }
  prove every j in 0..keys.size {
    every i in 0..j { ranked_size(state, keys[i]) <= ranked_size(state, keys[j]) }
  }

  prove every j in 0..keys.size {
    every i in 0..j {
      if ranked_size(state, keys[i]) == ranked_size(state, keys[j]) {
        ranked_arrival(state, keys[i]) <= ranked_arrival(state, keys[j])
      }
    }
  }

  prove every key in keys {
    if state.has_true_ranks() {
      ranked_size(state, key) == state.size_of(key.1)
        and ranked_arrival(state, key) == state.arrival_of(key.1)
    }
  }

  keys
}

spec fn ranked_size(state: State, key: (Name, InputId)) -> Int {
  state.candidates.row(key)?.rank.size else 0
}

spec fn ranked_arrival(state: State, key: (Name, InputId)) -> Int {
  state.candidates.row(key)?.rank.arrival else 0
}

// The store promises this of an index's walk, but not in a form that a proof can use.
fn check_distinct(keys: [(Name, InputId)]) {
  claim keys.all_distinct(key => key)

  var seen = Set<InputId>()
  for done, key in keys {
    invariant every i in 0..done { seen.has(keys[i].1) }
    invariant every j in 0..done {
      every i in 0..j { keys[i] != keys[j] }
    }

    if seen.has(key.1) { panic("a candidate has one rank") }
    seen.add(key.1)
  }
}

spec fn is_shortest_first(state: State, keys: [(Name, InputId)]) -> Bool {
  every j in 0..keys.size {
    every i in 0..j { not state.prefers(keys[j].1, keys[i].1) }
  }
}

// Whether this member of a working set is the only one with this branch, and no candidate that has
// it was to be preferred.
spec fn is_best_for(before: State, after: State, key: (Name, InputId), branch: Branch) -> Bool {
  before.input_reaches(key, branch) and every other: (Name, InputId) {
    if other != key
        and other.0 == key.0
        and before.candidates.row(other) is not none
        and before.input_reaches(other, branch) {
      after.working.row(other) is none and not before.prefers(other.1, key.1)
    }
  }
}

fn choose_working_set(edit state: State, name: Name, branch_count: BranchCount, now: Moment) {
  claim state.has_inputs_of(old state)
  claim if (old state).has_linked_rows() { state.has_linked_rows() }
  claim if (old state).has_true_ranks() { state.has_true_ranks() }
  claim every other: Name { other == name or state.has_same_build(old state, other) }
  claim every branch: Branch {
    if (old state).candidates_reach(name, branch) { state.working_set_reaches(name, branch) }
  }

  claim every key: (Name, InputId) {
    if (old state).has_linked_rows()
        and (old state).has_true_ranks()
        and key.0 == name
        and state.working.row(key) is not none {
      any branch: Branch { is_best_for(old state, state, key, branch) }
    }
  }

  spec before = state
  keys = ranked_candidates(state, name)
  check_distinct(keys)
  verdicts = judge(state, keys, branch_count)
  apply_verdicts(edit state, keys, verdicts, now)
  prove every i in 0..keys.size {
    every branch: Branch {
      if before.has_true_ranks() and is_first_for(before, keys, verdicts, i, branch) {
        is_best_for(before, state, keys[i], branch)
      }
    }
  }

  prove every i in 0..keys.size {
    if before.has_true_ranks() and verdicts[i] is :chosen {
      any branch: Branch { is_best_for(before, state, keys[i], branch) }
    }
  }

  prove every key: (Name, InputId) {
    if before.has_linked_rows() and key.0 == name and state.working.row(key) is not none {
      keys.has(key)
    }
  }

  prove every key: (Name, InputId) {
    if key.0 != name { not keys.has(key) }
  }

  prove every key in keys {
    every branch: Branch {
      if before.input_reaches(key, branch) { state.working_set_reaches(name, branch) }
    }
  }
}

fn judge(state: State, keys: [(Name, InputId)], branch_count: BranchCount) -> List<Verdict> {
  claim result.size == keys.size
  claim every key in keys {
    every branch: Branch {
      if state.input_reaches(key, branch) {
        any i in 0..keys.size {
          result[i] is :chosen and state.input_reaches(keys[i], branch)
        }
      }
    }
  }

  claim every i in 0..keys.size {
    if result[i] is :chosen {
      any branch: Branch { is_first_for(state, keys, result, i, branch) }
    }
  }

  reached =
    keys.map(key => state.measurements.get(key)?.branches else panic("a candidate is measured"))
  prove every i in 0..keys.size {
    every branch: Branch {
      state.input_reaches(keys[i], branch) == reached[i].has(branch)
    }
  }

  cover.choose(reached, branch_count)
}

spec fn is_first_for(
  state: State,
  keys: [(Name, InputId)],
  verdicts: [Verdict],
  at: Int,
  branch: Branch,
) -> Bool {
  0 <= at < keys.size and state.input_reaches(keys[at], branch) and every other in 0..keys.size {
    if other != at and state.input_reaches(keys[other], branch) {
      other > at and verdicts.get(other) is not some(:chosen)
    }
  }
}

fn apply_verdicts(edit state: State, keys: [(Name, InputId)], verdicts: [Verdict], now: Moment) {
  proved require verdicts.size == keys.size and keys.all_distinct(key => key)
  proved require every key in keys { state.candidates.row(key) is not none }
  claim state.has_inputs_of(old state)
  claim if (old state).has_linked_rows() { state.has_linked_rows() }
  claim if (old state).has_true_ranks() { state.has_true_ranks() }
  claim every i in 0..keys.size {
    (state.working.row(keys[i]) is not none) == (verdicts[i] is :chosen)
  }

  claim every key: (Name, InputId) {
    keys.has(key) or identical(state.working.row(key), (old state).working.row(key))
  }

  for done, key in keys {
    invariant state.has_inputs_of(old state)
    invariant if (old state).has_linked_rows() { state.has_linked_rows() }
    invariant if (old state).has_true_ranks() { state.has_true_ranks() }
    invariant every i in done..keys.size { state.candidates.row(keys[i]) is not none }
    invariant every i in 0..done {
      (state.working.row(keys[i]) is not none) == (verdicts[i] is :chosen)
    }

    invariant every other: (Name, InputId) {
      keys.has(other) or identical(state.working.row(other), (old state).working.row(other))
    }

    if verdicts[done] is :outdone { state.candidates.remove(key) }

    is_chosen = verdicts[done] is :chosen
    if is_chosen == state.working.has(key) { continue }
    if is_chosen { state.working.insert(key, Chosen {}) } else { state.working.remove(key) }
    retirement.update_countdown(edit state, key.1, now)
  }
}

// Pins have no say in the working set, so taking one away can't lose a branch.
pub fn set_pin(edit state: State, id: InputId, take pin: Pin?, now: Moment) {
  var input = find_input(state, id)
  input.pin = pin
  state.inputs.put(id, input)
  retirement.update_countdown(edit state, id, now)
}

// Gives up a build's working set. `clear_build` does the work, which may be too much for one
// change.
pub fn close_build(edit state: State, name: Name, now: Moment) {
  branch_count = find_build(state, name).branch_count
  if state.current_build == name {
    fail error.conflict("the current build can't be closed", code: "is_current")
  }

  state.builds.put(name, Build { branch_count, is_open: false, clear_at: now })
}

const clearing_batch = 500

// Removes the next batch of a closed build's measurements.
pub fn clear_build(edit state: State, name: Name, now: Moment) {
  claim state.has_inputs_of(old state)
  claim if (old state).is_valid() { state.is_valid() }
  claim state.keeps_coverage_of(old state) and state.keeps_builds_apart(old state)

  var build = state.builds.get(name) else panic("a row that's due is there")
  if build.is_open { panic("only a closed build is due to be cleared") }
  for key in state.measurements.all().under(name).limit(clearing_batch).keys() {
    invariant state.has_inputs_of(old state)
    invariant every each: (Name, InputId) { not state.is_newly_measured(old state, each) }
    invariant if (old state).has_linked_rows() { state.has_linked_rows() }
    invariant if (old state).has_true_ranks() { state.has_true_ranks() }
    invariant every other: Name { other == name or state.has_same_build(old state, other) }

    state.measurements.remove(key)
    state.candidates.remove(key)
    state.working.remove(key)
    retirement.update_countdown(edit state, key.1, now)
  }

  build.clear_at = if state.measurements.count_under(name) == 0 { none } else { now + 1ms }
  state.builds.put(name, build)
  prove if (old state).is_valid() { state.is_valid() } by {
    closed_build_is_ignored(old state, state, name)
  }
}
