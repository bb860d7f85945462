// How the corpus takes in inputs, reports and pins, and gives up a build. These functions work on a
// plain State. One that fails may leave it half edited, and the store then discards the change.
import error
import server/saved_state { Tx }
import ./cover { Branch, BranchCount }
import ./retirement
import ./state { Build, Candidate, Chosen, Input, InputId, Measurement, Name, Pin, Rank, State }

pub fn find_build(state: State, name: Name) -> Build {
  build = state.builds.get(name) else fail error.not_found("there's no such build")
  if not build.is_open {
    fail error.new(410, "that build has been closed", code: "closed")
  }

  build
}

pub fn find_input(state: State, id: InputId) -> Input {
  state.inputs.get(id) else fail error.not_found("there's no such input")
}

// Returns false if the corpus already has this input.
pub fn add_input(edit state: State, id: InputId, content: [u8], contributor: Str) -> Bool {
  if state.inputs.has(id) { return false }
  state.record_change(id)
  rank = Rank { size: content.size, arrival: state.revision }
  state.inputs.insert(id, Input { rank, contributor })
  state.contents.insert(id, Frozen.of(copy content))
  true
}

// Records that an input reached these branches on a build, as well as any reported earlier.
pub fn report(edit state: State, tx: Tx, name: Name, id: InputId, branches: [Branch]) {
  claim state.has_inputs_of(old state)

  var build = find_build(state, name)
  rank = find_input(state, id).rank
  error.check(
    branches.all(branch => branch < build.branch_count),
    "this build's branches are numbered from 0 to {build.branch_count - 1}",
    code: "unknown_branch",
  )

  earlier = state.measurements.get((name, id))?.branches else cover.no_branches()
  all = cover.union(earlier, branches)
  state.measurements.put((name, id), Measurement { branches: all, last_reporter: tx.user_id })
  state.candidates.put((name, id), Candidate { rank, branches_reached: all.size })
  choose_working_set(edit state, name, build.branch_count, tx.now)
  retirement.update_countdown(edit state, id, tx.now)

  reached = cover.union(build.reached, branches)
  if reached.size > build.reached.size {
    build.reached = reached
    state.builds.put(name, build)
  }
}

fn choose_working_set(edit state: State, name: Name, branch_count: BranchCount, now: Moment) {
  claim state.has_inputs_of(old state)

  keys = state.candidates.all_by(it => it.rank).under(name).keys()
  reached =
    keys.map(key => state.measurements.get(key)?.branches else panic("a candidate is measured"))
  for i, verdict in cover.choose(reached, branch_count) {
    key = keys[i]
    if verdict is :outdone { state.candidates.remove(key) }

    is_chosen = verdict is :chosen
    if is_chosen == state.working.has(key) { continue }
    if is_chosen { state.working.insert(key, Chosen {}) } else { state.working.remove(key) }
    retirement.update_countdown(edit state, key.1, now)
  }
}

// Pins have no say in the working set, so taking one away can't lose a branch.
pub fn set_pin(edit state: State, id: InputId, take pin: Pin?, now: Moment) {
  var input = find_input(state, id)
  input.pin = pin
  state.inputs.put(id, input)
  retirement.update_countdown(edit state, id, now)
}

// Gives up a build's working set. `clear_build` does the work, which may be too much for one
// change.
pub fn close_build(edit state: State, name: Name, now: Moment) {
  branch_count = find_build(state, name).branch_count
  if state.current_build == name {
    fail error.conflict("the current build can't be closed", code: "is_current")
  }

  state.builds.put(name, Build { branch_count, is_open: false, clear_at: now })
}

const clearing_batch = 500

// Removes the next batch of a closed build's measurements.
pub fn clear_build(edit state: State, name: Name, now: Moment) {
  for key in state.measurements.all().under(name).limit(clearing_batch).keys() {
    state.measurements.remove(key)
    state.candidates.remove(key)
    state.working.remove(key)
    retirement.update_countdown(edit state, key.1, now)
  }

  var build = state.builds.get(name) else panic("a row that's due is there")
  build.clear_at = if state.measurements.count_under(name) == 0 { none } else { now + 1ms }
  state.builds.put(name, build)
}
