// These tests break each rule in `State.rules` on purpose. The routes never do, so nothing else
// would notice if a rule were weakened or removed.

const rank = Rank { size: 1, arrival: 1 }
const candidate = Candidate { rank, branches_reached: 1 }

fn build_with(reached: List<u32>) -> Build {
  Build { branch_count: 10, reached: Frozen.of(copy reached) }
}

fn measure(edit state: State, build: Name, id: InputId, branches: List<u32>) {
  state.measurements.put((build, id), Measurement {
    branches: Frozen.of(copy branches),
    last_reporter: "mia",
  })
}

// The working set is "a", and "b" is redundant.
fn sample() -> State {
  var state = State { current_build: "v1" }
  state.builds.put("v1", build_with([1, 2]))
  for id in ["a", "b"] {
    state.inputs.put(id, Input { rank, contributor: "ann" })
    state.contents.put(id, Frozen.of([1]))
  }

  measure(edit state, "v1", "a", [1, 2])
  measure(edit state, "v1", "b", [2])
  state.working.put(("v1", "a"), Chosen {})
  state
}

// Returns the name of the first rule that the edit breaks.
fn broken_rule(make_edit: fn(edit State), role: Int = maintainer_role) -> Text? {
  broken_from(sample(), role, make_edit)
}

fn broken_from(before: State, role: Int, make_edit: fn(edit State)) -> Text? {
  var after = copy before, tx = saved_state.fake_tx("mia", Moment.epoch(), role)
  make_edit(edit after)
  saved_state.run_rules(before, after, edit tx)
  tx.broken_rule.map(rule => "{rule.text()}")
}

fn add_build(edit state: State, name: Name, reached: List<u32> = []) {
  state.builds.put(name, build_with(reached))
  if state.current_build is some(previous) { state.replaced_at.put(previous, Moment.epoch()) }
  state.current_build = name
}

test "a build keeps its name and its branch count" {
  rule = "a build keeps its name and its branch count"
  expect broken_rule(state => add_build(edit state, "v2")) is none
  expect broken_rule(state => state.builds.put("v1", Build { branch_count: 5 })) == rule
  expect broken_rule(state => state.builds.remove("v1")) == rule
}

test "only a maintainer manages keys, builds and the grace period" {
  rule = "only a maintainer manages keys, builds and the grace period"
  key = Key { role: :reader, hash: "00" }
  expect broken_rule(state => state.keys.put("ann", key)) is none
  expect broken_rule(state => state.keys.put("ann", key), role: 1) == rule
  expect broken_rule(state => state.builds.put("v2", Build { branch_count: 5 }), role: 1) == rule
  expect broken_rule(state => { state.grace_seconds = 1 }, role: 1) == rule
  expect broken_rule(state => { state.current_build = none }, role: 1) == rule
}

test "an input has its content, which never changes" {
  rule = "an input has its content, which never changes"
  expect broken_rule(state => state.contents.remove("a")) == rule
  expect broken_rule(state => state.contents.put("a", Frozen.of([2]))) == rule
  expect broken_rule(state => state.inputs.put("c", Input { rank, contributor: "ann" })) == rule
}

test "a build records every branch that's reported on it" {
  rule = "a build records every branch that's reported on it"
  expect broken_rule(state => measure(edit state, "v1", "b", [1, 2])) is none
  expect broken_rule(state => measure(edit state, "v1", "b", [2, 3])) == rule
  expect broken_rule(state => measure(edit state, "v2", "b", [2])) == rule
  expect broken_rule(state => state.builds.put("v1", build_with([1, 3]))) == rule
}

test "a working set reaches exactly its build's branches" {
  rule = "a working set reaches exactly its build's branches"
  expect broken_rule(state => state.working.put(("v1", "b"), Chosen {})) is none
  expect broken_rule(state => state.working.remove(("v1", "a"))) == rule
  expect broken_rule(state => state.measurements.remove(("v1", "a"))) == rule
  expect broken_rule(state => measure(edit state, "v1", "a", [1])) == rule
  expect broken_rule(state => state.builds.put("v1", build_with([1, 2, 3]))) == rule
}

test "another build's measurement doesn't count for a working set" {
  broken = broken_rule(state => {
    add_build(edit state, "v2", [1, 2])
    state.working.put(("v2", "a"), Chosen {})
  })

  expect broken == "a working set reaches exactly its build's branches"
}

test "a working set has only inputs that are kept" {
  broken = broken_rule(state => {
    measure(edit state, "v1", "c", [1])
    state.working.put(("v1", "c"), Chosen {})
  })

  expect broken == "a working set has only inputs that are kept"
}

fn pin(edit state: State, id: InputId) {
  expect state.inputs.update(id, input => {
    input.pin = Pin { reason: "a crash", maintainer: "mia", at: Moment.epoch() }
  })
}

test "only a maintainer changes a pin" {
  expect broken_rule(state => pin(edit state, "b")) is none
  expect broken_rule(state => pin(edit state, "b"), role: 1) == "only a maintainer changes a pin"
}

const week = 168h

fn count_down(edit state: State, id: InputId, build: Name, left: Duration) {
  expect state.inputs.update(id, input => {
    input.countdown = Countdown { build, ends: Moment.epoch() + left }
  })
}

fn remove_input(edit state: State, id: InputId) {
  state.record_change(id)
  state.inputs.remove(id)
  state.contents.remove(id)
}

test "only a maintainer closes a build, for good, and never the current one" {
  closed = Build { branch_count: 10, is_open: false }
  expect broken_rule(state => state.builds.put("v1", closed)) == "the current build is open"

  var before = sample()
  before.builds.put("v0", Build { branch_count: 10 })
  expect broken_from(before, maintainer_role, state => state.builds.put("v0", closed)) is none
  expect broken_from(before, contributor_role, state => state.builds.put("v0", closed))
    == "only a maintainer manages keys, builds and the grace period"

  before.builds.put("v0", closed)
  expect broken_from(before, maintainer_role, state => state.builds.put("v0", build_with([])))
    == "a closed build stays closed"
}

test "a candidate has been measured on its build" {
  rule = "a candidate has been measured on its build"
  expect broken_rule(state => state.candidates.put(("v2", "b"), candidate)) == rule

  var before = sample()
  before.candidates.put(("v1", "b"), candidate)
  expect broken_from(before, maintainer_role, state => state.measurements.remove(("v1", "b")))
    == rule
}

test "a measurement stays whole until its input retires or its build closes" {
  rule = "a measurement stays whole until its input retires or its build closes"
  expect broken_rule(state => measure(edit state, "v1", "b", [])) == rule
  expect broken_rule(state => measure(edit state, "v1", "b", [1])) == rule
  expect broken_rule(state => state.measurements.remove(("v1", "b"))) == rule

  is_open = each(true, false)
  var before = sample()
  before.builds.put("v0", Build { branch_count: 10, is_open })
  measure(edit before, "v0", "b", [])
  broken = broken_from(before, maintainer_role, state => state.measurements.remove(("v0", "b")))
  expect if is_open { broken == rule } else { broken is none }
}

test "only an input that's kept has measurements" {
  rule = "only an input that's kept has measurements"
  expect broken_rule(state => measure(edit state, "v1", "c", [1])) == rule
  expect broken_rule(state => remove_input(edit state, "b")) == rule
}

fn sample_with_two_builds() -> State {
  var state = sample()
  add_build(edit state, "v2")
  state
}

test "a build is current from when it's added until another is" {
  rule = "a build is current from when it's added until another is"
  expect broken_rule(state => state.builds.put("v2", build_with([]))) == rule
  expect broken_rule(state => { state.current_build = none }) == rule
}

// Makes v1 current in place of v2, and leaves the countdowns as they are.
fn go_back(edit state: State) {
  state.replaced_at.put("v2", Moment.epoch())
  state.replaced_at.remove("v1")
  state.current_build = "v1"
}

test "only a maintainer goes back, and only to an open build" {
  var before = sample_with_two_builds()
  pin(edit before, "b")
  expect broken_from(before, maintainer_role, state => go_back(edit state)) is none
  expect broken_from(before, each(0, contributor_role), state => go_back(edit state))
    == "only a maintainer manages keys, builds and the grace period"

  before.builds.put("v1", Build { branch_count: 10, is_open: false })
  expect broken_from(before, maintainer_role, state => go_back(edit state))
    == "the current build is open"
}

test "a new build doesn't start with an older one's measurements" {
  broken = broken_rule(state => {
    add_build(edit state, "v2", [1, 2])
    measure(edit state, "v2", "a", [1, 2])
    state.working.put(("v2", "a"), Chosen {})
  })

  expect broken == "a new build has no measurements"
}

test "a change reports on one build at most" {
  before = sample_with_two_builds()
  expect broken_from(before, contributor_role, state => measure(edit state, "v2", "b", [])) is none
  broken = broken_from(before, contributor_role, state => {
    measure(edit state, "v1", "b", [1, 2])
    measure(edit state, "v2", "b", [])
  })

  expect broken == "a change reports on one build at most"
}

test "neither a reader nor a job records a report" {
  expect broken_rule(state => measure(edit state, "v1", "b", [1, 2]), role: 0)
    == "only a contributor reports"
}

// Adds an input of Mia's, with this many bytes.
fn add_own_input(edit state: State, size: Size, ranked_as: Rank? = none) {
  state.record_change("c")
  state.inputs.put("c", Input {
    rank: ranked_as else Rank { size, arrival: 1 },
    contributor: "mia",
  })

  state.contents.put("c", Frozen.of(List.filled(size, u8(0))))
}

test "an input is ranked by its size and arrival, for good" {
  rule = "an input is ranked by its size and arrival, for good"
  expect broken_rule(state => add_own_input(edit state, 1, rank)) is none

  wrong = each(Rank { ..rank, size: 0 }, Rank { ..rank, size: 2 }, Rank { ..rank, arrival: 0 })
  expect broken_rule(state => add_own_input(edit state, 1, wrong)) == rule
  expect broken_rule(state => state.inputs.put("b", Input { rank: wrong, contributor: "ann" }))
    == rule
}

test "a candidate has its input's rank and its measurement's size" {
  rule = "a candidate has its input's rank and its measurement's size"
  expect broken_rule(state => state.candidates.put(("v1", "b"), candidate)) is none

  wrong = each(
    Candidate { ..candidate, rank: Rank { ..rank, size: 0 } },
    Candidate { ..candidate, rank: Rank { ..rank, arrival: 0 } },
    Candidate { ..candidate, branches_reached: 0 },
  )
  expect broken_rule(state => state.candidates.put(("v1", "b"), wrong)) == rule

  var before = sample()
  before.candidates.put(("v1", "b"), candidate)
  expect broken_from(before, maintainer_role, state => measure(edit state, "v1", "b", [1, 2]))
    == rule
}

// Leaves Mia this many bytes of her quota. The sample's two measurements are hers, and count for
// 2,012 bytes.
fn sample_with_room(room: Size) -> State {
  var state = sample()
  size = (1 << 30) - 2012 - 1000 - room
  state.inputs.put("large", Input { rank: Rank { ..rank, size }, contributor: "mia" })
  state
}

test "a contributor's inputs and reports take at most 1 GiB" {
  message = "Your inputs and reports would take more than 1 GiB."
  nearly_full = sample_with_room(1005)
  expect broken_from(nearly_full, maintainer_role, state => add_own_input(edit state, 5)) is none
  expect broken_from(nearly_full, maintainer_role, state => add_own_input(edit state, 6)) == message

  full = sample_with_room(0)
  expect broken_from(full, maintainer_role, state => measure(edit state, "v1", "b", [1, 2]))
    == message
}

fn broken_by_a_candidate(before: State) -> Text? {
  broken_from(before, maintainer_role, state => state.candidates.put(("v1", "b"), candidate))
}

test "a build has room for 20,000 candidates, with 50 million branches between them" {
  message = "This build has too many inputs that are each the shortest for some branch."
  var full = sample()
  full.candidates.put(("v1", "a"), Candidate { rank, branches_reached: 49_999_999 })
  expect broken_by_a_candidate(full) is none
  full.candidates.put(("v1", "a"), Candidate { rank, branches_reached: 50_000_000 })
  expect broken_by_a_candidate(full) == message

  full = sample()
  for i in 1..20_000 { full.candidates.put(("v1", "{i}"), candidate) }
  expect broken_by_a_candidate(full) is none
  full.candidates.put(("v1", "a"), candidate)
  expect broken_by_a_candidate(full) == message
}
