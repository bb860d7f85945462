// What the tests in invariants/ share. They break each rule in `State.rules` on purpose. The routes
// never do, so nothing else would notice if a rule were weakened or removed.

const rank = Rank { size: 1, arrival: 1 }
const candidate = Candidate { rank, branches_reached: 1 }

// Returns the name of the first rule that the edit breaks.
fn broken_rule(make_edit: fn(edit State), role: Int = maintainer_role) -> Text? {
  broken_from(sample(), role, make_edit)
}

fn broken_from(before: State, role: Int, make_edit: fn(edit State)) -> Text? {
  var after = copy before, tx = saved_state.fake_tx("mia", Moment.epoch(), role)
  make_edit(edit after)
  saved_state.run_rules(before, after, edit tx)
  tx.broken_rule.map(rule => "{rule.text()}")
}

// The working set is "a", and "b" is redundant.
fn sample() -> State {
  var state = State { current_build: "v1" }
  state.builds.put("v1", build_with([1, 2]))
  for id in ["a", "b"] {
    state.inputs.put(id, Input { rank, contributor: "ann" })
    state.contents.put(id, Frozen.of([1]))
  }

  measure(edit state, "v1", "a", [1, 2])
  measure(edit state, "v1", "b", [2])
  state.working.put(("v1", "a"), Chosen {})
  state
}

fn sample_with_two_builds() -> State {
  var state = sample()
  add_build(edit state, "v2")
  state
}

fn build_with(reached: List<u32>) -> Build {
  Build { branch_count: 10, reached: Frozen.of(copy reached) }
}

fn closed_build() -> Build { Build { branch_count: 10, is_open: false } }

fn add_build(edit state: State, name: Name, reached: List<u32> = []) {
  state.builds.put(name, build_with(reached))
  if state.current_build is some(previous) { state.replaced_at.put(previous, Moment.epoch()) }
  state.current_build = name
}

// Makes v1 current in place of v2, and leaves the countdowns as they are.
fn go_back(edit state: State) {
  state.replaced_at.put("v2", Moment.epoch())
  state.replaced_at.remove("v1")
  state.current_build = "v1"
}

fn measure(edit state: State, build: Name, id: InputId, branches: List<u32>) {
  state.measurements.put((build, id), Measurement {
    branches: Frozen.of(copy branches),
    last_reporter: "mia",
  })
}

fn pin(edit state: State, id: InputId) {
  expect state.inputs.update(id, input => {
    input.pin = Pin { reason: "a crash", maintainer: "mia", at: Moment.epoch() }
  })
}

fn count_down(edit state: State, id: InputId, build: Name, left: Duration) {
  expect state.inputs.update(id, input => {
    input.countdown = Countdown { build, ends: Moment.epoch() + left }
  })
}

// Adds an input of Mia's, with this many bytes.
fn add_own_input(edit state: State, size: Size, ranked_as: Rank? = none) {
  state.record_change("c")
  state.inputs.put("c", Input {
    rank: ranked_as else Rank { size, arrival: 1 },
    contributor: "mia",
  })

  state.contents.put("c", Frozen.of(List.filled(size, u8(0))))
}

fn remove_input(edit state: State, id: InputId) {
  state.record_change(id)
  state.inputs.remove(id)
  state.contents.remove(id)
}
