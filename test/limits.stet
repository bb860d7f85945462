// Checks that the built server accepts uploads in time at README.md's limits: 20,000 inputs in the
// working set, with 50 million branches between them, on a build of a million branches. It also
// has to send a suite of that size, carry it to a new build, and go back to it with many redundant
// inputs.
import io
import json { Json }
import web
import /src/state { Candidate, Chosen, Measurement }
import ./support/built_server {
  Build, CorpusChanges, Suite, add_build, current_build, is_refused, maintainer, make_current,
  retirement_of, start, stop, suite_page, upload,
}
import ./support/seeds { Seed }

const branch_count = 1_000_000
const input_count = 20_000
const branches_each = 2500
const redundant_count = 100_000

// The server itself refuses an upload that takes 5 s of CPU time. This also allows for waiting.
const time_allowed = 15s

// Input i alone reaches branch i. Its others are spread over the build, which is the slowest case.
fn branches_of(i: Int) -> List<Int> {
  stride = (branch_count - input_count) / branches_each
  [i] + List.filled_by(branches_each - 1, at => input_count + at * stride + i % stride)
}

fn add_member(edit seed: Seed, i: Int) {
  (id, rank) = seed.add_input("input {i}")
  branches = Frozen.of(branches_of(i).map(branch => u32(branch)))
  seed.measurements.insert(("v1", id), Measurement { branches, last_reporter: "mia" })
  seed.candidates.insert(("v1", id), Candidate { rank, branches_reached: branches_each })
  seed.working.insert(("v1", id), Chosen {})
}

// Saves all of the inputs but number 0.
fn save_seed() {
  var is_reached = List.filled(branch_count, false)
  for i in 1..input_count {
    for branch in branches_of(i) { is_reached[branch] = true }
  }

  reached = Frozen.of(List.filled_by(branch_count, i => u32(i)).filter(i => is_reached[i]))
  seeds.save(
    seed => {
      seed.builds.insert("v1", state.Build { branch_count, reached })
      seed.current_build = "v1"
    },
    count: input_count - 1,
    batch_size: 1000,
    add: (seed, i) => add_member(edit seed, i + 1),
  )
}

// Adds v2, on which every input reaches nothing, and many more inputs that reach nothing on v1.
fn save_second_build() {
  nothing = Measurement { branches: Frozen.of([]), last_reporter: "mia" }
  seeds.save(
    seed => {
      seed.builds.insert("v2", state.Build { branch_count })
      seed.current_build = "v2"
      for id in seed.inputs.all().keys() { seed.measurements.insert(("v2", id), nothing) }
    },
    count: redundant_count,
    batch_size: 5000,
    add: (seed, i) => {
      (id, _) = seed.add_input("redundant {i}")
      for build in ["v1", "v2"] { seed.measurements.insert((build, id), nothing) }
    },
  )
}

fn upload_in_time(api: web.Client, content: Str, branches: [Int], standing: Str) {
  began = Clock.monotonic()
  input = upload(api, content, branches)
  took = Clock.monotonic() - began
  Console.print("\"{content}\" took {took}")
  if input.standing != standing { panic("an upload has the wrong standing") }
  if took > time_allowed { panic("an upload took too long") }
}

data Members is Json { items: List<Text> }

fn check_uploads() {
  save_seed()
  (server, api) = (start(), maintainer())

  // The seed has no histories and no suite, like the data of a release from before there were any.
  if api.get_json<Suite>("/suite").inputs != input_count - 1 { panic("older data has no suite") }
  since = input_count - 1
  history = api.get_json<CorpusChanges>("/changes?since={since}").history

  upload_in_time(api, "input 0", branches_of(0), "working")
  if api.get_json<CorpusChanges>("/changes?since={since}&history={history}").added
      != [state.id_of("input 0")] {
    panic("the first cursor on older data didn't work")
  }

  if current_build(api).working_inputs != input_count {
    panic("the working set isn't at its limit")
  }

  if api.get_json<Members>("/builds/v1/working-set").items.size != input_count {
    panic("the working set wasn't sent whole")
  }

  upload_in_time(api, "one with nothing new", branches_of(7), "redundant")
  if not is_refused(api, "one too many", [branch_count - 1], 409) {
    panic("an input over the limit wasn't refused")
  }

  // This is the most work that one upload can cause: it replaces the whole working set.
  upload_in_time(
    api,
    "short",
    List.filled_by(branch_count, i => i * 7919 % branch_count),
    "working",
  )
  expected = Build {
    name: "v1",
    branches_reached: branch_count,
    working_inputs: 1,
    unmeasured_inputs: 0,
  }

  if current_build(api) != expected { panic("the working set is wrong") }

  if api.get_json<Suite>("/suite").inputs != 1 { panic("the suite is wrong") }

  stop(server)
}

fn check_new_build() {
  save_seed()
  (server, api) = (start(), maintainer())
  _ = upload(api, "input 0", branches_of(0))
  first = suite_page(api)
  last = suite_page(api, after: first)
  sent = Set.of((first.added + last.added).map(added => state.id_of(added.content)))
  if last.has_more or sent != Set.of(api.get_json<Members>("/builds/v1/working-set").items) {
    panic("the suite wasn't sent in two pages")
  }

  add_build(api, "v2", branch_count)
  if api.get_json<Suite>("/suite") != (Suite { inputs: input_count, carried: input_count }) {
    panic("the working set wasn't carried")
  }

  if suite_page(api, after: last).next != last.next { panic("adding a build changed the suite") }
  if api.get_json<Members>("/builds/v2/unmeasured?suite=true&limit=10000").items.size != 10_000 {
    panic("the carried inputs aren't listed as unmeasured")
  }

  stop(server)
}

fn make_current_in_time(api: web.Client, name: Str) {
  began = Clock.monotonic()
  _ = make_current(api, name)
  took = Clock.monotonic() - began
  Console.print("making {name} current took {took}")
  if took > time_allowed { panic("changing the current build took too long") }
}

// Each change of build here moves a whole working set in or out of the suite, and every countdown.
fn check_going_back() {
  save_seed()
  save_second_build()
  (server, api) = (start(), maintainer())
  make_current_in_time(api, "v1")
  if api.get_json<Suite>("/suite") != (Suite { inputs: input_count - 1, carried: 0 }) {
    panic("the working set didn't join the suite")
  }

  id = state.id_of("redundant 0")
  ends = retirement_of(api, id) else panic("a countdown didn't start")
  make_current_in_time(api, "v2")
  if api.get_json<Suite>("/suite").inputs != 0 { panic("the working set didn't leave the suite") }
  if retirement_of(api, id) != ends { panic("a running countdown was moved") }

  stop(server)
}

fn main() {
  check_uploads()
  io.remove_tree("data")
  check_new_build()
  io.remove_tree("data")
  check_going_back()
}
