// Takes generated steps on the real server and in a slow, plain model, and compares the two after
// each. A test machine follows the changes meanwhile, and has to end up with just what's kept.
import json
import random
import server/scenarios { day, kill, start }
import ./helpers {
  add_build, id, lists, maintainer, pass, pin, reached, show, unpin, upload, with_server,
}

// Few files, builds and branches, so that steps often meet.
type FileNumber = Int where 0 <= it < 5
type BuildsBack = Int where 0 <= it < 2
type BranchBits = Int where 0 <= it < 16

const files: List<Text> = ["a", "b", "cc", "dd", "eee"]

type Step =
  | report(FileNumber, BranchBits)
  | report_on_older(FileNumber, BuildsBack, BranchBits)
  | pin(FileNumber)
  | unpin(FileNumber)
  | add_build
  | close_build(BuildsBack)
  | pass_a_day
  | fetch_a_page
  | crash

// An input retires on the second day, with half a day to spare on either side.
const grace_seconds = 36 * 3600

data File {
  content: Text,
  is_pinned: Bool = false,
  days_redundant: Int = 0,
  branches: Map<Int, Set<Int>> = Map(),  // by build
  outdone_on: Set<Int> = Set(),
}

data Model {
  kept: List<File> = [],                     // in the order that they arrived
  ever_reached: Map<Int, Set<Int>> = Map(),  // by build, for those that are open
  current: Int = 0,
}

// Returns the files that are still in the running on this build, shortest first.
fn Model.candidates(self, build: Int) -> List<File> {
  @kept
    .filter(file => file.branches.has(build) and not file.outdone_on.has(build))
    .sorted_by(file => file.content.size)
}

fn Model.working_set(self, build: Int) -> List<Text> {
  var members = @candidates(build)
  for file in members.reversed() {
    others = members.filter(other => other.content != file.content)
    if reached_by(others, build) == reached_by(members, build) { members = others }
  }

  members.map(file => file.content)
}

fn reached_by(members: [File], build: Int) -> Set<Int> {
  var all = Set<Int>()
  for file in members { all.add_all(file.branches.get(build) else continue) }
  all
}

fn Model.is_redundant(self, file: File) -> Bool {
  not file.is_pinned
    and file.branches.has(@current)
    and not @ever_reached.any((build, _) => @working_set(build).has(file.content))
}

fn Model.report(edit self, content: Str, build: Int, bits: Int) {
  branches = [0, 1, 2, 3].filter(branch => ((bits >> branch) & 1) == 1)
  status = upload(maintainer(), "v{build}", content, branches).status()
  if not @ever_reached.has(build) {
    expect status == if build < 0 { 404 } else { 410 }
    return
  }

  is_new = not @kept.any(file => file.content == content)
  expect status == if is_new { 201 } else { 200 }
  if is_new { @kept.push(File { content }) }
  @ever_reached.get_or_insert(build, Set()).extend(branches)
  for edit file in @kept {
    if file.content != content { continue }
    file.branches.get_or_insert(build, Set()).extend(branches)
    _ = file.outdone_on.swap_remove(build)
  }

  candidates = @candidates(build)
  for edit file in @kept {
    at = candidates.find_where(other => other.content == file.content) else continue
    if reached_by(candidates[..at], build).has_all(reached_by([file], build)) {
      file.outdone_on.add(build)
    }
  }
}

fn Model.set_pin(edit self, content: Str, is_pinned: Bool) {
  reply = if is_pinned { pin(content) } else { unpin(content) }
  expect reply.status() == if @kept.any(file => file.content == content) { 204 } else { 404 }
  for edit file in @kept {
    if file.content == content { file.is_pinned = is_pinned }
  }
}

fn Model.add_build(edit self) {
  @current += 1
  @ever_reached[@current] = Set()
  expect add_build("v{@current}").status() == 201
}

// Lets some days pass, which may be none.
fn Model.age(edit self, days: Int) {
  redundant = @kept.map(file => @is_redundant(file))
  for i, is_redundant in redundant {
    @kept[i].days_redundant = if is_redundant { @kept[i].days_redundant + days } else { 0 }
  }

  @kept.retain(file => file.days_redundant < 2)
}

fn Model.compare(self) {
  for content in files {
    expect show(content).status() == if @kept.any(it => it.content == content) { 200 } else { 404 }
  }

  for build, branches in @ever_reached {
    members = @working_set(build)
    expect lists("/builds/v{build}/working-set", members.map(member => member[..]))
    expect reached_by(@kept.filter(file => members.has(file.content)), build) == branches
    expect reached("v{build}") == branches.keys().sorted()
  }
}

data Machine { ids: Set<Text> = Set(), cursor: Int = 0 }

// Returns whether there's more.
fn Machine.fetch_a_page(edit self) -> Bool {
  page = json.parse(maintainer().get("/changes?since={@cursor}&limit=2").body)
  for each in page.at("added").items() { @ids.add(each.text()) }
  for each in page.at("retired").items() { _ = @ids.swap_remove(each.text()) }
  @cursor = page.at("next").int()
  page.at("has_more").bool()
}

fn play(steps: [Step]) {
  with_server(() => {
    var model = Model { current: -1 }, machine = Machine {}
    model.add_build()
    expect maintainer().put("/grace-period", "\{\"seconds\":{grace_seconds}}").status() == 200
    for step in steps {
      match step {
        :report(file, bits) => model.report(files[file], model.current, bits)
        :report_on_older(file, back, bits) =>
          model.report(files[file], model.current - 1 - back, bits)
        :pin(file) => model.set_pin(files[file], true)
        :unpin(file) => model.set_pin(files[file], false)
        :add_build => model.add_build()
        :close_build(back) => {
          build = model.current - 1 - back
          was_open = model.ever_reached.swap_remove(build) is not none
          expect (maintainer().delete("/builds/v{build}").status() == 204) == was_open
          pass(0s)
        }
        :pass_a_day => {
          pass(day)
          model.age(1)
        }
        :fetch_a_page => _ = machine.fetch_a_page()
        :crash => {
          kill()
          start([])
        }
      }

      model.age(0)
      model.compare()
    }

    // Whatever is redundant by now has to retire.
    pass(day * 2)
    model.age(2)
    model.compare()
    while machine.fetch_a_page() {}
    expect machine.ids == Set.of(model.kept.map(file => id(file.content)))
  })
}

test "the server agrees with a plain model" (steps: List<Step>) with scenarios {
  set_time_limit(5m)
  play(steps)
}

// Generated lists are short, and an input needs many steps to retire and come back.
test "the server agrees with the model on long runs" with scenarios {
  set_time_limit(5m)
  var rng = random.new(each(0..6))
  play(List.filled_by(120, _ => {
    (file, back, bits) = (rng.below(5), rng.below(2), rng.below(16) & rng.below(16))
    match rng.below(20) {
      0..=6 => Step.report(file, bits)
      7 => :report_on_older(file, back, bits)
      8 => :pin(file)
      9..=10 => :unpin(file)
      11 => :add_build
      12..=13 => :close_build(back)
      14..=16 => :pass_a_day
      17..=18 => :fetch_a_page
      else => :crash
    }
  }))
}
