// Takes generated steps on the real server and in a slow, plain model, and compares the two after
// each. A test machine follows the changes meanwhile, and has to end up with just what's kept. Two
// more follow the suite, one after every step and one a page at a time.
import json { Json }
import random
import server/scenarios { day, kill, start }
import ./helpers {
  add_build, id, lists, maintainer, make_current, pass, pin, reached, report, set_grace, show,
  unpin, upload, with_server,
}
import ./machines { Machine }

// Few files, builds and branches, so that steps often meet.
type FileNumber = Int where 0 <= it < 5
type BuildsBack = Int where 0 <= it < 2
type Recency = Int where 0 <= it < 3
type BranchBits = Int where 0 <= it < 16
type GraceDays = Int where 1 <= it <= 3

const files: List<Text> = ["a", "b", "cc", "dd", "eee"]

type Step =
  | report(FileNumber, BranchBits)
  | report_on_older(FileNumber, BuildsBack, BranchBits)
  | measure(FileNumber, BranchBits)
  | pin(FileNumber)
  | unpin(FileNumber)
  | add_build
  | make_current(Recency)
  | close_build(BuildsBack)
  | set_grace(GraceDays)
  | pass_a_day
  | fetch_a_page
  | crash
  | restart(is_held: Bool)

// An input retires on the last of these days, with half a day to spare on either side.
fn grace_period(days: GraceDays) -> Duration { day * days - 12h }

// A countdown begins, pauses or resumes at some time during a step, so the model knows its times
// just that closely.
data Between { earliest: Moment, latest: Moment }
data Countdown { days_left: Int, ends: Between, paused: Between? = none }

data File {
  content: Text,
  is_pinned: Bool = false,
  is_carried: Bool = false,
  countdown: Countdown? = none,
  branches: Map<Int, Set<Int>> = Map(),  // by build
  outdone_on: Set<Int> = Set(),
}

data Model {
  kept: List<File> = [],                     // in the order that they arrived
  ever_reached: Map<Int, Set<Int>> = Map(),  // by build, for those that are open
  current: Int = 0,
  newest: Int = 0,
  grace_days: GraceDays = 2,
  is_held: Bool = false,
}

// Returns the files that are still in the running on this build, shortest first.
fn Model.candidates(self, build: Int) -> List<File> {
  @kept
    .filter(file => file.branches.has(build) and not file.outdone_on.has(build))
    .sorted_by(file => file.content.size)
}

fn Model.working_set(self, build: Int) -> List<Text> {
  var members = @candidates(build)
  for file in members.reversed() {
    others = members.filter(other => other.content != file.content)
    if reached_by(others, build) == reached_by(members, build) { members = others }
  }

  members.map(file => file.content)
}

fn reached_by(members: [File], build: Int) -> Set<Int> {
  var all = Set<Int>()
  for file in members { all.add_all(file.branches.get(build) else continue) }
  all
}

fn Model.is_needed(self, file: File) -> Bool {
  file.is_pinned or @ever_reached.any((build, _) => @working_set(build).has(file.content))
}

fn Model.is_redundant(self, file: File) -> Bool {
  file.branches.has(@current) and not @is_needed(file)
}

fn Model.standing(self, file: File) -> Text {
  if @is_redundant(file) { return "redundant" }
  if file.is_pinned { return "pinned" }
  if not file.branches.has(@current) { return "unmeasured" }
  if @working_set(@current).has(file.content) { "working" } else { "needed_by_older_build" }
}

fn Model.is_in_suite(self, file: File) -> Bool {
  file.is_pinned or file.is_carried or @working_set(@current).has(file.content)
}

fn Model.suite(self) -> List<File> { @kept.filter(file => @is_in_suite(file)) }

fn branches_in(bits: Int) -> List<Int> {
  [0, 1, 2, 3].filter(branch => ((bits >> branch) & 1) == 1)
}

fn Model.report(edit self, content: Str, build: Int, bits: Int) {
  branches = branches_in(bits)
  status = upload(maintainer(), "v{build}", content, branches).status()
  if not @ever_reached.has(build) {
    expect status == if build < 0 { 404 } else { 410 }
    return
  }

  is_new = not @kept.any(file => file.content == content)
  expect status == if is_new { 201 } else { 200 }
  if is_new { @kept.push(File { content }) }
  @record(content, build, branches)
}

// Reports on the current build by the input's id, without its content.
fn Model.measure(edit self, content: Str, bits: Int) {
  reply = report(maintainer(), "v{@current}", content, branches_in(bits))
  is_kept = @kept.any(file => file.content == content)
  expect reply.status() == if is_kept { 200 } else { 404 }
  if is_kept { @record(content, @current, branches_in(bits)) }
}

fn Model.record(edit self, content: Str, build: Int, branches: [Int]) {
  @ever_reached.get_or_insert(build, Set()).extend(branches)
  for edit file in @kept {
    if file.content != content { continue }
    file.branches.get_or_insert(build, Set()).extend(branches)
    _ = file.outdone_on.swap_remove(build)
    if build == @current { file.is_carried = false }
  }

  candidates = @candidates(build)
  for edit file in @kept {
    at = candidates.find_where(other => other.content == file.content) else continue
    if reached_by(candidates[..at], build).has_all(reached_by([file], build)) {
      file.outdone_on.add(build)
    }
  }
}

fn Model.set_pin(edit self, content: Str, is_pinned: Bool) {
  reply = if is_pinned { pin(content) } else { unpin(content) }
  expect reply.status() == if @kept.any(file => file.content == content) { 204 } else { 404 }
  for edit file in @kept {
    if file.content == content { file.is_pinned = is_pinned }
  }
}

fn Model.replace_current(edit self, build: Int) {
  members = @working_set(@current)
  for edit file in @kept {
    if members.has(file.content) { file.is_carried = true }
    if file.branches.has(build) { file.is_carried = false }
  }

  @current = build
}

fn Model.add_build(edit self) {
  @newest += 1
  @replace_current(@newest)
  @ever_reached[@current] = Set()
  expect add_build("v{@current}").status() == 201
}

fn Model.make_current(edit self, build: Int) {
  reply = make_current("v{build}")
  if not @ever_reached.has(build) {
    expect reply.status() == if build < 0 { 404 } else { 410 }
    return
  }

  expect reply.status() == 200 and reply.body == maintainer().get("/current-build").body
  if build != @current { @replace_current(build) }
}

// Counts back from the newest build, and skips the current one.
fn Model.older_build(self, back: BuildsBack) -> Int {
  if @newest - back > @current { @newest - back } else { @newest - back - 1 }
}

fn Model.set_grace(edit self, days: GraceDays) {
  @grace_days = days
  expect set_grace(grace_period(days)).status() == 200
}

// Call this after each step, with the time that it began.
fn Model.update_countdowns(edit self, began: Moment) {
  step = Between { earliest: Moment.from_ms(began.ms()), latest: Clock.now() }
  countdowns = @kept.map(file => @countdown_after(step, file))
  for i, countdown in countdowns { @kept[i].countdown = countdown }
}

fn Model.countdown_after(self, step: Between, file: File) -> Countdown? {
  if @is_needed(file) { return none }
  if not file.branches.has(@current) {
    countdown = try file.countdown
    return Countdown { ..countdown, paused: countdown.paused else step }
  }

  period = grace_period(@grace_days)
  countdown = file.countdown else return Countdown {
    days_left: @grace_days,
    ends: Between { earliest: step.earliest + period, latest: step.latest + period },
  }

  // The end is put off by as long as the pause lasted. One that was past its time has none left.
  paused = countdown.paused else return countdown
  Countdown {
    days_left: countdown.days_left,
    ends: Between {
      earliest: step.earliest + max(countdown.ends.earliest - paused.latest, 0s),
      latest: step.latest + max(countdown.ends.latest - paused.earliest, 0s),
    },
  }
}

fn Model.pass_days(edit self, days: Int) {
  pass(day * days)
  for edit file in @kept {
    if edit file.countdown is some(countdown) and countdown.paused is none {
      countdown.days_left -= days
    }
  }

  if not @is_held { @kept.retain(file => not file.is_due()) }
}

fn File.is_due(self) -> Bool {
  @countdown is some(countdown) and countdown.paused is none and countdown.days_left <= 0
}

fn Model.restart(edit self, is_held: Bool) {
  @is_held = is_held
  start(["HOLD_RETIREMENT={if is_held { 1 } else { 0 }}"])
}

fn Model.compare(self) {
  for content in files {
    if @kept.first_where(it => it.content == content) is some(file) {
      @compare_input(file)
    } else {
      expect show(content).status() == 404
    }
  }

  for build, branches in @ever_reached {
    members = @working_set(build)
    expect lists("/builds/v{build}/working-set", members.map(member => member[..]))
    expect reached_by(@kept.filter(file => members.has(file.content)), build) == branches
    expect reached("v{build}") == branches.keys().sorted()

    unmeasured = @kept.filter(file => not file.branches.has(build))
    expect lists("/builds/v{build}/unmeasured", unmeasured.map(file => file.content[..]))

    urgent = unmeasured.filter(file => @is_in_suite(file))
    expect lists("/builds/v{build}/unmeasured?suite=true", urgent.map(file => file.content[..]))
  }

  @compare_counts()
  @compare_suite()
}

fn Model.compare_suite(self) {
  (shown, members) = (maintainer().get("/suite"), @suite())
  expect shown.text_at("build") == "v{@current}" and shown.int_at("inputs") == members.size
  expect shown.int_at("bytes") == members.sum(file => file.content.size)
  expect shown.int_at("carried") == @kept.count(file => file.is_carried)
}

fn Model.compare_input(self, file: File) {
  shown = show(file.content)
  expect shown.status() == 200 and shown.int_at("size") == file.content.size
  expect shown.text_at("standing") == @standing(file)
  expect shown.json_at("in_suite") == "{@is_in_suite(file)}"
  if file.countdown is some(countdown) and countdown.paused is none {
    retires_at = json.decode<Moment>(shown.json_at("retires_at"))
    expect countdown.ends.earliest <= retires_at <= countdown.ends.latest
  } else {
    expect shown.json_at("retires_at") == "null"
  }

  for build, branches in file.branches {
    if not @ever_reached.has(build) { continue }
    measured = maintainer().get("/builds/v{build}/inputs/{id(file.content)}/branches")
    expect measured.json_at("branches") == json.encode(branches.keys().sorted())
  }
}

data Counts is Json {
  name: Text,
  is_current: Bool,
  branches_reached: Int,
  working_inputs: Int,
  unmeasured_inputs: Int,
}

fn Model.compare_counts(self) {
  expected = @ever_reached.map((build, branches) => Counts {
    name: "v{build}",
    is_current: build == @current,
    branches_reached: branches.size,
    working_inputs: @working_set(build).size,
    unmeasured_inputs: @kept.count(file => not file.branches.has(build)),
  })

  listed = json.decode<List<Counts>>(maintainer().get("/builds").json_at("items"))
  expect listed == expected.sorted_by(counts => counts.name)
}

// A machine on the corpus's list may leave its history out. Returns whether there's more.
fn visit_without_history(edit machine: Machine) -> Bool {
  machine.history = none
  machine.visit(limit: 2).has_more
}

// The machine was up to date before this step, so it's sent just what the step has changed.
fn Model.compare_visit(self, edit machine: Machine) {
  earlier = copy machine.ids
  page = machine.visit()
  expect not page.has_more and @is_held_by(machine)
  expect page.added.size == machine.ids.difference(earlier).size
  expect page.gone.size == earlier.difference(machine.ids).size
}

fn Model.is_held_by(self, machine: Machine) -> Bool {
  machine.holds_just(@suite().map(file => file.content))
}

fn play(steps: [Step]) {
  with_server(() => {
    var model = Model { current: -1, newest: -1 }, mirror = Machine { feed: :corpus }
    var eager = Machine { feed: :suite }, slow = Machine { feed: :suite }
    model.add_build()
    model.set_grace(2)
    for step in steps {
      began = Clock.now()
      match step {
        :report(file, bits) => model.report(files[file], model.current, bits)
        :report_on_older(file, back, bits) =>
          model.report(files[file], model.older_build(back), bits)
        :measure(file, bits) => model.measure(files[file], bits)
        :pin(file) => model.set_pin(files[file], true)
        :unpin(file) => model.set_pin(files[file], false)
        :add_build => model.add_build()
        :make_current(back) => model.make_current(model.newest - back)
        :close_build(back) => {
          build = model.older_build(back)
          was_open = model.ever_reached.swap_remove(build) is not none
          expect (maintainer().delete("/builds/v{build}").status() == 204) == was_open
          pass(0s)
        }
        :set_grace(days) => model.set_grace(days)
        :pass_a_day => model.pass_days(1)
        :fetch_a_page => {
          _ = visit_without_history(edit mirror)
          expect slow.visit(limit: 2).has_more or model.is_held_by(slow)
        }
        :crash => {
          kill()
          start([])
        }
        :restart(is_held) => model.restart(is_held)
      }

      model.update_countdowns(began)
      if model.kept.any(file => file.is_due()) { model.pass_days(0) }
      model.compare()
      model.compare_visit(edit eager)
    }

    // Whatever is redundant by now has to retire.
    if model.is_held { model.restart(is_held: false) }
    model.pass_days(3)
    model.compare()
    while visit_without_history(edit mirror) {}
    expect mirror.holds_just(model.kept.map(file => file.content))
    slow.catch_up()
    expect model.is_held_by(slow)
  })
}

test "the server agrees with a plain model" (steps: List<Step>) with scenarios {
  set_time_limit(5m)
  play(steps)
}

// The kinds of long run:
// - `plain` has a little of most things.
// - With `new_builds`, every file reaches little, so most countdowns span several builds.
// - With `going_back`, a few builds take turns, so a countdown often resumes on its own build.
// - With `holds`, inputs are often past their time when something else happens.
type Mix = plain | new_builds | going_back | holds

// How often each kind of run takes each kind of step.
table Kind        | plain: Size | new_builds: Size | going_back: Size | holds: Size {
  report          | 7           | 9                | 7                | 7
  report_on_older | 1           | 2                | 3                | 3
  pin             | 1           | 1                | 1                | 1
  unpin           | 2           | 2                | 2                | 2
  add_build       | 1           | 3                | 2                | 1
  make_current    | 0           | 0                | 7                | 5
  close_build     | 2           | 2                | 1                | 1
  pass_a_day      | 3           | 3                | 4                | 7
  fetch_a_page    | 2           | 0                | 1                | 0
  measure         | 2           | 0                | 0                | 0
  set_grace       | 1           | 1                | 1                | 0
  restart         | 0           | 0                | 0                | 4
  crash           | 1           | 1                | 1                | 1
}

fn Mix.weight_of(self, kind: Kind) -> Size {
  match self {
    :plain => kind.plain
    :new_builds => kind.new_builds
    :going_back => kind.going_back
    :holds => kind.holds
  }
}

fn Mix.draw_step(self, edit rng: random.Rng) -> Step {
  (file, back) = (rng.below(5), rng.below(2))
  bits = match self {
    :plain => rng.below(16) & rng.below(16)
    :new_builds => rng.below(2)
    :going_back | :holds => rng.below(4) & rng.below(4)
  }

  kinds = Kind.all.flat_map(kind => List.filled(@weight_of(kind), kind))
  match kinds[rng.below(kinds.size)] {
    :report => :report(file, bits)
    :report_on_older =>
      :report_on_older(file, back, if self is :new_builds { rng.below(4) } else { bits })
    :pin => :pin(file)
    :unpin => :unpin(file)
    :add_build => :add_build
    :make_current => :make_current(rng.below(3))
    :close_build => :close_build(back)
    :pass_a_day => :pass_a_day
    :fetch_a_page => :fetch_a_page
    :measure => :measure(file, bits)
    :set_grace => :set_grace(1 + rng.below(3))
    :restart => :restart(is_held: rng.below(4) > 0)
    :crash => :crash
  }
}

// Generated lists are short, and an input needs many steps to retire and come back.
test "the server agrees with the model on long runs" with scenarios {
  set_time_limit(5m)
  mix = each(Mix.all)
  var rng = random.new(each(0..6))
  play(List.filled_by(120, _ => mix.draw_step(edit rng)))
}
