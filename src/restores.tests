// Test machines follow both lists of changes through generated uploads, pins, builds, retirements,
// crashes and restores. One that's told there's no more has to hold just its list's inputs, and one
// is sent back to 0 just when its list has lost a change that was made before its last page.
import random
import server/scenarios { day, kill, power_loss, start }
import ./helpers {
  Backup, add_build, back_up, current_build, maintainer, make_current, pass, pin, restore, show,
  unpin, upload, with_server,
}
import ./machines { Feed, Machine }

type FileNumber = Int where 0 <= it < 6
type BranchNumber = Int where 0 <= it < 3
type Which = Int where 0 <= it < 2
type Limit = Int where 1 <= it <= 3

const files: List<Text> = ["", "b", "cc", "dd", "eee", "f"]

type Step =
  | upload(FileNumber, BranchNumber?)
  | pin(FileNumber)
  | unpin(FileNumber)
  | add_build
  | go_back(Which)
  | pass_a_week
  | back_up(Which)
  | restore(Which)
  | crash(cuts_power: Bool)
  | fetch_a_page(Which, Limit)

// The files that a list's machines should hold. `past` has the number of each step that changed
// them.
data Expected { feed: Feed, members: List<Text> = [], past: List<Int> = [] }

fn Expected.catch_up(edit self, step_number: Int) {
  members = files.filter(file => {
    shown = show(file)
    shown.status() == 200 and (@feed is :corpus or shown.json_at("in_suite") == "true")
  })

  if members != @members { @past.push(step_number) }
  @members = members
}

// `past` is its list's, as of the machine's last page.
data Watched { machine: Machine, past: List<Int> = [] }

// Returns whether it has to ask again.
fn Watched.fetch_a_page(edit self, expected: Expected, limit: Limit) -> Bool {
  if expected.past.first_items(@past.size) != @past {
    expect expected.feed.says_to_start_over("{@machine.cursor()}&limit={limit}")

    // It keeps its lost history, since a cursor of 0 has to work with any.
    self = Watched { machine: Machine { feed: expected.feed, history: @machine.history } }
    return true
  }

  page = @machine.visit(limit)
  @past = expected.past
  entries = page.added.size + page.gone.size
  expect if page.has_more {
    entries == limit
  } else {
    entries <= limit and @machine.holds_just(expected.members)
  }

  page.has_more
}

fn play(steps: [Step]) {
  with_server(() => {
    _ = add_build("first")
    var lists = Feed.all.map(feed => Expected { feed })
    var pairs = Feed.all.map(feed => List.filled(2, Watched { machine: Machine { feed } }))
    var backups = List<(Backup, List<Expected>)>.filled(2, (back_up(), lists))
    for number, step in steps {
      match step {
        :upload(file, branch) => {
          build = current_build()
          branches: List<Int> = if branch is some(only) { [only] } else { [] }
          expect upload(maintainer(), build, files[file], branches).status() is 200 | 201
        }
        :pin(file) => _ = pin(files[file])
        :unpin(file) => _ = unpin(files[file])
        :add_build => expect add_build("v{number}").status() == 201
        :go_back(which) => {
          builds = maintainer().get("/builds")
          name = builds.text_at("items.{which % builds.int_at("items.size")}.name")
          expect make_current(name).status() == 200
        }
        :pass_a_week => pass(day * 7)
        :back_up(which) => backups[which] = (back_up(), lists)
        :restore(which) => {
          restore(backups[which].0)
          lists = backups[which].1
          pass(0s)  // Inputs may have come due since the backup.
        }
        :crash(cuts_power) => {
          if cuts_power { power_loss() } else { kill() }
          start([])
        }
        :fetch_a_page(which, limit) => for i, expected in lists {
          _ = pairs[i][which].fetch_a_page(expected, limit)
        }
      }

      for edit expected in lists { expected.catch_up(number) }
    }

    for i, expected in lists {
      for edit watched in pairs[i] {
        while watched.fetch_a_page(expected, 2) {}
      }
    }
  })
}

test "machines stay in step through restores" (steps: List<Step>) with scenarios {
  set_time_limit(5m)
  play(steps)
}

// Generated lists are short, and a list of changes needs many steps to pass a cursor that it has
// lost. Here most uploads reach nothing, so the corpus often changes.
test "machines stay in step through restores when inputs often retire" with scenarios {
  set_time_limit(5m)
  var rng = random.new(each(0..6))
  play(List.filled_by(100, _ => match rng.below(20) {
    0..=6 => Step.upload(rng.below(6), BranchNumber.of(rng.below(15)))
    7..=9 => :pass_a_week
    10..=11 => :back_up(rng.below(2))
    12..=13 => :restore(rng.below(2))
    14 => :crash(cuts_power: rng.below(2) == 0)
    else => :fetch_a_page(rng.below(2), 1 + rng.below(3))
  }))
}

test "machines stay in step through restores when the suite often changes" with scenarios {
  set_time_limit(5m)
  var rng = random.new(each(0..6))
  play(List.filled_by(100, _ => match rng.below(27) {
    0..=7 => Step.upload(rng.below(5), BranchNumber.of(rng.below(4)))
    8..=9 => :pin(rng.below(5))
    10..=11 => :unpin(rng.below(5))
    12 => :add_build
    13 => :pass_a_week
    14..=15 => :back_up(rng.below(2))
    16..=17 => :restore(rng.below(2))
    18 => :crash(cuts_power: rng.below(2) == 0)
    19..=20 => :go_back(rng.below(2))
    else => :fetch_a_page(rng.below(2), 1 + rng.below(3))
  }))
}
