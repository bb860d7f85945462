// Test machines follow the suite through generated reports, pins, builds, crashes and restores. One
// that's told there's no more has to hold just the suite, and one is sent back to 0 just when the
// suite has lost a change that was made before its last page.
import random
import server/scenarios { day, kill, power_loss, start }
import ./helpers {
  Backup, Follower, add_build, back_up, current_build, maintainer, make_current, pass, pin, restore,
  says_to_start_over, show, unpin, upload, with_server,
}

type FileNumber = Int where 0 <= it < 5
type BranchNumber = Int where 0 <= it < 3
type Which = Int where 0 <= it < 2
type Limit = Int where 1 <= it <= 3

const files: List<Text> = ["", "b", "cc", "dd", "eee"]

type Step =
  | upload(FileNumber, BranchNumber?)
  | pin(FileNumber)
  | unpin(FileNumber)
  | add_build
  | go_back(Which)
  | pass_a_week
  | back_up(Which)
  | restore(Which)
  | crash(cuts_power: Bool)
  | fetch_a_page(Which, Limit)

// `past` has the number of each step that changed this suite's members.
data Suite { members: List<Text> = [], past: List<Int> = [] }

fn Suite.catch_up(edit self, step_number: Int) {
  members = files.filter(file => {
    shown = show(file)
    shown.status() == 200 and shown.json_at("in_suite") == "true"
  })

  if members != @members { @past.push(step_number) }
  @members = members
}

// `past` is the suite's, as of this machine's last page.
data Machine { follower: Follower = Follower {}, past: List<Int> = [] }

// Returns whether it has to ask again.
fn Machine.fetch_a_page(edit self, suite: Suite, limit: Limit) -> Bool {
  reply = @follower.ask(limit)
  if suite.past.first_items(@past.size) != @past {
    expect says_to_start_over(reply)
    self = Machine {}
    return true
  }

  expect reply.status() == 200
  has_more = @follower.apply(reply)
  @past = suite.past
  entries = reply.int_at("added.size") + reply.int_at("removed.size")
  expect if has_more {
    entries == limit
  } else {
    entries <= limit and @follower.holds_just(suite.members)
  }

  has_more
}

fn play(steps: [Step]) {
  with_server(() => {
    _ = add_build("first")
    var suite = Suite {}, machines = List.filled(2, Machine {})
    var backups = List<(Backup, Suite)>.filled(2, (back_up(), suite))
    for number, step in steps {
      match step {
        :upload(file, branch) => {
          build = current_build()
          branches: List<Int> = if branch is some(only) { [only] } else { [] }
          expect upload(maintainer(), build, files[file], branches).status() is 200 | 201
        }
        :pin(file) => _ = pin(files[file])
        :unpin(file) => _ = unpin(files[file])
        :add_build => expect add_build("v{number}").status() == 201
        :go_back(which) => {
          builds = maintainer().get("/builds")
          name = builds.text_at("items.{which % builds.int_at("items.size")}.name")
          expect make_current(name).status() == 200
        }
        :pass_a_week => pass(day * 7)
        :back_up(which) => backups[which] = (back_up(), suite)
        :restore(which) => {
          restore(backups[which].0)
          suite = backups[which].1
        }
        :crash(cuts_power) => {
          if cuts_power { power_loss() } else { kill() }
          start([])
        }
        :fetch_a_page(which, limit) => _ = machines[which].fetch_a_page(suite, limit)
      }

      suite.catch_up(number)
    }

    for edit machine in machines {
      while machine.fetch_a_page(suite, 2) {}
    }
  })
}

test "machines follow the suite through restores" (steps: List<Step>) with scenarios {
  set_time_limit(5m)
  play(steps)
}

// Generated lists are short, and a suite needs many steps to pass a cursor that it has lost.
test "machines follow the suite through restores on long runs" with scenarios {
  set_time_limit(5m)
  var rng = random.new(each(0..6))
  play(List.filled_by(100, _ => match rng.below(27) {
    0..=7 => Step.upload(rng.below(5), BranchNumber.of(rng.below(4)))
    8..=9 => :pin(rng.below(5))
    10..=11 => :unpin(rng.below(5))
    12 => :add_build
    13 => :pass_a_week
    14..=15 => :back_up(rng.below(2))
    16..=17 => :restore(rng.below(2))
    18 => :crash(cuts_power: rng.below(2) == 0)
    19..=20 => :go_back(rng.below(2))
    else => :fetch_a_page(rng.below(2), 1 + rng.below(3))
  }))
}
