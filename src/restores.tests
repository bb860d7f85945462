// Test machines follow the changes through generated uploads, retirements, crashes and restores.
// One that's told there's no more has to hold just what's kept, and one is sent back to 0 only if
// the corpus has lost a change that was made before its last page.
import json
import random
import server/scenarios { day, kill, power_loss, start }
import ./helpers {
  Backup, add_build, back_up, id, maintainer, pass, restore, show, upload, with_server,
}

type FileNumber = Int where 0 <= it < 6
type Which = Int where 0 <= it < 2
type Limit = Int where 1 <= it <= 3

const files: List<Text> = ["a", "b", "c", "d", "e", "f"]

type Step =
  | upload(FileNumber, stays: Bool)
  | pass_a_week
  | back_up(Which)
  | restore(Which)
  | crash(cuts_power: Bool)
  | fetch_a_page(Which, Limit)

// `past` has the number of each step that changed what this corpus keeps.
data Corpus { kept: Set<Text> = Set(), past: List<Int> = [] }

fn Corpus.catch_up(edit self, step_number: Int) {
  kept = Set.of(files.filter(file => show(file).status() == 200).map(file => id(file)))
  if kept != @kept { @past.push(step_number) }
  @kept = kept
}

// `past` is the corpus's, as of this machine's last page.
data Machine { ids: Set<Text> = Set(), since: Int = 0, history: Text = "", past: List<Int> = [] }

// Returns whether it has to ask again.
fn Machine.fetch_a_page(edit self, corpus: Corpus, limit: Limit) -> Bool {
  reply = maintainer().get("/changes?since={@since}&history={@history}&limit={limit}")
  if corpus.past.first_items(@past.size) != @past {
    expect reply.status() == 409
    self = Machine { history: @history }
    return true
  }

  expect reply.status() == 200
  page = json.parse(reply.body)
  for each in page.at("added").items() { @ids.add(each.text()) }
  for each in page.at("retired").items() { _ = @ids.swap_remove(each.text()) }
  @since = page.at("next").int()
  @history = page.at("history").text()
  @past = corpus.past
  expect @history.size <= 100 and @history.percent_encode() == @history

  has_more = page.at("has_more").bool()
  expect has_more or @ids == corpus.kept
  has_more
}

fn play(steps: [Step]) {
  with_server(() => {
    _ = add_build("v1")
    var corpus = Corpus {}, machines = List.filled(2, Machine {})
    var backups = List<(Backup, Corpus)>.filled(2, (back_up(), corpus))
    for number, step in steps {
      match step {
        :upload(file, stays) => {
          branches: List<Int> = if stays { [file] } else { [] }
          expect upload(maintainer(), "v1", files[file], branches).status() is 200 | 201
        }
        :pass_a_week => pass(day * 7)
        :back_up(which) => backups[which] = (back_up(), corpus)
        :restore(which) => {
          restore(backups[which].0)
          corpus = backups[which].1
          pass(0s)  // Inputs may have come due since the backup.
        }
        :crash(cuts_power) => {
          if cuts_power { power_loss() } else { kill() }
          start([])
        }
        :fetch_a_page(which, limit) => _ = machines[which].fetch_a_page(corpus, limit)
      }

      corpus.catch_up(number)
    }

    for edit machine in machines {
      while machine.fetch_a_page(corpus, 2) {}
    }
  })
}

test "machines stay in step through restores" (steps: List<Step>) with scenarios {
  set_time_limit(5m)
  play(steps)
}

// Generated lists are short, and a corpus needs many steps to pass a cursor that it has lost.
test "machines stay in step through restores on long runs" with scenarios {
  set_time_limit(5m)
  var rng = random.new(each(0..6))
  play(List.filled_by(100, _ => match rng.below(20) {
    0..=6 => Step.upload(rng.below(6), stays: rng.below(5) == 0)
    7..=9 => :pass_a_week
    10..=11 => :back_up(rng.below(2))
    12..=13 => :restore(rng.below(2))
    14 => :crash(cuts_power: rng.below(2) == 0)
    else => :fetch_a_page(rng.below(2), 1 + rng.below(3))
  }))
}
