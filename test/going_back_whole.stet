// Checks that the built server goes back whole or not at all when the change is far larger than any
// other, with each row as long as names can make it, and beside other writers. Set INPUTS to try
// another size.
import exec
import settings
import tasks
import web
import /src/state { Candidate, Chosen, Countdown, Measurement, id_of }
import ./support/built_server {
  Build, Input, add_build, current_build, maintainer, make_current, put, retirement_of, set_grace,
  start, stop, upload,
}
import ./support/seeds

const build = "b".repeat(100)
const contributor = "holder:" + "k".repeat(100)

// Input i is redundant, and its countdown ends i seconds after `first_end`.
fn save_seed(count: Int, first_end: Moment) {
  measurement = Measurement { branches: Frozen.of([1]), last_reporter: contributor }
  seeds.save(
    seed => {
      seed.builds.insert(build, state.Build { branch_count: 1000, reached: measurement.branches })
      seed.current_build = build
      (id, rank) = seed.add_input("a", contributor)
      seed.measurements.insert((build, id), measurement)
      seed.candidates.insert((build, id), Candidate { rank, branches_reached: 1 })
      seed.working.insert((build, id), Chosen {})
    },
    count,
    batch_size: 5000,
    add: (seed, i) => {
      (id, _) = seed.add_input("input {i}", contributor)
      seed.measurements.insert((build, id), measurement)
      _ = seed.inputs.update(id, input => {
        input.countdown = Countdown { build, ends: first_end + 1s * i }
      })
    },
  )
}

// Returns how far each of a thousand countdowns has moved, or none for one that isn't running.
fn moves(api: web.Client, count: Int, first_end: Moment) -> List<Duration?> {
  List.filled_by(1000, n => n * (count - 1) / 999).map(i => {
    retirement_of(api, id_of("input {i}")).map(end => end - (first_end + 1s * i))
  })
}

// A pin arrives and a retirement comes due while the change runs. Both have to happen too.
fn go_back_while_busy(api: web.Client) -> Build {
  set_grace(api, 3s)
  for name in ["v2", build] { _ = upload(api, "due", [], name) }
  pin = put(`{"reason":"a crash"}`)
  (counts, _) = tasks.all(
    () => make_current(api, build),
    () => {
      _ = tasks.sleep(1s)

      // One that has waited for too long gets 503.
      while api.send("/pins/{id_of("a")}", pin).status() == some(503) {}
    },
  )

  if api.get_json<Input>("/inputs/{id_of("a")}").standing != "pinned" { panic("a pin was lost") }
  deadline = Clock.monotonic() + 1m
  while api.send("/inputs/{id_of("due")}", web.Request {}).status() != some(404) {
    if Clock.monotonic() > deadline { panic("retirement didn't go on") }
    _ = tasks.sleep(100ms)
  }

  counts
}

fn main() {
  count = settings.int("INPUTS", min: 1) else 300_000
  first_end = Moment.from_ms(Clock.now().ms()) + 24h
  save_seed(count, first_end)
  var server = start()
  api = maintainer()
  adding = Clock.now()
  add_build(api, "v2")
  added = Clock.now()

  // The server is killed part way, unless it's very fast.
  first_asked = Clock.now()
  _ = tasks.all(
    () => {
      _ = make_current(api, build) catch _ {}
    },
    () => {
      _ = tasks.sleep(2s)
      _ = exec.stop(server, :kill, 0s)
    },
  )

  server = start()
  is_back = current_build(api).name == build
  if moves(api, count, first_end).any(move => (move is not none) != is_back) {
    panic("going back was left half done")
  }

  asked = if is_back { first_asked } else { Clock.now() }
  counts = go_back_while_busy(api)
  answered = Clock.now()
  Console.print("going back took {answered - asked}")
  if counts
      != (Build { name: build, branches_reached: 1, working_inputs: 1, unmeasured_inputs: 0 }) {
    panic("going back gave the wrong counts")
  }

  _ = exec.stop(server, :kill, 0s)
  server = start()
  moved = moves(api, count, first_end)
  pause = moved[0] else panic("going back didn't last")
  if moved.any(move => move != pause)
      or not (asked - added - 1ms <= pause <= answered - adding + 1ms) {
    panic("a countdown didn't resume with the time that it had left")
  }

  stop(server)
}
