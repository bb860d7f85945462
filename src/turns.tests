shared port Room = Occupants { enter, leave }

type Occupants { count: Int = 0, has_loner: Bool = false }

fn Occupants.enter(edit self, is_alone: Bool) {
  expect not @has_loner and (not is_alone or @count == 0)
  @count += 1
  @has_loner = is_alone
}

fn Occupants.leave(edit self) {
  @count -= 1
  @has_loner = false
}

fn work(is_alone: Bool, time: Duration) {
  _turn = wait_for_turn(is_alone)
  Room.enter(is_alone)
  _ = tasks.sleep(time)
  Room.leave()
}

with Turns = Writers.new(), Room = Occupants {}

test "a turn that's alone overlaps no other, and everyone gets theirs" {
  simulate(only: [], () => {
    _ = tasks.map_index(5, i => {
      for _ in 0..2 { work(is_alone: i % 2 == 1, 1s) }
    })
  })
}

test "other turns run side by side" {
  began = Clock.monotonic()
  _ = tasks.map_index(5, _ => work(is_alone: false, 1s))
  expect Clock.monotonic() - began < 2s
}

test "a writer that gives up waiting holds nobody up" {
  (first, second) = each((true, false), (false, true), (true, true))
  _ = tasks.all(
    () => work(first, 10s),
    () => {
      _ = tasks.sleep(1s)
      expect tasks.limit_waits(1s, () => work(second, 1s)) fails error.Error { status: 503, .. }
    },
  )

  expect not Turns.is_reserved() and Turns.is_drained()
}
