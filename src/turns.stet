// The store drops a change that has run for 10 s if another is waiting behind it, and going back to
// a build can take longer than that. So while it runs, the other writers wait here instead.
import error
import tasks
import server/http { Request, Response }
import server/jobs
import server/saved_state { Author, Edit, EditWith }
import server/store
import ./state { database, State }

// Any number of turns may be `sharing`. While one is `alone`, or is waiting to be, no more begin.
pub type Writers { last_id: Int = 0, sharing: Set<Int> = Set(), alone: Int? = none }

pub locked port Turns = Writers { begin, end, is_reserved, is_drained }

pub unique type Turn { id: Int } cleanup Turns.end(id)

const changed = tasks.Notify.new()

pub fn Writers.new() -> Writers { Writers {} }

fn Writers.begin(edit self, is_alone: Bool) -> Turn? {
  if @is_reserved() { return none }
  @last_id += 1
  if is_alone { @alone = @last_id } else { @sharing.add(@last_id) }
  if is_alone { changed.wake_all() }
  Turn { id: @last_id }
}

fn Writers.end(edit self, id: Int) {
  if @is_reserved() { changed.wake_all() }
  _ = @sharing.swap_remove(id)
  if @alone == id { @alone = none }
}

fn Writers.is_reserved(self) -> Bool { @alone is not none }
fn Writers.is_drained(self) -> Bool { @sharing.is_empty() }

fn wait_for_turn(is_alone: Bool) -> Turn {
  if changed.wait_for_item(() => Turns.begin(is_alone)) is :ok(turn)
      and (not is_alone or changed.wait_until(() => Turns.is_drained())) {
    return turn
  }

  fail error.unavailable("a maintainer is going back to an older build")
}

// Use this in place of `database.write`.
pub inline fn write(request: Request, by: any Author, change: Edit<State, Response>) -> Response {
  _turn = wait_for_turn(is_alone: false)
  database.write(request, by, change)
}

// The same, for a change that may take many seconds.
pub inline fn write_alone(
  request: Request,
  by: any Author,
  change: Edit<State, Response>,
) -> Response {
  _turn = wait_for_turn(is_alone: true)
  database.write(request, by, change)
}

// Use this in place of `jobs.when_due`. The job is stopped for a change that runs alone, and then
// finds what's due again.
pub inline fn when_due<K: store.SavedKey>(
  times: pure fn(State) -> store.Times<K>,
  step: EditWith<State, K>,
) {
  while changed.wait_for_item(() => Turns.begin(is_alone: false)) is :ok(_turn) {
    tasks.cancel_when(
      () => jobs.when_due(database, times, step),
      () => { _ = changed.wait_until(() => Turns.is_reserved()) },
    )
  }
}
