// The route by which test machines follow the suite.
import error
import json { Json }
import server/http { Request }
import server/verbs { Verbs }
import ./access { Reader }
import ./cursors { Revision, Visit }
import ./paging { PageSize }
import ./state { database, History, InputId, State }
import ./suite

pub fn add_routes(edit router: http.Router<Text>) { router.read("GET /suite/changes", list) }

const max_page_bytes = 8 << 20

data Added is Json { id: InputId, content: Frozen<List<u8>> }

// As in `changes.CorpusChanges`, each input is in one list at most, and `history` is the latest.
data SuiteChanges is Json {
  added: List<Added> = [],
  removed: List<InputId> = [],
  next: Int,
  history: History,
  has_more: Bool = false,
}

fn list(_: Reader, request: Request, visit: Visit) -> SuiteChanges {
  database.read(request, state => changes_since(state, visit.since, visit.history, visit.limit))
}

fn changes_since(
  state: State,
  since: Revision,
  history: History?,
  limit: PageSize,
) -> SuiteChanges {
  claim succeeds
    == (since <= state.suite_revision and (since == 0 or has_reached(state, history, since)))
  claim if succeeds and state.has_complete_suite_feed() { is_page(state, since, result) }
  claim if succeeds {
    result.added.size + result.removed.size <= limit and bytes_in(result) <= 8 << 20
  }

  claim if succeeds and state.has_complete_suite_feed() and result.has_more {
    result.added.size + result.removed.size == limit or is_out_of_room(state, result)
  }

  error.check(since == 0 or history is not none, "send the `history` that came with this `since`")
  cursors.check(state.suite_revision, state.suite_histories, since, history)

  var page = SuiteChanges { next: since, history: state.suite_history }, bytes = 0
  while page.added.size + page.removed.size < limit {
    invariant bytes == bytes_in(page) and bytes <= max_page_bytes

    // The page is right wherever it stops.
    invariant if state.has_complete_suite_feed() { has_just_its_changes(state, since, page) }

    id = first_change_after(state, page.next) else break
    if suite.has(state, id) {
      content = state.contents.get(id) else panic("an input in the suite is kept")
      if bytes + content.size > max_page_bytes { break }
      bytes += content.size
      page.added.push(Added { id, content })
    } else {
      page.removed.push(id)
    }

    page.next = state.suite.get(id)?.revision else panic("a walk's rows are there")
  }

  page.has_more = page.next < state.suite_revision
  page
}

fn first_change_after(state: State, cursor: Revision) -> InputId? {
  claim if result is some(id) { is_first_after(state, cursor, id) }
  claim if result is none {
    every id: InputId { state.suite_revision_of(id) <= cursor }
  }

  ids = state.suite.all_by(it => it.revision).after(cursor).limit(1).keys()
  ids.first()
}

// Whether this suite has had that history, at this cursor or later.
spec fn has_reached(state: State, history: History?, cursor: Int) -> Bool {
  history is some(sent) and state.suite_histories.row(sent) is some(revision) and cursor <= revision
}

spec fn is_page(state: State, since: Int, page: SuiteChanges) -> Bool {
  has_just_its_changes(state, since, page)
    and page.has_more == (page.next < state.suite_revision)
    and page.history == state.suite_history
}

// Whether a page has just the changes from `since` to its `next`, each in the right list.
spec fn has_just_its_changes(state: State, since: Int, page: SuiteChanges) -> Bool {
  has_ids = every id: InputId {
    is_due = since < state.suite_revision_of(id) <= page.next
    adds(page, id) == (is_due and state.is_in_suite(id))
      and page.removed.has(id) == (is_due and not state.is_in_suite(id))
  }

  has_contents = every added in page.added {
    state.contents.row(added.id) is some(content) and identical(content, added.content)
  }

  has_ids and has_contents and since <= page.next <= state.suite_revision
}

spec fn adds(page: SuiteChanges, id: InputId) -> Bool {
  any added in page.added { added.id == id }
}

spec fn bytes_in(page: SuiteChanges) -> Int { page.added.sum(added => added.content.size) }

// Whether the first change after this page would take it over 8 MiB.
spec fn is_out_of_room(state: State, page: SuiteChanges) -> Bool {
  any id: InputId {
    is_first_after(state, page.next, id)
      and state.is_in_suite(id)
      and bytes_in(page) + state.size_of(id) > 8 << 20
  }
}

spec fn is_first_after(state: State, cursor: Int, id: InputId) -> Bool {
  cursor < state.suite_revision_of(id) and every other: InputId {
    not (cursor < state.suite_revision_of(other) < state.suite_revision_of(id))
  }
}

// As in changes.stet, these lemmas follow one input, which the machine either holds or doesn't.
spec fn is_in_step(state: State, cursor: Int, id: InputId, holds: Bool) -> Bool {
  0 <= cursor <= state.suite_revision
    and (state.suite_revision_of(id) > cursor or holds == state.is_in_suite(id))
}

pub proof fn new_machine_is_in_step(state: State, id: InputId) {
  require state.has_true_suite()
  claim is_in_step(state, 0, id, holds: false)
}

pub proof fn change_leaves_machine_in_step(
  before: State,
  after: State,
  cursor: Int,
  id: InputId,
  holds: Bool,
) {
  require is_in_step(before, cursor, id, holds), after.announces_suite_from(before)
  claim is_in_step(after, cursor, id, holds)
}

pub proof fn page_leaves_machine_in_step(
  state: State,
  cursor: Int,
  page: SuiteChanges,
  id: InputId,
  holds: Bool,
) {
  require state.has_true_suite(), is_in_step(state, cursor, id, holds), is_page(state, cursor, page)
  claim is_in_step(state, page.next, id, holds_after(page, id, holds))
  claim page.has_more or holds_after(page, id, holds) == state.is_in_suite(id)
}

spec fn holds_after(page: SuiteChanges, id: InputId, held: Bool) -> Bool {
  (held or adds(page, id)) and not page.removed.has(id)
}
