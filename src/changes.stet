// The route by which test machines catch up with the corpus.
import json { Json }
import server/http { Request }
import server/verbs { Verbs }
import ./access { Reader }
import ./cursors { Revision, Visit }
import ./paging { PageSize }
import ./state { database, History, InputId, State }

pub fn add_routes(edit router: http.Router<Text>) { router.read("GET /changes", list) }

// Each input is in one list at most, by what happened to it last. `next` is the `since` of the
// following request, whether that's for another page or on the next visit.
//
// `history` is that of the latest revision, even if `next` is earlier. A page passes over an input
// that changed again after `next`, so it's wrong for a corpus that has lost that later change.
data CorpusChanges is Json {
  added: List<InputId> = [],
  retired: List<InputId> = [],
  next: Int,
  history: History,
  has_more: Bool = false,
}

fn list(_: Reader, request: Request, visit: Visit) -> CorpusChanges {
  database.read(request, state => changes_since(state, visit.since, visit.history, visit.limit))
}

fn changes_since(
  state: State,
  since: Revision,
  history: History?,
  limit: PageSize,
) -> CorpusChanges {
  claim fails
    == (since > state.revision
      or (since > 0 and history is some(sent) and not has_reached(state, sent, since)))
  claim if succeeds and state.has_complete_feed() { is_page(state, since, result) }
  claim if succeeds { result.added.size + result.retired.size <= limit }

  cursors.check(state.revision, state.histories, since, history)
  ids = changed_ids(state, since, limit)
  next = if ids.last() is some(id) {
    state.changes.get(id)?.revision else panic("a walk's rows are there")
  } else {
    since
  }

  CorpusChanges {
    added: ids.filter(id => state.inputs.has(id)),
    retired: ids.filter(id => not state.inputs.has(id)),
    next,
    history: state.history,
    has_more: next < state.revision,
  }
}

// Whether this corpus has had that history, at this cursor or later.
spec fn has_reached(state: State, history: History, cursor: Int) -> Bool {
  state.histories.row(history) is some(revision) and cursor <= revision
}

// A page has just the changes from `since` to its `next`, each in the right list. If there are any
// to send, it moves the cursor on, so a machine that keeps asking comes to the end.
spec fn is_page(state: State, since: Int, page: CorpusChanges) -> Bool {
  has_just_its_changes = every id: InputId {
    is_due = since < state.revision_of(id) <= page.next
    page.added.has(id) == (is_due and state.is_kept(id))
      and page.retired.has(id) == (is_due and not state.is_kept(id))
  }

  has_just_its_changes
    and since <= page.next <= state.revision
    and (since < page.next or since == state.revision)
    and page.has_more == (page.next < state.revision)
    and page.history == state.history
}

// Returns the first inputs whose last change came after `since`.
fn changed_ids(state: State, since: Revision, limit: PageSize) -> List<InputId> {
  claim result.size <= limit
  claim every id in result {
    since < state.revision_of(id) <= state.revision_of(result[result.size - 1])
  }

  claim every id: InputId {
    if since < state.revision_of(id) and not result.has(id) {
      result.last() is some(last) and state.revision_of(last) <= state.revision_of(id)
    }
  }

  state.changes.all_by(it => it.revision).after(since).limit(limit).keys()
}

// A test machine is in step if it's right about each input that hasn't changed since its cursor.
// These lemmas follow one input, which the machine either holds or doesn't. Together they cover any
// order of pages and changes.
spec fn is_in_step(state: State, cursor: Int, id: InputId, holds: Bool) -> Bool {
  0 <= cursor <= state.revision and (state.revision_of(id) > cursor or holds == state.is_kept(id))
}

pub proof fn new_machine_is_in_step(state: State, id: InputId) {
  require state.is_valid()
  claim is_in_step(state, 0, id, holds: false)
}

pub proof fn change_leaves_machine_in_step(
  before: State,
  after: State,
  cursor: Int,
  id: InputId,
  holds: Bool,
) {
  require is_in_step(before, cursor, id, holds), after.announces_changes_from(before)
  claim is_in_step(after, cursor, id, holds)
}

pub proof fn page_leaves_machine_in_step(
  state: State,
  cursor: Int,
  page: CorpusChanges,
  id: InputId,
  holds: Bool,
) {
  require is_in_step(state, cursor, id, holds), is_page(state, cursor, page)
  claim is_in_step(state, page.next, id, holds_after(page, id, holds))
}

pub proof fn last_page_leaves_just_what_is_kept(
  state: State,
  cursor: Int,
  page: CorpusChanges,
  id: InputId,
  holds: Bool,
) {
  require state.is_valid(), is_in_step(state, cursor, id, holds)
  require is_page(state, cursor, page), not page.has_more
  claim holds_after(page, id, holds) == state.is_kept(id)
}

spec fn holds_after(page: CorpusChanges, id: InputId, held: Bool) -> Bool {
  (held or page.added.has(id)) and not page.retired.has(id)
}
