// The route by which test machines follow the suite.
import error
import json { Json }
import server/http { Request }
import server/verbs { Verbs }
import ./access { Reader }
import ./changes { Revision, Wanted }
import ./paging { PageSize }
import ./state { database, History, InputId, State }
import ./suite

pub fn add_routes(edit router: http.Router<Text>) { router.read("GET /suite/changes", list) }

const max_page_bytes = 8 << 20

data Added is Json { id: InputId, content: Frozen<List<u8>> }

// As in `changes.Changes`, each input is in one list at most, and `history` is the latest.
data Page is Json {
  added: List<Added>,
  removed: List<InputId>,
  next: Int,
  history: History,
  has_more: Bool,
}

fn list(_: Reader, request: Request, wanted: Wanted) -> Page {
  database.read(request, state => page_since(state, wanted.since, wanted.history, wanted.limit))
}

fn page_since(state: State, since: Revision, history: History?, limit: PageSize) -> Page {
  error.check(since == 0 or history is not none, "send the `history` that came with this `since`")
  changes.check_cursor(state.suite_revision, state.suite_histories, since, history)

  due = state.suite.all_by(it => it.revision).after(since).limit(limit).keys()
  ids = due[..count_that_fit(state, due)]
  next = if ids.last() is some(id) {
    state.suite.get(id)?.revision else panic("a walk's rows are there")
  } else {
    since
  }

  Page {
    added: ids
      .filter(id => suite.has(state, id))
      .map(id => Added { id, content: content_of(state, id) }),
    removed: ids.filter(id => not suite.has(state, id)),
    next,
    history: state.suite_history,
    has_more: next < state.suite_revision,
  }
}

// Returns how many of these changes, from the first, have room for their contents on one page.
fn count_that_fit(state: State, ids: [InputId]) -> Size {
  var bytes = 0
  for at, id in ids {
    if suite.has(state, id) { bytes += content_of(state, id).size }
    if bytes > max_page_bytes { return at }
  }

  ids.size
}

fn content_of(state: State, id: InputId) -> Frozen<List<u8>> {
  state.contents.get(id) else panic("an input in the suite is kept")
}
