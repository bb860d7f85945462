// The route by which test machines catch up with the corpus.
import error
import json { Json }
import server/http { Request }
import server/verbs { Verbs }
import ./access { Reader }
import ./paging { PageSize }
import ./state { database, InputId, State }

pub fn add_routes(edit router: http.Router<Text>) { router.read("GET /changes", list) }

type Revision = Int where it >= 0
data Wanted is http.Query { since: Revision = 0, limit: PageSize = 1000 }

// Each input is in one list at most, by what happened to it last. `next` is the `since` of the
// following request, whether that's for another page or on the next visit.
pub data Changes is Json {
  added: List<InputId> = [],
  retired: List<InputId> = [],
  next: Int,
  has_more: Bool = false,
}

fn list(_: Reader, request: Request, wanted: Wanted) -> Changes {
  database.read(request, state => changes_since(state, wanted.since, wanted.limit))
}

pub fn changes_since(state: State, since: Int, limit: PageSize) -> Changes {
  if since > state.revision {
    fail error.conflict("this corpus has no such revision, so start again from 0", code: "ahead")
  }

  var found = Changes { next: since }
  for row in state.changes.all_by(it => it.revision).after(since).limit(limit) {
    id = row.key()
    if state.inputs.has(id) { found.added.push(id) } else { found.retired.push(id) }
    found.next = row.value().revision
  }

  found.has_more = found.next < state.revision
  found
}
