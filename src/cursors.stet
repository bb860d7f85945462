// What the two lists of changes, the corpus's and the suite's, have in common. A test machine's
// cursor says how far it has read one of them. It's the `next` and the `history` of its last page,
// which it sends back as `since` and `history`.
import error
import server/http
import server/store
import ./paging { PageSize }
import ./state { History }

pub type Revision = Int where it >= 0

// A request for the page that follows a cursor.
pub data Visit { since: Revision = 0, history: History? = none, limit: PageSize = 1000 }
Visit is http.Query { null_is_none = false }  // An empty history is unknown, and not left out.

// Fails if a list of changes, with this latest revision and these histories, can't have given out
// this cursor.
pub fn check(
  latest: Int,
  histories: store.Table<History, Int>,
  since: Revision,
  history: History?,
) {
  is_known = since == 0
    or history is not some(sent)
    or (histories.get(sent) is some(revision) and since <= revision)
  if since > latest or not is_known {
    fail error.conflict(
      "this corpus has no such revision, so empty your copy and start from 0",
      code: "ahead",
    )
  }
}
