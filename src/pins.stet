// The routes for pinning inputs that once exposed a bug.
import json { Json }
import server/http { Request, Response }
import server/verbs { Verbs }
import ./access { Maintainer, Reader }
import ./corpus
import ./paging { Page, Wanted }
import ./state { database, InputId, Pin, PinReason }
import ./turns

pub fn add_routes(edit router: http.Router<Text>) {
  router.read("GET /pins", list)
  router.write("PUT /pins/:id", add)
  router.write("DELETE /pins/:id", remove)
}

data PinView is Json { id: InputId, reason: Text, maintainer: Text, at: Moment }

fn list(_: Reader, request: Request, wanted: Wanted) -> Page<PinView> {
  database.read(request, state => {
    page = state.inputs.all_by(it => it.pinned_at).page(wanted.from, wanted.limit, (id, input) => {
      Pin { reason, maintainer, at } = try input.pin
      PinView { id, reason, maintainer, at }
    })

    Page.of(page)
  })
}

data NewPin is Json { reason: PinReason }

fn add(caller: Maintainer, request: Request, id: InputId, new: NewPin) -> Response {
  turns.write(request, caller, (state, tx) => {
    pin = Pin { reason: new.reason, maintainer: tx.user_id, at: tx.now }
    corpus.set_pin(edit state, id, pin, tx.now)
    http.empty(204)
  })
}

fn remove(caller: Maintainer, request: Request, id: InputId) -> Response {
  turns.write(request, caller, (state, tx) => {
    corpus.set_pin(edit state, id, none, tx.now)
    http.empty(204)
  })
}
