// The routes by which maintainers let contributors and test machines in.
import codec
import error
import json { Json }
import server/auth
import server/http { Created, Reply, Request, Response }
import server/verbs { Verbs }
import ./access { Maintainer }
import ./paging { Page, Wanted }
import ./state { database, Key, KeyRole, Name }
import ./turns

pub fn add_routes(edit router: http.Router<Text>) {
  router.read("GET /keys", list)
  router.write("POST /keys", issue)
  router.write("DELETE /keys/:name", revoke)
}

data Holder is Json { name: Name, role: KeyRole }

fn list(_: Maintainer, request: Request, wanted: Wanted) -> Page<Holder> {
  database.read(request, state => {
    keys = state.keys.all()
    Page.of(keys.page(wanted.from, wanted.limit, (name, key) => Holder { name, role: key.role }))
  })
}

// Only the token's hash is saved, so this is the one time that it's shown.
fn issue(caller: Maintainer, request: Request, holder: Holder) -> Response {
  token = auth.new_token()
  response = turns.write(request, caller, (state, _) => {
    if state.keys.has(holder.name) { fail error.conflict("that name has a key", code: "taken") }
    state.keys.insert(holder.name, Key { role: holder.role, hash: codec.hex(token.hash) })
    Created(holder).respond()
  })

  response.with_token("token", token)
}

fn revoke(caller: Maintainer, request: Request, name: Name) -> Response {
  turns.write(request, caller, (state, _) => {
    if not state.keys.has(name) { fail error.not_found() }
    state.keys.remove(name)
    http.empty(204)
  })
}
