// The routes for uploading, measuring and downloading inputs.
import error
import json { Json }
import server/http { Request, Response }
import server/verbs { Verbs }
import ./access { Contributor, Reader }
import ./corpus
import ./cover { Branch }
import ./retirement { Standing }
import ./state { database, id_of, Content, InputId, Name, State }
import ./suite
import ./turns

pub fn add_routes(edit router: http.Router<Text>) {
  // The largest input, in base64, fits here along with every branch of the largest build. At the
  // quotas' limits, one that replaces a whole working set takes 2 to 3 s.
  router.with(http.Options { max_body: 10 << 20, cpu: 5s }, group => {
    group.write("POST /builds/:build/inputs", accept)
    group.write("POST /builds/:build/inputs/:id/branches", measure)
  })

  router.read("GET /builds/:build/inputs/:id/branches", list_branches)
  router.read("GET /inputs/:id", show)
  router.read("GET /inputs/:id/content", download)
}

data InputView { id: InputId, size: Size, standing: Standing, retires_at: Moment?, in_suite: Bool }
InputView is Json { writes_null = true }

fn view(state: State, id: InputId) -> InputView {
  input = corpus.find_input(state, id)
  standing = retirement.standing(state, id)
  retires_at = if standing is :redundant { input.countdown?.ends } else { none }
  InputView { id, size: input.rank.size, standing, retires_at, in_suite: suite.has(state, id) }
}

data Upload is Json { content: Content, branches: List<Branch> }

fn accept(by: Contributor, request: Request, build: Name, sent: Upload) -> Response {
  claim before corpus.add_input(_, input, content, _) {
    input == id_of(sent.content) and content == sent.content
  }

  claim before corpus.report(_, _, name, input, branches) {
    name == build and input == id_of(sent.content) and branches == sent.branches
  }

  claim before view(_, _) { corpus.report returned _ }

  id = id_of(sent.content)
  turns.write(request, by.caller, (state, tx) => {
    is_new = corpus.add_input(edit state, id, sent.content, tx.user_id)
    corpus.report(edit state, tx, build, id, sent.branches)
    http.json_of(if is_new { 201 } else { 200 }, view(state, id))
  })
}

data Report is Json { branches: List<Branch> }

fn measure(by: Contributor, request: Request, build: Name, id: InputId, sent: Report) -> Response {
  claim before corpus.report(_, _, name, input, branches) {
    name == build and input == id and branches == sent.branches
  }

  claim before view(_, _) { corpus.report returned _ }

  turns.write(request, by.caller, (state, tx) => {
    corpus.report(edit state, tx, build, id, sent.branches)
    http.json_of(200, view(state, id))
  })
}

fn list_branches(_: Reader, request: Request, build: Name, id: InputId) -> Report {
  database.read(request, state => {
    _ = corpus.find_build(state, build)
    Report { branches: copy error.found(state.measurements.get((build, id))).branches[..] }
  })
}

fn show(_: Reader, request: Request, id: InputId) -> InputView {
  database.read(request, state => view(state, id))
}

fn download(_: Reader, request: Request, id: InputId) -> Response {
  content = database.read(request, state => error.found(state.contents.get(id)))
  http.user_file_download("application/octet-stream", id, copy content[..])
}
