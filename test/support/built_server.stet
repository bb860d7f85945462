// What the scripts share. Each starts in an empty folder, with the program's path in PROGRAM, a
// free port in PORT, and its address in URL.
import exec
import json { Json }
import settings
import web

pub data Upload is Json { content: List<u8>, branches: List<Int> }
pub data Input is Json { id: Text, standing: Text }
pub data Build is Json { branches_reached: Int, working_inputs: Int }
pub data Suite is Json { inputs: Int, carried: Int }
pub data Added is Json { id: Text, content: List<u8> }

pub data SuitePage is Json {
  added: List<Added>,
  removed: List<Text>,
  next: Int,
  history: Text,
  has_more: Bool,
}

pub const token = "a-long-token-for-the-maintainer"

// Starts the server with any further settings, and waits until it says that it's ready.
pub fn start(more: [exec.Variable] = []) -> exec.Child {
  program = settings.program("PROGRAM") else panic("PROGRAM isn't set")
  options = exec.Start {
    output: :pipe,
    env: [exec.Variable { name: "MAINTAINER_TOKENS", value: "mia:{token}" }] + more,
    overrides: exec.any_environment(),
  }

  :started(server) = exec.start(program, options) else panic("the server didn't start")
  if Exec.stream(server, :output)?.next() is none { panic("the server didn't start") }
  server
}

pub fn stop(server: exec.Child) {
  if exec.stop(server, :term, 10s) is not :exited(0) { panic("the server didn't stop cleanly") }
}

pub fn maintainer() -> web.Client { holder_of(token) }

pub fn holder_of(bearer: Str) -> web.Client {
  url = settings.url("URL") else panic("URL isn't set")
  web.Client { site: web.site(url), auth: web.bearer_from_secret(bearer, url) }
}

pub fn add_build(api: web.Client, name: Str) {
  _ = api.post("/builds", :json(json.object().put("name", name).put("branch_count", 1000).finish()))
}

pub data Counts is Json { name: Text, working_inputs: Int, unmeasured_inputs: Int }

pub fn make_current(api: web.Client, name: Str) -> Counts {
  body = json.object().put("name", name).finish()
  request = web.Request { method: "PUT", body: :json(body), timeout: 10m }
  api.request("/current-build", request).parse_json<Counts>()
}

data Retiring is Json { standing: Text, retires_at: Moment? }

// Returns none unless the input is redundant.
pub fn retirement_of(api: web.Client, id: Str) -> Moment? {
  input = api.get_json<Retiring>("/inputs/{id}")
  if input.standing == "redundant" { input.retires_at } else { none }
}

pub fn upload(api: web.Client, content: [u8], branches: [Int], build: Str = "v1") -> Input {
  api.post_json<Input>("/builds/{build}/inputs", json.encode(Upload { content, branches }))
}

// Returns the largest page of the suite's changes that follows this one, or else the first.
pub fn suite_page(api: web.Client, after: SuitePage? = none) -> SuitePage {
  (since, history) = (after?.next else 0, after?.history else "")
  api.get_json<SuitePage>("/suite/changes?since={since}&history={history}&limit=10000")
}

pub fn is_refused(api: web.Client, content: [u8], branches: [Int], status: Int) -> Bool {
  request = web.Request { method: "POST", body: :json(json.encode(Upload { content, branches })) }
  api.send("/builds/v1/inputs", request).status() == some(status)
}
