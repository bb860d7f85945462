// What the scripts share. Each starts in an empty folder, with the program's path in PROGRAM, a
// free port in PORT, and its address in URL.
import exec
import json { Json }
import settings
import web

pub data Upload is Json { content: List<u8>, branches: List<Int> }
pub data Input is Json { id: Text, standing: Text, retires_at: Moment? }
pub data Suite is Json { inputs: Int, carried: Int }

pub data Build is Json {
  name: Text,
  branches_reached: Int,
  working_inputs: Int,
  unmeasured_inputs: Int,
}

pub data CorpusChanges is Json { added: List<Text>, retired: List<Text>, history: Text }
pub data Added is Json { id: Text, content: List<u8> }

pub data SuiteChanges is Json {
  added: List<Added>,
  removed: List<Text>,
  next: Int,
  history: Text,
  has_more: Bool,
}

pub const token = "a-long-token-for-the-maintainer"

// Starts the server with any further settings, and waits until it says that it's ready.
pub fn start(more: [exec.Variable] = []) -> exec.Child {
  program = settings.program("PROGRAM") else panic("PROGRAM isn't set")
  options = exec.Start {
    output: :pipe,
    env: [exec.Variable { name: "MAINTAINER_TOKENS", value: "mia:{token}" }] + more,
    overrides: exec.any_environment(),
  }

  :started(server) = exec.start(program, options) else panic("the server didn't start")
  if Exec.stream(server, :output)?.next() is none { panic("the server didn't start") }
  server
}

pub fn stop(server: exec.Child) {
  if exec.stop(server, :term, 10s) is not :exited(0) { panic("the server didn't stop cleanly") }
}

pub fn maintainer() -> web.Client { holder_of(token) }

pub fn holder_of(bearer: Str) -> web.Client {
  url = settings.url("URL") else panic("URL isn't set")
  web.Client { site: web.site(url), auth: web.bearer_from_secret(bearer, url) }
}

pub fn add_build(api: web.Client, name: Str, branch_count: Int = 1000) {
  body = json.object().put("name", name).put("branch_count", branch_count).finish()
  _ = api.post("/builds", :json(body))
}

// Going back may take minutes, and other writes wait for it.
pub fn put(body: Str) -> web.Request {
  web.Request { method: "PUT", body: :json(body), timeout: 10m }
}

pub fn make_current(api: web.Client, name: Str) -> Build {
  api.request("/current-build", put(json.object().put("name", name).finish())).parse_json<Build>()
}

pub fn current_build(api: web.Client) -> Build { api.get_json<Build>("/current-build") }

pub fn set_grace(api: web.Client, period: Duration) {
  _ = api.request("/grace-period", put(json.object().put("seconds", period.seconds()).finish()))
}

// Returns none unless the input is redundant.
pub fn retirement_of(api: web.Client, id: Str) -> Moment? {
  input = api.get_json<Input>("/inputs/{id}")
  if input.standing == "redundant" { input.retires_at } else { none }
}

pub fn upload(api: web.Client, content: [u8], branches: [Int], build: Str = "v1") -> Input {
  api.post_json<Input>("/builds/{build}/inputs", json.encode(Upload { content, branches }))
}

// Returns the largest page of the suite's changes that follows this one, or else the first.
pub fn suite_page(api: web.Client, after: SuiteChanges? = none) -> SuiteChanges {
  (since, history) = (after?.next else 0, after?.history else "")
  api.get_json<SuiteChanges>("/suite/changes?since={since}&history={history}&limit=10000")
}

pub fn is_refused(api: web.Client, content: [u8], branches: [Int], status: Int) -> Bool {
  request = web.Request { method: "POST", body: :json(json.encode(Upload { content, branches })) }
  api.send("/builds/v1/inputs", request).status() == some(status)
}
