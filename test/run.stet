// Checks the built server, for what a simulation can't show: real sockets and files, the largest
// upload, and thousands of inputs. It starts in an empty folder, with the program's path in
// PROGRAM, a free port in PORT, and its address in URL.
import exec
import json { Json }
import settings
import tasks
import web

data Upload is Json { content: List<u8>, branches: List<Int> }
data Input is Json { id: Text, standing: Text }
data Build is Json { branches_reached: Int, working_inputs: Int }
data Changes is Json { added: List<Text>, retired: List<Text> }

const token = "a-long-token-for-the-maintainer"
const branch_count = 1_000_000
const small_inputs = 3000

// Starts the server, and waits until it says that it's ready.
fn start() -> exec.Child {
  program = settings.program("PROGRAM") else panic("PROGRAM isn't set")
  options = exec.Start {
    output: :pipe,
    env: [exec.Variable { name: "MAINTAINER_TOKENS", value: "mia:{token}" }],
    overrides: exec.any_environment(),
  }

  :started(server) = exec.start(program, options) else panic("the server didn't start")
  if Exec.stream(server, :output)?.next() is none { panic("the server didn't start") }
  server
}

fn upload(api: web.Client, content: [u8], branches: [Int]) -> Input {
  api.post_json<Input>("/builds/v1/inputs", json.encode(Upload { content, branches }))
}

fn main() {
  url = settings.url("URL") else panic("URL isn't set")
  api = web.Client { site: web.site(url), auth: web.bearer_from_secret(token, url) }
  var server = start()
  _ = api.post("/builds", :json(`{"name":"v1","branch_count":1000000}`))
  _ = api.request("/grace-period", web.Request { method: "PUT", body: :json(`{"seconds":1}`) })

  // Only the first hundred of these reach anything new.
  for i in 0..small_inputs {
    _ = upload(api, "input {i}", List.filled_by(200, at => at + i % 100))
  }

  if api.get_json<Build>("/current-build").branches_reached != 299 { panic("a branch is lost") }

  // This makes them all redundant.
  content = List.filled_by(1 << 20, i => u8(i % 251))
  largest = upload(api, content, List.filled_by(branch_count, i => branch_count - 1 - i))
  too_large = json.encode(Upload { content: content + [0], branches: [] })
  refused = api.send("/builds/v1/inputs", web.Request { method: "POST", body: :json(too_large) })
  if refused.status() != some(400) { panic("an input over the limit wasn't refused") }

  _ = exec.stop(server, :kill, 0s)
  server = start()
  if api.get("/inputs/{largest.id}/content").body != content { panic("the input is lost") }
  if api.get_json<Build>("/current-build")
      != (Build { branches_reached: branch_count, working_inputs: 1 }) {
    panic("the working set is wrong")
  }

  deadline = Clock.monotonic() + 2m
  loop {
    changes = api.get_json<Changes>("/changes?limit=10000")
    if changes.added == [largest.id] and changes.retired.size == small_inputs { break }
    if Clock.monotonic() > deadline { panic("the redundant inputs didn't retire") }
    _ = tasks.sleep(200ms)
  }

  if exec.stop(server, :term, 10s) is not :exited(0) { panic("the server didn't stop cleanly") }
}
