// What the scenario tests share. They run the real server on a simulated network, disk and clock.
import codec
import json
import server/scenarios {
  Reply, TestClient, as_user, main_host, move_clock, send_sigterm, start, wait,
}
import ./main
import ./state

const maintainer_token = "a-long-token-for-the-maintainer"

pub fn with_server(scene: fn()) {
  scenarios.run(main.main, settings: ["MAINTAINER_TOKENS=mia:{maintainer_token}"], scene)
}

// Plays a scene on a fresh server that has the build v1.
pub fn with_build(scene: fn()) {
  with_server(() => {
    expect add_build("v1", 1000).status() == 201
    scene()
  })
}

pub fn maintainer() -> TestClient {
  as_user("mia").with_header("authorization", "Bearer {maintainer_token}")
}

pub fn add_build(name: Str, branch_count: Int = 10) -> Reply {
  body = json.object().put("name", name).put("branch_count", branch_count).finish()
  maintainer().post("/builds", body)
}

pub fn make_current(name: Str) -> Reply {
  maintainer().put("/current-build", json.object().put("name", name).finish())
}

pub fn current_build() -> Text { maintainer().get("/current-build").text_at("name") }

pub fn key_holder(name: Str, role: Str = "contributor") -> TestClient {
  body = json.object().put("name", name).put("role", role).finish()
  as_user(name).with_login(maintainer().post("/keys", body))
}

pub fn id(content: Str) -> Text { state.id_of(content) }

pub fn upload(client: TestClient, build: Str, content: [u8], branches: List<Int>) -> Reply {
  body = json.object().put("content", codec.base64(content)).put("branches", branches).finish()
  client.post("/builds/{build}/inputs", body)
}

// The maintainer uploads a new input to v1.
pub fn add_input(content: [u8], branches: List<Int>) {
  expect upload(maintainer(), "v1", content, branches).status() == 201
}

pub fn report(client: TestClient, build: Str, content: Str, branches: List<Int>) -> Reply {
  body = json.object().put("branches", branches).finish()
  client.post("/builds/{build}/inputs/{id(content)}/branches", body)
}

pub fn set_grace(period: Duration) -> Reply {
  maintainer().put("/grace-period", json.object().put("seconds", period.seconds()).finish())
}

pub fn reached(build: Str) -> List<Int> {
  json.decode<List<Int>>(maintainer().get("/builds/{build}/branches").json_at("branches"))
}

// Returns whether the list at `path` has the ids of just these inputs.
pub fn lists(path: Str, contents: [Str]) -> Bool {
  listed = json.decode<List<Text>>(maintainer().get(path).json_at("items"))
  listed == contents.map(content => id(content)).sorted()
}

pub fn pin(content: Str, reason: Str = "bug 12") -> Reply {
  maintainer().put("/pins/{id(content)}", json.object().put("reason", reason).finish())
}

pub fn unpin(content: Str) -> Reply { maintainer().delete("/pins/{id(content)}") }

pub fn show(content: Str) -> Reply { maintainer().get("/inputs/{id(content)}") }
pub fn standing_of(content: Str) -> Text { show(content).text_at("standing") }

// Moves the date on, and gives the work that has come due a few seconds to be done.
pub fn pass(time: Duration) {
  move_clock(time)
  wait(3s)
}

// The files in the data folder, by their paths.
pub type Backup = Map<Text, List<u8>>

// Copies the data folder, while the server goes on running.
pub fn back_up() -> Backup {
  var files = main_host().edit_disk(disk => copy disk.files)
  files.retain((path, _) => path.starts_with("data/"))
  files
}

// Stops the server, puts the folder back and starts it.
pub fn restore(backup: Backup) {
  send_sigterm()
  for path, _ in back_up() { scenarios.remove_file(path) }
  for path, contents in backup { scenarios.write_file(path, contents) }
  start([])
}
