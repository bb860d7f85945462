// Checks that the built server keeps the largest upload through a kill, and retires the thousands
// of inputs that it replaces. Unlike a simulation, this has real sockets and files.
import exec
import tasks
import ./support/built_server {
  Build, CorpusChanges, add_build, current_build, is_refused, maintainer, set_grace, start, stop,
  upload,
}

const branch_count = 1_000_000
const small_inputs = 3000

fn main() {
  api = maintainer()
  var server = start()
  add_build(api, "v1", branch_count)
  set_grace(api, 1s)

  // Only the first hundred of these reach anything new.
  for i in 0..small_inputs {
    _ = upload(api, "input {i}", List.filled_by(200, at => at + i % 100))
  }

  if current_build(api).branches_reached != 299 { panic("a branch is lost") }

  // This makes them all redundant.
  content = List.filled_by(1 << 20, i => u8(i % 251))
  largest = upload(api, content, List.filled_by(branch_count, i => branch_count - 1 - i))
  if not is_refused(api, content + [0], [], 400) { panic("an input over the limit wasn't refused") }

  _ = exec.stop(server, :kill, 0s)
  server = start()
  if api.get("/inputs/{largest.id}/content").body != content { panic("the input is lost") }
  expected = Build {
    name: "v1",
    branches_reached: branch_count,
    working_inputs: 1,
    unmeasured_inputs: 0,
  }

  if current_build(api) != expected { panic("the working set is wrong") }

  deadline = Clock.monotonic() + 2m
  loop {
    changes = api.get_json<CorpusChanges>("/changes?limit=10000")
    if changes.added == [largest.id] and changes.retired.size == small_inputs { break }
    if Clock.monotonic() > deadline { panic("the redundant inputs didn't retire") }
    _ = tasks.sleep(200ms)
  }

  stop(server)
}
