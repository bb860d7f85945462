// Uploads 500,000 redundant inputs under the longest names, adds a build and goes back. It takes
// several minutes, so the gate doesn't run it. README.md says how to.
import client
import json { Json }
import tasks
import web
import /test/support/built_server {
  Build, add_build, current_build, holder_of, maintainer, make_current, retirement_of, start, stop,
  upload,
}

const input_count = 500_000
const callers = 32

data Issued is Json { token: Text }

fn ends_of(api: web.Client, ids: [Text]) -> List<Moment> {
  tasks.map(ids, max_tasks: callers, id => {
    retirement_of(api, id) else panic("an input isn't redundant")
  })
}

fn check() {
  (server, api, build) = (start(), maintainer(), "b".repeat(100))
  add_build(api, build)
  key = json.object().put("name", "k".repeat(100)).put("role", "contributor").finish()
  contributor = holder_of(api.post_json<Issued>("/keys", key).token)
  _ = upload(contributor, "a", [1], build)
  ids = tasks.map_index(input_count, max_tasks: callers, i => {
    upload(contributor, i.zero_pad(12), [1], build).id
  })

  earlier = ends_of(api, ids)
  adding = Clock.now()
  add_build(api, "v2")
  added = Clock.now()
  _ = tasks.sleep(2s)
  asked = Clock.now()
  counts = make_current(api, build)
  Console.print("going back took {Clock.now() - asked}")
  if counts
      != (Build { name: build, branches_reached: 1, working_inputs: 1, unmeasured_inputs: 0 }) {
    panic("going back gave the wrong counts")
  }

  // The change takes its time as it starts.
  later = ends_of(api, ids)
  pause = later[0] - earlier[0]
  if not (asked - added - 1ms <= pause <= asked - adding + 1s) { panic("the pause is wrong") }
  if later != earlier.map(end => end + pause) { panic("a countdown moved by another amount") }

  stop(server)
  restarted = start()
  if ends_of(api, ids) != later { panic("a restart moved a countdown") }
  if current_build(api) != counts { panic("a restart undid going back") }
  stop(restarted)
}

fn main() {
  with Http = client.new_pool() { check() }
}
