// Checks that the built server writes little for reports that add nothing to the largest
// measurement.
//
// Don't run `stet accept` on this script, for the reason that support/seeds.stet gives.
import io
import json { Json }
import server/saved_state
import /src/state { database }
import ./support/built_server { add_build, maintainer, start, stop, upload }

data Report is Json { branches: List<Int> }

// The files in the data folder, by their names.
fn read_data() -> Map<Text, List<u8>> {
  var files = Map<Text, List<u8>>()
  for name in io.list_names("data") { files[name] = io.read("data/{name}") }
  files
}

fn main() {
  (server, api) = (start(), maintainer())
  add_build(api, "v1", 1_000_000)
  all = List.filled_by(1_000_000, i => i)
  id = upload(api, "a", all).id
  stop(server)

  // After so large an upload the store soon compacts its journal, which isn't the reports' doing.
  with saved_state.Store = database.open() {
    database.erase_removed_data()
    database.close()
  }

  before = read_data()
  restarted = start()
  for _ in 0..50 {
    _ = api.post("/builds/v1/inputs/{id}/branches", :json(`{"branches":[]}`))
    _ = api.post("/builds/v1/inputs/{id}/branches", :json(`{"branches":[7]}`))
  }

  if api.get_json<Report>("/builds/v1/inputs/{id}/branches").branches != all {
    panic("a branch is lost")
  }

  stop(restarted)

  var written = 0
  for name, contents in read_data() {
    earlier = before.get(name) else []
    for at, byte in contents {
      if earlier.get(at) != byte { written += 1 }
    }
  }

  Console.print("{written} bytes are new or different")
  if written >= 1_000_000 { panic("reports with nothing new wrote too much") }
}
