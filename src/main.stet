// Collects a library's generated test inputs, and keeps a small set of them that reaches every
// branch. README.md has the routes and the settings, and NOTES.md has the rules.
import cores
import settings
import system
import server/config
import server/http
import server/rules
import server/saved_state
import ./access
import ./builds
import ./changes
import ./inputs
import ./keys
import ./pins
import ./retirement
import ./state { database, maintainer_role }
import ./suite
import ./suite_changes
import ./turns { Turns }

// Going back to a build rewrites the row of each input that's redundant on it, in one change.
const store_options = saved_state.Options { max_change_bytes: system.no_limit }

fn add_routes(edit router: http.Router<Text>, is_retirement_held: Bool) {
  // This covers every route and job.
  claim before retirement.retire(_, _) { not is_retirement_held }

  keys.add_routes(edit router)
  builds.add_routes(edit router)
  inputs.add_routes(edit router)
  pins.add_routes(edit router)
  retirement.add_routes(edit router, is_retirement_held)
  changes.add_routes(edit router)
  suite.add_routes(edit router)
  suite_changes.add_routes(edit router)
  router.health("/healthz", () => true)
}

// `settings` would take an empty value as unset, and so a slip in a script could delete inputs.
fn read_hold() -> Bool {
  value = Env.get("HOLD_RETIREMENT") else "0"
  if value != "0" and value != "1" {
    fail settings.invalid("HOLD_RETIREMENT", "it has to be 0 or 1")
  }

  value == "1"
}

pub fn main() {
  system.private_file_modes()  // so that this machine's other users can't read what it saves
  host = settings.host("HOST") else "127.0.0.1"
  port = settings.port("PORT") else 8080
  maintainers = config.tokens_from_env("MAINTAINER_TOKENS")
  is_retirement_held = read_hold()
  http_config = http.Config {
    max_body: 65_536,
    staff_role: maintainer_role,
    logged_params: ["build", "id", "name"],
  }

  // Check the settings first, since opening the data may upgrade it, and that can't be undone.
  http_config.validate(host)
  with saved_state.Store = database.open(store_options), Turns = turns.Writers.new() {
    // Every change leaves the data with both of its histories, which it needs before a machine is
    // sent a page. So this is the first that's made to new data, or to data from before the suite.
    if not database.state().has_suite_history() {
      database.change(rules.no_caller(), (state, tx) => {
        tx.allow_when_full()
        suite.fill(edit state)
      })
    }

    cores.each(config.core_count(port), _ => {
      http.serve(
        host,
        port,
        http_config,
        request => access.sign_in(maintainers, request),
        http.coded_errors,
        router => add_routes(edit router, is_retirement_held),
        store: database.upkeep(),
      )
    })
  }
}
