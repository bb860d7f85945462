// Collects a library's generated test inputs, and keeps a small set of them that reaches every
// branch. README.md has the routes and the settings, and NOTES.md has the rules.
import cores
import settings
import system
import server/config
import server/http
import server/rules
import server/saved_state
import ./access
import ./builds
import ./changes
import ./inputs
import ./keys
import ./pins
import ./retirement
import ./state { database, maintainer_role }
import ./suite
import ./suite_changes

fn add_routes(edit router: http.Router<Text>) {
  keys.add_routes(edit router)
  builds.add_routes(edit router)
  inputs.add_routes(edit router)
  pins.add_routes(edit router)
  retirement.add_routes(edit router)
  changes.add_routes(edit router)
  suite.add_routes(edit router)
  suite_changes.add_routes(edit router)
  router.health("/healthz", () => true)
}

pub fn main() {
  system.private_file_modes()  // so that this machine's other users can't read what it saves
  host = settings.host("HOST") else "127.0.0.1"
  port = settings.port("PORT") else 8080
  maintainers = config.tokens_from_env("MAINTAINER_TOKENS")
  http_config = http.Config {
    max_body: 65_536,
    staff_role: maintainer_role,
    logged_params: ["build", "id", "name"],
  }

  // Check the settings first, since opening the data may upgrade it, and that can't be undone.
  http_config.validate(host)
  with saved_state.Store = database.open() {
    // Every change leaves the data with both of its histories, which it needs before a machine is
    // sent a page. So this is the first that's made to new data, or to data from before the suite.
    if not database.state().has_suite_history() {
      database.change(rules.no_caller(), (state, tx) => {
        tx.allow_when_full()
        suite.fill(edit state)
      })
    }

    cores.each(config.core_count(port), _ => {
      http.serve(
        host,
        port,
        http_config,
        request => access.sign_in(maintainers, request),
        http.coded_errors,
        add_routes,
        store: database.upkeep(),
      )
    })
  }
}
