// Stops a call of README.md's test machine at each step in turn, and either kills it or makes
// another call meanwhile. Any call that returns 0 has to leave just the suite, and the next one has
// to work.
import net
import ./support/machine { check_good_call, holds_just, readme, shell }
import ./support/proxy { with_proxy }
import ./support/visits { Step, Visit, in_small_pages, with_visits }

// The second call has time to finish, unless it waits for the first.
fn overlap_at(step: Step) -> Text {
  pause = `touch paused; until [ -e resumed ]; do sleep 0.01; done; "$@"`
  """
    rm -f paused resumed
    ({step.replaced_by(pause)}follow_suite && echo succeeded) &
    until [ -e paused ]; do sleep 0.01; done
    (follow_suite && echo succeeded; touch resumed) &
    for _ in \{1..40}; do [ -e resumed ] || sleep 0.01; done
    touch resumed
    wait
    """
}

fn check_step(files: [List<u8>], visit: Visit, step: Step, port: net.Port) {
  visit.prepare()
  if shell(overlap_at(step), port).output.contains("succeeded") and not holds_just(files) {
    panic("a call returned 0 with the wrong files after an overlap at {step}")
  }

  check_good_call(files, after: "an overlap at {step}")

  visit.prepare()
  killed = shell("set -m; ({step.replaced_by("kill -KILL 0")}follow_suite) & wait $!", port)
  if killed.status != 137 { panic("a call wasn't killed at {step}") }
  check_good_call(files, after: "a kill at {step}")
}

fn check_named(tool: Str) {
  needs = readme.cut_bytes("is a test machine. It needs ").1 else panic("README.md names no tools")
  if not needs.cut('.').0.words().any(word => word.trim_chars(",") == tool.bytes) {
    panic("README.md doesn't say that the machine needs {tool}")
  }
}

fn main() {
  if not machine.can_run() { return }

  // This visit has every kind of step that the others have.
  visit = Visit.restored
  with_visits(files => with_proxy(in_small_pages, port => {
    steps = visit.steps(port)
    for step in steps { check_step(files, visit, step, port) }
    for step in steps { check_named(step.tool) }
  }))
}
