// Checks README.md's test machine in the cases that have gone wrong for its users.
import io
import web
import ./support/built_server { maintainer, start, stop, upload }
import ./support/machine { check_good_call, shell }
import ./support/proxy { forward, with_proxy }

// Runs a check on a fresh server whose suite is these files, with the machine's folder empty.
fn with_suite<E>(files: [List<u8>], check: fn(web.Client) fails E) {
  (server, api) = (start(), maintainer())
  _ = api.post("/builds", :json(`{"name":"v1","branch_count":1000}`))
  for branch, file in files { _ = upload(api, file, [branch]) }
  check(api)
  stop(server)
  io.remove_tree("data")
  machine.reset()
}

fn check_dropped_connection() {
  files = List.filled_by(3, _ => Random.bytes(300_000))
  with_suite(files, _ => {
    with_proxy(
      request => copy forward(request).first_items(100_000),
      port => {
        call = shell("follow_suite && echo RUN", port)
        if call.status == 0 or call.output != "" {
          panic("a dropped connection counted as success")
        }

        if shell("follow_suite || echo FAILED", port).output != "FAILED\n" {
          panic("a dropped connection wasn't reported")
        }
      },
    )

    check_good_call(files, after: "a dropped connection")
  })
}

fn check_failed_write() {
  (first, third) = (["a", "bb"].map(text => copy text.bytes), Random.bytes(3000))
  with_suite(first, api => {
    check_good_call(first, after: "nothing")
    _ = upload(api, third, [3])
    call =
      shell(`base64() { command base64 "$@" | head -c 1000; false; }; follow_suite && echo RUN`)
    if call.status == 0 or call.output != "" { panic("a failed write counted as success") }
    check_good_call(first + [third], after: "a failed write")
  })
}

fn check_overlapping_calls() {
  files = List.filled_by(200, i => copy "file {i}".bytes)
  with_suite(files, _ => {
    for pause in ["0.1", "0.2", "0.4"] {
      for then in ["follow_suite", "follow_suite", "follow_suite", "kill -KILL -- -$!"] {
        machine.reset()
        lines = "set -m; follow_suite & sleep {pause}; {then}; wait"
        _ = shell(lines)
        check_good_call(files, after: lines)
      }
    }
  })
}

fn main() {
  if not machine.can_run() { return }
  check_dropped_connection()
  check_failed_write()
  check_overlapping_calls()
}
