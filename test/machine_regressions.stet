// Checks README.md's test machine in the cases that have gone wrong for its users.
import exec
import io
import web
import ./support/built_server { add_build, maintainer, put, start, stop, upload }
import ./support/machine { check_good_call, shell }
import ./support/proxy { forward, reply, with_proxy }
import ./support/visits { Visit }

// Runs a check on a fresh server whose suite is these files, with the machine's folder empty.
fn with_suite<E>(files: [List<u8>], check: fn(web.Client) fails E) {
  (server, api) = (start(), maintainer())
  add_build(api, "v1")
  for branch, file in files { _ = upload(api, file, [branch]) }
  check(api)
  stop(server)
  io.remove_tree("data")
  machine.reset()
}

fn check_dropped_connection() {
  files = List.filled_by(3, _ => Random.bytes(300_000))
  with_suite(files, _ => {
    with_proxy(
      request => copy forward(request).first_items(100_000),
      port => {
        call = shell("follow_suite && echo RUN", port)
        if call.status == 0 or call.output != "" {
          panic("a dropped connection counted as success")
        }

        if shell("follow_suite || echo FAILED", port).output != "FAILED\n" {
          panic("a dropped connection wasn't reported")
        }
      },
    )

    check_good_call(files, after: "a dropped connection")
  })
}

fn check_failed_write() {
  (first, third) = (["a", "bb"].map(text => copy text.bytes), Random.bytes(3000))
  with_suite(first, api => {
    check_good_call(first, after: "nothing")
    _ = upload(api, third, [3])
    call =
      shell(`base64() { command base64 "$@" | head -c 1000; false; }; follow_suite && echo RUN`)
    if call.status == 0 or call.output != "" { panic("a failed write counted as success") }
    check_good_call(first + [third], after: "a failed write")
  })
}

fn check_overlapping_calls() {
  files = List.filled_by(200, i => copy "file {i}".bytes)
  with_suite(files, _ => {
    for pause in ["0.1", "0.2", "0.4"] {
      for then in ["follow_suite", "follow_suite", "follow_suite", "kill -KILL -- -$!"] {
        machine.reset()
        lines = "set -m; follow_suite & sleep {pause}; {then}; wait"
        _ = shell(lines)
        check_good_call(files, after: lines)
      }
    }
  })
}

// Otherwise one large input could make the rest of a large suite take hours.
fn check_pages_grow_again() {
  with_suite(List.filled_by(200, i => copy "file {i}".bytes), _ => {
    with_proxy(
      request => {
        is_refused = request.contains("since=0&") and not request.contains("limit=1 ")
        if is_refused { reply(503, "") } else { forward(request) }
      },
      port => {
        requests = Visit.first.steps(port).count(step => step.tool == "curl")
        if requests > 20 { panic("the machine made {requests} requests") }
      },
    )
  })
}

fn check_full_server() {
  small_memory = [exec.Variable { name: "STET_MEMORY", value: "400M" }]
  (server, api) = (start(small_memory), maintainer())
  add_build(api, "v1")
  var files: List<List<u8>> = [copy "a".bytes]
  _ = upload(api, "a", [1])

  // These are pinned first, since a server that's quite full may refuse a pin.
  for _ in 0..11 {
    file = Random.bytes(1 << 20)
    _ = api.request("/pins/{upload(api, file, [1]).id}", put(`{"reason":"a crash"}`))
    files.push(file)
  }

  loop {
    _ = upload(api, Random.bytes(1 << 20), [1]) catch _ { break }
  }

  if api.send("/suite/changes", web.Request {}).status() != some(503) { panic("it isn't full") }
  check_good_call(files, after: "the server filled up")

  with_proxy(
    _ => reply(503, ""),
    port => {
      if shell("follow_suite", port).status == 0 { panic("a call that got only 503 returned 0") }
    },
  )

  stop(server)
}

fn main() {
  if not machine.can_run() { return }
  check_dropped_connection()
  check_failed_write()
  check_overlapping_calls()
  check_pages_grow_again()
  check_full_server()
}
