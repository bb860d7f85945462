// Checks that README.md's test machine gets the whole suite from a server that will send even one
// input at a time, and gives up on one that won't. `shell` fails if a call takes a minute.
import json
import tasks
import ./support/built_server { SuiteChanges }
import ./support/machine { check_good_call, holds_just, shell }
import ./support/proxy { forward, reply, with_proxy }
import ./support/visits { Visit, with_visits }

// Answers as a server that has no memory for a page with more inputs than this.
fn with_room_for(room: Int, refusal: Int, request: Str) -> List<u8> {
  whole = forward(request)
  body = whole.cut_bytes("\r\n\r\n").1 else panic("a reply has headers")
  page = json.try_decode<SuiteChanges>(body.utf8_lossy()) else return whole
  if page.added.size > room { reply(refusal, "") } else { whole }
}

fn check_short_of_memory(files: [List<u8>], visit: Visit, room: Int, refusal: Int) {
  visit.prepare()
  with_proxy(
    request => with_room_for(room, refusal, request),
    port => {
      succeeded = shell("follow_suite", port).status == 0
      if succeeded != (room > 0) or (succeeded and not holds_just(files)) {
        panic("a {visit} visit went wrong with room for {room} and refusals of {refusal}")
      }
    },
  )

  check_good_call(files, after: "refusals of {refusal}")
}

fn check_gives_up(files: [List<u8>], on: Str, answer: concurrent fn(Str) -> List<u8>) {
  Visit.behind.prepare()
  with_proxy(answer, port => {
    if shell("follow_suite", port).status == 0 { panic("a call returned 0 after {on}") }
  })

  check_good_call(files, after: on)
}

fn main() {
  if not machine.can_run() { return }
  with_visits(files => {
    for visit in Visit.all {
      for room in 0..files.size {
        for refusal in [503, 507] { check_short_of_memory(files, visit, room, refusal) }
      }
    }

    for status in [401, 409, 429, 500, 503, 507] {
      check_gives_up(files, "only {status}", _ => reply(status, ""))
    }

    check_gives_up(files, "silence", _ => {
      _ = tasks.sleep(1h)
      []
    })
  })
}
