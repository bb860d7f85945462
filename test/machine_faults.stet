// Makes each step of README.md's test machine fail in turn, and spoils each reply. The call has to
// say that it failed, however it's written, and the next good one has to put the folder right.
import net
import ./support/machine { check_good_call, holds_just, shell }
import ./support/proxy { reply, with_proxy }
import ./support/visits { Visit, in_small_pages, with_visits }

const ways_to_call: List<Text> = [
  "follow_suite",
  "follow_suite && true",
  "follow_suite || exit",
  "if ! follow_suite; then exit 1; fi",
  "output=$(follow_suite)",
  `set -euo pipefail; IFS=$'\n\t'; follow_suite`,
]

fn check_failure(files: [List<u8>], lines: Str, port: net.Port?, fault: Str) {
  if shell(lines, port).status == 0 { panic("a call returned 0 after {fault}") }
  check_good_call(files, after: fault)
}

// A step may fail at once, or after its work with its output cut short. Visits have most of their
// steps in common, so they take turns at those.
const failures: List<Text> = ["false", `"$@" | head -c 3; false`]

fn check_failed_steps(files: [List<u8>], visit: Visit) {
  with_proxy(in_small_pages, port => {
    for step in visit.steps(port) {
      failure = failures[(step.turn + Int(visit)) % 2]
      visit.prepare()
      lines = step.replaced_by(failure) + "follow_suite && true"
      check_failure(files, lines, port, "{step} ran as {failure} on a {visit} visit")
    }
  })
}

type Damage =
  | no_reply
  | cut_in_headers
  | cut_in_body
  | cut_with_no_length
  | empty
  | no_page
  | refused

fn Damage.done_to(self, whole: [u8]) -> List<u8> {
  body = whole.cut_bytes("\r\n\r\n").1 else panic("a reply has headers")
  match self {
    :no_reply => []
    :cut_in_headers => copy whole[..20]
    :cut_in_body => copy whole[..whole.size - 1]
    :cut_with_no_length => reply(200, body[..body.size - 1])
    :empty => reply(200, "")
    :no_page => reply(200, `{"added":[],"removed":[]}`)
    :refused => reply(500, body)
  }
}

fn check_spoiled_replies(files: [List<u8>]) {
  for damage in Damage.all {
    for is_last in [false, true] {
      Visit.behind.prepare()
      with_proxy(
        request => {
          whole = in_small_pages(request)
          if whole.contains("\"has_more\":{not is_last}") { damage.done_to(whole) } else { whole }
        },
        port => check_failure(files, "follow_suite && true", port, "a reply was {damage}"),
      )
    }
  }
}

fn check_ways_to_call(files: [List<u8>]) {
  for call in ways_to_call {
    Visit.behind.prepare()
    if shell(call).status != 0 or not holds_just(files) { panic("{call} didn't fetch the suite") }

    Visit.behind.prepare()
    check_failure(files, "trap '' XFSZ; ulimit -f 0; {call}", none, "a full disk in {call}")
  }
}

// A power cut can leave such a folder beside the latest cursor, and so could an earlier machine.
fn check_damaged_folders(files: [List<u8>]) {
  file = "suite/{machine.id_of("stays")}"
  for damage in [
    "rm {file}",
    "truncate -s 2 {file}",
    "cp restored/suite/* suite",
    "rm -r suite",
    ": > suite.cursor",
  ] {
    check_good_call(files, after: "nothing")
    _ = shell(damage)
    check_good_call(files, after: damage)
  }
}

fn main() {
  if not machine.can_run() { return }
  with_visits(files => {
    for visit in Visit.all { check_failed_steps(files, visit) }
    check_spoiled_replies(files)
    check_ways_to_call(files)
    check_damaged_folders(files)
  })
}
