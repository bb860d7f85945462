import server/scenarios { Reply, day, kill, start }
import ./helpers {
  Backup, add_build, back_up, cursor_of, id, key_holder, maintainer, pass, pin, restore,
  says_to_start_over, upload, with_server,
}

with scenarios

fn tells(reply: Reply, added: [Str], retired: [Str]) -> Bool {
  changes = json.decode<CorpusChanges>(reply.body)
  changes.added == added.map(it => id(it)) and changes.retired == retired.map(it => id(it))
}

test "a machine is sent only what has changed since its last visit" {
  with_server(() => {
    (_, ann, machine) = (add_build("v1"), key_holder("ann"), key_holder("ci", "reader"))
    empty = machine.get("/changes")
    expect empty.body.replace(empty.text_at("history"), "…")
      == `{"added":[],"retired":[],"next":0,"history":"…","has_more":false}`
    _ = (upload(ann, "v1", "long", [1]), upload(ann, "v1", "b", [2]))
    first = machine.get("/changes")
    expect tells(first, added: ["long", "b"], retired: [])

    path = "/changes?since={first.int_at("next")}"
    _ = (upload(ann, "v1", "b", [3]), pin("b"))
    expect tells(machine.get(path), added: [], retired: [])

    _ = upload(ann, "v1", "a", [1])
    pass(day * 7)
    expect tells(machine.get(path), added: ["a"], retired: ["long"])

    _ = upload(ann, "v1", "long", [4])
    expect tells(machine.get(path), added: ["a", "long"], retired: [])
  })
}

test "an input that retires between two pages is on a later one" {
  with_server(() => {
    (_, ann) = (add_build("v1"), key_holder("ann"))
    _ = (upload(ann, "v1", "long", [1]), upload(ann, "v1", "a", [1]))
    first = ann.get("/changes?limit=1")
    expect tells(first, added: ["long"], retired: []) and first.json_at("has_more") == "true"

    pass(day * 7)
    rest = ann.get("/changes?limit=2&since={first.int_at("next")}")
    expect tells(rest, added: ["a"], retired: ["long"]) and rest.json_at("has_more") == "false"
  })
}

test "a cursor that this corpus never gave is refused" {
  with_server(() => {
    machine = key_holder("ci", "reader")
    expect machine.get("/changes?since=1").status() == 409
    expect machine.get("/changes?since=-1").status() == 400
  })
}

// The list of changes has nothing on an input that was lost in a restore, so it's never retired.
test "a machine that's ahead of the server is told to empty its copy" {
  with_server(() => {
    refusal = key_holder("ci", "reader").get("/changes?since=1")
    expect refusal.text_at("message").contains("empty your copy")
  })
}

fn ask(query: Str = "") -> Reply { maintainer().get("/changes?{query}") }

// Uploads each with a branch for its first letter.
fn add(contents: [Str]) {
  for content in contents {
    expect upload(maintainer(), "v1", content, [Int(content[0] - 'a')]).status() == 201
  }
}

test "after a restore, a machine that has seen a lost change is told to start over" {
  with_server(() => {
    _ = add_build("v1")
    add(["a"])
    (earlier, backup) = (cursor_of(ask()), back_up())
    add(["b"])
    lost = cursor_of(ask())

    restore(backup)
    expect says_to_start_over(ask(lost))
    for content in ["c", "d"] {
      add([content])
      expect says_to_start_over(ask(lost))
    }

    expect tells(ask(earlier), added: ["c", "d"], retired: [])
    everything = ask(lost.replace("since=2", "since=0"))
    expect tells(everything, added: ["a", "c", "d"], retired: [])

    latest = cursor_of(everything)
    kill()
    start([])
    expect tells(ask(latest), added: [], retired: [])

    restore(backup)
    add(["e", "f"])
    expect says_to_start_over(ask(latest))
    expect tells(ask(earlier), added: ["e", "f"], retired: [])
  })
}

// The page has no lost change in it, but it passed over "aa" because of one.
test "a machine that skipped an input whose retirement was lost is told to start over" {
  with_server(() => {
    _ = add_build("v1")
    add(["aa", "a", "b"])
    backup = back_up()
    pass(day * 7)
    first = ask("limit=1")
    expect tells(first, added: ["a"], retired: [])

    scenarios.move_clock(-day * 7)
    restore(backup)
    expect says_to_start_over(ask(cursor_of(first)))
  })
}

test "a history that this corpus doesn't know is refused, unless the machine starts from 0" {
  with_server(() => {
    empty = back_up()
    _ = add_build("v1")
    add(["a"])
    foreign = cursor_of(ask()).trim_prefix("since=1&history=")

    restore(empty)
    _ = add_build("v1")
    add(["a", "b"])
    for history in ["nonsense", foreign, "", "x".repeat(10_000)] {
      expect says_to_start_over(ask("since=1&history={history}"))
      expect tells(ask("since=0&history={history}"), added: ["a", "b"], retired: [])
    }

    expect tells(ask("since=1"), added: ["b"], retired: [])
  })
}

test "a history doesn't vouch for a later cursor than its own" {
  with_server(() => {
    _ = add_build("v1")
    add(["a"])
    history = ask().text_at("history")
    add(["b"])
    expect says_to_start_over(ask("since=2&history={history}"))
  })
}
