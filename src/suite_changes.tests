import server/scenarios { Reply, anonymous, kill, start }
import ./helpers {
  add_build, add_input, back_up, cursor_of, id, key_holder, maintainer, pass, pin, report, restore,
  says_to_start_over, set_grace, show, standing_of, unpin, with_build, with_server,
}

with scenarios

fn ask(query: Str = "") -> Reply { maintainer().get("/suite/changes?{query}") }

// Whether this is a last page, with just these entries.
fn tells(reply: Reply, added: [Str] = [], removed: [Str] = []) -> Bool {
  page = json.decode<SuiteChanges>(reply.body)
  page.added == added.map(it => Added { id: id(it), content: Frozen.of(copy it.bytes) })
    and page.removed == removed.map(it => id(it))
    and not page.has_more
}

data Machine { cursor: Text = "since=0" }

fn Machine.visit(edit self) -> Reply {
  reply = ask(@cursor)
  @cursor = cursor_of(reply)
  reply
}

fn machine_up_to_date() -> Machine { Machine { cursor: cursor_of(ask()) } }

test "a reader is sent just the suite, with its contents" {
  with_build(() => {
    add_input("aaa", [1, 2])
    add_input("b", [1])
    add_input("cc", [2])
    add_input("dddd", [1])
    first = key_holder("ci", "reader").get("/suite/changes")
    expect first.json_at("added")
      == `[{"id":"` + id("b") + `","content":"Yg=="},{"id":"` + id("cc") + `","content":"Y2M="}]`
    expect first.json_at("has_more") == "false"
    expect maintainer().get("/changes").int_at("added.size") == 4
  })
}

test "an input is listed when it joins or leaves, and not when its reason changes" {
  with_build(() => {
    add_input("aa", [1])
    var machine = machine_up_to_date()
    _ = pin("aa")
    add_input("a", [1])
    expect tells(machine.visit(), added: ["a"])
    _ = unpin("aa")
    expect tells(machine.visit(), removed: ["aa"]) and standing_of("aa") == "redundant"
    _ = pin("aa")
    expect tells(machine.visit(), added: ["aa"])
  })
}

test "adding or closing a build lists nothing, and reports on the new one then change the suite" {
  with_build(() => {
    add_input("a", [1])
    add_input("bb", [2])
    add_input("ccc", [1])
    var machine = machine_up_to_date()
    _ = (add_build("v2"), maintainer().delete("/builds/v1"), add_build("v3"))
    kill()
    start([])
    expect tells(machine.visit())

    _ = report(maintainer(), "v3", "a", [1, 2])
    expect tells(machine.visit())
    _ = report(maintainer(), "v3", "bb", [2])
    expect tells(machine.visit(), removed: ["bb"])
    _ = report(maintainer(), "v3", "ccc", [3])
    expect tells(machine.visit(), added: ["ccc"])
  })
}

test "only a report on the current build ends an input's being carried" {
  with_build(() => {
    add_input("aa", [1])
    _ = (pin("aa"), add_build("v2"), unpin("aa"))
    var machine = machine_up_to_date()
    add_input("a", [1])
    _ = report(maintainer(), "v1", "aa", [1])
    expect tells(machine.visit()) and tells(ask(), added: ["aa"])

    _ = report(maintainer(), "v2", "aa", [])
    expect tells(machine.visit(), removed: ["aa"])
    expect maintainer().get("/suite").int_at("inputs") == 0
  })
}

test "an input that has retired is removed, and is added again if it comes back" {
  with_build(() => {
    _ = set_grace(1s)
    add_input("aa", [1])
    var machine = machine_up_to_date()
    add_input("a", [1])
    pass(1s)
    expect show("aa").status() == 404
    expect tells(machine.visit(), added: ["a"], removed: ["aa"])
    add_input("aa", [2])
    expect tells(machine.visit(), added: ["aa"])
  })
}

fn mebibyte(number: Int) -> List<u8> { List.filled(1 << 20, u8(number)) }

fn has_sizes(reply: Reply, added: Int, removed: Int, has_more: Bool) -> Bool {
  page = json.decode<SuiteChanges>(reply.body)
  page.added.size == added and page.removed.size == removed and page.has_more == has_more
}

test "a page has at most 8 MiB, and what's replaced between pages is removed" {
  set_time_limit(2m)
  with_build(() => {
    for i in 0..9 { add_input(mebibyte(i), [i]) }
    expect has_sizes(ask("limit=2"), added: 2, removed: 0, has_more: true)
    first = ask()
    expect has_sizes(first, added: 8, removed: 0, has_more: true)

    add_input("z", List.filled_by(9, i => i))
    rest = ask(cursor_of(first))
    expect has_sizes(rest, added: 1, removed: 9, has_more: false)
    page = json.decode<SuiteChanges>(rest.body)
    expect page.added[0].id == id("z")
    expect json.decode<SuiteChanges>(first.body).added.all(added => page.removed.has(added.id))
  })
}

test "a page with 8 MiB still has room for a removal and an empty file, but not for a byte" {
  set_time_limit(2m)
  with_build(() => {
    add_input("gone", [9])
    for i in 0..8 { add_input(mebibyte(i), [i]) }
    add_input("", [9])
    add_input("a", [8])
    first = ask()
    expect has_sizes(first, added: 9, removed: 1, has_more: true)
    expect tells(ask(cursor_of(first)), added: ["a"])
  })
}

test "losing a pin in a restore spoils a cursor on the suite, and not one on the corpus" {
  with_build(() => {
    add_input("a", [1])
    add_input("aa", [1])
    (earlier, backup) = (cursor_of(ask()), back_up())
    _ = pin("aa")
    (lost, on_corpus) = (cursor_of(ask(earlier)), cursor_of(maintainer().get("/changes")))

    restore(backup)
    expect says_to_start_over(ask(lost))
    add_input("b", [2])
    add_input("c", [3])
    expect says_to_start_over(ask(lost))
    expect tells(ask(earlier), added: ["b", "c"])
    expect maintainer().get("/changes?{on_corpus}").json_at("added")
      == json.encode([id("b"), id("c")])
  })
}

test "a cursor needs a history, and one from the same route" {
  with_build(() => {
    add_input("a", [1])
    (on_suite, on_corpus) = (cursor_of(ask()), cursor_of(maintainer().get("/changes")))
    expect says_to_start_over(ask(on_corpus))
    expect says_to_start_over(maintainer().get("/changes?{on_suite}"))
    expect ask("since=1").status() == 400 and ask("since=2").status() == 400

    for history in ["", "nonsense", on_corpus.trim_prefix("since=1&history=")] {
      expect says_to_start_over(ask("since=1&history={history}"))
      expect tells(ask("since=0&history={history}"), added: ["a"])
    }

    add_input("b", [2])
    expect says_to_start_over(ask(on_suite.replace("since=1", "since=2")))
  })
}

test "a visit lists nothing before there's a build, and needs a token and a limit in range" {
  with_server(() => {
    expect tells(ask()) and tells(ask("limit=1")) and tells(ask("limit=10000"))
    for query in ["limit=0", "limit=10001", "since=-1"] { expect ask(query).status() == 400 }
    expect anonymous().get("/suite/changes").status() == 401
  })
}
