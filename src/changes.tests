import server/scenarios { day, kill, start }
import ./helpers {
  add_build, add_input, back_up, key_holder, pass, pin, restore, upload, with_build, with_server,
}
import ./machines { Feed }

with scenarios

const feed = Feed.corpus

test "a machine is sent only what has changed since its last visit" {
  with_build(() => {
    (ann, machine) = (key_holder("ann"), key_holder("ci", "reader"))
    empty = machine.get("/changes")
    expect empty.body.replace(empty.text_at("history"), "…")
      == `{"added":[],"retired":[],"next":0,"history":"…","has_more":false}`
    _ = (upload(ann, "v1", "long", [1]), upload(ann, "v1", "b", [2]))
    first = feed.read(machine.get("/changes"))
    expect first.tells(added: ["long", "b"])

    path = "/changes?since={first.next}"
    _ = (upload(ann, "v1", "b", [3]), pin("b"))
    expect feed.read(machine.get(path)).tells()

    _ = upload(ann, "v1", "a", [1])
    pass(day * 7)
    expect feed.read(machine.get(path)).tells(added: ["a"], gone: ["long"])

    _ = upload(ann, "v1", "long", [4])
    expect feed.read(machine.get(path)).tells(added: ["a", "long"])
  })
}

test "an input that retires between two pages is on a later one" {
  with_build(() => {
    for content in ["long", "a"] { add_input(content, [1]) }
    first = feed.page("limit=1")
    expect first.tells(added: ["long"], has_more: true)

    pass(day * 7)
    expect feed.page("limit=2&since={first.next}").tells(added: ["a"], gone: ["long"])
  })
}

test "a cursor that this corpus never gave is refused" {
  with_server(() => {
    expect feed.says_to_start_over("since=1")
    expect feed.ask("since=-1").status() == 400
  })
}

// The list of changes has nothing on an input that was lost in a restore, so it's never retired.
test "after a restore, a machine that has seen a lost change is told to start over" {
  with_build(() => {
    add_input("a", [1])
    (earlier, backup) = (feed.page().cursor(), back_up())
    add_input("b", [2])
    lost = feed.page().cursor()

    restore(backup)
    expect feed.says_to_start_over(lost)
    for (content, branch) in [("c", 3), ("d", 4)] {
      add_input(content, [branch])
      expect feed.says_to_start_over(lost)
    }

    expect feed.page(earlier).tells(added: ["c", "d"])
    everything = feed.page(lost.replace("since=2", "since=0"))
    expect everything.tells(added: ["a", "c", "d"])

    latest = everything.cursor()
    kill()
    start([])
    expect feed.page(latest).tells()

    restore(backup)
    add_input("e", [5])
    add_input("f", [6])
    expect feed.says_to_start_over(latest)
    expect feed.page(earlier).tells(added: ["e", "f"])
  })
}

// The page has no lost change in it, but it passed over "aa" because of one.
test "a machine that skipped an input whose retirement was lost is told to start over" {
  with_build(() => {
    add_input("aa", [1])
    add_input("a", [1])
    add_input("b", [2])
    backup = back_up()
    pass(day * 7)
    first = feed.page("limit=1")
    expect first.tells(added: ["a"], has_more: true)

    scenarios.move_clock(-day * 7)
    restore(backup)
    expect feed.says_to_start_over(first.cursor())
  })
}

test "a history that this corpus doesn't know is refused, unless the machine starts from 0" {
  with_server(() => {
    empty = back_up()
    _ = add_build("v1")
    add_input("a", [1])
    foreign = feed.page().history

    restore(empty)
    _ = add_build("v1")
    add_input("a", [1])
    add_input("b", [2])
    for history in ["nonsense", foreign, "", "x".repeat(10_000)] {
      expect feed.says_to_start_over("since=1&history={history}")
      expect feed.page("since=0&history={history}").tells(added: ["a", "b"])
    }

    expect feed.page("since=1").tells(added: ["b"])
  })
}

test "a history doesn't vouch for a later cursor than its own" {
  with_build(() => {
    add_input("a", [1])
    history = feed.page().history
    add_input("b", [2])
    expect feed.says_to_start_over("since=2&history={history}")
  })
}
