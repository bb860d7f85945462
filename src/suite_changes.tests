import server/scenarios { anonymous, kill, start }
import ./helpers {
  add_build, add_input, back_up, id, key_holder, maintainer, pass, pin, report, restore, set_grace,
  show, standing_of, unpin, with_build, with_server,
}
import ./machines { Feed, FeedPage, Machine }

with scenarios

const feed = Feed.suite

fn machine_up_to_date() -> Machine {
  var machine = Machine { feed }
  machine.catch_up()
  machine
}

test "a reader is sent just the suite, with its contents" {
  with_build(() => {
    add_input("aaa", [1, 2])
    add_input("b", [1])
    add_input("cc", [2])
    add_input("dddd", [1])
    first = key_holder("ci", "reader").get("/suite/changes")
    expect first.json_at("added")
      == `[{"id":"` + id("b") + `","content":"Yg=="},{"id":"` + id("cc") + `","content":"Y2M="}]`
    expect first.json_at("has_more") == "false"
    expect maintainer().get("/changes").int_at("added.size") == 4
  })
}

test "an input is listed when it joins or leaves, and not when its reason changes" {
  with_build(() => {
    add_input("aa", [1])
    var machine = machine_up_to_date()
    _ = pin("aa")
    add_input("a", [1])
    expect machine.visit().tells(added: ["a"])
    _ = unpin("aa")
    expect machine.visit().tells(gone: ["aa"]) and standing_of("aa") == "redundant"
    _ = pin("aa")
    expect machine.visit().tells(added: ["aa"])
  })
}

test "adding or closing a build lists nothing, and reports on the new one then change the suite" {
  with_build(() => {
    add_input("a", [1])
    add_input("bb", [2])
    add_input("ccc", [1])
    var machine = machine_up_to_date()
    _ = (add_build("v2"), maintainer().delete("/builds/v1"), add_build("v3"))
    kill()
    start([])
    expect machine.visit().tells()

    _ = report(maintainer(), "v3", "a", [1, 2])
    expect machine.visit().tells()
    _ = report(maintainer(), "v3", "bb", [2])
    expect machine.visit().tells(gone: ["bb"])
    _ = report(maintainer(), "v3", "ccc", [3])
    expect machine.visit().tells(added: ["ccc"])
  })
}

test "only a report on the current build ends an input's being carried" {
  with_build(() => {
    add_input("aa", [1])
    _ = (pin("aa"), add_build("v2"), unpin("aa"))
    var machine = machine_up_to_date()
    add_input("a", [1])
    _ = report(maintainer(), "v1", "aa", [1])
    expect machine.visit().tells() and feed.page().tells(added: ["aa"])

    _ = report(maintainer(), "v2", "aa", [])
    expect machine.visit().tells(gone: ["aa"])
    expect maintainer().get("/suite").int_at("inputs") == 0
  })
}

test "an input that has retired is removed, and is added again if it comes back" {
  with_build(() => {
    _ = set_grace(1s)
    add_input("aa", [1])
    var machine = machine_up_to_date()
    add_input("a", [1])
    pass(1s)
    expect show("aa").status() == 404
    expect machine.visit().tells(added: ["a"], gone: ["aa"])
    add_input("aa", [2])
    expect machine.visit().tells(added: ["aa"])
  })
}

fn mebibyte(number: Int) -> List<u8> { List.filled(1 << 20, u8(number)) }

fn has_sizes(page: FeedPage, added: Int, gone: Int, has_more: Bool) -> Bool {
  page.added.size == added and page.gone.size == gone and page.has_more == has_more
}

test "a page has at most 8 MiB, and what's replaced between pages is removed" {
  set_time_limit(2m)
  with_build(() => {
    for i in 0..9 { add_input(mebibyte(i), [i]) }
    expect has_sizes(feed.page("limit=2"), added: 2, gone: 0, has_more: true)
    first = feed.page()
    expect has_sizes(first, added: 8, gone: 0, has_more: true)

    add_input("z", List.filled_by(9, i => i))
    rest = feed.page(first.cursor())
    expect has_sizes(rest, added: 1, gone: 9, has_more: false)
    expect rest.added == [id("z")] and first.added.all(added => rest.gone.has(added))
  })
}

test "a page with 8 MiB still has room for a removal and an empty file, but not for a byte" {
  set_time_limit(2m)
  with_build(() => {
    add_input("gone", [9])
    for i in 0..8 { add_input(mebibyte(i), [i]) }
    add_input("", [9])
    add_input("a", [8])
    first = feed.page()
    expect has_sizes(first, added: 9, gone: 1, has_more: true)
    expect feed.page(first.cursor()).tells(added: ["a"])
  })
}

test "losing a pin in a restore spoils a cursor on the suite, and not one on the corpus" {
  with_build(() => {
    add_input("a", [1])
    add_input("aa", [1])
    (earlier, backup) = (feed.page().cursor(), back_up())
    _ = pin("aa")
    (lost, on_corpus) = (feed.page(earlier).cursor(), Feed.corpus.page().cursor())

    restore(backup)
    expect feed.says_to_start_over(lost)
    add_input("b", [2])
    add_input("c", [3])
    expect feed.says_to_start_over(lost)
    expect feed.page(earlier).tells(added: ["b", "c"])
    expect Feed.corpus.page(on_corpus).tells(added: ["b", "c"])
  })
}

test "a cursor needs a history, and one from the same route" {
  with_build(() => {
    add_input("a", [1])
    (on_suite, on_corpus) = (feed.page().cursor(), Feed.corpus.page().cursor())
    expect feed.says_to_start_over(on_corpus)
    expect Feed.corpus.says_to_start_over(on_suite)
    expect feed.ask("since=1").status() == 400 and feed.ask("since=2").status() == 400

    for history in ["", "nonsense", on_corpus.trim_prefix("since=1&history=")] {
      expect feed.says_to_start_over("since=1&history={history}")
      expect feed.page("since=0&history={history}").tells(added: ["a"])
    }

    add_input("b", [2])
    expect feed.says_to_start_over(on_suite.replace("since=1", "since=2"))
  })
}

test "a visit lists nothing before there's a build, and needs a token and a limit in range" {
  with_server(() => {
    expect feed.page().tells() and feed.page("limit=1").tells() and feed.page("limit=10000").tells()
    for query in ["limit=0", "limit=10001", "since=-1"] { expect feed.ask(query).status() == 400 }
    expect anonymous().get("/suite/changes").status() == 401
  })
}
