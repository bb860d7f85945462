import server/saved_state
import server/scenarios { anonymous, kill, start }
import server/store
import ./corpus
import ./helpers {
  add_build, key_holder, maintainer, make_current, pass, pin, reached, report, show, standing_of,
  unpin, upload, with_server,
}
import ./machines { Feed }
import ./state { Build, Pin }

with scenarios

fn has_counts(build: Str, inputs: Int, bytes: Int, carried: Int) -> Bool {
  maintainer().get("/suite").body == json.encode(SuiteView { build, inputs, bytes, carried })
}

fn is_in_suite(content: Str) -> Bool { json.decode<Bool>(show(content).json_at("in_suite")) }

test "a reader sees an empty suite before there's a build, and a stranger sees nothing" {
  with_server(() => {
    expect key_holder("ci", "reader").get("/suite").body
      == `{"build":null,"inputs":0,"bytes":0,"carried":0}`
    expect anonymous().get("/suite").status() == 401
  })
}

test "the suite has the working set and the pins, and counts an input that's both once" {
  with_server(() => {
    (_, ann) = (add_build("v1"), key_holder("ann"))
    expect upload(ann, "v1", "aaa", [1, 2]).json_at("in_suite") == "true"
    _ = (upload(ann, "v1", "b", [1]), upload(ann, "v1", "cc", [2]))
    expect upload(ann, "v1", "dddd", [1]).json_at("in_suite") == "false"
    expect has_counts("v1", inputs: 2, bytes: 3, carried: 0)
    expect is_in_suite("b") and not is_in_suite("aaa")

    _ = (pin("b"), pin("aaa"))
    expect has_counts("v1", inputs: 3, bytes: 6, carried: 0)
    _ = (unpin("b"), unpin("aaa"))
    expect has_counts("v1", inputs: 2, bytes: 3, carried: 0)
    expect report(ann, "v1", "dddd", [3]).json_at("in_suite") == "true"
  })
}

test "a working set is carried through later builds, until each input is reported" {
  with_server(() => {
    (_, ann) = (add_build("v1"), key_holder("ann"))
    _ = (upload(ann, "v1", "a", [1]), upload(ann, "v1", "bb", [2]), upload(ann, "v1", "ccc", [1]))
    _ = (add_build("v2"), maintainer().delete("/builds/v1"), add_build("v3"))
    pass(0s)
    kill()
    start([])
    expect has_counts("v3", inputs: 2, bytes: 3, carried: 2)
    expect reached("v3") == [] and standing_of("a") == "unmeasured"

    expect report(ann, "v3", "bb", [10]).status() == 400
    _ = report(ann, "v3", "a", [1, 2])
    expect has_counts("v3", inputs: 2, bytes: 3, carried: 1)
    _ = upload(ann, "v3", "bb", [2])
    expect has_counts("v3", inputs: 1, bytes: 1, carried: 0)
  })
}

test "a pin neither stops an input from being carried, nor makes it so" {
  with_server(() => {
    (_, ann) = (add_build("v1"), key_holder("ann"))
    _ = (upload(ann, "v1", "a", [1]), upload(ann, "v1", "bb", [1]), pin("a"), pin("bb"))
    _ = add_build("v2")
    expect has_counts("v2", inputs: 2, bytes: 3, carried: 1)
    _ = (unpin("a"), unpin("bb"))
    expect is_in_suite("a") and not is_in_suite("bb")
  })
}

test "going back from a build that has no reports lists nothing, and leaves nothing carried" {
  with_server(() => {
    (_, ann) = (add_build("v1"), key_holder("ann"))
    _ = (upload(ann, "v1", "a", [1]), upload(ann, "v1", "bb", [2]))
    cursor = Feed.suite.page().cursor()
    _ = (add_build("v2"), make_current("v1"))
    expect has_counts("v1", inputs: 2, bytes: 3, carried: 0)
    expect Feed.suite.page(cursor).tells()
  })
}

// "a" is v1's working set and "ccc" is v2's, and neither is measured on the other build.
fn go_back_from_v2() {
  _ = (add_build("v1"), upload(maintainer(), "v1", "a", [1]))
  _ = (add_build("v2"), upload(maintainer(), "v2", "ccc", [3]))
  expect make_current("v1").status() == 200
}

test "going back carries the replaced build's working set, until it's reported" {
  with_server(() => {
    go_back_from_v2()
    expect standing_of("a") == "working" and standing_of("ccc") == "unmeasured"
    expect reached("v1") == [1] and reached("v2") == [3]
    expect has_counts("v1", inputs: 2, bytes: 4, carried: 1)

    reply = report(maintainer(), "v1", "ccc", [])
    expect reply.text_at("standing") == "needed_by_older_build"
      and reply.json_at("in_suite") == "false"
  })
}

test "the replaced build can be made current again, and a new one still becomes current" {
  with_server(() => {
    go_back_from_v2()
    expect make_current("v2").status() == 200
    expect standing_of("ccc") == "working" and standing_of("a") == "unmeasured"
    expect has_counts("v2", inputs: 2, bytes: 4, carried: 1)
    expect add_build("v3").json_at("is_current") == "true"
    expect has_counts("v3", inputs: 2, bytes: 4, carried: 2)
  })
}

test "an input that's measured on the named build stops being carried, for good" {
  with_server(() => {
    mia = maintainer()
    _ = (
      add_build("v1"),
      upload(mia, "v1", "aa", [1]),
      add_build("v2"),
      upload(mia, "v1", "a", [1]),
    )
    expect is_in_suite("aa") and not is_in_suite("a")
    _ = make_current("v1")
    expect is_in_suite("a") and not is_in_suite("aa")
    _ = make_current("v2")
    expect is_in_suite("a") and not is_in_suite("aa")
  })
}

// The data that a release with no suite would have saved. v1 is closed, but isn't cleared yet.
fn older_data() -> State {
  tx = saved_state.fake_tx("ann", Moment.epoch())
  var data = State { current_build: "v3" }
  for name in ["v1", "v2", "v3"] { data.builds.put(name, Build { branch_count: 10 }) }
  reports: List<(Text, Text, List<u32>)> = [
    ("closed", "v1", [1]),
    ("carried", "v2", [1]),
    ("pinned and carried", "v2", [2]),
    ("measured", "v2", [3]),
    ("measured", "v3", []),
    ("never chosen", "v2", [1]),
    ("just pinned", "v2", [1]),
    ("working", "v3", [1]),
    ("redundant", "v3", [1]),
  ]

  for (name, build, branches) in reports {
    _ = corpus.add_input(edit data, name, name, "ann")
    corpus.report(edit data, tx, build, name, branches)
  }

  for name in ["pinned and carried", "just pinned"] {
    corpus.set_pin(
      edit data,
      name,
      Pin { reason: "a crash", maintainer: "mia", at: tx.now },
      tx.now,
    )
  }

  corpus.close_build(edit data, "v1", tx.now)
  State { ..data, suite: store.Table(), suite_totals: SuiteTotals {}, suite_revision: 0 }
}

test "older data carries what's unmeasured and in an open build's working set" {
  var data = older_data()
  fill(edit data)
  members: List<Text> = ["carried", "just pinned", "pinned and carried", "working"]
  expect data.inputs.all().keys().filter(name => has(data, name)) == members
  expect view(data) == SuiteView { build: "v3", inputs: 4, bytes: 43, carried: 2 }
  expect data.suite_revision == 4
}
