import server/scenarios { anonymous, kill, start }
import ./helpers {
  add_build, key_holder, maintainer, pass, pin, reached, report, show, standing_of, unpin, upload,
  with_server,
}

with scenarios

fn has_counts(build: Str, inputs: Int, bytes: Int, carried: Int) -> Bool {
  maintainer().get("/suite").body == json.encode(SuiteView { build, inputs, bytes, carried })
}

fn is_in_suite(content: Str) -> Bool { json.decode<Bool>(show(content).json_at("in_suite")) }

test "a reader sees an empty suite before there's a build, and a stranger sees nothing" {
  with_server(() => {
    expect key_holder("ci", "reader").get("/suite").body
      == `{"build":null,"inputs":0,"bytes":0,"carried":0}`
    expect anonymous().get("/suite").status() == 401
  })
}

test "the suite has the working set and the pins, and counts an input that's both once" {
  with_server(() => {
    (_, ann) = (add_build("v1"), key_holder("ann"))
    expect upload(ann, "v1", "aaa", [1, 2]).json_at("in_suite") == "true"
    _ = (upload(ann, "v1", "b", [1]), upload(ann, "v1", "cc", [2]))
    expect upload(ann, "v1", "dddd", [1]).json_at("in_suite") == "false"
    expect has_counts("v1", inputs: 2, bytes: 3, carried: 0)
    expect is_in_suite("b") and not is_in_suite("aaa")

    _ = (pin("b"), pin("aaa"))
    expect has_counts("v1", inputs: 3, bytes: 6, carried: 0)
    _ = (unpin("b"), unpin("aaa"))
    expect has_counts("v1", inputs: 2, bytes: 3, carried: 0)
    expect report(ann, "v1", "dddd", [3]).json_at("in_suite") == "true"
  })
}

test "a working set is carried through later builds, until each input is reported" {
  with_server(() => {
    (_, ann) = (add_build("v1"), key_holder("ann"))
    _ = (upload(ann, "v1", "a", [1]), upload(ann, "v1", "bb", [2]), upload(ann, "v1", "ccc", [1]))
    _ = (add_build("v2"), maintainer().delete("/builds/v1"), add_build("v3"))
    pass(0s)
    kill()
    start([])
    expect has_counts("v3", inputs: 2, bytes: 3, carried: 2)
    expect reached("v3") == [] and standing_of("a") == "unmeasured"

    expect report(ann, "v3", "bb", [10]).status() == 400
    _ = report(ann, "v3", "a", [1, 2])
    expect has_counts("v3", inputs: 2, bytes: 3, carried: 1)
    _ = upload(ann, "v3", "bb", [2])
    expect has_counts("v3", inputs: 1, bytes: 1, carried: 0)
  })
}

test "a pin neither stops an input from being carried, nor makes it so" {
  with_server(() => {
    (_, ann) = (add_build("v1"), key_holder("ann"))
    _ = (upload(ann, "v1", "a", [1]), upload(ann, "v1", "bb", [1]), pin("a"), pin("bb"))
    _ = add_build("v2")
    expect has_counts("v2", inputs: 2, bytes: 3, carried: 1)
    _ = (unpin("a"), unpin("bb"))
    expect is_in_suite("a") and not is_in_suite("bb")
  })
}
