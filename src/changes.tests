import server/scenarios { Reply, day }
import ./helpers { add_build, id, key_holder, pass, pin, upload, with_server }

with scenarios

fn tells(reply: Reply, added: [Str], retired: [Str]) -> Bool {
  changes = json.decode<Changes>(reply.body)
  changes.added == added.map(it => id(it)) and changes.retired == retired.map(it => id(it))
}

test "a machine is sent only what has changed since its last visit" {
  with_server(() => {
    (_, ann, machine) = (add_build("v1"), key_holder("ann"), key_holder("ci", "reader"))
    expect machine.get("/changes").body == `{"added":[],"retired":[],"next":0,"has_more":false}`
    _ = (upload(ann, "v1", "long", [1]), upload(ann, "v1", "b", [2]))
    first = machine.get("/changes")
    expect tells(first, added: ["long", "b"], retired: [])

    path = "/changes?since={first.int_at("next")}"
    _ = (upload(ann, "v1", "b", [3]), pin("b"))
    expect tells(machine.get(path), added: [], retired: [])

    _ = upload(ann, "v1", "a", [1])
    pass(day * 7)
    expect tells(machine.get(path), added: ["a"], retired: ["long"])

    _ = upload(ann, "v1", "long", [4])
    expect tells(machine.get(path), added: ["a", "long"], retired: [])
  })
}

test "an input that retires between two pages is on a later one" {
  with_server(() => {
    (_, ann) = (add_build("v1"), key_holder("ann"))
    _ = (upload(ann, "v1", "long", [1]), upload(ann, "v1", "a", [1]))
    first = ann.get("/changes?limit=1")
    expect tells(first, added: ["long"], retired: []) and first.json_at("has_more") == "true"

    pass(day * 7)
    rest = ann.get("/changes?limit=2&since={first.int_at("next")}")
    expect tells(rest, added: ["a"], retired: ["long"]) and rest.json_at("has_more") == "false"
  })
}

test "a cursor that this corpus never gave is refused" {
  with_server(() => {
    machine = key_holder("ci", "reader")
    expect machine.get("/changes?since=1").status() == 409
    expect machine.get("/changes?since=-1").status() == 400
  })
}

// The list of changes has nothing on an input that was lost in a restore, so it's never retired.
test "a machine that's ahead of the server is told to empty its copy" {
  with_server(() => {
    refusal = key_holder("ci", "reader").get("/changes?since=1")
    expect refusal.text_at("message").contains("empty your copy")
  })
}
