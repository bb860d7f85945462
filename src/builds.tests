import server/scenarios { anonymous, day, kill, start }
import ./helpers {
  add_build, current_build, id, key_holder, lists, maintainer, make_current, pass, pin, show,
  standing_of, upload, with_build, with_server,
}

with scenarios

test "a build survives a crash, and its name can't be used again" {
  with_server(() => {
    expect add_build("v1.0").status() == 201
    kill()
    start([])
    expect add_build("v1.0").status() == 409
  })
}

test "a build needs a usable name and a branch count in range" {
  with_server(() => {
    for name in ["", "..", "a/b", "a b", "x".repeat(101)] { expect add_build(name).status() == 400 }
    for count in [-1, 0, 1_000_001] { expect add_build("v1", count).status() == 400 }
    expect add_build("x".repeat(100), 1_000_000).status() == 201
  })
}

test "a stranger can't add a build" {
  with_server(() => {
    expect anonymous().post("/builds", `{"name":"v1","branch_count":1}`).status() == 401
  })
}

test "the working set moves to shorter inputs as they arrive" {
  with_server(() => {
    (_, ann) = (add_build("v1"), key_holder("ann"))
    _ = upload(ann, "v1", "a", [1])
    _ = upload(ann, "v1", "a long one", [1, 2, 3])
    expect lists("/builds/v1/working-set", ["a long one"])
    _ = upload(ann, "v1", "bb", [2])
    expect lists("/builds/v1/working-set", ["a long one"])
    _ = upload(ann, "v1", "ccc", [3])
    expect lists("/builds/v1/working-set", ["a", "bb", "ccc"])
  })
}

test "a working set that changes while a machine reads it still reaches every branch" {
  with_server(() => {
    (_, ann, machine) = (add_build("v1"), key_holder("ann"), key_holder("ci", "reader"))
    _ = (upload(ann, "v1", "ccc", [1]), upload(ann, "v1", "long", [2]))
    var page = machine.get("/builds/v1/working-set?limit=1")
    var listed = json.decode<List<Text>>(page.json_at("items"))

    // This replaces the member whose id comes last with one whose id comes first.
    _ = upload(ann, "v1", "b", [2])
    while page.json_at("next") != "null" {
      page = machine.get("/builds/v1/working-set?limit=1&from={page.text_at("next")}")
      listed += json.decode<List<Text>>(page.json_at("items"))
    }

    branches = listed.flat_map(member => {
      json.decode<List<Int>>(machine.get("/builds/v1/inputs/{member}/branches").json_at("branches"))
    })

    expect branches.sorted() == [1, 2]
  })
}

test "a newcomer that's no better doesn't replace an input" {
  with_server(() => {
    (_, ann) = (add_build("v1"), key_holder("ann"))
    for content in ["a", "b", "c", "d"] { _ = upload(ann, "v1", content, [1]) }
    expect lists("/builds/v1/working-set", ["a"])
  })
}

test "each build has a working set of its own" {
  with_server(() => {
    (_, _, ann) = (add_build("v1"), add_build("v10"), key_holder("ann"))
    _ = upload(ann, "v1", "a", [1])
    _ = upload(ann, "v10", "longer", [1])
    expect lists("/builds/v1/working-set", ["a"]) and lists("/builds/v10/working-set", ["longer"])
    expect ann.get("/builds/v2/working-set").status() == 404
  })
}

test "a new build becomes current, and lists what hasn't been measured on it" {
  with_server(() => {
    ann = key_holder("ann")
    expect ann.get("/current-build").status() == 404
    _ = add_build("v9")
    _ = upload(ann, "v9", "a", [1, 2])
    _ = upload(ann, "v9", "b", [1])
    expect add_build("v10").int_at("unmeasured_inputs") == 2
    expect ann.get("/current-build").text_at("name") == "v10"
    expect lists("/builds/v10/unmeasured", ["a", "b"]) and lists("/builds/v10/working-set", [])

    _ = ann.post("/builds/v10/inputs/{id("b")}/branches", `{"branches":[4]}`)
    expect lists("/builds/v10/unmeasured", ["a"]) and lists("/builds/v10/working-set", ["b"])
    expect ann.get("/builds").json_at("items.1")
      == `{"name":"v9","is_current":false,"branch_count":10,"branches_reached":2,`
        + `"working_inputs":1,"unmeasured_inputs":0}`
  })
}

test "the unmeasured list can be narrowed to the suite, and is paged as before" {
  with_server(() => {
    (_, ann) = (add_build("v1"), key_holder("ann"))
    _ = (upload(ann, "v1", "a", [1]), upload(ann, "v1", "bb", [2]), upload(ann, "v1", "ccc", [1]))
    _ = add_build("v2")
    path = "/builds/v2/unmeasured"
    expect lists(path, ["a", "bb", "ccc"]) and lists("{path}?suite=false", ["a", "bb", "ccc"])
    expect lists("{path}?suite=true", ["a", "bb"])

    first = ann.get("{path}?suite=true&limit=1")
    second = ann.get("{path}?suite=true&limit=1&from={first.text_at("next")}")
    expect [first, second].map(page => page.text_at("items.0")) == [id("a"), id("bb")].sorted()
    expect second.json_at("next") == "null"

    _ = (pin("ccc"), upload(ann, "v2", "a", [1]))
    expect lists("{path}?suite=true", ["bb", "ccc"])
    for value in ["", "1", "0", "on", "yes", "TRUE", "true&suite=false"] {
      expect ann.get("{path}?suite={value}").status() == 400
    }
  })
}

test "closing an older build lets the inputs that only it needed retire" {
  with_server(() => {
    (_, ann) = (add_build("v1"), key_holder("ann"))
    _ = (upload(ann, "v1", "old", [1]), upload(ann, "v1", "unmeasured", [2]))
    expect maintainer().delete("/builds/v1").status() == 409
    _ = (add_build("v2"), upload(ann, "v2", "a", [1]), upload(ann, "v2", "old", [1]))
    pass(day * 30)
    expect ann.delete("/builds/v1").status() == 403
    expect maintainer().delete("/builds/v1").status() == 204

    pass(0s)
    expect standing_of("old") == "redundant"
    pass(day * 7)
    expect show("old").status() == 404 and standing_of("unmeasured") == "unmeasured"
  })
}

test "a closed build takes no reports, and its name isn't used again" {
  with_server(() => {
    (_, _, ann) = (add_build("v1"), add_build("v2"), key_holder("ann"))
    _ = maintainer().delete("/builds/v1")
    expect upload(ann, "v1", "a", [1]).status() == 410
    expect ann.get("/builds/v1/working-set").status() == 410
    expect ann.get("/builds").int_at("items.size") == 1
    expect add_build("v1").status() == 409
  })
}

test "a build is closed only once, and pages of builds pass over it" {
  with_build(() => {
    _ = (add_build("v2"), add_build("v3"))
    expect maintainer().delete("/builds/v2").status() == 204
    expect maintainer().delete("/builds/v2").status() == 410

    first = maintainer().get("/builds?limit=1")
    expect first.int_at("items.size") == 1 and first.text_at("items.0.name") == "v1"
    last = maintainer().get("/builds?limit=1&from={first.text_at("next")}")
    expect last.int_at("items.size") == 1 and last.text_at("items.0.name") == "v3"
    expect last.json_at("next") == "null"
  })
}

test "going back to a build needs no reports, and lasts through a restart" {
  with_server(() => {
    (_, ann) = (add_build("v1"), key_holder("ann"))
    _ = (upload(ann, "v1", "a", [1]), upload(ann, "v1", "bb", [2]), add_build("v2"))
    reply = make_current("v1")
    expect reply.status() == 200 and reply.body == ann.get("/current-build").body
    expect reply.body
      == `{"name":"v1","is_current":true,"branch_count":10,"branches_reached":2,`
        + `"working_inputs":2,"unmeasured_inputs":0}`
    expect standing_of("a") == "working" and standing_of("bb") == "working"

    kill()
    start([])
    builds = ann.get("/builds")
    expect current_build() == "v1"
    expect builds.text_at("items.1.name") == "v2"
      and builds.json_at("items.1.is_current") == "false"
  })
}

test "after going back, it's the later build that can be closed, and for good" {
  with_server(() => {
    _ = (add_build("v1"), upload(maintainer(), "v1", "a", [1]), add_build("v2"), make_current("v1"))
    expect maintainer().delete("/builds/v1").status() == 409
    expect maintainer().delete("/builds/v2").status() == 204
    expect make_current("v2").status() == 410 and add_build("v2").status() == 409
    expect current_build() == "v1"
  })
}

test "only a maintainer names the current build, and it has to be one that was added" {
  with_server(() => {
    expect make_current("v1").status() == 404
    (_, ann, machine) = (add_build("v1"), key_holder("ann"), key_holder("ci", "reader"))
    _ = upload(ann, "v1", "a", [1])
    expect make_current("v1").status() == 200 and ann.get("/suite").int_at("carried") == 0
    expect make_current("v9").status() == 404
    for body in ["\{}", `{"name":"a/b"}`, `{"name":""}`, `{"name":null}`, `{"name":1}`, ""] {
      expect maintainer().put("/current-build", body).status() == 400
    }

    _ = add_build("v2")
    for (client, status) in [(ann, 403), (machine, 403), (anonymous(), 401)] {
      expect client.put("/current-build", `{"name":"v1"}`).status() == status
    }

    expect current_build() == "v2"
  })
}
