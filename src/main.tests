// Tests of the whole server: callers at the same time, failures, and who may use which route.
import tasks
import server/access_test { Customer }
import server/request_search
import server/scenarios { TestClient, day, move_clock, wait }
import ./helpers {
  add_build, current_build, id, key_holder, lists, maintainer, make_current, pass, pin, reached,
  show, unpin, upload, with_server,
}
import ./machines { Machine }

with scenarios

const files: List<Text> = ["a", "bb", "ccc", "dddd"]

// The last file is redundant once the first three have arrived.
fn send(client: TestClient, i: Int) -> scenarios.Reply {
  upload(client, "v1", files[i], if i < 3 { [i] } else { [0, 1, 2] })
}

test "uploads that arrive together make the same working set in any order" {
  with_server(() => {
    _ = add_build("v1")
    clients = [key_holder("ann"), key_holder("bo")]
    statuses = simulate(only: [], () => {
      tasks.map_index(8, i => send(clients[i / 4], i % 4).status())
    })

    expect statuses.count(it => it == 201) == 4 and statuses.count(it => it == 200) == 4
    expect lists("/builds/v1/working-set", ["a", "bb", "ccc"])
  })
}

test "a machine that follows the suite while others change it ends up with just the suite" {
  with_server(() => {
    (_, ann) = (add_build("v1"), key_holder("ann"))
    _ = (
      send(ann, 3),
      upload(ann, "v1", "pinned", []),
      upload(ann, "v1", "unpinned", []),
      pin("unpinned"),
    )
    machines = simulate(only: [], () => tasks.map_index(8, i => {
      var machine = Machine { feed: :suite }
      match i {
        0..=2 => _ = send(ann, i)
        3 => _ = pin("pinned")
        4 => _ = unpin("unpinned")
        else => machine.catch_up()
      }

      machine
    }))

    for earlier in machines {
      var machine = copy earlier
      machine.catch_up()
      expect machine.holds_just(["a", "bb", "ccc", "pinned"])
    }
  })
}

test "going back to a build while it's being closed never leaves a closed one current" {
  with_server(() => {
    (_, ann) = (add_build("v1"), key_holder("ann"))
    _ = (send(ann, 3), add_build("v2"))
    statuses = simulate(only: [], () => tasks.map_index(4, i => match i {
      0 => make_current("v1").status()
      1 => maintainer().delete("/builds/v1").status()
      2 => upload(ann, "v2", "dddd", []).status()
      else => upload(ann, "v2", "a", [1]).status()
    }))

    expect (statuses[0], statuses[1], current_build()) is (200, 409, "v1") | (410, 204, "v2")
    expect statuses[2] == 200 and statuses[3] == 201
    expect show("dddd").json_at("in_suite") == "{current_build() == "v1"}"
  })
}

test "whatever fails, going back happens whole or not at all, and a retry finishes the job" {
  set_time_limit(5m)
  with_server(() => {
    (_, ann) = (add_build("v1"), key_holder("ann"))
    _ = (send(ann, 0), upload(ann, "v1", "bb", []), add_build("v2"), upload(ann, "v2", "a", []))
    reply = simulate(() => make_current("v1"))
    is_back = current_build() == "v1"
    expect is_back or reply.end is not :status(200)
    expect show("a").json_at("in_suite") == "{is_back}"
    expect (show("bb").json_at("retires_at") != "null") == is_back

    expect make_current("v1").status() == 200
    pass(day * 7)
    expect show("bb").status() == 404
  })
}

test "a pin that races with retirement either keeps the input or says that it's gone" {
  with_server(() => {
    _ = (add_build("v1"), upload(maintainer(), "v1", "a", []))
    delay = each(0s, 500ms, 1s, 2s)
    status = simulate(only: [], () => {
      move_clock(day * 7)
      wait(delay)
      pin("a").status()
    })

    pass(day)
    expect (status, show("a").status()) is (204, 200) | (404, 404)
  })
}

test "whatever fails, an acknowledged upload is kept, and a retry finishes the job" {
  set_time_limit(5m)
  with_server(() => {
    (_, ann) = (add_build("v1"), key_holder("ann"))
    replies = simulate(() => tasks.map_index(4, i => send(ann, i)))
    var machine = Machine { feed: :suite }
    machine.catch_up()
    for i, reply in replies {
      if reply.end is :status(201) {
        expect ann.get("/inputs/{id(files[i])}/content").body == files[i]
        expect reached("v1").has(i % 3)
      }
    }

    for i in 0..4 { expect send(ann, i).status() is 200 | 201 }
    expect lists("/builds/v1/working-set", ["a", "bb", "ccc"])
    expect ann.get("/changes").int_at("added.size") == 4
    machine.catch_up()
    expect machine.holds_just(["a", "bb", "ccc"])
  })
}

test "whatever fails, a closed build is cleared and machines hear of each retirement" {
  set_time_limit(5m)
  with_server(() => {
    (_, ann) = (add_build("v1"), key_holder("ann"))
    _ = (send(ann, 0), add_build("v2"), upload(ann, "v2", "a", []), upload(ann, "v2", "bb", []))
    simulate(() => {
      _ = maintainer().delete("/builds/v1")
      move_clock(day * 7)
      wait(3s)
    })

    expect maintainer().delete("/builds/v1").status() is 204 | 410
    wait(2m)  // A step that failed is tried again within a minute.
    pass(day * 7)
    expect ann.get("/changes").int_at("retired.size") == 2
  })
}

// Everyone shares one corpus, so a "customer" is just a set of callers with one of each role.
fn set_up_callers(name: Str) -> Customer {
  (contributor, reader) = (key_holder(name), key_holder("{name}-ci", "reader"))
  leaver = key_holder("{name}-spare")
  _ = maintainer().delete("/keys/{name}-spare")
  for build in ["{name}-1", "{name}-2"] {
    _ = add_build(build)
    _ = upload(contributor, build, name, [1])
    _ = contributor.post("/builds/{build}/inputs/{id(name)}/branches", `{"branches":[2]}`)
  }

  _ = (upload(contributor, "{name}-1", "{name} unmeasured", [1]), pin(name))
  Customer {
    people: [contributor, reader],
    staff: [maintainer()],
    staff_only: [
      "/keys/*",
      "POST /builds",
      "PUT /current-build",
      "DELETE /builds/:build",
      "PUT DELETE /pins/:id",
      "PUT /grace-period",
    ],
    refused: [(reader, "POST PUT DELETE /*"), (leaver, "/* except /healthz")],
  }
}

test "each route refuses those who may not use it" {
  set_time_limit(5m)
  access_test.run(with_server, set_up_callers, [:shared("/*")])
}

// This sends thousands of generated requests, and fails if one breaks a rule in invariants.stet,
// causes a panic or gets a 500.
test "no sequence of requests breaks a rule" (seed: request_search.Seed) {
  request_search.run(with_server, seed, set_up_callers)
}
