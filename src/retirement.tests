import server/scenarios { checkpoint, day, kill, move_clock, send_sigterm, start, wait }
import ./helpers {
  add_build, add_input, back_up, id, key_holder, maintainer, make_current, pass, pin, reached,
  report, set_grace, show, standing_of, unpin, upload, with_build, with_server,
}

with scenarios

// A scene begins on 2027-03-01.
fn retires_on(content: Str) -> Text { show(content).text_at("retires_at").first_bytes(10) }

test "an input's standing says why it's kept" {
  with_server(() => {
    (_, ann) = (add_build("v1"), key_holder("ann"))
    _ = upload(ann, "v1", "long", [1])
    expect standing_of("long") == "working"
    _ = add_build("v2")
    expect standing_of("long") == "unmeasured"
    _ = upload(ann, "v2", "long", [])
    expect standing_of("long") == "needed_by_older_build"
    _ = upload(ann, "v1", "a", [1])
    expect standing_of("long") == "redundant" and retires_on("long") == "2027-03-08"
    _ = pin("long")
    expect standing_of("long") == "pinned" and show("long").json_at("retires_at") == "null"
  })
}

test "another report doesn't put retirement off, but being needed starts the countdown again" {
  with_server(() => {
    (_, ann) = (add_build("v1"), key_holder("ann"))
    _ = upload(ann, "v1", "a", [1])
    _ = upload(ann, "v1", "long", [1])
    move_clock(day)
    _ = upload(ann, "v1", "long", [1])
    expect retires_on("long") == "2027-03-08"

    _ = (pin("long"), unpin("long"))
    expect retires_on("long") == "2027-03-09"

    move_clock(day)
    _ = (upload(ann, "v1", "long", [2]), upload(ann, "v1", "b", [2]))
    expect retires_on("long") == "2027-03-10"

    move_clock(day)
    _ = (add_build("v2"), upload(ann, "v2", "long", []))
    expect retires_on("long") == "2027-03-10"
  })
}

test "a redundant input retires after its grace period, even if the server was down" {
  with_server(() => {
    (_, ann) = (add_build("v1"), key_holder("ann"))
    _ = (upload(ann, "v1", "long", [1]), upload(ann, "v1", "a", [1]))
    pass(day * 7 - 1m)
    expect standing_of("long") == "redundant"

    kill()
    start([])
    pass(1m)
    expect show("long").status() == 404
    expect ann.get("/inputs/{id("long")}/content").status() == 404
    expect standing_of("a") == "working" and reached("v1") == [1]

    // It can come back, and what it once reached is forgotten.
    expect upload(ann, "v1", "long", []).status() == 201
    expect ann.get("/builds/v1/inputs/{id("long")}/branches").body == `{"branches":[]}`
  })
}

test "pinned and unmeasured inputs stay, and so do those that an older build needs" {
  with_server(() => {
    (_, ann) = (add_build("v1"), key_holder("ann"))
    for content in ["a", "pinned", "unmeasured", "spare"] { _ = upload(ann, "v1", content, [1]) }
    _ = (pin("pinned"), add_build("v2"), upload(ann, "v1", "late", [1]))
    for content in ["a", "pinned", "spare"] { _ = upload(ann, "v2", content, []) }

    pass(day * 365)
    for content in ["a", "pinned", "unmeasured", "late"] { expect show(content).status() == 200 }
    expect show("spare").status() == 404
  })
}

test "a new grace period applies to the countdowns that begin after it" {
  with_server(() => {
    (_, ann) = (add_build("v1"), key_holder("ann"))
    _ = upload(ann, "v1", "before", [])
    expect ann.put("/grace-period", `{"seconds":60}`).status() == 403
    expect maintainer().put("/grace-period", `{"seconds":0}`).status() == 400
    expect maintainer().put("/grace-period", `{"seconds":60}`).status() == 200
    expect ann.get("/grace-period").int_at("seconds") == 60
    _ = upload(ann, "v1", "after", [])

    pass(1m)
    expect show("before").status() == 200 and show("after").status() == 404
  })
}

test "a grace period may be ten years, and lasts through a restart" {
  with_build(() => {
    expect set_grace(1s * 315_360_000).status() == 200
    expect set_grace(1s * 315_360_001).status() == 400
    start([])
    expect maintainer().get("/grace-period").int_at("seconds") == 315_360_000
  })
}

// Plays a scene in which the grace period is a minute, and "aa" is redundant on v1 from second 0.
// The scene is given the time of that second.
fn with_countdown(scene: fn(Moment)) {
  with_server(() => {
    _ = (add_build("v1"), set_grace(1m), upload(maintainer(), "v1", "a", [1]))
    zero = Clock.now()
    _ = upload(maintainer(), "v1", "aa", [1])
    expect due_second(zero) == 60
    scene(zero)
  })
}

fn wait_until(time: Moment) { wait(time - Clock.now()) }

// When "aa" retires, to the nearest second.
fn due_second(zero: Moment) -> Int {
  (json.decode<Moment>(show("aa").json_at("retires_at")) - zero + 500ms).seconds()
}

fn measure_both(build: Str) {
  for content in ["a", "aa"] {
    expect report(maintainer(), build, content, [1]).status() == 200
  }
}

test "frequent builds don't put retirement off" {
  with_countdown(zero => {
    for (build, time) in [("v2", 25s), ("v3", 50s)] {
      wait_until(zero + time)
      _ = add_build(build)
      measure_both(build)
      expect due_second(zero) == 60
    }

    wait_until(zero + 59s)
    expect standing_of("aa") == "redundant"
    wait_until(zero + 63s)
    expect show("aa").status() == 404
    expect maintainer().get("/changes").json_at("retired") == json.encode([id("aa")])
  })
}

test "a countdown is paused while its input is unmeasured, even across a restart" {
  with_countdown(zero => {
    wait_until(zero + 40s)
    _ = add_build("v2")
    start([])
    wait_until(zero + 200s)
    expect standing_of("aa") == "unmeasured" and show("aa").json_at("retires_at") == "null"
    measure_both("v2")
    expect due_second(zero) == 220
    wait_until(zero + 223s)
    expect show("aa").status() == 404
  })
}

test "a paused countdown outlasts more builds, their closing and a new grace period" {
  with_countdown(zero => {
    wait_until(zero + 20s)
    _ = add_build("v2")
    wait_until(zero + 30s)
    _ = add_build("v3")
    for build in ["v1", "v2"] {
      expect maintainer().delete("/builds/{build}").status() == 204
    }

    _ = set_grace(1h)
    wait_until(zero + 100s)
    measure_both("v3")
    expect due_second(zero) == 140
  })
}

test "a pin, or a place in any working set, cancels a paused countdown" {
  with_countdown(zero => {
    mia = maintainer()
    wait_until(zero + 40s)
    _ = add_build("v2")
    wait_until(zero + 42s)
    match each("current build", "older build", "pin") {
      "current build" => {
        wait_until(zero + 45s)
        expect report(mia, "v2", "aa", [1]).text_at("standing") == "working"
      }
      "older build" => {
        expect report(mia, "v1", "aa", [2]).text_at("standing") == "unmeasured"
        _ = report(mia, "v1", "a", [2])
      }
      else => {
        _ = pin("aa")
        wait_until(zero + 44s)
        _ = unpin("aa")
      }
    }

    wait_until(zero + 50s)
    measure_both("v2")
    expect due_second(zero) == 110
  })
}

test "going back resumes a countdown with the time that it had left, however often" {
  with_countdown(zero => {
    pause = each(5s, 500s)  // The longer one outlasts the countdown, which is then parked.
    wait_until(zero + 20s)
    _ = add_build("v2")
    wait_until(zero + 20s + pause)
    _ = (set_grace(1h), make_current("v1"))
    expect due_second(zero) == 60 + pause.seconds()

    wait_until(zero + 30s + pause)
    _ = make_current("v2")
    expect standing_of("aa") == "unmeasured" and show("aa").json_at("retires_at") == "null"
    wait_until(zero + 1000s)
    _ = make_current("v1")
    start([])
    expect due_second(zero) == 1030
    wait_until(zero + 1029s)
    expect standing_of("aa") == "redundant"
    wait_until(zero + 1033s)
    expect show("aa").status() == 404
  })
}

test "a countdown keeps its end if its input is redundant on both builds, or the build is the same" {
  with_countdown(zero => {
    _ = add_build("v2")
    measure_both("v2")
    wait_until(zero + 40s)
    _ = make_current(each("v1", "v2"))
    expect due_second(zero) == 60
    wait_until(zero + 63s)
    expect show("aa").status() == 404
  })
}

test "going back starts the countdown of an input that was only reported there meanwhile" {
  with_server(() => {
    _ = (add_build("v1"), add_build("v2"), set_grace(1m), upload(maintainer(), "v1", "aa", []))
    wait(100s)
    zero = Clock.now()
    _ = make_current("v1")
    expect due_second(zero) == 60
    wait_until(zero + 63s)
    expect show("aa").status() == 404
  })
}

test "going back brings back no input that has retired, but it can be uploaded again" {
  with_build(() => {
    _ = set_grace(1s)
    add_input("a", [1])
    _ = add_build("v2")
    for content in ["a", "new"] { _ = upload(maintainer(), "v2", content, [1]) }
    wait(4s)
    expect make_current("v1").status() == 200 and show("new").status() == 404
    expect maintainer().get("/changes?since=0").json_at("retired") == json.encode([id("new")])
    expect upload(maintainer(), "v1", "new", [2]).status() == 201
  })
}

// A retirement saves a new history, but it still has to count as a removal.
test "inputs retire even when the disk is full" {
  with_countdown(zero => {
    scenarios.main_host().edit_disk(disk => { disk.free_bytes = 0 })
    expect upload(key_holder("ann"), "v1", List.filled(1 << 20, u8(1)), [2]).status() == 507
    wait_until(zero + 63s)
    expect show("aa").status() == 404
  })
}

test "holding retirement after a restore or a long stop leaves time to pin an input" {
  with_server(() => {
    _ = (add_build("v1"), set_grace(3s))
    for content in ["a", "crash", "other"] { _ = upload(maintainer(), "v1", content, [1]) }
    shown = ["crash", "other"].map(content => show(content).body)
    send_sigterm()
    wait(4s)
    start(["HOLD_RETIREMENT=1"])
    wait(5s)
    expect ["crash", "other"].map(content => show(content).body) == shown
    expect standing_of("crash") == "redundant"
    expect maintainer().get("/changes").int_at("retired.size") == 0
    expect pin("crash").status() == 204

    start([each("HOLD_RETIREMENT=0", "HOLD_RETIREMENT=")])  // In a scene, the second unsets it.
    wait(3s)
    expect show("other").status() == 404 and standing_of("crash") == "pinned"
  })
}

test "any other value of HOLD_RETIREMENT stops the server before it touches the data" {
  with_countdown(_ => {
    send_sigterm()
    move_clock(day)
    (files, since) = (back_up(), checkpoint())
    start(["HOLD_RETIREMENT={each("yes", "true", "2", "01", "1 ")}"])
    wait(5s)
    expect since.exit_codes() == [2] and since.was_logged("HOLD_RETIREMENT")
    expect back_up() == files
  })
}

test "going back keeps the end of a running countdown that's held past its time" {
  with_countdown(zero => {
    _ = add_build("v2")
    measure_both("v2")
    start(["HOLD_RETIREMENT=1"])
    wait_until(zero + 200s)
    expect make_current("v1").status() == 200
    expect due_second(zero) == 60
  })
}
