import server/scenarios { wait }
import ./helpers {
  add_build, add_input, id, key_holder, maintainer, pin, show, unpin, upload, with_build,
  with_server,
}

with scenarios

test "a pin says why and by whom, and only a maintainer removes it" {
  with_server(() => {
    (_, ann) = (add_build("v1"), key_holder("ann"))
    expect pin("a").status() == 404
    _ = upload(ann, "v1", "a", [1])
    expect ann.put("/pins/{id("a")}", `{"reason":"mine"}`).status() == 403
    expect pin("a").status() == 204
    expect ann.delete("/pins/{id("a")}").status() == 403
    expect upload(ann, "v1", "a", [2]).text_at("standing") == "pinned"

    pins = ann.get("/pins")
    expect pins.int_at("items.size") == 1 and pins.text_at("items.0.id") == id("a")
    expect pins.text_at("items.0.reason") == "bug 12"
      and pins.text_at("items.0.maintainer") == "mia"

    expect unpin("a").status() == 204
    expect ann.get("/pins").int_at("items.size") == 0
  })
}

test "pins are listed from the oldest, and pinning again replaces the reason and the time" {
  with_build(() => {
    for content in ["a", "bb"] { add_input(content, [1]) }
    for (content, reason) in [("bb", "first"), ("a", "second"), ("bb", "third")] {
      wait(1s)
      expect pin(content, reason).status() == 204
    }

    first = maintainer().get("/pins?limit=1")
    expect first.int_at("items.size") == 1 and first.text_at("items.0.id") == id("a")
    expect first.text_at("items.0.reason") == "second"

    last = maintainer().get("/pins?limit=1&from={first.text_at("next")}")
    expect last.int_at("items.size") == 1 and last.text_at("items.0.id") == id("bb")
    expect last.text_at("items.0.reason") == "third" and last.json_at("next") == "null"
  })
}

test "a reason has 1 to 4,000 bytes, and unpinning an input that isn't pinned does nothing" {
  with_build(() => {
    for content in ["a", "bb"] { add_input(content, [1]) }
    retires_at = show("bb").text_at("retires_at")
    for reason in ["", "x".repeat(4001), "é".repeat(2001)] {
      expect pin("bb", reason).status() == 400
    }

    wait(1s)
    expect unpin("bb").status() == 204 and show("bb").text_at("retires_at") == retires_at
    expect pin("bb", "x".repeat(4000)).status() == 204
  })
}

// It saves a new history for the suite, but it's one of the ways to make room.
test "an input can be unpinned even when the disk is full" {
  with_server(() => {
    (_, ann) = (add_build("v1"), key_holder("ann"))
    _ = (upload(ann, "v1", "a", []), pin("a"))
    scenarios.main_host().edit_disk(disk => { disk.free_bytes = 0 })
    expect upload(ann, "v1", List.filled(1 << 20, u8(1)), [2]).status() == 507
    expect unpin("a").status() == 204
    expect ann.get("/suite").int_at("inputs") == 0
  })
}
