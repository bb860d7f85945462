import server/scenarios
import ./helpers { add_build, id, key_holder, pin, unpin, upload, with_server }

with scenarios

test "a pin says why and by whom, and only a maintainer removes it" {
  with_server(() => {
    (_, ann) = (add_build("v1"), key_holder("ann"))
    expect pin("a").status() == 404
    _ = upload(ann, "v1", "a", [1])
    expect ann.put("/pins/{id("a")}", `{"reason":"mine"}`).status() == 403
    expect pin("a").status() == 204
    expect ann.delete("/pins/{id("a")}").status() == 403
    expect upload(ann, "v1", "a", [2]).text_at("standing") == "pinned"

    pins = ann.get("/pins")
    expect pins.int_at("items.size") == 1 and pins.text_at("items.0.id") == id("a")
    expect pins.text_at("items.0.reason") == "bug 12"
      and pins.text_at("items.0.maintainer") == "mia"

    expect unpin("a").status() == 204
    expect ann.get("/pins").int_at("items.size") == 0
  })
}

// It saves a new history for the suite, but it's one of the ways to make room.
test "an input can be unpinned even when the disk is full" {
  with_server(() => {
    (_, ann) = (add_build("v1"), key_holder("ann"))
    _ = (upload(ann, "v1", "a", []), pin("a"))
    scenarios.main_host().edit_disk(disk => { disk.free_bytes = 0 })
    expect upload(ann, "v1", List.filled(1 << 20, u8(1)), [2]).status() == 507
    expect unpin("a").status() == 204
    expect ann.get("/suite").int_at("inputs") == 0
  })
}
