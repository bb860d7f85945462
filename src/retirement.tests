import server/scenarios { day, move_clock }
import ./helpers { add_build, key_holder, pin, show, standing_of, unpin, upload, with_server }

with scenarios

// A scene begins on 2027-03-01.
fn retires_on(content: Str) -> Text { show(content).text_at("retires_at").first_bytes(10) }

test "an input's standing says why it's kept" {
  with_server(() => {
    (_, ann) = (add_build("v1"), key_holder("ann"))
    _ = upload(ann, "v1", "long", [1])
    expect standing_of("long") == "working"
    _ = add_build("v2")
    expect standing_of("long") == "unmeasured"
    _ = upload(ann, "v2", "long", [])
    expect standing_of("long") == "needed_by_older_build"
    _ = upload(ann, "v1", "a", [1])
    expect standing_of("long") == "redundant" and retires_on("long") == "2027-03-08"
    _ = pin("long")
    expect standing_of("long") == "pinned" and show("long").json_at("retires_at") == "null"
  })
}

test "another report doesn't put retirement off, but being needed starts the countdown again" {
  with_server(() => {
    (_, ann) = (add_build("v1"), key_holder("ann"))
    _ = upload(ann, "v1", "a", [1])
    _ = upload(ann, "v1", "long", [1])
    move_clock(day)
    _ = upload(ann, "v1", "long", [1])
    expect retires_on("long") == "2027-03-08"

    _ = (pin("long"), unpin("long"))
    expect retires_on("long") == "2027-03-09"

    move_clock(day)
    _ = (upload(ann, "v1", "long", [2]), upload(ann, "v1", "b", [2]))
    expect retires_on("long") == "2027-03-10"

    move_clock(day)
    _ = (add_build("v2"), upload(ann, "v2", "long", []))
    expect retires_on("long") == "2027-03-11"
  })
}
