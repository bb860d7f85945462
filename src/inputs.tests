import server/scenarios { day, stored_rows }
import ./helpers {
  add_build, back_up, id, key_holder, lists, pass, pin, reached, report, upload, with_server,
}

with scenarios

test "any bytes come back as they were sent, under their SHA-256 hash" {
  with_server(() => {
    (_, ann) = (add_build("v1"), key_holder("ann"))
    expect upload(ann, "v1", "abc", [1]).text_at("id")
      == "ba7816bf8f01cfea414140de5dae2223b00361a396177a9cb410ff61f20015ad"

    odd_files: List<List<u8>> = [[], [0, 255, 13, 10, 128]]
    for content in odd_files {
      added = upload(ann, "v1", content, [1])
      expect added.status() == 201 and added.int_at("size") == content.size
      expect ann.get("/inputs/{added.text_at("id")}/content").bytes() == content
    }
  })
}

test "reports of one input on one build add up, in any order" {
  with_server(() => {
    (_, ann) = (add_build("v1"), key_holder("ann"))
    path = "/builds/v1/inputs/{id("a")}/branches"
    expect upload(ann, "v1", "a", [5, 1, 5]).status() == 201
    expect upload(ann, "v1", "a", [3]).status() == 200
    expect ann.post(path, `{"branches":[9,0]}`).status() == 200
    expect ann.post(path, `{"branches":[]}`).status() == 200
    expect ann.get(path).body == `{"branches":[0,1,3,5,9]}`
    expect reached("v1") == [0, 1, 3, 5, 9]
  })
}

test "what's reached on one build doesn't count for another" {
  with_server(() => {
    (_, _, ann) = (add_build("v1"), add_build("v2"), key_holder("ann"))
    _ = upload(ann, "v1", "a", [1])
    expect ann.get("/builds/v2/inputs/{id("a")}/branches").status() == 404
    _ = upload(ann, "v2", "a", [2])
    expect reached("v1") == [1] and reached("v2") == [2]
  })
}

test "an upload that's refused leaves nothing behind" {
  with_server(() => {
    (_, ann, machine) = (add_build("v1"), key_holder("ann"), key_holder("ci", "reader"))
    for branch in [-1, 10, 1 << 32] { expect upload(ann, "v1", "a", [1, branch]).status() == 400 }
    expect upload(ann, "v2", "a", [1]).status() == 404
    expect upload(machine, "v1", "a", [1]).status() == 403
    expect ann.post("/builds/v1/inputs", `{"content":"YQ=="}`).status() == 400
    expect ann.post("/builds/v1/inputs/{id("a")}/branches", `{"branches":[1]}`).status() == 404
    expect ann.get("/inputs/{id("a")}").status() == 404
    expect ann.get("/inputs/{id("a")}/content").status() == 404
    expect reached("v1") == []
  })
}

// Returns whose quota the only measurement counts toward.
fn charged_to() -> Text {
  [row] = stored_rows("measurements") else panic("there's one measurement")
  json.parse(row.value).at("last_reporter").text()
}

test "a report with nothing new leaves its measurement on the same quota" {
  with_server(() => {
    (_, ann, bob) = (add_build("v1"), key_holder("ann"), key_holder("bob"))
    _ = upload(ann, "v1", "a", [1, 7])
    expect report(bob, "v1", "a", []).status() == 200
      and report(bob, "v1", "a", [7]).status() == 200
    expect charged_to() == "holder:ann"
    _ = report(bob, "v1", "a", [2])
    expect charged_to() == "holder:bob"
  })
}

// Returns how many bytes in the data folder are new or different after these steps.
fn bytes_written_by(steps: fn()) -> Int {
  before = back_up()
  steps()
  var total = 0
  for path, contents in back_up() {
    earlier = before.get(path) else []
    for at, byte in contents {
      if earlier.get(at) != byte { total += 1 }
    }
  }

  total
}

// A block of branches takes several kilobytes on disk.
type Block = Int where 0 <= it < 3
const block_size = 3000

data Sent { blocks: List<Block>, is_by_ann: Bool, is_upload: Bool }

test "only a report with a new branch writes its measurement, or takes it over" (
  reports: List<Sent>,
) {
  set_time_limit(5m)
  with_server(() => {
    (_, ann, bob) = (add_build("v1", 3 * block_size), key_holder("ann"), key_holder("bob"))
    _ = upload(ann, "v1", "a", [])
    var measured = Set<Int>(), payer = "ann"
    for sent in reports {
      client = if sent.is_by_ann { ann } else { bob }
      branches =
        sent.blocks.flat_map(block => List.filled_by(block_size, i => block * block_size + i))
      written = bytes_written_by(() => {
        reply = if sent.is_upload {
          upload(client, "v1", "a", branches)
        } else {
          report(client, "v1", "a", branches)
        }

        expect reply.status() == 200
      })

      if sent.blocks.all(block => measured.has(block)) {
        expect written < 1000
      } else {
        expect written > block_size
        payer = client.name
      }

      measured.extend(sent.blocks.map(block => Int(block)))
      expect charged_to() == "holder:{payer}"
      expect ann.get("/builds/v1/inputs/{id("a")}/branches").int_at("branches.size")
        == measured.size * block_size
    }
  })
}

test "a report with nothing new still gives an outdone input another turn" {
  with_server(() => {
    (_, ann) = (add_build("v1"), key_holder("ann"))
    _ = (upload(ann, "v1", "a", [1]), upload(ann, "v1", "outdone", [1]), pin("outdone"))
    _ = upload(ann, "v1", "the longest", [1, 2])
    pass(day * 7)  // "a" retires.
    _ = upload(ann, "v1", "b", [2])
    expect lists("/builds/v1/working-set", ["the longest"])

    _ = if each(true, false) {
      report(ann, "v1", "outdone", [])
    } else {
      upload(ann, "v1", "outdone", [1])
    }

    expect lists("/builds/v1/working-set", ["b", "outdone"])
  })
}
