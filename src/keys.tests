import tasks
import server/scenarios { count_writes_containing, wait }
import ./helpers { add_build, id, key_holder, maintainer, show, upload, with_build, with_server }

with scenarios

test "a key signs its holder in, but not as a maintainer, until it's revoked" {
  with_server(() => {
    ann = key_holder("ann")
    expect ann.get("/keys").status() == 403
    expect ann.post("/keys", `{"name":"bo","role":"reader"}`).status() == 403
    expect maintainer().delete("/keys/ann").status() == 204
    expect ann.get("/keys").status() == 401
    expect maintainer().delete("/keys/ann").status() == 404
  })
}

test "a name has one key, and no key has a maintainer's role" {
  with_server(() => {
    _ = key_holder("ann")
    expect maintainer().post("/keys", `{"name":"ann","role":"reader"}`).status() == 409
    expect maintainer().post("/keys", `{"name":"bo","role":"maintainer"}`).status() == 400
  })
}

test "revoking a key leaves its uploads, and its name can be given another role" {
  with_build(() => {
    contributor = key_holder("ann")
    expect upload(contributor, "v1", "a", [1]).status() == 201
    expect maintainer().delete("/keys/ann").status() == 204
    reader = key_holder("ann", "reader")
    expect contributor.get("/suite").status() == 401
    expect upload(reader, "v1", "b", [2]).status() == 403
    expect reader.get("/inputs/{id("a")}").text_at("standing") == "working"
  })
}

test "keys are listed in pages, and a token is neither listed nor saved" {
  with_server(() => {
    token = maintainer().post("/keys", `{"name":"ann","role":"reader"}`).text_at("token")
    _ = key_holder("bo")
    first = maintainer().get("/keys?limit=1")
    expect first.json_at("items") == `[{"name":"ann","role":"reader"}]`
    second = maintainer().get("/keys?limit=1&from={first.text_at("next")}")
    expect second.body == `{"items":[{"name":"bo","role":"contributor"}],"next":null}`
    expect count_writes_containing(token) == 0
  })
}

test "an upload isn't saved if its key is revoked while it arrives" {
  with_server(() => {
    (_, ann) = (add_build("v1"), key_holder("ann"))
    (sent, revoked) = tasks.all(
      () => upload(ann.with_slow_body(4s), "v1", "a", [1]),
      () => {
        wait(2s)
        maintainer().delete("/keys/ann")
      },
    )

    expect revoked.status() == 204 and sent.status() == 401
    expect show("a").status() == 404
  })
}
