import server/scenarios { anonymous, as_user, count_writes_containing }
import ./helpers { key_holder, maintainer, with_server }

with scenarios

test "a key signs its holder in, but not as a maintainer, until it's revoked" {
  with_server(() => {
    ann = key_holder("ann")
    expect ann.get("/keys").status() == 403
    expect ann.post("/keys", `{"name":"bo","role":"reader"}`).status() == 403
    expect maintainer().delete("/keys/ann").status() == 204
    expect ann.get("/keys").status() == 401
    expect maintainer().delete("/keys/ann").status() == 404
  })
}

test "a name has one key, and no key has a maintainer's role" {
  with_server(() => {
    _ = key_holder("ann")
    expect maintainer().post("/keys", `{"name":"ann","role":"reader"}`).status() == 409
    expect maintainer().post("/keys", `{"name":"bo","role":"maintainer"}`).status() == 400
  })
}

test "keys are listed in pages, and a token is neither listed nor saved" {
  with_server(() => {
    token = maintainer().post("/keys", `{"name":"ann","role":"reader"}`).text_at("token")
    _ = key_holder("bo")
    first = maintainer().get("/keys?limit=1")
    expect first.json_at("items") == `[{"name":"ann","role":"reader"}]`
    second = maintainer().get("/keys?limit=1&from={first.text_at("next")}")
    expect second.body == `{"items":[{"name":"bo","role":"contributor"}],"next":null}`
    expect count_writes_containing(token) == 0
  })
}
