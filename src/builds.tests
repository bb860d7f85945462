import server/scenarios { anonymous, kill, start }
import ./helpers { add_build, with_server }

with scenarios

test "a build survives a crash, and its name can't be used again" {
  with_server(() => {
    expect add_build("v1.0").status() == 201
    kill()
    start([])
    expect add_build("v1.0").status() == 409
  })
}

test "a build needs a usable name and a branch count in range" {
  with_server(() => {
    for name in ["", "..", "a/b", "a b", "x".repeat(101)] { expect add_build(name).status() == 400 }
    for count in [-1, 0, 1_000_001] { expect add_build("v1", count).status() == 400 }
    expect add_build("x".repeat(100), 1_000_000).status() == 201
  })
}

test "a stranger can't add a build" {
  with_server(() => {
    expect anonymous().post("/builds", `{"name":"v1","branch_count":1}`).status() == 401
  })
}
