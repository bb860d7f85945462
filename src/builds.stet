// The routes for builds of the library under test.
import error
import json { Json }
import server/http { Created, Reply, Request, Response }
import server/verbs { Verbs }
import ./access { Maintainer }
import ./cover { BranchCount }
import ./state { database, Build, Name }

pub fn add_routes(edit router: http.Router<Text>) { router.write("POST /builds", add) }

data NewBuild is Json { name: Name, branch_count: BranchCount }

// The newest build is always the current one.
fn add(caller: Maintainer, request: Request, new: NewBuild) -> Response {
  database.write(request, caller, (state, _) => {
    if state.builds.has(new.name) {
      fail error.conflict("that name has been used", code: "taken")
    }

    state.builds.insert(new.name, Build { branch_count: new.branch_count })
    state.current_build = new.name
    Created(new).respond()
  })
}
