// The routes for builds of the library under test.
import error
import json { Json }
import server/http { Created, Reply, Request, Response }
import server/verbs { Verbs }
import ./access { Maintainer, Reader }
import ./corpus
import ./cover { BranchCount, Branches }
import ./paging { Page, Wanted }
import ./state { database, Build, InputId, Name }

pub fn add_routes(edit router: http.Router<Text>) {
  router.write("POST /builds", add)
  router.read("GET /builds/:build/branches", list_branches)
  router.read("GET /builds/:build/working-set", list_working_set)
}

data NewBuild is Json { name: Name, branch_count: BranchCount }

// The newest build is always the current one.
fn add(caller: Maintainer, request: Request, new: NewBuild) -> Response {
  database.write(request, caller, (state, _) => {
    if state.builds.has(new.name) {
      fail error.conflict("that name has been used", code: "taken")
    }

    state.builds.insert(new.name, Build { branch_count: new.branch_count })
    state.current_build = new.name
    Created(new).respond()
  })
}

data Reached is Json { branches: Branches }

fn list_branches(_: Reader, request: Request, build: Name) -> Reached {
  database.read(request, state => Reached { branches: corpus.find_build(state, build).reached })
}

fn list_working_set(_: Reader, request: Request, build: Name, wanted: Wanted) -> Page<InputId> {
  database.read(request, state => {
    _ = corpus.find_build(state, build)
    members = state.working.all().under(build)
    Page.of(members.page<InputId>(wanted.from, wanted.limit, ((_, id), _) => id))
  })
}
