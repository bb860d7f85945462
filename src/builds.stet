// The routes for builds of the library under test.
import error
import json { Json }
import system
import server/http { Created, Reply, Request, Response }
import server/verbs { Verbs }
import ./access { Maintainer, Reader }
import ./corpus
import ./cover { Branch, BranchCount, Branches }
import ./paging { Page, Wanted }
import ./state { database, InputId, Name, State }
import ./suite
import ./turns

pub fn add_routes(edit router: http.Router<Text>) {
  router.write("POST /builds", add)
  router.read("GET /builds", list)
  router.read("GET /current-build", show_current)
  router.read("GET /builds/:build/branches", list_branches)
  router.read("GET /builds/:build/working-set", list_working_set)
  router.read("GET /builds/:build/unmeasured", list_unmeasured)
  router.write("DELETE /builds/:build", close)

  // This visits every input, so any limit on it would be one on the corpus. Only a maintainer can
  // call it.
  router.any_cpu(unlimited => {
    unlimited.with(http.Options { memory: system.no_limit, time_limit: forever }, group => {
      group.write("PUT /current-build", set_current)
    })
  })

  router.background(() => {
    turns.when_due(
      state => state.builds.times(it => it.clear_at),
      (state, tx, name) => { corpus.clear_build(edit state, name, tx.now) },
    )
  })
}

data BuildView is Json {
  name: Name,
  is_current: Bool,
  branch_count: BranchCount,
  branches_reached: Size,
  working_inputs: Int,
  unmeasured_inputs: Int,
}

fn view(state: State, name: Name) -> BuildView {
  build = corpus.find_build(state, name)
  BuildView {
    name,
    is_current: state.current_build == name,
    branch_count: build.branch_count,
    branches_reached: build.reached.size,
    working_inputs: state.working.count_under(name),
    unmeasured_inputs: state.inputs.size() - state.measurements.count_under(name),
  }
}

data NewBuild is Json { name: Name, branch_count: BranchCount }

fn add(caller: Maintainer, request: Request, new: NewBuild) -> Response {
  turns.write(request, caller, (state, tx) => {
    corpus.add_build(edit state, new.name, new.branch_count, tx.now)
    Created(view(state, new.name)).respond()
  })
}

data NamedBuild is Json { name: Name }

fn set_current(caller: Maintainer, request: Request, named: NamedBuild) -> Response {
  turns.write_alone(request, caller, (state, tx) => {
    corpus.make_current(edit state, named.name, tx.now)
    http.json_of(200, view(state, named.name))
  })
}

fn close(caller: Maintainer, request: Request, build: Name) -> Response {
  turns.write(request, caller, (state, tx) => {
    tx.allow_when_full()  // This is how a maintainer makes room.
    corpus.close_build(edit state, build, tx.now)
    http.empty(204)
  })
}

fn list(_: Reader, request: Request, wanted: Wanted) -> Page<BuildView> {
  database.read(request, state => {
    page = state.builds.all().page<BuildView>(wanted.from, wanted.limit, (name, build) => {
      if build.is_open { view(state, name) } else { none }
    })

    Page.of(page)
  })
}

fn show_current(_: Reader, request: Request) -> BuildView {
  database.read(request, state => {
    name = state.current_build else fail error.not_found("no build has been added")
    view(state, name)
  })
}

data Reached is Json { branches: Branches }

fn list_branches(_: Reader, request: Request, build: Name) -> Reached {
  database.read(request, state => Reached { branches: corpus.find_build(state, build).reached })
}

fn list_working_set(_: Reader, request: Request, build: Name) -> Page<InputId> {
  database.read(request, state => working_set_of(state, build))
}

// It's always one page, since parts of two working sets needn't reach every branch between them.
// The quota on candidates limits its size.
fn working_set_of(state: State, name: Name) -> Page<InputId> {
  claim succeeds == state.is_open(name)
  claim if succeeds {
    every id: InputId {
      result.items.has(id) == (state.working.row((name, id)) is not none)
    }
  }

  // A machine that runs the inputs in one reply reaches just what the build has reached.
  claim if succeeds and state.is_valid() {
    every branch: Branch {
      state.build_reaches(name, branch)
        == any id in result.items { state.input_reaches((name, id), branch) }
    }
  }

  _ = corpus.find_build(state, name)
  Page { items: state.working.all().under(name).keys().map(key => key.1), next: none }
}

// A query's Bool would take other spellings too, such as "1".
type Flag = Text where it == "true" or it == "false", "must be true or false"
data Filter is http.Query { suite: Flag = "false" }

fn list_unmeasured(
  _: Reader,
  request: Request,
  build: Name,
  wanted: Wanted,
  filter: Filter,
) -> Page<InputId> {
  database.read(request, state => {
    _ = corpus.find_build(state, build)
    page = state.inputs.all().page<InputId>(wanted.from, wanted.limit, (id, _) => {
      if filter.suite == "true" and not suite.has(state, id) { return none }
      if state.measurements.has((build, id)) { none } else { id }
    })

    Page.of(page)
  })
}
