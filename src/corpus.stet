// How the corpus takes in inputs and reports of what they reached. These functions work on a plain
// State. One that fails may leave it half edited, and the store then discards the change.
import error
import ./cover { Branch }
import ./state { Build, Input, InputId, Measurement, Name, State }

pub fn find_build(state: State, name: Name) -> Build {
  state.builds.get(name) else fail error.not_found("there's no such build")
}

pub fn find_input(state: State, id: InputId) -> Input {
  state.inputs.get(id) else fail error.not_found("there's no such input")
}

// Returns false if the corpus already has this input.
pub fn add_input(edit state: State, id: InputId, content: [u8], contributor: Str) -> Bool {
  if state.inputs.has(id) { return false }
  state.inputs.insert(id, Input { size: content.size, contributor })
  state.contents.insert(id, Frozen.of(copy content))
  true
}

// Records that an input reached these branches on a build, as well as any reported earlier.
pub fn report(edit state: State, name: Name, id: InputId, branches: [Branch]) {
  var build = find_build(state, name)
  _ = find_input(state, id)
  error.check(
    branches.all(branch => branch < build.branch_count),
    "this build's branches are numbered from 0 to {build.branch_count - 1}",
    code: "unknown_branch",
  )

  earlier = state.measurements.get((name, id))?.branches else cover.no_branches()
  state.measurements.put((name, id), Measurement { branches: cover.union(earlier, branches) })

  reached = cover.union(build.reached, branches)
  if reached.size > build.reached.size {
    build.reached = reached
    state.builds.put(name, build)
  }
}
