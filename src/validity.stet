// What's proved of every State that the server saves, and of each step from one to the next. None
// of this runs. A new State is proved valid here, and invariants.stet has every route and job prove
// the rest.
part of state

pub spec fn State.is_valid(self) -> Bool {
  @has_linked_rows()
    and @has_true_ranks()
    and @has_complete_feed()
    and @records_every_report()
    and every name: Name { @has_exact_working_set(name) }
}

pub proof fn new_state_is_valid() { claim State {}.is_valid() }

// If the build is open, its working set reaches just the branches that it has recorded.
pub spec fn State.has_exact_working_set(self, name: Name) -> Bool {
  every branch: Branch {
    if @is_open(name) {
      @working_set_reaches(name, branch) == @build_reaches(name, branch)
    }
  }
}

// Each open build has recorded every branch that a kept input reaches on it.
pub spec fn State.records_every_report(self) -> Bool {
  every key: (Name, InputId) {
    every branch: Branch {
      if @is_open(key.0) and @input_reaches(key, branch) { @build_reaches(key.0, branch) }
    }
  }
}

// A working set is made of candidates, each of those is measured, and each measurement has its
// build and its input.
pub spec fn State.has_linked_rows(self) -> Bool {
  every key: (Name, InputId) {
    (@working.row(key) is none or @candidates.row(key) is not none)
      and (@candidates.row(key) is none or @measurements.row(key) is not none)
      and (@measurements.row(key) is none
        or (@builds.row(key.0) is not none and @inputs.row(key.1) is not none))
  }
}

// An input's rank has its content's size, and a candidate has its input's rank.
pub spec fn State.has_true_ranks(self) -> Bool {
  of_inputs = every id: InputId { @inputs.row(id)?.rank.size == @contents.row(id)?.size }
  of_candidates = every key: (Name, InputId) {
    if @candidates.row(key) is some(candidate) { @inputs.row(key.1)?.rank == candidate.rank }
  }

  of_inputs and of_candidates
}

// Each input that's kept is in the list of changes, each change has a revision of its own, and the
// State's revision is that of the last.
pub spec fn State.has_complete_feed(self) -> Bool {
  all_listed = every id: InputId {
    if @inputs.row(id) is not none or @changes.row(id) is not none {
      0 < @revision_of(id) <= @revision
    }
  }

  all_distinct = every first: InputId {
    every second: InputId {
      if 0 < @revision_of(first) and @revision_of(first) == @revision_of(second) { first == second }
    }
  }

  ends_at_revision = @revision == 0 or any id: InputId { @revision_of(id) == @revision }
  @revision >= 0 and all_listed and all_distinct and ends_at_revision
}

// When an input was last added or retired, or 0 if it never was.
pub spec fn State.revision_of(self, id: InputId) -> Int { @changes.row(id)?.revision else 0 }

pub spec fn State.is_kept(self, id: InputId) -> Bool { @inputs.row(id) is not none }

pub spec fn State.is_pinned(self, id: InputId) -> Bool { @inputs.row(id)?.pin is not none }

pub spec fn State.size_of(self, id: InputId) -> Int { @contents.row(id)?.size else 0 }

pub spec fn State.arrival_of(self, id: InputId) -> Int { @inputs.row(id)?.rank.arrival else 0 }

// Whether the first input is shorter than the second, or is as short and arrived before it.
pub spec fn State.prefers(self, first: InputId, second: InputId) -> Bool {
  @size_of(first) < @size_of(second)
    or (@size_of(first) == @size_of(second) and @arrival_of(first) < @arrival_of(second))
}

pub spec fn State.is_open(self, name: Name) -> Bool { @builds.row(name)?.is_open == true }

pub spec fn State.build_reaches(self, name: Name, branch: Branch) -> Bool {
  @builds.row(name) is some(build) and build.reached.has(branch)
}

pub spec fn State.input_reaches(self, key: (Name, InputId), branch: Branch) -> Bool {
  @measurements.row(key) is some(measurement) and measurement.branches.has(branch)
}

pub spec fn State.working_set_reaches(self, name: Name, branch: Branch) -> Bool {
  any key: (Name, InputId) {
    key.0 == name and @working.row(key) is not none and @input_reaches(key, branch)
  }
}

pub spec fn State.candidates_reach(self, name: Name, branch: Branch) -> Bool {
  any key: (Name, InputId) {
    key.0 == name and @candidates.row(key) is not none and @input_reaches(key, branch)
  }
}

// The same inputs are kept, with the same ranks.
pub spec fn State.has_inputs_of(self, earlier: State) -> Bool {
  every id: InputId { @inputs.row(id)?.rank == earlier.inputs.row(id)?.rank }
}

pub spec fn State.has_pins_of(self, earlier: State) -> Bool {
  every id: InputId { @is_pinned(id) == earlier.is_pinned(id) }
}

pub spec fn State.keeps_ranks_of(self, earlier: State) -> Bool {
  every id: InputId {
    if @inputs.row(id) is some(now) and earlier.inputs.row(id) is some(was) { now.rank == was.rank }
  }
}

// Each input is as it was, or has a revision later than any cursor that `earlier` gave out.
pub spec fn State.announces_changes_from(self, earlier: State) -> Bool {
  @revision >= earlier.revision and every id: InputId {
    @revision_of(id) > earlier.revision
      or (@revision_of(id) == earlier.revision_of(id) and @is_kept(id) == earlier.is_kept(id))
  }
}

// No branch is forgotten by an open build, or by a kept input's measurement on one.
pub spec fn State.keeps_coverage_of(self, earlier: State) -> Bool {
  by_builds = every name: Name {
    every branch: Branch {
      if @is_open(name) and earlier.build_reaches(name, branch) { @build_reaches(name, branch) }
    }
  }

  by_inputs = every key: (Name, InputId) {
    if @is_open(key.0)
        and @inputs.row(key.1) is not none
        and earlier.measurements.row(key) is not none {
      @measurements.row(key) is not none and every branch: Branch {
        if earlier.input_reaches(key, branch) { @input_reaches(key, branch) }
      }
    }
  }

  by_builds and by_inputs
}

// All that has been measured since `earlier` is on one build, which was already open then.
pub spec fn State.keeps_builds_apart(self, earlier: State) -> Bool {
  every key: (Name, InputId) {
    if @is_newly_measured(earlier, key) {
      earlier.is_open(key.0) and every other: (Name, InputId) {
        if @is_newly_measured(earlier, other) { other.0 == key.0 }
      }
    }
  }
}

pub spec fn State.is_newly_measured(self, earlier: State, key: (Name, InputId)) -> Bool {
  @measurements.row(key) is not none
    and not identical(@measurements.row(key), earlier.measurements.row(key))
}

// Whether this is `earlier` with one more report, and no other change to what has been reached.
pub spec fn State.adds_report(
  self,
  earlier: State,
  key: (Name, InputId),
  branches: [Branch],
) -> Bool {
  just_it_is_measured = @measurements.row(key) is not none and every other: (Name, InputId) {
    other == key or identical(@measurements.row(other), earlier.measurements.row(other))
  }

  input_gains_them = every branch: Branch {
    @input_reaches(key, branch) == (earlier.input_reaches(key, branch) or branches.has(branch))
  }

  just_its_build_gains_them = every name: Name {
    every branch: Branch {
      @build_reaches(name, branch)
        == (earlier.build_reaches(name, branch) or (name == key.0 and branches.has(branch)))
    }
  }

  just_it_is_measured and input_gains_them and just_its_build_gains_them
}

// Whether a build, its measurements and its working set are just as they were.
pub spec fn State.has_same_build(self, earlier: State, name: Name) -> Bool {
  identical(@builds.row(name), earlier.builds.row(name)) and every key: (Name, InputId) {
    if key.0 == name {
      identical(@measurements.row(key), earlier.measurements.row(key))
        and identical(@working.row(key), earlier.working.row(key))
    }
  }
}

// Whether that's so of every build that `earlier` has.
pub spec fn State.has_builds_of(self, earlier: State) -> Bool {
  every name: Name {
    earlier.builds.row(name) is none or @has_same_build(earlier, name)
  }
}

pub proof fn closed_build_is_ignored(before: State, after: State, name: Name) {
  require before.is_valid(),
    after.has_linked_rows(),
    after.has_true_ranks(),
    not after.is_open(name)
  require after.has_complete_feed()
  require every other: Name { other == name or after.has_same_build(before, other) }
  claim after.is_valid()

  prove every other: Name {
    if other != name { after.has_exact_working_set(other) }
  }
}
