// What's proved of the suite in every State that the server saves, and in each step from one to the
// next. It's apart from `is_valid`, which also holds of older data before that has a suite.
part of state

pub spec fn State.has_true_suite(self) -> Bool {
  @has_open_current_build()
    and @has_complete_suite_feed()
    and every id: InputId { @has_true_place(id) }
}

pub proof fn new_state_has_true_suite() { claim State {}.has_true_suite() }

pub proof fn suite_is_pinned_working_or_carried(state: State, id: InputId) {
  require state.is_valid(), state.has_true_suite()
  claim state.is_in_suite(id)
    == (state.is_pinned(id) or state.is_working(id) or state.is_carried(id))
}

// A machine that runs the suite misses no old bug and no branch, and is never sent what has gone.
pub proof fn suite_has_what_is_worth_running(state: State, name: Name) {
  require state.is_valid(), state.has_true_suite(), state.current_build == name
  claim every id: InputId {
    if state.is_pinned(id) { state.is_in_suite(id) }
  }

  claim every id: InputId {
    if state.is_in_suite(id) { state.is_kept(id) }
  }

  claim every branch: Branch {
    if state.build_reaches(name, branch) {
      any key: (Name, InputId) {
        key.0 == name and state.is_in_suite(key.1) and state.input_reaches(key, branch)
      }
    }
  }
}

// Every change leaves this true, so only the first finds it false.
pub spec fn State.has_begun_suite(self) -> Bool {
  @suite_histories.row(@suite_history) == @suite_revision
}

pub spec fn State.has_open_current_build(self) -> Bool {
  if @current_build is some(name) { @is_open(name) }
}

pub spec fn State.has_true_place(self, id: InputId) -> Bool {
  (not @is_measured(id) or @is_working_or_carried(id) == @is_working(id))
    and @is_in_suite(id) == (@is_working_or_carried(id) or @is_pinned(id))
    and (not @is_in_suite(id) or @is_kept(id))
}

// Each of the suite's rows has a revision of its own, and the suite's revision is that of the last.
pub spec fn State.has_complete_suite_feed(self) -> Bool {
  all_listed = every id: InputId {
    if @suite.row(id) is not none { 0 < @suite_revision_of(id) <= @suite_revision }
  }

  all_distinct = every first: InputId {
    every second: InputId {
      if 0 < @suite_revision_of(first) and @suite_revision_of(first) == @suite_revision_of(second) {
        first == second
      }
    }
  }

  ends_at_revision = @suite_revision == 0
    or any id: InputId { @suite_revision_of(id) == @suite_revision }
  @suite_revision >= 0 and all_listed and all_distinct and ends_at_revision
}

// When an input last joined or left the suite, or 0 if it never has.
pub spec fn State.suite_revision_of(self, id: InputId) -> Int { @suite.row(id)?.revision else 0 }

pub spec fn State.is_in_suite(self, id: InputId) -> Bool {
  @suite.row(id) is some(entry) and entry.place is not :left
}

pub spec fn State.is_working_or_carried(self, id: InputId) -> Bool {
  @suite.row(id) is some(entry) and entry.place is :working_or_carried
}

pub spec fn State.is_carried(self, id: InputId) -> Bool {
  @is_working_or_carried(id) and not @is_measured(id)
}

// This and `is_working` are about the current build.
pub spec fn State.is_measured(self, id: InputId) -> Bool {
  @current_build is some(name) and @measurements.row((name, id)) is not none
}

pub spec fn State.is_working(self, id: InputId) -> Bool {
  @current_build is some(name) and @working.row((name, id)) is not none
}

// An input becomes carried just by being in the working set of a build that's replaced. It's never
// carried while it's measured on the current one, and nothing else ends that.
pub spec fn State.carries_from(self, earlier: State) -> Bool {
  every id: InputId {
    is_handed_on = @current_build != earlier.current_build and earlier.is_working(id)
    @is_carried(id) == ((is_handed_on or earlier.is_carried(id)) and not @is_measured(id))
  }
}

// Each input is in or out of the suite as it was, or has a revision later than any cursor that
// `earlier` gave out.
pub spec fn State.announces_suite_from(self, earlier: State) -> Bool {
  @suite_revision >= earlier.suite_revision and every id: InputId {
    @suite_revision_of(id) > earlier.suite_revision
      or (@suite_revision_of(id) == earlier.suite_revision_of(id)
        and @is_in_suite(id) == earlier.is_in_suite(id))
  }
}

// What each part of a change does for the suite, so long as it measures nothing. No place that was
// right becomes wrong, the same inputs are carried, and machines will hear of the rest.
pub spec fn State.keeps_suite_of(self, earlier: State) -> Bool {
  keeps_places = every id: InputId {
    (not earlier.has_true_place(id) or @has_true_place(id))
      and @is_carried(id) == earlier.is_carried(id)
  }

  keeps_places
    and @announces_suite_from(earlier)
    and (not earlier.has_complete_suite_feed() or @has_complete_suite_feed())
}
