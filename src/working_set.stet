// Chooses a build's working set from its candidates, and stores it.
import ./countdowns
import ./cover { Branch, BranchCount, Verdict }
import ./state { Chosen, InputId, Name, State }
import ./suite

pub fn choose(edit state: State, name: Name, branch_count: BranchCount, now: Moment) {
  claim state.has_inputs_of(old state)
  claim if (old state).has_linked_rows() { state.has_linked_rows() }
  claim if (old state).has_true_ranks() { state.has_true_ranks() }
  claim every other: Name { other == name or state.has_same_build(old state, other) }
  claim state.keeps_suite_of(old state)

  // No branch is lost.
  claim every branch: Branch {
    if (old state).candidates_reach(name, branch) { state.working_set_reaches(name, branch) }
  }

  // No member is needless, or is there in place of a shorter input.
  claim every key: (Name, InputId) {
    if (old state).has_linked_rows()
        and (old state).has_true_ranks()
        and key.0 == name
        and state.working.row(key) is not none {
      any branch: Branch { is_best_for(old state, state, key, branch) }
    }
  }

  spec before = state
  keys = ranked_candidates(state, name)
  check_distinct(keys)
  verdicts = judge(state, keys, branch_count)
  apply_verdicts(edit state, keys, verdicts, now)
  prove every i in 0..keys.size {
    every branch: Branch {
      if before.has_true_ranks() and is_first_for(before, keys, verdicts, i, branch) {
        is_best_for(before, state, keys[i], branch)
      }
    }
  }

  prove every i in 0..keys.size {
    if before.has_true_ranks() and verdicts[i] is :chosen {
      any branch: Branch { is_best_for(before, state, keys[i], branch) }
    }
  }

  prove every key in keys {
    every branch: Branch {
      if before.input_reaches(key, branch) { state.working_set_reaches(name, branch) }
    }
  }
}

// Whether this member of a working set is the only one with this branch, and no candidate that has
// it was to be preferred.
spec fn is_best_for(before: State, after: State, key: (Name, InputId), branch: Branch) -> Bool {
  before.input_reaches(key, branch) and every other: (Name, InputId) {
    if other != key
        and other.0 == key.0
        and before.candidates.row(other) is not none
        and before.input_reaches(other, branch) {
      after.working.row(other) is none and not before.prefers(other.1, key.1)
    }
  }
}

// Returns a build's candidates, shortest first.
fn ranked_candidates(state: State, name: Name) -> List<(Name, InputId)> {
  claim every key in result { key.0 == name and state.candidates.row(key) is not none }
  claim every key: (Name, InputId) {
    if key.0 == name and state.candidates.row(key) is not none { result.has(key) }
  }

  claim if state.has_true_ranks() { is_shortest_first(state, result) }

  keys = state.candidates.all_by(it => it.rank).under(name).keys()
  prove every key in keys { key.0 == name and state.candidates.row(key) is not none }
  prove every j in 0..keys.size {
    every i in 0..j { ranked_size(state, keys[i]) <= ranked_size(state, keys[j]) }
  }

  prove every j in 0..keys.size {
    every i in 0..j {
      if ranked_size(state, keys[i]) == ranked_size(state, keys[j]) {
        ranked_arrival(state, keys[i]) <= ranked_arrival(state, keys[j])
      }
    }
  }

  prove every key in keys {
    if state.has_true_ranks() {
      ranked_size(state, key) == state.size_of(key.1)
        and ranked_arrival(state, key) == state.arrival_of(key.1)
    }
  }

  keys
}

spec fn ranked_size(state: State, key: (Name, InputId)) -> Int {
  state.candidates.row(key)?.rank.size else 0
}

spec fn ranked_arrival(state: State, key: (Name, InputId)) -> Int {
  state.candidates.row(key)?.rank.arrival else 0
}

// The store promises this of an index's walk, but not in a form that a proof can use.
fn check_distinct(keys: [(Name, InputId)]) {
  claim keys.all_distinct(key => key)

  var seen = Set<InputId>()
  for key in keys {
    if seen.has(key.1) { panic("a candidate has one rank") }
    seen.add(key.1)
  }
}

spec fn is_shortest_first(state: State, keys: [(Name, InputId)]) -> Bool {
  every j in 0..keys.size {
    every i in 0..j { not state.prefers(keys[j].1, keys[i].1) }
  }
}

// Returns a verdict on each candidate. The claims are `cover.choose`'s, in terms of stored rows.
fn judge(state: State, keys: [(Name, InputId)], branch_count: BranchCount) -> List<Verdict> {
  claim result.size == keys.size
  claim every key in keys {
    every branch: Branch {
      if state.input_reaches(key, branch) {
        any i in 0..keys.size {
          result[i] is :chosen and state.input_reaches(keys[i], branch)
        }
      }
    }
  }

  claim every i in 0..keys.size {
    if result[i] is :chosen {
      any branch: Branch { is_first_for(state, keys, result, i, branch) }
    }
  }

  reached =
    keys.map(key => state.measurements.get(key)?.branches else panic("a candidate is measured"))

  cover.choose(reached, branch_count)
}

spec fn is_first_for(
  state: State,
  keys: [(Name, InputId)],
  verdicts: [Verdict],
  at: Int,
  branch: Branch,
) -> Bool {
  0 <= at < keys.size and state.input_reaches(keys[at], branch) and every other in 0..keys.size {
    if other != at and state.input_reaches(keys[other], branch) {
      other > at and verdicts.get(other) is not some(:chosen)
    }
  }
}

fn apply_verdicts(edit state: State, keys: [(Name, InputId)], verdicts: [Verdict], now: Moment) {
  proved require verdicts.size == keys.size and keys.all_distinct(key => key)
  proved require every key in keys { state.candidates.row(key) is not none }
  claim state.has_inputs_of(old state)
  claim if (old state).has_linked_rows() { state.has_linked_rows() }
  claim if (old state).has_true_ranks() { state.has_true_ranks() }
  claim state.keeps_suite_of(old state)
  claim every i in 0..keys.size {
    (state.working.row(keys[i]) is not none) == (verdicts[i] is :chosen)
  }

  claim every key: (Name, InputId) {
    keys.has(key) or identical(state.working.row(key), (old state).working.row(key))
  }

  for done, key in keys {
    invariant every i in done..keys.size { state.candidates.row(keys[i]) is not none }
    invariant state.keeps_suite_of(old state)

    if verdicts[done] is :outdone { state.candidates.remove(key) }

    is_chosen = verdicts[done] is :chosen
    if is_chosen == state.working.has(key) { continue }
    if is_chosen { state.working.insert(key, Chosen {}) } else { state.working.remove(key) }
    countdowns.update(edit state, key.1, now)
    suite.update_place(edit state, key.1)
  }
}
