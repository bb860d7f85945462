// The rules that every change to the State has to follow, whichever route or job makes it. A change
// that breaks one saves nothing. A `proved require` is proved of every route and job.
part of state

pub State is saved_state.Stored {
  // A key may be revoked while its request waits for its turn.
  fn check_caller(self, user: saved_state.AppUser, _now: Moment) {
    hash = user.key_hash else return
    if @keys.count_by(it => it.hash, hash) == 0 { fail error.new(401, code: "key_revoked") }
  }

  // Whichever route or job makes a new revision, it gets a new history.
  fn add_to_change(_before: State, edit after: State, edit tx: Tx) {
    if not after.has_history() {
      after.history = tx.new_id()
      after.histories.insert(after.history, after.revision)
    }

    if not after.has_suite_history() {
      after.suite_history = tx.new_id()
      after.suite_histories.insert(after.suite_history, after.suite_revision)
    }
  }

  fn rules(before: State, after: State, edit tx: Tx) {
    // A new table won't compile until it's listed here. Give it a rule first.
    State {
      keys: _,
      builds: _,
      current_build: _,
      replaced_at: _,
      inputs: _,
      contents: _,
      measurements: _,
      candidates: _,
      working: _,
      changes: _,
      revision: _,
      history: _,
      histories: _,
      grace_seconds: _,
      suite: _,
      suite_totals: _,
      suite_revision: _,
      suite_history: _,
      suite_histories: _,
    } = after

    check_roles(before, after, edit tx)
    check_builds(before, after, edit tx)
    check_contents(before, after, edit tx)
    check_coverage(before, after, edit tx)
    check_measurements(before, after, edit tx)
    check_reports(before, after, edit tx)
    check_ranks(before, after, edit tx)
    check_countdowns(before, after, edit tx)
    check_retirements(before, after, edit tx)
    check_changes(before, after, edit tx)
    check_suite(before, after, edit tx)
    check_quotas(before, after, edit tx)

    // Only the tests that break a rule on purpose skip the proof.
    if not tx.skips_proof {
      proved require if before.is_valid() { after.is_valid() }
      proved require after.keeps_ranks_of(before)
      proved require after.keeps_coverage_of(before)
      proved require after.keeps_builds_apart(before)
      proved require after.current_build == before.current_build or after.has_builds_of(before)
      proved require after.announces_changes_from(before)
      proved require after.announces_suite_from(before)
      proved require if before.is_valid() and before.has_true_suite() { after.has_true_suite() }

      // `suite.fill` has a claim of its own on what it carries.
      proved require if before.is_valid() and before.has_true_suite() and before.has_begun_suite() {
        after.carries_from(before)
      }
    }
  }
}

fn check_roles(before: State, after: State, edit tx: Tx) {
  if tx.role >= maintainer_role { return }

  leaves_settings = after.keys.all_changes(before.keys, (_, _, _) => false)
    and after.builds.all_changes(before.builds, (_, was, now) => was?.is_open == now?.is_open)
    and after.current_build == before.current_build
    and after.grace_seconds == before.grace_seconds
  tx.guard_rule("only a maintainer manages keys, builds and the grace period", leaves_settings)

  leaves_pins = after.inputs.all_changes(before.inputs, (_, was, now) => was?.pin == now?.pin)
  tx.guard_rule("only a maintainer changes a pin", leaves_pins)
}

fn check_builds(before: State, after: State, edit tx: Tx) {
  State { builds, current_build, .. } = after

  // If a name could come to mean another build, a late report would count for the wrong one.
  builds_stay = builds.all_changes(before.builds, (_, was, now) => {
    was is none or was?.branch_count == now?.branch_count
  })

  tx.guard_rule("a build keeps its name and its branch count", builds_stay)

  stay_closed = builds.all_changes(before.builds, (_, was, now) => {
    was?.is_open != false or now?.is_open == false
  })

  tx.guard_rule("a closed build stays closed", stay_closed)

  if current_build is some(name) {
    tx.guard_rule("the current build is open", builds.get(name)?.is_open == true)
  }

  never_none = current_build is not none or before.current_build is none
  new_is_current = builds.all_changes(before.builds, (name, was, _) => {
    was is not none or current_build == name
  })

  tx.guard_rule(
    "a build is current from when it's added until another is",
    never_none and new_is_current,
  )
}

fn check_contents(before: State, after: State, edit tx: Tx) {
  State { inputs, contents, .. } = after
  paired = inputs.all_changes(before.inputs, (id, _, _) => inputs.has(id) == contents.has(id))
  fixed = contents.all_changes(before.contents, (id, was, now) => {
    inputs.has(id) == contents.has(id) and (was is none or now is none)
  })

  tx.guard_rule("an input has its content, which never changes", paired and fixed)
}

// Together, these make each open build's working set reach just what its reports have.
fn check_coverage(before: State, after: State, edit tx: Tx) {
  State { builds, inputs, measurements, candidates, working, .. } = after
  all_recorded = measurements.all_changes(before.measurements, ((name, _), _, now) => {
    measurement = now else return true
    builds.get(name) is some(build) and cover.includes(build.reached, measurement.branches)
  })

  none_forgotten = builds.all_changes(before.builds, (_, was, now) => {
    earlier = was else return true
    now is some(build) and (not build.is_open or cover.includes(build.reached, earlier.reached))
  })

  tx.guard_rule(
    "a build records every branch that's reported on it",
    all_recorded and none_forgotten,
  )

  all_covered = builds_to_check(before, after).all(name => is_covered(after, name))
  tx.guard_rule("a working set reaches exactly its build's branches", all_covered)

  all_kept = working.all_changes(before.working, ((_, id), _, now) => now is none or inputs.has(id))
  tx.guard_rule("a working set has only inputs that are kept", all_kept)

  all_measured = candidates.all_changes(
    before.candidates,
    (key, _, now) => now is none or measurements.has(key),
  )
    and measurements.all_changes(
      before.measurements,
      (key, _, now) => now is not none or not candidates.has(key),
    )
  tx.guard_rule("a candidate has been measured on its build", all_measured)
}

// Returns the builds whose reached branches or working set a change has touched.
fn builds_to_check(before: State, after: State) -> Set<Name> {
  var names = Set<Name>()
  _ = after.builds.all_changes(before.builds, (name, _, _) => {
    names.add(name)
    true
  })

  _ = after.working.all_changes(before.working, ((name, _), _, _) => {
    names.add(name)
    true
  })

  _ = after.measurements.all_changes(before.measurements, (key, _, _) => {
    if after.working.has(key) { names.add(key.0) }
    true
  })

  names
}

// This adds up the working set's branches for itself, and doesn't rely on how the set was chosen.
fn is_covered(state: State, name: Name) -> Bool {
  build = state.builds.get(name) else return false
  if not build.is_open { return true }

  var is_reached = List.filled(build.branch_count, false)
  for row in state.working.all().under(name) {
    measurement = state.measurements.get(row.key()) else return false
    for branch in measurement.branches { is_reached[branch] = true }
  }

  build.reached.all(branch => is_reached[branch])
    and is_reached.count(it => it) == build.reached.size
}

fn check_measurements(before: State, after: State, edit tx: Tx) {
  State { builds, inputs, measurements, .. } = after
  none_lost = measurements.all_changes(before.measurements, ((name, id), was, now) => {
    earlier = was else return true
    if now is some(later) { return cover.includes(later.branches, earlier.branches) }
    not inputs.has(id) or builds.get(name)?.is_open == false
  })

  tx.guard_rule("a measurement stays whole until its input retires or its build closes", none_lost)

  // If one outlasted its input, that input would count as measured when it was uploaded again.
  all_kept = measurements.all_changes(before.measurements, ((_, id), _, now) => {
    now is none or inputs.has(id)
  })

  none_left = inputs.all_changes(before.inputs, (id, _, now) => {
    now is not none or measurements.count_by(it => it.input, id) == 0
  })

  tx.guard_rule("only an input that's kept has measurements", all_kept and none_left)
}

// A build gains branches only through its own measurements, so these keep builds from being mixed.
fn check_reports(before: State, after: State, edit tx: Tx) {
  var reported_on = Set<Name>()
  _ = after.measurements.all_changes(before.measurements, ((name, _), _, now) => {
    if now is not none { reported_on.add(name) }
    true
  })

  tx.guard_rule("a new build has no measurements", reported_on.all(name => before.builds.has(name)))
  tx.guard_rule("a change reports on one build at most", reported_on.size <= 1)

  // A job has no role, so it can't copy one build's reports to another later.
  tx.guard_rule("only a contributor reports", reported_on.is_empty() or tx.role >= contributor_role)
}

// The working set is chosen by the candidates' ranks, and the quotas add up their sizes.
fn check_ranks(before: State, after: State, edit tx: Tx) {
  State { inputs, contents, measurements, candidates, .. } = after
  true_ranks = inputs.all_changes(before.inputs, (id, was, now) => {
    rank = now?.rank else return true
    if was is some(earlier) { return rank == earlier.rank }
    contents.get(id)?.size == rank.size and rank.arrival > before.revision
  })

  tx.guard_rule("an input is ranked by its size and arrival, for good", true_ranks)

  true_candidates = candidates.all_changes(
    before.candidates,
    (key, _, _) => has_true_candidate(after, key),
  ) and measurements.all_changes(before.measurements, (key, _, _) => has_true_candidate(after, key))
  tx.guard_rule("a candidate has its input's rank and its measurement's size", true_candidates)
}

fn has_true_candidate(state: State, key: (Name, InputId)) -> Bool {
  candidate = state.candidates.get(key) else return true
  state.inputs.get(key.1)?.rank == candidate.rank
    and state.measurements.get(key)?.branches.size == candidate.branches_reached
}

const max_contributor_bytes = 1 << 30

// These keep the choice of a working set within the time that one change may take.
const max_candidates = 20_000
const max_candidate_branches = 50_000_000

// A request may break these rules. They have messages, so it then gets 409 and not 500.
fn check_quotas(before: State, after: State, edit tx: Tx) {
  used = bytes_stored_by(after, tx.user_id)
  tx.guard_rule(
    "a contributor stores at most 1 GiB",
    used <= max_contributor_bytes or used <= bytes_stored_by(before, tx.user_id),
    message: "Your inputs and reports would take more than 1 GiB.",
  )

  has_room = after.candidates.all_changes(before.candidates, ((name, _), _, now) => {
    now is none
      or (after.candidates.count_under(name) <= max_candidates
        and after.candidates.sum_by(it => it.branches, name) <= max_candidate_branches)
  })

  tx.guard_rule(
    "a build has room for its candidates",
    has_room,
    message: "This build has too many inputs that are each the shortest for some branch.",
  )
}

fn bytes_stored_by(state: State, user: Str) -> Int {
  state.inputs.sum_by(it => it.bytes, user) + state.measurements.sum_by(it => it.bytes, user)
}
