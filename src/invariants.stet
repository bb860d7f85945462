// The rules that every change to the State has to follow, whichever route or job makes it. A change
// that breaks one saves nothing. A `proved require` is proved of every route and job, and a check
// that has one is `inline` so that it can be.
//
// Each kind of rule has a file in invariants/, with its tests beside it. `check_builds` is in
// invariants/builds.stet, and so on.
part of state

pub State is saved_state.Stored {
  // A key may be revoked while its request waits for its turn.
  fn check_caller(self, user: saved_state.AppUser, _now: Moment) {
    hash = user.key_hash else return
    if @keys.count_by(it => it.hash, hash) == 0 { fail error.new(401, code: "key_revoked") }
  }

  // Whichever route or job makes a new revision, it gets a new history.
  fn add_to_change(_before: State, edit after: State, edit tx: Tx) {
    if not after.has_history() {
      after.history = tx.new_id()
      after.histories.insert(after.history, after.revision)
    }

    if not after.has_suite_history() {
      after.suite_history = tx.new_id()
      after.suite_histories.insert(after.suite_history, after.suite_revision)
    }
  }

  fn rules(before: State, after: State, edit tx: Tx) {
    // A new table won't compile until it's listed here. Give it a rule first.
    State {
      keys: _,
      builds: _,
      current_build: _,
      replaced_at: _,
      inputs: _,
      contents: _,
      measurements: _,
      candidates: _,
      working: _,
      changes: _,
      revision: _,
      history: _,
      histories: _,
      grace_seconds: _,
      suite: _,
      suite_totals: _,
      suite_revision: _,
      suite_history: _,
      suite_histories: _,
    } = after

    check_roles(before, after, edit tx)
    check_builds(before, after, edit tx)
    check_inputs(before, after, edit tx)
    check_working_sets(before, after, edit tx)
    check_candidates(before, after, edit tx)
    check_measurements(before, after, edit tx)
    check_countdowns(before, after, edit tx)
    check_retirements(before, after, edit tx)
    check_changes(before, after, edit tx)
    check_suite(before, after, edit tx)
    check_quotas(before, after, edit tx)

    // Only the tests that break a rule on purpose skip the proof.
    if not tx.skips_proof {
      proved require if before.is_valid() { after.is_valid() }
      proved require after.keeps_ranks_of(before)
      proved require after.keeps_coverage_of(before)
      proved require after.keeps_builds_apart(before)
      proved require after.current_build == before.current_build or after.has_builds_of(before)
      proved require after.announces_changes_from(before)
      proved require after.announces_suite_from(before)
      proved require if before.is_valid() and before.has_true_suite() { after.has_true_suite() }

      // `suite.fill` has a claim of its own on what it carries.
      proved require if before.is_valid() and before.has_true_suite() and before.has_begun_suite() {
        after.carries_from(before)
      }
    }
  }
}
