// The stored data, and the rules that every change to it has to follow.
import codec
import error
import sha256
import server/saved_state { Tx }
import server/store
import ./cover { BranchCount, Branches }

const name_characters =
  ascii_set_where(c => c is 'a'..='z' | 'A'..='Z' | '0'..='9' | '.' | '_' | '-')

// A name has to work as one segment of a path, so it can't be "." or "..".
pub type Name = Text
  where 1 <= it.size <= 100 and it.skip(0, name_characters) == it.size and not it.starts_with("."),
    "must be 1 to 100 letters, digits, dots, dashes or underscores, and not start with a dot"

// A caller may do all that one of a lower rank may.
pub const contributor_role = 1
pub const maintainer_role = 2

pub table KeyRole | rank: Int {
  reader          | 0
  contributor     | contributor_role
}

pub data Key { role: KeyRole, hash: Text }

pub data KeyIndexes { hash: store.Index<Text> }

pub KeyIndexes is store.Indexes<Name, Key> {
  fn add_keys(edit self, _name: Name, key: Key) { @hash.add_unique(key.hash) }
}

// `reached` has the branches of every report that the build has accepted, in order, once each.
// A closed build keeps its row, so that its name can't be used again, and `clear_at` is when the
// next batch of its measurements is to be removed.
pub data Build {
  branch_count: BranchCount,
  reached: Branches = cover.no_branches(),
  is_open: Bool = true,
  clear_at: Moment? = none,
}

pub data BuildIndexes { clear_at: store.Due }

pub BuildIndexes is store.Indexes<Name, Build> {
  fn add_keys(edit self, _name: Name, build: Build) { @clear_at.add(build.clear_at) }
}

pub type Content = List<u8> where it.size <= 1 << 20, "must be at most 1 MiB"

// The SHA-256 hash of an input's content, in hex, so the same file is only stored once.
pub type InputId = Text

pub fn id_of(content: [u8]) -> InputId { codec.hex(sha256.sha256(content)) }

// An input's place in the order of preference. Of two of one size, the earlier comes first, so that
// a newcomer that's no better doesn't replace it.
pub data Rank { size: Size, arrival: Int }

pub type PinReason = Text where 1 <= it.size <= 4000
pub data Pin { reason: PinReason, maintainer: Text, at: Moment }

// From a second to ten years.
pub type GraceSeconds = Int where 1 <= it <= 3650 * 86_400

// The grace period of an input that's redundant on `build`. Adding a build doesn't visit every
// input, so one of these may be left from an earlier build, and then it means nothing.
pub data Countdown { build: Name, ends: Moment }

pub data Input { rank: Rank, contributor: Text, pin: Pin? = none, countdown: Countdown? = none }

pub data InputIndexes { pinned_at: store.Index<Moment>, countdown_ends: store.Due }

pub InputIndexes is store.Indexes<InputId, Input> {
  fn add_keys(edit self, _id: InputId, input: Input) {
    if input.pin is some(pin) { @pinned_at.add(pin.at) }
    @countdown_ends.add(input.countdown?.ends)
  }
}

// What one input reached on one build, in order, once each.
pub data Measurement { rank: Rank, branches: Branches }

pub data MeasurementIndexes { rank: store.Index<(Name, Int, Int)>, input: store.Index<InputId> }

pub MeasurementIndexes is store.Indexes<(Name, InputId), Measurement> {
  fn add_keys(edit self, key: (Name, InputId), measurement: Measurement) {
    @rank.add((key.0, measurement.rank.size, measurement.rank.arrival))
    @input.add(key.1)
  }
}

// An input's place in a build's working set. It has a row of its own, so that joining or leaving
// doesn't write the input's branches again.
pub data Chosen {}

pub data WorkingIndexes { input: store.Index<InputId> }

pub WorkingIndexes is store.Indexes<(Name, InputId), Chosen> {
  fn add_keys(edit self, key: (Name, InputId), _chosen: Chosen) { @input.add(key.1) }
}

// The last time that an input was added or retired. The row outlasts the input, so that a test
// machine hears of its retirement however long it stays away.
pub data Change { revision: Int }

pub data ChangeIndexes { revision: store.Index<Int> }

pub ChangeIndexes is store.Indexes<InputId, Change> {
  fn add_keys(edit self, _id: InputId, change: Change) { @revision.add_unique(change.revision) }
}

pub type State {
  pub keys: store.Table<Name, Key, store.InMemory, KeyIndexes> = store.Table(),
  pub builds: store.Table<Name, Build, store.InMemory, BuildIndexes> = store.Table(),
  pub current_build: Name? = none,
  pub inputs: store.Table<InputId, Input, store.InMemory, InputIndexes> = store.Table(),
  pub contents: store.Table<InputId, Frozen<List<u8>>> = store.Table(),
  pub measurements: store.Table<(Name, InputId), Measurement, store.InMemory, MeasurementIndexes> =
    store.Table(),
  pub working: store.Table<(Name, InputId), Chosen, store.InMemory, WorkingIndexes> = store.Table(),
  pub changes: store.Table<InputId, Change, store.InMemory, ChangeIndexes> = store.Table(),
  pub revision: Int = 0,  // that of the latest change
  pub grace_seconds: GraceSeconds = 7 * 86_400,
}

pub State is store.Tables

// Call this when an input is added or retired.
pub fn State.record_change(edit self, id: InputId) {
  @revision += 1
  @changes.put(id, Change { revision: @revision })
}

pub const database = saved_state.Database<State>.new()

pub State is saved_state.Stored {
  // A key may be revoked while its request waits for its turn.
  fn check_caller(self, user: saved_state.AppUser, _now: Moment) {
    hash = user.key_hash else return
    if @keys.count_by(it => it.hash, hash) == 0 { fail error.new(401, code: "key_revoked") }
  }

  fn rules(before: State, after: State, edit tx: Tx) {
    // A new table won't compile until it's listed here.
    State {
      keys,
      builds,
      current_build,
      inputs,
      contents,
      measurements,
      working,
      changes,
      revision,
      grace_seconds,
    } = after

    leaves_settings = keys.all_changes(before.keys, (_, _, _) => false)
      and builds.all_changes(before.builds, (_, was, now) => was?.is_open == now?.is_open)
      and current_build == before.current_build
      and grace_seconds == before.grace_seconds
    tx.guard_rule(
      "only a maintainer manages keys, builds and the grace period",
      tx.role >= maintainer_role or leaves_settings,
    )

    leaves_pins = inputs.all_changes(before.inputs, (_, was, now) => was?.pin == now?.pin)
    tx.guard_rule("only a maintainer changes a pin", tx.role >= maintainer_role or leaves_pins)

    // If a name could come to mean another build, a late report would count for the wrong one.
    builds_stay = builds.all_changes(before.builds, (_, was, now) => {
      was is none or was?.branch_count == now?.branch_count
    })

    tx.guard_rule("a build keeps its name and its branch count", builds_stay)

    stay_closed = builds.all_changes(
      before.builds,
      (_, was, now) => was?.is_open != false or now?.is_open == false,
    )
    tx.guard_rule("a closed build stays closed", stay_closed)

    current_is_open =
      current_build.map(name => builds.read(name, build => build.is_open) == true) else true
    tx.guard_rule("the current build is open", current_is_open)

    has_content = inputs.all_changes(
      before.inputs,
      (id, _, _) => inputs.has(id) == contents.has(id),
    )
      and contents.all_changes(before.contents, (id, was, now) => {
        inputs.has(id) == contents.has(id) and (was is none or now is none)
      })

    tx.guard_rule("an input has its content, which never changes", has_content)

    // With the next rule, this makes each working set reach just what its build's reports do.
    all_recorded = measurements.all_changes(before.measurements, ((name, _), _, now) => {
      measurement = now else return true
      builds.get(name) is some(build) and cover.includes(build.reached, measurement.branches)
    })
      and builds.all_changes(before.builds, (_, was, now) => {
        earlier = was else return true
        now is some(build) and (not build.is_open or cover.includes(build.reached, earlier.reached))
      })

    tx.guard_rule("a build records every branch that's reported on it", all_recorded)

    all_covered = builds_to_check(before, after).all(name => after.is_covered(name))
    tx.guard_rule("a working set reaches exactly its build's branches", all_covered)

    all_kept =
      working.all_changes(before.working, ((_, id), _, now) => now is none or inputs.has(id))
    tx.guard_rule("a working set has only inputs that are kept", all_kept)

    pinned_stay =
      inputs.all_changes(before.inputs, (_, was, now) => { now is not none or was?.pin is none })
    kept_pinned = tx.keeps_rule("a pinned input stays", pinned_stay)
    proved require kept_pinned

    unmeasured_stay = inputs.all_changes(before.inputs, (id, _, now) => {
      now is not none or (current_build is some(name) and before.measurements.has((name, id)))
    })

    kept_unmeasured =
      tx.keeps_rule("an input stays until it's measured on the current build", unmeasured_stay)
    proved require kept_unmeasured

    working_stay = inputs.all_changes(before.inputs, (id, _, now) => {
      now is not none or working.count_by(it => it.input, id) == 0
    })

    kept_working = tx.keeps_rule("an input in a working set stays", working_stay)
    proved require kept_working

    waits_out_grace = inputs.all_changes(before.inputs, (_, was, now) => {
      now is not none
        or (was?.countdown is some(countdown)
          and countdown.build == current_build
          and countdown.ends <= tx.now)
    })

    kept_grace = tx.keeps_rule("an input stays until its countdown ends", waits_out_grace)
    proved require kept_grace

    full_grace = inputs.all_new_values(
      before.inputs,
      input => input.countdown,
      countdown => {
        started = countdown else return true
        started.build == current_build and started.ends >= tx.now + 1s * grace_seconds
      },
    )
    tx.guard_rule("a countdown lasts a whole grace period", full_grace)

    only_unneeded = inputs.all_changes(before.inputs, (id, _, _) => after.may_count_down(id))
      and working.all_changes(before.working, ((_, id), _, _) => after.may_count_down(id))
    tx.guard_rule("an input that's pinned or in a working set has no countdown", only_unneeded)

    // A machine's cursor is at most `before.revision`, so it will be sent each of these.
    all_announced = revision >= before.revision
      and inputs.all_changes(before.inputs, (id, was, now) => {
        (was is none) == (now is none)
          or (changes.get(id) is some(change) and change.revision > before.revision)
      })
      and changes.all_changes(before.changes, (_, _, now) => {
        now is some(change) and before.revision < change.revision <= revision
      })

    kept_announced = tx.keeps_rule("each addition and retirement is announced", all_announced)
    proved require kept_announced
  }
}

fn State.may_count_down(self, id: InputId) -> Bool {
  input = @inputs.get(id) else return true
  input.countdown is none or (input.pin is none and @working.count_by(it => it.input, id) == 0)
}

// Returns the builds whose reached branches or working set a change has touched.
fn builds_to_check(before: State, after: State) -> Set<Name> {
  var names = Set<Name>()
  _ = after.builds.all_changes(before.builds, (name, _, _) => {
    names.add(name)
    true
  })

  _ = after.working.all_changes(before.working, ((name, _), _, _) => {
    names.add(name)
    true
  })

  _ = after.measurements.all_changes(before.measurements, (key, _, _) => {
    if after.working.has(key) { names.add(key.0) }
    true
  })

  names
}

// This adds up the working set's branches for itself, and doesn't rely on how the set was chosen.
fn State.is_covered(self, name: Name) -> Bool {
  build = @builds.get(name) else return false
  if not build.is_open { return true }

  var is_reached = List.filled(build.branch_count, false)
  for row in @working.all().under(name) {
    measurement = @measurements.get(row.key()) else return false
    for branch in measurement.branches { is_reached[branch] = true }
  }

  build.reached.all(branch => is_reached[branch])
    and is_reached.count(it => it) == build.reached.size
}
