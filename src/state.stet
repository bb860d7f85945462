// The stored data. invariants.stet has the rules that every change to it has to follow.
part invariants, suite_validity, validity
part invariants/roles, invariants/builds, invariants/inputs, invariants/working_sets
part invariants/candidates, invariants/measurements, invariants/countdowns
part invariants/retirements, invariants/changes, invariants/suite, invariants/quotas

import codec
import error
import sha256
import server/saved_state { Tx }
import server/store
import ./cover { Branch, BranchCount, Branches }

const name_characters =
  ascii_set_where(c => c is 'a'..='z' | 'A'..='Z' | '0'..='9' | '.' | '_' | '-')

// A name has to work as one segment of a path, so it can't be "." or "..".
pub type Name = Text
  where 1 <= it.size <= 100 and it.skip(0, name_characters) == it.size and not it.starts_with("."),
    "must be 1 to 100 letters, digits, dots, dashes or underscores, and not start with a dot"

// A caller may do all that one of a lower rank may.
pub const contributor_role = 1
pub const maintainer_role = 2

pub table KeyRole | rank: Int {
  reader          | 0
  contributor     | contributor_role
}

pub data Key { role: KeyRole, hash: Text }

pub data KeyIndexes { hash: store.Index<Text> }

pub KeyIndexes is store.Indexes<Name, Key> {
  fn add_keys(edit self, _name: Name, key: Key) { @hash.add_unique(key.hash) }
}

// `reached` has the branches of every report that the build has accepted, in order, once each.
// A closed build keeps its row, so that its name can't be used again, and `clear_at` is when the
// next batch of its measurements is to be removed.
pub data Build {
  branch_count: BranchCount,
  reached: Branches = cover.no_branches(),
  is_open: Bool = true,
  clear_at: Moment? = none,
}

pub data BuildIndexes { clear_at: store.Due }

pub BuildIndexes is store.Indexes<Name, Build> {
  fn add_keys(edit self, _name: Name, build: Build) { @clear_at.add(build.clear_at) }
}

const max_input_bytes = 1 << 20
pub type Content = List<u8> where it.size <= max_input_bytes, "must be at most 1 MiB"

// The SHA-256 hash of an input's content, in hex, so the same file is only stored once.
pub type InputId = Text

pub fn id_of(content: [u8]) -> InputId { codec.hex(sha256.sha256(content)) }

// An input's place in the order of preference. Of two of one size, the earlier comes first, so that
// a newcomer that's no better doesn't replace it.
pub data Rank { size: Size, arrival: Int }

pub type PinReason = Text where 1 <= it.size <= 4000
pub data Pin { reason: PinReason, maintainer: Text, at: Moment }

// From a second to ten years.
pub type GraceSeconds = Int where 1 <= it <= 3650 * 86_400

// `build` is the last that it ran on. countdowns.stet explains running, paused and parked.
pub data Countdown { build: Name, ends: Moment, is_parked: Bool = false }

pub data Input { rank: Rank, contributor: Text, pin: Pin? = none, countdown: Countdown? = none }

// Roughly what an input or a measurement takes besides its content or its branches. It counts
// toward a contributor's quota, so that empty ones aren't free.
const row_bytes = 1000

pub data InputIndexes {
  pinned_at: store.Index<Moment>,
  countdown_ends: store.Due,
  bytes: store.Index<Text>,
}

pub InputIndexes is store.Indexes<InputId, Input> {
  fn add_keys(edit self, _id: InputId, input: Input) {
    if input.pin is some(pin) { @pinned_at.add(pin.at) }
    if input.countdown is some(countdown) and not countdown.is_parked {
      @countdown_ends.add(countdown.ends)
    }

    @bytes.add_amount(input.contributor, row_bytes + input.rank.size)
  }
}

// What one input reached on one build, in order, once each. `last_reporter` is the last to have
// added to it.
pub data Measurement { branches: Branches, last_reporter: Text }

pub data MeasurementIndexes { input: store.Index<InputId>, bytes: store.Index<Text> }

pub MeasurementIndexes is store.Indexes<(Name, InputId), Measurement> {
  fn add_keys(edit self, key: (Name, InputId), measurement: Measurement) {
    @input.add(key.1)
    @bytes.add_amount(measurement.last_reporter, row_bytes + 4 * measurement.branches.size)
  }
}

// An input that shorter ones haven't outdone on a build. The working set is chosen from these
// alone, so an upload takes no longer when many redundant inputs are waiting to retire.
pub data Candidate { rank: Rank, branches_reached: Size }

pub data CandidateIndexes {
  rank: store.Index<(Name, Int, Int)>,
  input: store.Index<InputId>,
  branches: store.Index<Name>,
}

pub CandidateIndexes is store.Indexes<(Name, InputId), Candidate> {
  fn add_keys(edit self, key: (Name, InputId), candidate: Candidate) {
    @rank.add((key.0, candidate.rank.size, candidate.rank.arrival))
    @input.add(key.1)
    @branches.add_amount(key.0, candidate.branches_reached)
  }
}

// An input's place in a build's working set. It has a row of its own, so that joining or leaving
// doesn't write the input's branches again.
pub data Chosen {}

pub data WorkingIndexes { input: store.Index<InputId> }

pub WorkingIndexes is store.Indexes<(Name, InputId), Chosen> {
  fn add_keys(edit self, key: (Name, InputId), _chosen: Chosen) { @input.add(key.1) }
}

// The last time that an input was added or retired. The row outlasts the input, so that a test
// machine hears of its retirement however long it stays away.
pub data Change { revision: Int }

pub data ChangeIndexes { revision: store.Index<Int> }

pub ChangeIndexes is store.Indexes<InputId, Change> {
  fn add_keys(edit self, _id: InputId, change: Change) { @revision.add_unique(change.revision) }
}

// Why an input is in the suite, or that it has left. One that's `working_or_carried` is working if
// it has been measured on the current build, and otherwise it's carried. They share a case so that
// adding a build carries the whole working set without visiting it.
pub type Place = working_or_carried | just_pinned | left
pub Place is store.Row { working_or_carried as "chosen" }  // Saved data keeps the earlier name.

// `revision` is when the input last joined or left the suite. Like a Change, the row is there for
// good.
pub data SuiteEntry { place: Place, size: Size, revision: Int } where size <= max_input_bytes

// An index could keep these, but it made an upload that replaces a large working set much slower.
pub data SuiteTotals { inputs: Int = 0, bytes: Int = 0, working_or_carried: Int = 0 }
pub SuiteTotals is store.Row { working_or_carried as "chosen" }

pub data SuiteIndexes { revision: store.Index<Int> }

pub SuiteIndexes is store.Indexes<InputId, SuiteEntry> {
  fn add_keys(edit self, _id: InputId, entry: SuiteEntry) { @revision.add_unique(entry.revision) }
}

// Stands for all the changes up to one revision. It's random, so a corpus that's restored from a
// backup uses the lost revisions again, but never their histories.
pub type History = Text

pub type State {
  pub keys: store.Table<Name, Key, store.InMemory, KeyIndexes> = store.Table(),
  pub builds: store.Table<Name, Build, store.InMemory, BuildIndexes> = store.Table(),
  pub current_build: Name? = none,

  // When each older build last stopped being current. It isn't in the build's row, which may take
  // megabytes.
  pub replaced_at: store.Table<Name, Moment> = store.Table(),
  pub inputs: store.Table<InputId, Input, store.InMemory, InputIndexes> = store.Table(),
  pub contents: store.Table<InputId, Frozen<List<u8>>> = store.Table(),
  pub measurements: store.Table<(Name, InputId), Measurement, store.InMemory, MeasurementIndexes> =
    store.Table(),
  pub candidates: store.Table<(Name, InputId), Candidate, store.InMemory, CandidateIndexes> =
    store.Table(),
  pub working: store.Table<(Name, InputId), Chosen, store.InMemory, WorkingIndexes> = store.Table(),
  pub changes: store.Table<InputId, Change, store.InMemory, ChangeIndexes> = store.Table(),
  pub revision: Int = 0,                                     // that of the latest change
  pub history: History = "",                                 // that of `revision`
  pub histories: store.Table<History, Int> = store.Table(),  // each with its revision
  pub grace_seconds: GraceSeconds = 7 * 86_400,
  pub suite: store.Table<InputId, SuiteEntry, store.InMemory, SuiteIndexes> = store.Table(),
  pub suite_totals: SuiteTotals = SuiteTotals {},

  // The suite has its own, so that losing a pin in a restore spoils no cursor on `changes`.
  pub suite_revision: Int = 0,
  pub suite_history: History = "",
  pub suite_histories: store.Table<History, Int> = store.Table(),
}

pub State is store.Tables

// Call this when an input is added or retired.
pub fn State.record_change(edit self, id: InputId) {
  claim @revision_of(id) == @revision

  @revision += 1
  @changes.put(id, Change { revision: @revision })
}

// This is false of new data, and of data from a release that had no histories, until its first
// change.
pub fn State.has_history(self) -> Bool { @histories.get(@history) == @revision }

pub fn State.has_suite_history(self) -> Bool {
  @suite_histories.get(@suite_history) == @suite_revision
}

pub const database = saved_state.Database<State>.new()
