// The stored data, and the rules that every change to it has to follow.
import codec
import error
import sha256
import server/saved_state { Tx }
import server/store
import ./cover { BranchCount, Branches }

const name_characters =
  ascii_set_where(c => c is 'a'..='z' | 'A'..='Z' | '0'..='9' | '.' | '_' | '-')

// A name has to work as one segment of a path, so it can't be "." or "..".
pub type Name = Text
  where 1 <= it.size <= 100 and it.skip(0, name_characters) == it.size and not it.starts_with("."),
    "must be 1 to 100 letters, digits, dots, dashes or underscores, and not start with a dot"

// A caller may do all that one of a lower rank may.
pub const contributor_role = 1
pub const maintainer_role = 2

pub table KeyRole | rank: Int {
  reader          | 0
  contributor     | contributor_role
}

pub data Key { role: KeyRole, hash: Text }

pub data KeyIndexes { hash: store.Index<Text> }

pub KeyIndexes is store.Indexes<Name, Key> {
  fn add_keys(edit self, _name: Name, key: Key) { @hash.add_unique(key.hash) }
}

// `reached` has the branches of every report that the build has accepted, in order, once each.
pub data Build { branch_count: BranchCount, reached: Branches = cover.no_branches() }

pub type Content = List<u8> where it.size <= 1 << 20, "must be at most 1 MiB"

// The SHA-256 hash of an input's content, in hex, so the same file is only stored once.
pub type InputId = Text

pub fn id_of(content: [u8]) -> InputId { codec.hex(sha256.sha256(content)) }

pub data Input { size: Size, contributor: Text }

// What one input reached on one build, in order, once each.
pub data Measurement { branches: Branches }

pub type State {
  pub keys: store.Table<Name, Key, store.InMemory, KeyIndexes> = store.Table(),
  pub builds: store.Table<Name, Build> = store.Table(),
  pub current_build: Name? = none,
  pub inputs: store.Table<InputId, Input> = store.Table(),
  pub contents: store.Table<InputId, Frozen<List<u8>>> = store.Table(),
  pub measurements: store.Table<(Name, InputId), Measurement> = store.Table(),
}

pub State is store.Tables

pub const database = saved_state.Database<State>.new()

pub State is saved_state.Stored {
  // A key may be revoked while its request waits for its turn.
  fn check_caller(self, user: saved_state.AppUser, _now: Moment) {
    hash = user.key_hash else return
    if @keys.count_by(it => it.hash, hash) == 0 { fail error.new(401, code: "key_revoked") }
  }

  fn rules(before: State, after: State, edit tx: Tx) {
    // A new table won't compile until it's listed here.
    State { keys, builds, current_build, inputs, contents, measurements: _ } = after

    leaves_settings = keys.all_changes(before.keys, (_, _, _) => false)
      and builds.all_changes(before.builds, (_, was, _) => was is not none)
      and current_build == before.current_build
    tx.guard_rule(
      "only a maintainer manages keys and builds",
      tx.role >= maintainer_role or leaves_settings,
    )

    // If a name could come to mean another build, a late report would count for the wrong one.
    builds_stay = builds.all_changes(before.builds, (_, was, now) => {
      was is none or was?.branch_count == now?.branch_count
    })

    tx.guard_rule("a build keeps its name and its branch count", builds_stay)

    has_content = inputs.all_changes(
      before.inputs,
      (id, _, _) => inputs.has(id) == contents.has(id),
    )
      and contents.all_changes(before.contents, (id, was, now) => {
        inputs.has(id) == contents.has(id) and (was is none or now is none)
      })

    tx.guard_rule("an input has its content, which never changes", has_content)
  }
}
