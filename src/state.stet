// The stored data, and the rules that every change to it has to follow.
import server/saved_state { Tx }
import server/store
import ./cover { BranchCount }

const name_characters =
  ascii_set_where(c => c is 'a'..='z' | 'A'..='Z' | '0'..='9' | '.' | '_' | '-')

// A name has to work as one segment of a path, so it can't be "." or "..".
pub type Name = Text
  where 1 <= it.size <= 100 and it.skip(0, name_characters) == it.size and not it.starts_with("."),
    "must be 1 to 100 letters, digits, dots, dashes or underscores, and not start with a dot"

pub data Build { branch_count: BranchCount }

pub type State {
  pub builds: store.Table<Text, Build> = store.Table(),  // by name
  pub current_build: Text? = none,
}

pub State is store.Tables

pub const database = saved_state.Database<State>.new()

pub State is saved_state.Stored {
  fn rules(before: State, after: State, edit tx: Tx) {
    // A new table won't compile until it's listed here.
    State { builds, current_build: _ } = after

    // If a name could come to mean another build, a late report would count for the wrong one.
    builds_stay = builds.all_changes(before.builds, (_, was, now) => {
      was is none or was?.branch_count == now?.branch_count
    })

    tx.guard_rule("a build keeps its name and its branch count", builds_stay)
  }
}
