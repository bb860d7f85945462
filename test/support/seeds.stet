// Uploading very many inputs takes too long, so a script can write the server's data itself.
//
// Don't run `stet accept` on such a script, though a warning suggests it. The data would then be
// marked as another release's, and the server wouldn't start on it.
import server/saved_state { Tx }
import server/store
import /src/state { Candidate, Change, Chosen, InputId, Measurement, Name, Rank }

// These are the State's tables, without its indexes or its rules.
pub data Seed {
  builds: store.Table<Name, state.Build> = store.Table(),
  current_build: Name? = none,
  inputs: store.Table<InputId, state.Input> = store.Table(),
  contents: store.Table<InputId, Frozen<List<u8>>> = store.Table(),
  measurements: store.Table<(Name, InputId), Measurement> = store.Table(),
  candidates: store.Table<(Name, InputId), Candidate> = store.Table(),
  working: store.Table<(Name, InputId), Chosen> = store.Table(),
  changes: store.Table<InputId, Change> = store.Table(),
  revision: Int = 0,
}

pub Seed is store.Tables

pub Seed is saved_state.Stored {
  fn rules(_before: Seed, _after: Seed, edit _tx: Tx) {}
}

pub fn Seed.add_input(edit self, content: Str, contributor: Str = "mia") -> (InputId, Rank) {
  id = state.id_of(content)
  @revision += 1
  @changes.insert(id, Change { revision: @revision })
  rank = Rank { size: content.size, arrival: @revision }
  @inputs.insert(id, state.Input { rank, contributor })
  @contents.insert(id, Frozen.of(copy content.bytes))
  (id, rank)
}
