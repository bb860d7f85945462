// Uploading very many inputs takes too long, so a script can write the server's data itself.
//
// Don't run `stet accept` on such a script, though a warning suggests it. The data would then be
// marked as another release's, and the server wouldn't start on it.
import server/rules
import server/saved_state { Tx }
import server/store
import /src/state { Candidate, Change, Chosen, InputId, Measurement, Name, Rank }

// These are the State's tables, without its indexes or its rules.
pub data Seed {
  builds: store.Table<Name, state.Build> = store.Table(),
  current_build: Name? = none,
  inputs: store.Table<InputId, state.Input> = store.Table(),
  contents: store.Table<InputId, Frozen<List<u8>>> = store.Table(),
  measurements: store.Table<(Name, InputId), Measurement> = store.Table(),
  candidates: store.Table<(Name, InputId), Candidate> = store.Table(),
  working: store.Table<(Name, InputId), Chosen> = store.Table(),
  changes: store.Table<InputId, Change> = store.Table(),
  revision: Int = 0,
}

pub Seed is store.Tables

pub Seed is saved_state.Stored {
  fn rules(_before: Seed, _after: Seed, edit _tx: Tx) {}
}

// Opens the data folder, which may be new, and saves what `begin` does. It then calls `add` with
// each number below `count`, and saves after every `batch_size`, since one change can't hold them
// all.
pub fn save(begin: pure fn(edit Seed), count: Int, batch_size: Int, add: pure fn(edit Seed, Int)) {
  database = saved_state.Database<Seed>.new()
  with saved_state.Store = database.open() {
    database.change(rules.no_caller(), (seed, _) => begin(edit seed))
    for batch in List.filled_by(count, i => i).chunks(batch_size) {
      database.change(rules.no_caller(), (seed, _) => {
        for i in batch { add(edit seed, i) }
      })
    }

    database.close()
  }
}

pub fn Seed.add_input(edit self, content: Str, contributor: Str = "mia") -> (InputId, Rank) {
  id = state.id_of(content)
  @revision += 1
  @changes.insert(id, Change { revision: @revision })
  rank = Rank { size: content.size, arrival: @revision }
  @inputs.insert(id, state.Input { rank, contributor })
  @contents.insert(id, Frozen.of(copy content.bytes))
  (id, rank)
}
