// The stored data, and the rules that every change to it has to follow.
import server/saved_state
import server/store
import ./units { Name, Tolerance }

pub const max_scales = 1_000

pub data Scale { tolerance: Tolerance }

pub type State { pub scales: store.Table<Name, Scale> = store.Table(max_rows: max_scales) }

pub State is store.Tables

pub const database = saved_state.Database<State>.new()

pub State is saved_state.Stored {
  // This runs after every change, and nothing is saved if a rule is broken.
  fn rules(_before: State, _after: State, edit _tx: saved_state.Tx) {}
}
