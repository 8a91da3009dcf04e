// The stored data, and the rules that every change to it has to follow.
import server/saved_state
import server/store
import ./catalog { Catalog }
import ./marks { Marks }
import ./prunings { Prunings }

pub type State {
  pub catalog: Catalog = Catalog(),
  pub marks: Marks = Marks(),
  pub prunings: Prunings = Prunings(),
}

pub State is store.Tables

pub const database = saved_state.Database<State>.new()

pub fn State.new() -> State { State {} }

pub State is saved_state.Stored {
  // This runs after every change, and nothing is saved if a rule is broken.
  fn rules(_before: State, _after: State, edit _tx: saved_state.Tx) {}
}
