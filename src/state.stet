// The stored data, and the rules that every change to it has to keep.
import server/saved_state { Tx }
import server/store
import ./model { Cabinet }

pub type State {
  pub cabinets: store.Table<Text, Cabinet> = store.Table(),  // by name
}

pub State is store.Tables

pub const database = saved_state.Database<State>.new()

pub State is saved_state.Stored {
  fn rules(_before: State, after: State, edit _tx: Tx) { State { cabinets: _ } = after }
}
