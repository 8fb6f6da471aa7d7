// The stored data, and the rules that every change to it has to keep.
import server/saved_state { Tx }
import server/store
import ./model { Cabinet, Slot, Tape }

const max_tapes = 50_000

pub type State {
  pub cabinets: store.Table<Text, Cabinet> = store.Table(),                         // by name
  pub tapes: store.Table<Text, Tape, store.InMemory, TapeIndexes> = store.Table(),  // by barcode
}

pub State is store.Tables

pub const database = saved_state.Database<State>.new()

// A tape's row is the only record of where it is. What a slot or the cart holds is found through
// these, so the two can't disagree.
pub data TapeIndexes {
  slot: store.Index<Slot>,
  target: store.Index<Slot>,
  status: store.Index<Text>,
}

TapeIndexes is store.Indexes<Text, Tape> {
  fn add_keys(edit self, _barcode: Text, tape: Tape) {
    if tape.place is :shelved(slot) { @slot.add_unique(slot) }
    if tape.target is some(target) { @target.add_unique(target) }
    @status.add(tape.status().name)
  }
}

pub fn State.has_slot(self, slot: Slot) -> Bool {
  @cabinets.get(slot.cabinet) is some(cabinet) and slot.number <= cabinet.slots
}

// Returns the barcode of the tape that's recorded in this slot.
pub fn State.occupant(self, slot: Slot) -> Text? { (try @tapes.find(it => it.slot, slot)).0 }

// Returns the barcode of the tape whose target this slot is.
pub fn State.wanted_by(self, slot: Slot) -> Text? { (try @tapes.find(it => it.target, slot)).0 }

pub State is saved_state.Stored {
  fn rules(_before: State, after: State, edit tx: Tx) {
    State { cabinets: _, tapes } = after

    tx.guard_rule(
      "the number of tapes is limited",
      tapes.size() <= max_tapes,
      message: "There are too many tapes.",
    )
  }
}
