// The ways in which a tape's recorded place can change.
//
// Putting a tape on the cart is a decision, and may be refused. Everything else here is a fact that
// the operator has seen, so it's always recorded.
import ./model { Slot, Tape }
import ./state { State }

pub fn load(edit state: State, barcode: Str) {
  if state.load_refusal(barcode) is some(refusal) { fail refusal }
  _ = state.tapes.update(barcode, tape => { tape.place = :on_cart })
}

// The tape was seen in this slot. It needn't be one that the planner has listed.
pub fn shelve(edit state: State, barcode: Str, slot: Slot) {
  claim state.tapes.row(barcode) is some(tape) and tape.place == :shelved(slot)

  vacate(edit state, slot)
  var tape = state.tapes.get(barcode) else Tape { place: :missing(none) }
  tape.place = :shelved(slot)
  state.tapes.put(barcode, tape)
}

// Whichever tape was recorded in this slot isn't there.
pub fn vacate(edit state: State, slot: Slot) {
  barcode = state.occupant(slot) else return
  _ = state.tapes.update(barcode, tape => { tape.place = :missing(slot) })
}
