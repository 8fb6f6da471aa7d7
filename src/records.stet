// The ways in which a tape's recorded place can change.
//
// Putting a tape on the cart is a decision, and may be refused. Everything else here is a fact that
// the operator has seen, so it's always recorded.
import ./model { Slot, Tape }
import ./state { State }

pub type LoadRefusal = unknown_tape | already_on_cart | cart_full | last_copy

pub fn load_refusal(state: State, barcode: Str) -> LoadRefusal? {
  tape = state.tapes.get(barcode) else return :unknown_tape
  if tape.place is :on_cart { return :already_on_cart }
  if state.cart_load() >= state.cart_capacity { return :cart_full }
  if tape.copy_set is some(copy_set) {
    itself = if tape.place is :shelved(_) { 1 } else { 0 }
    if state.shelved_copies(copy_set) <= itself { return :last_copy }
  }

  none
}

pub fn load(edit state: State, barcode: Str) {
  if load_refusal(state, barcode) is some(refusal) { fail refusal }
  _ = state.tapes.update(barcode, tape => { tape.place = :on_cart })
}

// The tape was seen in this slot. It needn't be one that the planner has listed.
pub fn shelve(edit state: State, barcode: Str, slot: Slot) {
  claim state.tapes.row(barcode) is some(tape) and tape.place == :shelved(slot)

  vacate(edit state, slot)
  var tape = state.tapes.get(barcode) else Tape { place: :missing(none) }
  tape.place = :shelved(slot)
  state.tapes.put(barcode, tape)
}

// Whichever tape was recorded in this slot isn't there.
pub fn vacate(edit state: State, slot: Slot) {
  barcode = state.occupant(slot) else return
  _ = state.tapes.update(barcode, tape => { tape.place = :missing(slot) })
}
