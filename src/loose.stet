// A loose tape is one that's neither in a slot nor on the cart.
import error
import ./checks
import ./plan
import ./records { only_moves }
import ./safety { records_are_sound }
import ./state { State }

// The operator has come across this tape outside any slot, and wants to put it on the cart.
pub fn report_found(edit state: State, barcode: Str) {
  claim if succeeds { only_moves(old state.tapes, state.tapes, barcode, :on_cart) }
  claim if records_are_sound(old state) { records_are_sound(state) }

  former = state.tapes.get(barcode)?.slot()
  records.load(edit state, barcode)
  if former is some(slot) { checks.add(edit state, slot, barcode) }
  plan.revise(edit state)
}

// The tape should be on the cart, and isn't.
pub fn report_lost(edit state: State, barcode: Str) {
  claim succeeds == ((old state).tapes.row(barcode)?.place is some(:on_cart))
  claim if succeeds {
    only_moves(old state.tapes, state.tapes, barcode, :missing(none))
  }

  claim if records_are_sound(old state) { records_are_sound(state) }

  if error.found(state.tapes.get(barcode)).place is not :on_cart {
    fail error.conflict("That tape isn't recorded as on the cart.", code: "not_on_cart")
  }

  records.set_place(edit state.tapes, barcode, :missing(none))
  plan.revise(edit state)
}
