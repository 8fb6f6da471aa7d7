// A busy tape is in use. It keeps its slot, and nobody is told to move it until it's released.
import error
import ./model { Tape }
import ./plan
import ./replay { plan_is_safe }
import ./safety { records_are_sound }
import ./state { put_tape, State }

pub fn set_mark(edit state: State, barcode: Str, is_busy: Bool) {
  spec row = (old state).tapes.row(barcode)
  claim succeeds == (row is some(was) and not (is_busy and was.place is :on_cart))
  claim if succeeds and row is some(was) { state.tapes.row(barcode) == Tape { ..was, is_busy } }
  claim state.tapes.differs_only_at(old state.tapes, barcode)
  claim if records_are_sound(old state) { records_are_sound(state) }
  claim if records_are_sound(old state) and plan_is_safe(old state) { plan_is_safe(state) }

  // A mark that changes nothing about the tape changes nothing at all.
  claim if state.tapes.row(barcode) == row { identical(state, old state) }

  var tape = error.found(state.tapes.get(barcode))
  if is_busy and tape.place is :on_cart {
    fail error.conflict("That tape is on the cart. Scan it into a slot first.", code: "on_cart")
  }

  if tape.is_busy == is_busy { return }
  tape.is_busy = is_busy
  put_tape(edit state.tapes, barcode, tape)
  plan.revise(edit state)
}
