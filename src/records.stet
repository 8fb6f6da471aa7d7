// The ways in which an operator can change a tape's record.
//
// Putting a tape on the cart is a decision, and may be refused. What was seen in a slot is a fact,
// so it's always recorded.
import error
import ./checks
import ./model { Place, Repeat, Slot, Tape }
import ./plan
import ./replay { plan_is_safe }
import ./safety { records_are_sound }
import ./search
import ./state { put_tape, State, Tapes }

// Every tape is still listed, with the same target, copy set and busy mark. Only the one that was
// seen can be new, and it has none of those.
pub spec fn only_places_change(before: Tapes, after: Tapes, seen: Text?) -> Bool {
  after.has_same_origin(before) and every barcode: Text {
    match (before.row(barcode), after.row(barcode)) {
      (some(was), some(now)) => now == Tape { ..was, place: now.place }
      (none, some(now)) => seen == barcode and now == Tape { place: now.place }
      (was, none) => was is none
    }
  }
}

// Apart from the one that was seen, a tape that was in this slot is missing, and the rest stay put.
spec fn displaces(before: Tapes, after: Tapes, slot: Slot, seen: Text?) -> Bool {
  every barcode: Text {
    if seen != barcode and before.row(barcode)?.place is some(place) {
      after.row(barcode)?.place == if place == :shelved(slot) { Place.missing(slot) } else { place }
    }
  }
}

// That tape has this place, and nothing else about any tape has changed.
spec fn only_moves(before: Tapes, after: Tapes, barcode: Text, place: Place) -> Bool {
  was = before.row(barcode) else Tape { place }
  after.differs_only_at(before, barcode) and after.row(barcode) == Tape { ..was, place }
}

fn set_place(edit tapes: Tapes, barcode: Str, place: Place) {
  claim only_moves(old tapes, tapes, barcode, place)

  var tape = tapes.get(barcode) else Tape { place }
  tape.place = place
  put_tape(edit tapes, barcode, tape)
}

pub fn load(edit state: State, barcode: Str) {
  claim succeeds == ((old state).load_refusal(barcode) is none)
  claim if records_are_sound(old state) { records_are_sound(state) }
  claim if (old state).survives_losing_cart() { state.survives_losing_cart() }

  // The copy that stays behind is in a slot, and not merely missing.
  claim if succeeds and state.tapes.row(barcode)?.copy_set is some(copy_set) {
    any other: Text {
      state.tapes.row(other) is some(kept)
        and kept.copy_set == copy_set
        and kept.place is :shelved(_)
    }
  }

  if state.load_refusal(barcode) is some(refusal) { fail refusal }
  set_place(edit state.tapes, barcode, :on_cart)
  search.end_for(edit state, barcode)
}

// The tape was seen in this slot, so that isn't broken. The tape may be unlisted or written off.
// `is_back` says that the slot awaited a check because this same tape had turned up elsewhere.
pub fn shelve(edit state: State, barcode: Str, slot: Slot, is_back: Bool = false) {
  claim displaces(old state.tapes, state.tapes, slot, barcode)
  claim only_places_change(old state.tapes, state.tapes, barcode)
  claim if records_are_sound(old state) and state.has_slot(slot) { records_are_sound(state) }
  claim state.tapes.row(barcode) is some(tape) and tape.place == :shelved(slot)
  claim not state.broken_slots.has(slot)
  claim state.broken_slots.differs_only_at(old state.broken_slots, slot)
  claim not state.written_off.has(barcode)
  claim state.written_off.differs_only_at(old state.written_off, barcode)
  claim if safety.seeks_only_missing(old state) { safety.seeks_only_missing(state) }
  claim if (old state).survives_losing_cart() { state.survives_losing_cart() }

  vacate(edit state, slot)
  if state.tapes.get(barcode)?.slot() is some(former) {
    checks.add(edit state, former, barcode, if is_back { Repeat { barcode, slot } } else { none })
  }

  set_place(edit state.tapes, barcode, :shelved(slot))
  state.broken_slots.remove(slot)
  state.written_off.remove(barcode)
  search.end_for(edit state, barcode)
}

// Whichever tape was recorded in this slot isn't there.
pub fn vacate(edit state: State, slot: Slot) {
  claim displaces(old state.tapes, state.tapes, slot, none)
  claim only_places_change(old state.tapes, state.tapes, none)
  claim if safety.seeks_only_missing(old state) { safety.seeks_only_missing(state) }
  claim if records_are_sound(old state) { records_are_sound(state) }
  claim if (old state).survives_losing_cart() { state.survives_losing_cart() }

  barcode = state.occupant(slot) else return
  set_place(edit state.tapes, barcode, :missing(slot))
}

// The operator has come across this tape outside any slot, and wants to put it on the cart.
pub fn load_stray(edit state: State, barcode: Str) {
  claim if succeeds { only_moves(old state.tapes, state.tapes, barcode, :on_cart) }
  claim if records_are_sound(old state) { records_are_sound(state) }

  former = state.tapes.get(barcode)?.slot()
  load(edit state, barcode)
  if former is some(slot) { checks.add(edit state, slot, barcode) }
}

// The tape should be on the cart, and isn't.
pub fn lose(edit state: State, barcode: Str) {
  claim succeeds == ((old state).tapes.row(barcode)?.place is some(:on_cart))
  claim if succeeds {
    only_moves(old state.tapes, state.tapes, barcode, :missing(none))
  }

  claim if records_are_sound(old state) { records_are_sound(state) }

  if error.found(state.tapes.get(barcode)).place is not :on_cart {
    fail error.conflict("That tape isn't recorded as on the cart.", code: "not_on_cart")
  }

  set_place(edit state.tapes, barcode, :missing(none))
}

// Unlike the changes above, this revises the plan itself, since not every mark calls for that.
pub fn set_busy(edit state: State, barcode: Str, is_busy: Bool) {
  spec row = (old state).tapes.row(barcode)
  claim succeeds == (row is some(was) and not (is_busy and was.place is :on_cart))
  claim if succeeds and row is some(was) { state.tapes.row(barcode) == Tape { ..was, is_busy } }
  claim state.tapes.differs_only_at(old state.tapes, barcode)
  claim if records_are_sound(old state) { records_are_sound(state) }
  claim if records_are_sound(old state) and plan_is_safe(old state) { plan_is_safe(state) }

  // A mark that changes nothing about the tape changes nothing at all.
  claim if state.tapes.row(barcode) == row { identical(state, old state) }

  var tape = error.found(state.tapes.get(barcode))
  if is_busy and tape.place is :on_cart {
    fail error.conflict("That tape is on the cart. Scan it into a slot first.", code: "on_cart")
  }

  if tape.is_busy == is_busy { return }
  tape.is_busy = is_busy
  put_tape(edit state.tapes, barcode, tape)
  plan.revise(edit state)
}
