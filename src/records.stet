// The ways in which a tape's place can change. Each is only a part of a scan or a report, so none
// of them revises the plan.
//
// Putting a tape on the cart is a decision, and may be refused. What was seen in a slot is a fact,
// so it's always recorded.
import ./checks
import ./model { Place, Repeat, Slot, Tape }
import ./safety { records_are_sound }
import ./search
import ./state { put_tape, State, Tapes }

// Every tape is still listed, with the same target, copy set and busy mark. Only the one that was
// seen can be new, and it has none of those.
pub spec fn only_places_change(before: Tapes, after: Tapes, seen: Text?) -> Bool {
  after.has_same_origin(before) and every barcode: Text {
    match (before.row(barcode), after.row(barcode)) {
      (some(was), some(now)) => now == Tape { ..was, place: now.place }
      (none, some(now)) => seen == barcode and now == Tape { place: now.place }
      (was, none) => was is none
    }
  }
}

// Apart from the one that was seen, a tape that was in this slot is missing, and the rest stay put.
spec fn displaces(before: Tapes, after: Tapes, slot: Slot, seen: Text?) -> Bool {
  every barcode: Text {
    if seen != barcode and before.row(barcode)?.place is some(place) {
      after.row(barcode)?.place == if place == :shelved(slot) { Place.missing(slot) } else { place }
    }
  }
}

// That tape has this place, and nothing else about any tape has changed.
pub spec fn only_moves(before: Tapes, after: Tapes, barcode: Text, place: Place) -> Bool {
  was = before.row(barcode) else Tape { place }
  after.differs_only_at(before, barcode) and after.row(barcode) == Tape { ..was, place }
}

pub fn set_place(edit tapes: Tapes, barcode: Str, place: Place) {
  claim only_moves(old tapes, tapes, barcode, place)

  var tape = tapes.get(barcode) else Tape { place }
  tape.place = place
  put_tape(edit tapes, barcode, tape)
}

pub fn load(edit state: State, barcode: Str) {
  claim succeeds == ((old state).load_refusal(barcode) is none)
  claim if records_are_sound(old state) { records_are_sound(state) }
  claim if (old state).survives_losing_cart() { state.survives_losing_cart() }

  // The copy that stays behind is in a slot, and not merely missing.
  claim if succeeds and state.tapes.row(barcode)?.copy_set is some(copy_set) {
    any other: Text {
      state.tapes.row(other) is some(kept)
        and kept.copy_set == copy_set
        and kept.place is :shelved(_)
    }
  }

  if state.load_refusal(barcode) is some(refusal) { fail refusal }
  set_place(edit state.tapes, barcode, :on_cart)
  search.end_for(edit state, barcode)
}

// The tape was seen in this slot, so that isn't broken. The tape may be unlisted or written off.
// `is_back` says that the slot awaited a check because this same tape had turned up elsewhere.
pub fn shelve(edit state: State, barcode: Str, slot: Slot, is_back: Bool = false) {
  claim displaces(old state.tapes, state.tapes, slot, barcode)
  claim only_places_change(old state.tapes, state.tapes, barcode)
  claim if records_are_sound(old state) and state.has_slot(slot) { records_are_sound(state) }
  claim state.tapes.row(barcode) is some(tape) and tape.place == :shelved(slot)
  claim not state.broken_slots.has(slot)
  claim state.broken_slots.differs_only_at(old state.broken_slots, slot)
  claim not state.written_off.has(barcode)
  claim state.written_off.differs_only_at(old state.written_off, barcode)
  claim if safety.seeks_only_missing(old state) { safety.seeks_only_missing(state) }
  claim if (old state).survives_losing_cart() { state.survives_losing_cart() }

  vacate(edit state, slot)
  if state.tapes.get(barcode)?.slot() is some(former) {
    checks.add(edit state, former, barcode, if is_back { Repeat { barcode, slot } } else { none })
  }

  set_place(edit state.tapes, barcode, :shelved(slot))
  state.broken_slots.remove(slot)
  state.written_off.remove(barcode)
  search.end_for(edit state, barcode)
}

// Whichever tape was recorded in this slot isn't there.
pub fn vacate(edit state: State, slot: Slot) {
  claim displaces(old state.tapes, state.tapes, slot, none)
  claim only_places_change(old state.tapes, state.tapes, none)
  claim if safety.seeks_only_missing(old state) { safety.seeks_only_missing(state) }
  claim if records_are_sound(old state) { records_are_sound(state) }
  claim if (old state).survives_losing_cart() { state.survives_losing_cart() }

  barcode = state.occupant(slot) else return
  set_place(edit state.tapes, barcode, :missing(slot))
}
