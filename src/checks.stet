// A slot awaits a check if its tape turned up elsewhere, since after a mix-up a missing tape is
// often in it.
//
// Checks are saved in two tables, which only this module has to know. `doubtful_slots` says which
// slots await one, and `doubts` says why, except for those in older data.
import ./model { Doubt, Repeat, Slot }
import ./safety
import ./state { State }

pub spec fn are_unchanged(before: State, after: State) -> Bool {
  identical(after.doubtful_slots, before.doubtful_slots) and identical(after.doubts, before.doubts)
}

pub fn is_awaited(state: State, slot: Slot) -> Bool { state.doubtful_slots.has(slot) }

// Returns the slots that await a check, by cabinet and number.
pub fn slots(state: State) -> List<Slot> {
  claim every slot in result { safety.awaits_check(state, slot) }

  state.doubtful_slots.all().keys()
}

// Returns the barcode that two cartridges may have, if that's why the slot awaits its check.
pub fn repeat_at(state: State, slot: Slot) -> Repeat? { state.doubts.get(slot)?.repeat }

// The tape was recorded in this slot, and has turned up elsewhere.
pub fn add(edit state: State, slot: Slot, barcode: Str, repeat: Repeat? = none) {
  var doubt = state.doubts.get(slot) else Doubt {}
  doubt.strays.push(barcode)
  if repeat is not none { doubt.repeat = repeat }
  state.doubts.put(slot, doubt)
  state.doubtful_slots.put(slot, ())
}

// Ends the slot's check, if it awaited one, and returns why it did.
pub fn remove(edit state: State, slot: Slot) -> Doubt? {
  if not is_awaited(state, slot) { return none }
  doubt = state.doubts.get(slot) else Doubt {}
  state.doubtful_slots.remove(slot)
  state.doubts.remove(slot)
  doubt
}
