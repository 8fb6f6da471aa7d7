// A search has the slots scanned that one missing tape is likeliest to be in. It's under way for as
// long as a slot is due for it.
import error
import ./model { Name, Slot, SlotNumber }
import ./plan
import ./safety
import ./state { State }

// This replaces any search that's under way.
pub fn start(edit state: State, barcode: Str) {
  claim identical(state.tapes, old state.tapes)
  claim succeeds == (state.tapes.row(barcode)?.place is some(:missing(_)))

  :missing(last_seen) = error.found(state.tapes.get(barcode)).place
    else fail error.conflict("That tape isn't missing.", code: "not_missing")

  state.last_sought = barcode
  state.search_due.clear()
  for turn, slot in slots_near(state, last_seen) + gaps(state) {
    if state.is_broken(slot) or state.search_due.has(slot) { continue }
    state.search_due.put(slot, turn)
  }

  plan.revise(edit state)
}

fn slots_near(state: State, last_seen: Slot?) -> List<Slot> {
  claim every slot in result { safety.exists(state.cabinets, slot) }

  middle = last_seen else return []
  var slots = List<Slot>()
  for offset in [0, -1, 1, -2, 2] {
    slot = Slot { ..middle, number: SlotNumber.of(middle.number + offset) else continue }
    if state.has_slot(slot) { slots.push(slot) }
  }

  slots
}

// Returns the slots that may look empty, which is where misplaced tapes get put.
fn gaps(state: State) -> List<Slot> {
  claim every slot in result { safety.exists(state.cabinets, slot) }

  var slots = List<Slot>()
  for (key, cabinet) in state.cabinets.all().to_list() {
    name = Name.of(key) else panic("a cabinet is saved under a valid name")
    for index in 0..cabinet.slots {
      slot = Slot { cabinet: name, number: index + 1 }
      if state.occupant(slot) is none or state.has_busy_tape(slot) { slots.push(slot) }
    }
  }

  slots
}

pub fn cancel(edit state: State) {
  claim identical(state.tapes, old state.tapes)
  claim state.searching_for() is none

  if state.searching_for() is none {
    fail error.conflict("No search is under way.", code: "no_search")
  }

  state.search_due.clear()
  plan.revise(edit state)
}

// Call this when a tape stops being missing.
pub fn end_for(edit state: State, barcode: Str) {
  if state.searching_for() == barcode { state.search_due.clear() }
}
