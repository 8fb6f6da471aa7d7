// What's true of every saved state. It's stated from the rows alone, so that it doesn't share a
// mistake with the indexes, or with the code that decides what's allowed.
part proofs/safety

import server/store
import ./model { max_slots, Cabinet, Name, Slot, Tape }
import ./state { State, Tapes }

// The tapes, by barcode.
pub type Rows = SpecMap<Text, Tape>

pub spec fn are_same(a: Rows, b: Rows) -> Bool {
  every barcode: Text { a.get(barcode) == b.get(barcode) }
}

spec fn carried(rows: Rows) -> Rows { rows.filter((_, tape) => tape.place is :on_cart) }

pub spec fn load(rows: Rows) -> Int {
  opaque
  carried(rows).size()
}

pub spec fn load_of(row: Tape?) -> Int { Int(row?.place is some(:on_cart)) }

pub spec fn holds_at_most_one(tapes: Tapes, slot: Slot) -> Bool {
  every a: Text {
    every b: Text {
      if tapes.row(a)?.place == :shelved(slot) and tapes.row(b)?.place == :shelved(slot) { a == b }
    }
  }
}

pub spec fn is_wanted_at_most_once(tapes: Tapes, slot: Slot) -> Bool {
  every a: Text {
    every b: Text {
      if tapes.row(a)?.target == slot and tapes.row(b)?.target == slot { a == b }
    }
  }
}

pub spec fn no_slot_is_shared(tapes: Tapes) -> Bool {
  every slot: Slot {
    holds_at_most_one(tapes, slot) and is_wanted_at_most_once(tapes, slot)
  }
}

pub spec fn exists(cabinets: store.Table<Text, Cabinet>, slot: Slot) -> Bool {
  slot.number <= (cabinets.row(slot.cabinet)?.slots else 0)
}

pub spec fn is_usable(state: State, slot: Slot) -> Bool {
  exists(state.cabinets, slot) and state.broken_slots.row(slot) is none
}

pub spec fn awaits_check(state: State, slot: Slot) -> Bool {
  state.doubtful_slots.row(slot) is not none
}

pub spec fn is_due(state: State, slot: Slot) -> Bool {
  state.audit_due.row(slot) is not none or state.search_due.row(slot) is not none
}

pub spec fn seeks_only_missing(state: State) -> Bool {
  if state.search_due.size() > 0 {
    state.last_sought is some(barcode) and state.tapes.row(barcode)?.place is some(:missing(_))
  }
}

// Each slot that the records name is in a cabinet. Only a target may be a broken one.
pub spec fn slots_exist(state: State) -> Bool {
  of_tapes = every barcode: Text {
    if state.tapes.row(barcode) is some(tape) {
      (if tape.place is :shelved(slot) { is_usable(state, slot) })
        and (if tape.target is some(target) { exists(state.cabinets, target) })
    }
  }

  to_scan = every slot: Slot {
    if awaits_check(state, slot) or is_due(state, slot) { is_usable(state, slot) }
  }

  marked = every slot: Slot {
    if state.broken_slots.row(slot) is not none { exists(state.cabinets, slot) }
  }

  of_tapes and to_scan and marked
}

pub spec fn slot_count(cabinets: [(Text, Cabinet)]) -> Int {
  cabinets.sum(((_, cabinet)) => cabinet.slots)
}

pub spec fn is_within_limits(state: State) -> Bool {
  slot_count(state.cabinets.entries()) <= max_slots
    and every (name, _) in state.cabinets.entries() { Name.of(name) is not none }
}

pub spec fn records_are_sound(state: State) -> Bool {
  load(state.tapes.contents()) <= state.cart_capacity
    and no_slot_is_shared(state.tapes)
    and slots_exist(state)
    and is_within_limits(state)
}

pub proof fn new_state_is_sound() { claim records_are_sound(State {}) }
