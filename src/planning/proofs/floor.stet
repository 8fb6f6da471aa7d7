// The terms of the planner's claims, and the lemmas that find it a slot.
part of floor

pub spec fn Floor.has_same_slots(self, other: Floor) -> Bool {
  @slots.size == other.slots.size
    and every id, slot in @slots { slot.label == other.slots[id].label }
}

pub spec fn Floor.only_moved(self, before: Floor, moved: TapeId) -> Bool {
  @has_same_slots(before) and @tapes.size == before.tapes.size and every id, tape in @tapes {
    tape.goal == before.tapes[id].goal and (id == Int(moved) or tape.slot == before.tapes[id].slot)
  }
}

pub spec fn Floor.has_goals(self) -> Bool {
  every tape in @tapes { tape.goal is not none }
}

pub spec fn Floor.has_tape(self, id: TapeId) -> Bool { Int(id) < @tapes.size }

pub spec fn Floor.is_carried(self, id: TapeId) -> Bool { @has_tape(id) and @tapes[id].slot is none }

pub spec fn Floor.is_free(self, id: SlotId) -> Bool {
  @slots.get(Int(id)) is some(slot) and slot.occupant is none
}

spec fn has_unique_names(slots: [FloorSlot], tapes: [FloorTape]) -> Bool {
  slots.all_distinct(slot => slot.label) and tapes.all_distinct(tape => tape.barcode)
}

spec fn has_label(slots: [FloorSlot], label: Slot) -> Bool {
  any slot in slots { slot.label == label }
}

// These are the slots of the first `whole` cabinets, and the first `more` slots of the next one,
// without those that are broken.
spec fn are_new_slots_of(state: State, slots: [FloorSlot], whole: Int, more: Int) -> Bool {
  cabinets = state.cabinets.entries()
  if not 0 <= whole <= cabinets.size { return false }
  has_only_those = every slot in slots {
    cabinets.get(slot.cabinet) is some((name, size))
      and slot.label.cabinet == name
      and slot.label.number <= size.slots
      and (slot.cabinet < whole or (slot.cabinet == whole and slot.label.number <= more))
      and state.broken_slots.row(slot.label) is none
      and slot.occupant is none
      and slot.wanted_by is none
  }

  has_them_all = every at, (name, size) in cabinets {
    count = if at < whole { size.slots } else if at == whole { more } else { 0 }
    every label: Slot {
      if label.cabinet == name and label.number <= count and state.broken_slots.row(label) is none {
        has_label(slots, label)
      }
    }
  }

  has_only_those
    and has_them_all
    and slots.all_distinct(slot => slot.label)
    and slots.size <= safety.slot_count(cabinets[..whole]) + more <= whole * max_slots + more
}

spec fn occupants_agree(slots: [FloorSlot], tapes: [FloorTape]) -> Bool {
  from_tapes = every id, tape in tapes {
    if tape.slot is some(slot) {
      slots.get(Int(slot))?.occupant is some(back) and Int(back) == id
    }
  }

  from_slots = every id, slot in slots {
    if slot.occupant is some(tape) { tapes.get(Int(tape))?.slot is some(back) and Int(back) == id }
  }

  from_tapes and from_slots
}

spec fn has_slots_in_range(tape: FloorTape, slot_count: Int) -> Bool {
  (if tape.target is some(slot) { Int(slot) < slot_count })
    and (if tape.earlier_parking is some(slot) { Int(slot) < slot_count })
}

spec fn goals_agree(slots: [FloorSlot], tapes: [FloorTape]) -> Bool {
  from_tapes = every id, tape in tapes {
    if tape.goal is some(slot) {
      slots.get(Int(slot))?.wanted_by is some(back) and Int(back) == id
    }
  }

  from_slots = every id, slot in slots {
    if slot.wanted_by is some(tape) { tapes.get(Int(tape))?.goal is some(back) and Int(back) == id }
  }

  from_tapes and from_slots and every tape in tapes { has_slots_in_range(tape, slots.size) }
}

spec fn free_agrees(free: SortedMap<FreeKey, ()>, slots: [FloorSlot]) -> Bool {
  free.is_valid() and every key: FreeKey {
    free.has(key)
      == (slots.get(Int(key.2)) is some(slot)
        and slot.occupant is none
        and key == free_key(slot, key.2))
  }
}

spec fn cart_agrees(cart: [TapeId], tapes: [FloorTape]) -> Bool {
  cart.all_distinct(id => id)
    and every id in cart { tapes.get(Int(id)) is some(tape) and tape.slot is none }
    and every id: TapeId {
      if tapes.get(Int(id)) is some(tape) and tape.slot is none { cart.has(id) }
    }
}

spec fn copies_agree(copies: Map<Text, Copies>, tapes: [FloorTape]) -> Bool {
  every name: Text {
    (copies.get(name)?.shelved else 0)
        == tapes.count(tape => tape.copy_set == name and tape.slot is not none)
      and (copies.get(name)?.present else 0) <= tapes.size
  }
}

spec fn stands_for(tape: FloorTape, row: Tape, slots: [FloorSlot]) -> Bool {
  is_in_its_place = match tape.slot {
    some(id) => slots.get(Int(id)) is some(slot) and row.place == :shelved(slot.label)
    none => row.place is :on_cart
  }

  is_in_its_place
    and tape.copy_set == row.copy_set
    and tape.is_busy == row.is_busy
    and tape.has_target() == (row.target is not none)
}

spec fn has_only(rows: Rows, slots: [FloorSlot], tapes: [FloorTape]) -> Bool {
  every tape in tapes {
    rows.get(tape.barcode) is some(row) and stands_for(tape, row, slots)
  }
}

spec fn has_all_shelved(rows: Rows, tapes: [FloorTape]) -> Bool {
  every barcode: Text {
    if rows.get(barcode)?.place is some(:shelved(_)) {
      any tape in tapes { tape.barcode == barcode }
    }
  }
}

spec fn has_renamed_copy_slots(rows: Rows, slots: Set<Slot>) -> Bool {
  every slot: Slot {
    if replay.may_hold_renamed_copy(rows, slot) { slots.has(slot) }
  }
}

// There are too few other tapes for each slot to name a different one.
proof fn Floor.some_slot_names_none(self, tape: TapeId, named: fn(FloorSlot) -> TapeId?) {
  require @has_tape(tape), @tapes.size <= @slots.size
  require every slot in @slots {
    if named(slot) is some(id) { @has_tape(id) and id != tape }
  }

  require every j in 0..@slots.size {
    every i in 0..j {
      named(@slots[i]) is none or named(@slots[i]) != named(@slots[j])
    }
  }

  claim any slot in @slots { named(slot) is none }

  if every slot in @slots { named(slot) is not none } {
    pigeonhole_in_range(@slots, slot => Int(named(slot) else tape), 0, @tapes.size)
  }
}

pub proof fn Floor.some_slot_is_empty(self, tape: TapeId) {
  claim if @is_carried(tape) and @tapes.size <= @slots.size {
    any slot in @slots { slot.occupant is none }
  }

  if @is_carried(tape) and @tapes.size <= @slots.size {
    @some_slot_names_none(tape, slot => slot.occupant)
  }
}

pub proof fn Floor.some_slot_is_unwanted(self, tape: TapeId) {
  require @has_tape(tape), @tapes[tape].goal is none, @tapes.size <= @slots.size
  claim any slot in @slots { slot.wanted_by is none }

  @some_slot_names_none(tape, slot => slot.wanted_by)
}

// However many tapes are missing, each of the rest takes up a slot or a place on the cart.
proof fn Floor.tapes_fit(self) {
  claim @tapes.size <= @slots.size + @cart.size

  occupants = @slots.map(slot => slot.occupant.map(id => Int(id)) else -1)
  carried = @cart.map(id => Int(id))

  pigeonhole(range_list(0, @tapes.size), at => at, occupants + carried)
}
