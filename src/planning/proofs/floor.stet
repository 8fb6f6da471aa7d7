// The terms of Floor's claims.
part of floor

spec fn has_unique_names(slots: [FloorSlot], tapes: [FloorTape]) -> Bool {
  slots.all_distinct(slot => slot.label) and tapes.all_distinct(tape => tape.barcode)
}

spec fn occupants_agree(slots: [FloorSlot], tapes: [FloorTape]) -> Bool {
  from_tapes = every id, tape in tapes {
    if tape.slot is some(slot) {
      slots.get(Int(slot))?.occupant is some(back) and Int(back) == id
    }
  }

  from_slots = every id, slot in slots {
    if slot.occupant is some(tape) { tapes.get(Int(tape))?.slot is some(back) and Int(back) == id }
  }

  from_tapes and from_slots
}

spec fn cart_agrees(cart: [TapeId], tapes: [FloorTape]) -> Bool {
  every id: TapeId {
    cart.count_of(id) == Int(tapes.get(Int(id)) is some(tape) and tape.slot is none)
  }
}

spec fn copies_agree(copies: Map<Text, Copies>, tapes: [FloorTape]) -> Bool {
  every name: Text {
    (copies.get(name)?.shelved else 0)
      == tapes.count(tape => tape.copy_set == name and tape.slot is not none)
  }
}

spec fn stands_for(tape: FloorTape, row: Tape, slots: [FloorSlot]) -> Bool {
  is_in_its_place = match tape.slot {
    some(id) => slots.get(Int(id)) is some(slot) and row.place == :shelved(slot.label)
    none => row.place is :on_cart
  }

  is_in_its_place and tape.copy_set == row.copy_set and tape.is_busy == row.is_busy
}

spec fn has_only(rows: Rows, slots: [FloorSlot], tapes: [FloorTape]) -> Bool {
  every tape in tapes {
    rows.get(tape.barcode) is some(row) and stands_for(tape, row, slots)
  }
}

spec fn has_all_shelved(rows: Rows, tapes: [FloorTape]) -> Bool {
  every barcode: Text {
    if rows.get(barcode)?.place is some(:shelved(_)) {
      any tape in tapes { tape.barcode == barcode }
    }
  }
}
