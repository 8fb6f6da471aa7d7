// Copies the records onto a Floor.
part of floor

pub spec fn Floor.is_copy_of(self, state: State) -> Bool {
  @capacity == state.cart_capacity
    and safety.are_same(@start, state.tapes.contents())
    and every slot in @slots { safety.is_usable(state, slot.label) }
}

// The proof shows that only records that break the rules lead here.
pub fn records_are_damaged(state: State) -> never {
  proved require not safety.records_are_sound(state)

  panic("the records break a rule, so there's no safe plan")
}

// Taking `last_plan` frees its memory before any move is rehearsed.
pub fn Floor.new(state: State, take last_plan: LastPlan) -> Floor {
  claim result.is_copy_of(state) and result.is_built

  var floor = Floor.empty(state), ids = Map<Slot, SlotId>()
  if floor.slots.size > max_slots { records_are_damaged(state) }
  for id: SlotId, slot in floor.slots { ids[slot.label] = id }
  prove every label: Slot {
    if safety.is_usable(state, label) { ids.has(label) }
  }

  for row in state.tapes.all() {
    invariant floor.steps.is_empty()
    invariant every added in floor.tapes {
      if added.goal is some(id) {
        state.tapes.row(added.barcode)?.target == floor.slots[id].label
      }
    }

    invariant every slot in floor.slots { safety.is_usable(state, slot.label) }
    invariant every label, id in ids { floor.slots.get(Int(id))?.label == label }
    invariant every barcode: Text {
      floor.start.get(barcode)
        == if _rest.rows_left().has(barcode) { none } else { state.tapes.row(barcode) }
    }

    tape = row.value()
    slot = tape.slot().map(label => ids.get(label) else records_are_damaged(state))
    target = if tape.target is some(label) { ids.get(label) } else { none }
    if tape.target is some(label) and target is none and not state.is_broken(label) {
      records_are_damaged(state)
    }

    prove if slot is some(id) and floor.slots[id].occupant is some(other) {
      barcode = floor.tapes[other].barcode
      barcode != row.key()
        and state.tapes.row(barcode)?.place == tape.place
        and not safety.holds_at_most_one(state.tapes, floor.slots[id].label)
    }

    prove if target is some(id) and floor.slots[id].wanted_by is some(other) {
      barcode = floor.tapes[other].barcode
      barcode != row.key()
        and state.tapes.row(barcode)?.target == tape.target
        and not safety.is_wanted_at_most_once(state.tapes, floor.slots[id].label)
    }

    if slot is some(id) and floor.slots[id].occupant is not none { records_are_damaged(state) }
    if target is some(id) and floor.slots[id].wanted_by is not none { records_are_damaged(state) }
    proof safety.load_of_part(floor.start, state.tapes.contents())
    if floor.cart.size > floor.capacity { records_are_damaged(state) }

    proof floor.tapes_fit()
    floor.add(tape, FloorTape {
      barcode: row.key(),
      target,
      has_broken_target: tape.target is not none and target is none,
      copy_set: tape.copy_set,
      is_busy: tape.is_busy,
      earlier_parking: if last_plan.parking_of(row.key()) is some(label) {
        ids.get(label)
      } else {
        none
      },
      own_cabinet: last_plan.own_cabinet_of(row.key(), tape),
      slot,
      goal: target,
    })
  }

  floor.renamed_copy_slots = state.renamed_copy_slots()
  floor.free = floor.free_slots()
  floor.is_built = proof_only(true)
  floor
}

fn Floor.empty(state: State) -> Floor {
  claim are_new_slots_of(state, result.slots, state.cabinets.size(), 0)
  claim every label: Slot {
    safety.is_usable(state, label) == has_label(result.slots, label)
  }

  claim result.capacity == state.cart_capacity and not result.is_built
  claim result.start.is_empty() and result.steps.is_empty() and result.tapes.is_empty()

  var slots = List<FloorSlot>(), here = 0
  cabinets = state.cabinets.all().to_list()
  for cabinet, (key, size) in cabinets {
    name = Name.of(key) else records_are_damaged(state)
    if state.last_cabinet == name { here = cabinet }
    for index in 0..size.slots {
      invariant are_new_slots_of(state, slots, cabinet, index)

      label = Slot { cabinet: name, number: index + 1 }
      if not state.is_broken(label) { slots.push(FloorSlot { label, cabinet }) }
    }
  }

  Floor { capacity: state.cart_capacity, slots, here }
}

fn Floor.free_slots(self) -> SortedMap<FreeKey, ()> {
  proved require @slots.size <= max_slots
  claim never panics except [sorted.SortedMap.count_one_more]
  claim free_agrees(result, @slots)

  var free = SortedMap<FreeKey, ()>()
  for at, slot in @slots {
    invariant free_agrees(free, @slots[..at])

    if slot.occupant is none { _ = free.put(free_key(slot, SlotId.at(@slots, at)), ()) }
  }

  free
}

// A missing tape is noted only in `start`.
fn Floor.add(edit self, row: Tape, tape: FloorTape) {
  proved require if tape.slot is some(slot) { @is_free(slot) }
  proved require if tape.goal is some(goal) {
    @slots.get(Int(goal)) is some(slot) and slot.wanted_by is none
  }

  proved require @tapes.size < 1 << 32
  proved require has_slots_in_range(tape, @slots.size) and not @is_built
  proved require @steps.is_empty() and not @start.has(tape.barcode)
  proved require row.place is :missing(_) or stands_for(tape, row, @slots)
  claim never panics
  claim identical(@start, (old @start).with_entry(tape.barcode, row)) and @has_same_slots(old self)
  claim every each in @tapes { each == tape or (old @tapes).has(each) }

  @start = proof_only(@start.with_entry(tape.barcode, row))
  proof safety.load_after_edit(old @start, @start, tape.barcode)
  if row.place is :missing(_) { return }
  @tapes.push(tape)
  id = TapeId.at(@tapes, @tapes.size - 1)
  if tape.slot is some(slot) { @slots[slot].occupant = id } else { @cart.push(id) }
  if tape.goal is some(goal) { @slots[goal].wanted_by = id }
  if tape.copy_set is some(copy_set) {
    edit copies = @copies.get_or_insert(copy_set, Copies {})
    copies.present += 1
    if tape.slot is not none { copies.shelved += 1 }
  }
}
