// A scratch copy of the cabinets and the cart, on which moves are rehearsed to make a plan.
// Missing tapes aren't on it.
part proofs/floor

import sorted { SortedSet }
import ../model { Action, Slot, Step, Tape }
import ../replay { after_steps }
import ../safety { Rows }
import ../state { State }

pub type TapeId = index of Floor.tapes
pub type SlotId = index of Floor.slots

pub data FloorSlot {
  label: Slot,
  cabinet: Int,  // Cabinets are numbered in the order of their names, which is how they're walked.
  occupant: TapeId? = none,
  wanted_by: TapeId? = none,  // the tape whose goal this is
}

pub data FloorTape {
  barcode: Text,
  target: SlotId?,
  copy_set: Text?,
  is_busy: Bool,
  earlier_parking: SlotId?,  // where the plan that's being replaced would have last parked it
  slot: SlotId? = none,  // none while it's on the cart
  goal: SlotId? = none,  // where this plan leaves it, which is its target unless that can't be had
}

data Copies { present: Int = 0, shelved: Int = 0 }

pub type Floor {
  pub readonly capacity: Int,
  pub readonly slots: List<FloorSlot> = [],
  pub readonly tapes: List<FloorTape> = [],
  pub readonly cart: List<TapeId> = [],
  pub readonly here: Int = 0,           // the cabinet that the operator is at
  pub readonly steps: List<Step> = [],  // the moves that have been rehearsed
  copies: Map<Text, Copies> = Map(),
  free: SortedSet<(Bool, Int, SlotId)> = SortedSet(),           // by `free_key`
  pub readonly start: ProofOnly<Rows> = proof_only(SpecMap()),  // the records that it began from
}
  claim replay.are_safe(@start, @capacity, @steps)
  claim every step in @steps {
    any slot in @slots { slot.label == step.slot }
  }
  // It shows the records as those steps would leave them.
  claim has_only(after_steps(@start, @steps), @slots, @tapes)
  claim has_all_shelved(after_steps(@start, @steps), @tapes)
  claim @cart.size == safety.load(after_steps(@start, @steps))
  // Its parts agree with each other.
  claim has_unique_names(@slots, @tapes)
  claim occupants_agree(@slots, @tapes)
  claim cart_agrees(@cart, @tapes)
  claim copies_agree(@copies, @tapes)

fn Floor.empty(state: State) -> Floor {
  claim result.capacity == state.cart_capacity
    and result.start.is_empty()
    and result.steps.is_empty()
  claim every slot in result.slots { safety.exists(state.cabinets, slot.label) }

  var slots = List<FloorSlot>(), here = 0
  cabinets = state.cabinets.all().to_list()
  for cabinet, (name, size) in cabinets {
    invariant slots.all_distinct(slot => slot.label)
    invariant every slot in slots {
      0 <= slot.cabinet < cabinet and slot.label.cabinet == cabinets[slot.cabinet].0
    }

    invariant every slot in slots {
      slot.occupant is none and safety.exists(state.cabinets, slot.label)
    }

    if state.last_cabinet == name { here = cabinet }
    for index in 0..size.slots {
      invariant slots.all_distinct(slot => slot.label)
      invariant every slot in slots {
        0 <= slot.cabinet <= cabinet
          and slot.label.cabinet == cabinets[slot.cabinet].0
          and (slot.cabinet < cabinet or slot.label.number <= index)
      }

      invariant every slot in slots {
        slot.occupant is none and safety.exists(state.cabinets, slot.label)
      }

      slots.push(FloorSlot { label: Slot { cabinet: name, number: index + 1 }, cabinet })
    }
  }

  Floor { capacity: state.cart_capacity, slots, here }
}

pub spec fn Floor.is_copy_of(self, state: State) -> Bool {
  @capacity == state.cart_capacity
    and safety.are_same(@start, state.tapes.contents())
    and every slot in @slots { safety.exists(state.cabinets, slot.label) }
}

pub fn Floor.new(state: State) -> Floor {
  claim result.is_copy_of(state)

  var floor = Floor.empty(state), ids = Map<Slot, SlotId>()
  for id: SlotId, slot in floor.slots { ids[slot.label] = id }
  var parking = Map<Text, SlotId>()
  for row in state.steps.all() {
    step = row.value()
    if step.action is :park(barcode) and ids.get(step.slot) is some(id) { parking[barcode] = id }
  }

  for row in state.tapes.all() {
    invariant floor.steps.is_empty()
    invariant every slot in floor.slots { safety.exists(state.cabinets, slot.label) }
    invariant every label, id in ids { floor.slots.get(Int(id))?.label == label }
    invariant every barcode: Text {
      floor.start.get(barcode)
        == if _rest.rows_left().has(barcode) { none } else { state.tapes.row(barcode) }
    }

    tape = row.value()
    slot = tape.slot().map(label => ids.get(label) else panic("a tape's slot exists"))
    target = tape.target.map(label => ids.get(label) else panic("a tape's target exists"))
    floor.add(tape, FloorTape {
      barcode: row.key(),
      target,
      copy_set: tape.copy_set,
      is_busy: tape.is_busy,
      earlier_parking: parking.get(row.key()),
      slot,
      goal: target,
    })
  }

  for _, id in ids {
    if floor.slots[id].occupant is none { _ = floor.free.add(free_key(floor.slots[id], id)) }
  }

  floor
}

pub spec fn Floor.has_same_slots(self, other: Floor) -> Bool {
  @slots.size == other.slots.size
    and every id, slot in @slots { slot.label == other.slots[id].label }
}

fn Floor.add(edit self, row: Tape, tape: FloorTape) {
  require if tape.slot is some(slot) { @slots[slot].occupant is none }
  proved require @steps.is_empty() and not @start.has(tape.barcode)
  proved require row.place is :missing(_) or stands_for(tape, row, @slots)
  claim identical(@start, (old @start).with_entry(tape.barcode, row)) and @has_same_slots(old self)

  @start = proof_only(@start.with_entry(tape.barcode, row))
  proof safety.load_after_edit(old @start, @start, tape.barcode)
  if row.place is :missing(_) { return }
  @tapes.push(tape)
  id = TapeId.at(@tapes, @tapes.size - 1)
  if tape.slot is some(slot) { @slots[slot].occupant = id } else { @cart.push(id) }
  if tape.goal is some(goal) { @slots[goal].wanted_by = id }
  if tape.copy_set is some(copy_set) {
    edit copies = @copies.get_or_insert(copy_set, Copies {})
    copies.present += 1
    if tape.slot is not none { copies.shelved += 1 }
  }
}

pub fn Floor.tape_ids(self) -> List<TapeId> {
  List.filled_by(@tapes.size, index => TapeId.at(@tapes, index))
}

// Spare slots, which no tape wants, sort before the other free ones.
fn free_key(slot: FloorSlot, id: SlotId) -> (Bool, Int, SlotId) {
  (slot.wanted_by is not none, slot.cabinet, id)
}

pub fn Floor.free_count(self) -> Int { @free.size() }

// Returns the next spare slot on the way round the cabinets, or failing that any free one.
pub fn Floor.parking_slot(self) -> SlotId? {
  first = try @free.first()
  start = SlotId.at(@slots, 0)
  ahead = @free.iter().at_least((false, @here, start)).less_than((true, 0, start)).first()
  (ahead else first).2
}

fn Floor.copies_of(self, tape: TapeId) -> Copies? { @copies.get(try @tapes[tape].copy_set) }

// Returns how many copies of this tape's data aren't missing, or none if it has no copy set.
pub fn Floor.present_copies(self, tape: TapeId) -> Int? { @copies_of(tape)?.present }

// Returns how many of those are in slots.
pub fn Floor.shelved_copies(self, tape: TapeId) -> Int? { @copies_of(tape)?.shelved }

pub fn Floor.room(self) -> Int { @capacity - @cart.size }

pub fn Floor.may_pick(self, tape: TapeId) -> Bool {
  claim if result and @tapes[tape].copy_set is some(name) {
    replay.has_another_shelved(after_steps(@start, @steps), @tapes[tape].barcode, name)
  }

  @tapes[tape].slot is not none
    and not @tapes[tape].is_busy
    and @room() > 0
    and @shelved_copies(tape) != 1
}

pub fn Floor.pick(edit self, tape: TapeId) {
  require @may_pick(tape)
  claim @has_same_slots(old self)

  slot = @tapes[tape].slot.take() else panic("a tape that may be picked is in a slot")
  @slots[slot].occupant = none
  _ = @free.add(free_key(@slots[slot], slot))
  @cart.push(tape)
  count_shelved(edit @copies, @tapes[tape], -1)
  @here = @slots[slot].cabinet
  step = Step { action: :pick(@tapes[tape].barcode), slot: @slots[slot].label }
  proof replay.one_more_step(@start, @capacity, @steps, step)
  @steps.push(step)
}

pub fn Floor.put(edit self, tape: TapeId, slot: SlotId) {
  require @tapes[tape].slot is none, @slots[slot].occupant is none
  claim @has_same_slots(old self)

  prove replay.is_empty(after_steps(@start, @steps), @slots[slot].label)
  @tapes[tape].slot = slot
  @slots[slot].occupant = tape
  _ = @free.remove(free_key(@slots[slot], slot))
  _ = @cart.remove(@cart.find(tape) else panic("a tape with no slot is on the cart"))
  count_shelved(edit @copies, @tapes[tape], 1)
  @here = @slots[slot].cabinet
  barcode = @tapes[tape].barcode
  action: Action = if @tapes[tape].target == slot { :place(barcode) } else { :park(barcode) }
  step = Step { action, slot: @slots[slot].label }
  proof replay.one_more_step(@start, @capacity, @steps, step)
  @steps.push(step)
}

fn count_shelved(edit copies: Map<Text, Copies>, tape: FloorTape, change: Int) {
  copy_set = tape.copy_set else return
  copies.get_or_insert(copy_set, Copies {}).shelved += change
}

// Puts a carried tape in its goal if that's free, and otherwise wherever there's room, if anywhere.
pub fn Floor.put_down(edit self, tape: TapeId) {
  if @tapes[tape].goal is some(goal) and @slots[goal].occupant is none { return @put(tape, goal) }
  if @parking_slot() is some(slot) { @put(tape, slot) }
}

pub fn Floor.set_goal(edit self, tape: TapeId, goal: SlotId?) {
  require if goal is some(slot) { @slots[slot].wanted_by is none }

  if @tapes[tape].goal is some(slot) { @set_wanted_by(slot, none) }
  if goal is some(slot) { @set_wanted_by(slot, tape) }
  @tapes[tape].goal = goal
}

fn Floor.set_wanted_by(edit self, slot: SlotId, tape: TapeId?) {
  is_free = @free.remove(free_key(@slots[slot], slot))
  @slots[slot].wanted_by = tape
  if is_free { _ = @free.add(free_key(@slots[slot], slot)) }
}
