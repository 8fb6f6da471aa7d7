// A scratch copy of the cabinets and the cart, on which moves are rehearsed to make a plan.
// Missing tapes aren't on it.
import sorted { SortedSet }
import ../model { Action, Slot, Step }
import ../state { State }

pub type TapeId = index of Floor.tapes
pub type SlotId = index of Floor.slots

pub data FloorSlot {
  label: Slot,
  cabinet: Int,  // Cabinets are numbered in the order of their names, which is how they're walked.
  occupant: TapeId? = none,
  wanted_by: TapeId? = none,  // the tape whose goal this is
}

pub data FloorTape {
  barcode: Text,
  target: SlotId?,
  copy_set: Text?,
  is_busy: Bool,
  earlier_parking: SlotId?,  // where the plan that's being replaced would have last parked it
  slot: SlotId? = none,  // none while it's on the cart
  goal: SlotId? = none,  // where this plan leaves it, which is its target unless that can't be had
}

data Copies { present: Int = 0, shelved: Int = 0 }

pub type Floor {
  pub readonly capacity: Int,
  pub readonly slots: List<FloorSlot> = [],
  pub readonly tapes: List<FloorTape> = [],
  pub readonly cart: List<TapeId> = [],
  pub readonly here: Int = 0,           // the cabinet that the operator is at
  pub readonly steps: List<Step> = [],  // the moves that have been rehearsed
  copies: Map<Text, Copies> = Map(),
  free: SortedSet<(Bool, Int, SlotId)> = SortedSet(),  // by `free_key`
}

pub fn Floor.new(state: State) -> Floor {
  var floor = Floor { capacity: state.cart_capacity }, ids = Map<Slot, SlotId>()
  for cabinet, (name, size) in state.cabinets.all().to_list() {
    if state.last_cabinet == name { floor.here = cabinet }
    for number in 1..=size.slots {
      floor.slots.push(FloorSlot { label: Slot { cabinet: name, number }, cabinet })
    }
  }

  for id: SlotId, slot in floor.slots { ids[slot.label] = id }
  var parking = Map<Text, SlotId>()
  for row in state.steps.all() {
    step = row.value()
    if step.action is :park(barcode) and ids.get(step.slot) is some(id) { parking[barcode] = id }
  }

  for row in state.tapes.all() {
    tape = row.value()
    if tape.place is :missing(_) { continue }
    slot = tape.slot().map(label => ids.get(label) else panic("a tape's slot exists"))
    target = tape.target.map(label => ids.get(label) else panic("a tape's target exists"))
    floor.add(FloorTape {
      barcode: row.key(),
      target,
      copy_set: tape.copy_set,
      is_busy: tape.is_busy,
      earlier_parking: parking.get(row.key()),
      slot,
      goal: target,
    })
  }

  for _, id in ids {
    if floor.slots[id].occupant is none { _ = floor.free.add(floor.free_key(id)) }
  }

  floor
}

fn Floor.add(edit self, tape: FloorTape) {
  @tapes.push(tape)
  id = TapeId.at(@tapes, @tapes.size - 1)
  if tape.slot is some(slot) { @slots[slot].occupant = id } else { @cart.push(id) }
  if tape.goal is some(goal) { @slots[goal].wanted_by = id }
  if tape.copy_set is some(copy_set) {
    edit copies = @copies.get_or_insert(copy_set, Copies {})
    copies.present += 1
    if tape.slot is not none { copies.shelved += 1 }
  }
}

pub fn Floor.tape_ids(self) -> List<TapeId> {
  List.filled_by(@tapes.size, index => TapeId.at(@tapes, index))
}

// Spare slots, which no tape wants, sort before the other free ones.
fn Floor.free_key(self, slot: SlotId) -> (Bool, Int, SlotId) {
  (@slots[slot].wanted_by is not none, @slots[slot].cabinet, slot)
}

pub fn Floor.free_count(self) -> Int { @free.size() }

// Returns the next spare slot on the way round the cabinets, or failing that any free one.
pub fn Floor.parking_slot(self) -> SlotId? {
  first = try @free.first()
  start = SlotId.at(@slots, 0)
  ahead = @free.iter().at_least((false, @here, start)).less_than((true, 0, start)).first()
  (ahead else first).2
}

fn Floor.copies_of(self, tape: TapeId) -> Copies? { @copies.get(try @tapes[tape].copy_set) }

// Returns how many copies of this tape's data aren't missing, or none if it has no copy set.
pub fn Floor.present_copies(self, tape: TapeId) -> Int? { @copies_of(tape)?.present }

// Returns how many of those are in slots.
pub fn Floor.shelved_copies(self, tape: TapeId) -> Int? { @copies_of(tape)?.shelved }

pub fn Floor.room(self) -> Int { @capacity - @cart.size }

pub fn Floor.may_pick(self, tape: TapeId) -> Bool {
  @tapes[tape].slot is not none and @room() > 0 and @shelved_copies(tape) != 1
}

pub fn Floor.pick(edit self, tape: TapeId) {
  require @may_pick(tape)

  slot = @tapes[tape].slot.take() else panic("a tape that may be picked is in a slot")
  @slots[slot].occupant = none
  _ = @free.add(@free_key(slot))
  @cart.push(tape)
  @count_shelved(tape, -1)
  @record(:pick(@tapes[tape].barcode), slot)
}

pub fn Floor.put(edit self, tape: TapeId, slot: SlotId) {
  require @tapes[tape].slot is none, @slots[slot].occupant is none

  @tapes[tape].slot = slot
  @slots[slot].occupant = tape
  _ = @free.remove(@free_key(slot))
  @cart.retain(carried => carried != tape)
  @count_shelved(tape, 1)
  barcode = @tapes[tape].barcode
  @record(if @tapes[tape].target == slot { :place(barcode) } else { :park(barcode) }, slot)
}

fn Floor.count_shelved(edit self, tape: TapeId, change: Int) {
  copy_set = @tapes[tape].copy_set else return
  edit copies = @copies.get(copy_set) else panic("every copy set was counted")
  copies.shelved += change
}

fn Floor.record(edit self, take action: Action, slot: SlotId) {
  @here = @slots[slot].cabinet
  @steps.push(Step { action, slot: @slots[slot].label })
}

// Puts a carried tape in its goal if that's free, and otherwise wherever there's room, if anywhere.
pub fn Floor.put_down(edit self, tape: TapeId) {
  if @tapes[tape].goal is some(goal) and @slots[goal].occupant is none { return @put(tape, goal) }
  if @parking_slot() is some(slot) { @put(tape, slot) }
}

pub fn Floor.set_goal(edit self, tape: TapeId, goal: SlotId?) {
  require if goal is some(slot) { @slots[slot].wanted_by is none }

  if @tapes[tape].goal is some(slot) { @set_wanted_by(slot, none) }
  if goal is some(slot) { @set_wanted_by(slot, tape) }
  @tapes[tape].goal = goal
}

fn Floor.set_wanted_by(edit self, slot: SlotId, tape: TapeId?) {
  is_free = @free.remove(@free_key(slot))
  @slots[slot].wanted_by = tape
  if is_free { _ = @free.add(@free_key(slot)) }
}
