// A scratch copy of the cabinets and the cart, on which moves are rehearsed to make a plan.
// Missing tapes and broken slots aren't on it.
part floor_setup, proofs/floor

import sorted { SortedMap }
import ../model { max_slots, Action, Capacity, Name, Slot, Step, Tape }
import ../replay { after_steps }
import ../safety { Rows }
import ../state { State }
import ./last_plan { LastPlan }

pub type TapeId = index of Floor.tapes
pub type SlotId = index of Floor.slots

pub data FloorSlot {
  label: Slot,
  cabinet: Size,  // Cabinets are numbered in the order of their names, which is how they're walked.
  occupant: TapeId? = none,
  wanted_by: TapeId? = none,  // the tape whose goal this is
}

pub data FloorTape {
  barcode: Text,
  target: SlotId?,  // none if it's broken
  has_broken_target: Bool,
  copy_set: Text?,
  is_busy: Bool,
  earlier_parking: SlotId?,  // where the plan that's being replaced would have last parked it
  own_cabinet: Name?,  // noted once a tape with no target has set out
  slot: SlotId? = none,  // none while it's on the cart
  goal: SlotId? = none,  // where this plan leaves it, which is its target unless that can't be had
}

pub fn FloorTape.has_target(self) -> Bool { @target is not none or @has_broken_target }

pub fn FloorTape.may_be_renamed(self) -> Bool { not @has_target() and @copy_set is none }

type FreeKey = (Bool, Int, SlotId)

data Copies { present: Int = 0, shelved: Int = 0 }

pub type Floor {
  pub readonly capacity: Capacity,
  pub readonly slots: List<FloorSlot> = [],
  pub readonly tapes: List<FloorTape> = [],
  pub readonly cart: List<TapeId> = [],
  pub readonly here: Size = 0,          // the cabinet that the operator is at
  pub readonly steps: List<Step> = [],  // the moves that have been rehearsed
  copies: Map<Text, Copies> = Map(),
  renamed_copy_slots: Set<Slot> = Set(),
  free: SortedMap<FreeKey, ()> = SortedMap(),                   // by `free_key`
  pub readonly start: ProofOnly<Rows> = proof_only(SpecMap()),  // the records that it began from
  pub readonly is_built: ProofOnly<Bool> = proof_only(false),   // `free` is empty until then.
}
  // Each step is safe when its turn comes.
  claim replay.are_safe(@start, @capacity, @steps)
  claim every step in @steps {
    any slot in @slots { slot.label == step.slot }
  }
  claim every step in @steps { step.action is not :look }
  // It shows the records as those steps would leave them.
  claim has_only(after_steps(@start, @steps), @slots, @tapes)
  claim has_all_shelved(after_steps(@start, @steps), @tapes)
  claim @cart.size == safety.load(after_steps(@start, @steps))
  claim if @is_built {
    has_renamed_copy_slots(after_steps(@start, @steps), @renamed_copy_slots)
  }
  // Its parts agree with each other.
  claim has_unique_names(@slots, @tapes)
  claim occupants_agree(@slots, @tapes)
  claim goals_agree(@slots, @tapes)
  claim if @is_built { free_agrees(@free, @slots) }
  // Ids have 32 bits.
  claim @tapes.size <= 1 << 32 and if @is_built { @slots.size <= 1 << 32 }
  claim cart_agrees(@cart, @tapes)
  claim copies_agree(@copies, @tapes)

pub fn Floor.tape_ids(self) -> List<TapeId> {
  claim result.size == @tapes.size and every at, id in result { Int(id) == at }
  claim never panics

  List.filled_by(@tapes.size, index => TapeId.at(@tapes, index))
}

// A tape's own cabinet is the one that it set out from, or else the one that it's in. A loose tape
// that was put on the cart has none.
pub fn Floor.own_cabinet(self, tape: TapeId) -> read Name? {
  proved require @has_tape(tape)
  claim never panics

  @tapes[tape].own_cabinet else @slots[try @tapes[tape].slot].label.cabinet
}

pub inline fn Floor.is_outside_own_cabinet(self, tape: TapeId, slot: SlotId) -> Bool {
  @own_cabinet(tape) is some(cabinet) and cabinet != @slots[slot].label.cabinet
}

// Spare slots, which no tape wants, sort before the other free ones.
fn free_key(slot: FloorSlot, id: SlotId) -> FreeKey {
  (slot.wanted_by is not none, slot.cabinet, id)
}

pub fn Floor.free_count(self) -> Int { @free.size }

pub fn Floor.empty_slots(self) -> List<SlotId> {
  proved require @is_built
  claim every id in result { @is_free(id) }
  claim never panics

  @free.keys().map(key => key.2)
}

// Returns whether a slot would be free if the cart were empty.
pub fn Floor.has_slot_to_spare(self) -> Bool { @tapes.size < @slots.size }

// Returns a spare slot if there is one, and otherwise one that a tape wants.
pub fn Floor.first_free_slot(self) -> SlotId? {
  proved require @is_built
  claim never panics
  claim if result is some(slot) { @is_free(slot) }
  claim every slot in @slots {
    if slot.occupant is none {
      result is some(chosen) and if slot.wanted_by is none { @slots[chosen].wanted_by is none }
    }
  }

  prove every at, slot in @slots {
    if slot.occupant is none { @free.has(free_key(slot, SlotId.at(@slots, at))) }
  }

  (try @free.first()).key.2
}

pub inline fn Floor.first_free_slot_where(self, suits: fn(SlotId) -> Bool) -> SlotId? {
  proved require @is_built
  claim if result is some(slot) { @is_free(slot) }

  for entry in @free.iter() {
    invariant _rest.is_valid() and every left in _rest.entries() { @is_free(left.key.2) }

    if suits(entry.key.2) { return entry.key.2 }
  }

  none
}

// Returns the next slot that's free and unwanted, on the operator's way round the cabinets.
pub fn Floor.next_spare_slot(self) -> SlotId? {
  proved require @is_built
  claim never panics
  claim if result is some(slot) { @is_free(slot) and @slots[slot].wanted_by is none }
  claim if result is none {
    every slot in @slots { slot.occupant is not none or slot.wanted_by is not none }
  }

  first = try @first_free_slot()
  if @slots[first].wanted_by is not none { return none }
  start = SlotId.at(@slots, 0)
  ahead = @free.iter().at_least((false, @here, start)).less_than((true, 0, start)).first()
  ahead?.key.2 else first
}

pub fn Floor.has_spare_slot_here(self) -> Bool {
  proved require @is_built

  @next_spare_slot() is some(id) and @slots[id].cabinet == @here
}

inline fn Floor.copies_of(self, tape: TapeId) -> Copies? { @copies.get(try @tapes[tape].copy_set) }

// Returns how many copies of this tape's data aren't missing, or none if it has no copy set.
pub inline fn Floor.present_copies(self, tape: TapeId) -> Int? { @copies_of(tape)?.present }

// Returns how many of those are in slots.
pub inline fn Floor.shelved_copies(self, tape: TapeId) -> Int? { @copies_of(tape)?.shelved }

pub fn Floor.room(self) -> Int { @capacity - @cart.size }

// Returns whether this tape, once it's in this slot, has to stay there in case it's a last copy.
pub inline fn Floor.would_count_as_renamed_copy(self, tape: TapeId, slot: SlotId) -> Bool {
  @tapes[tape].may_be_renamed() and @renamed_copy_slots.has(@slots[slot].label)
}

pub inline fn Floor.counts_as_renamed_copy(self, tape: TapeId) -> Bool {
  @tapes[tape].slot is some(slot) and @would_count_as_renamed_copy(tape, slot)
}

pub inline fn Floor.may_pick(self, tape: TapeId) -> Bool {
  claim if result and @tapes[tape].copy_set is some(name) {
    replay.has_another_shelved(after_steps(@start, @steps), @tapes[tape].barcode, name)
  }

  @tapes[tape].slot is not none
    and not @tapes[tape].is_busy
    and @room() > 0
    and @shelved_copies(tape) != 1
    and not @counts_as_renamed_copy(tape)
}

pub fn Floor.pick(edit self, tape: TapeId) {
  require @may_pick(tape)
  proved require @is_built and @has_tape(tape)
  claim @only_moved(old self, tape)
  claim (old self).tapes[tape].slot is some(slot) and @is_free(slot)
  claim never panics except [sorted.SortedMap.count_one_more]

  if not @tapes[tape].has_target() { @tapes[tape].own_cabinet = @own_cabinet(tape) }
  slot = @tapes[tape].slot.take() else panic("a tape that may be picked is in a slot")
  @slots[slot].occupant = none
  _ = @free.put(free_key(@slots[slot], slot), ())
  @cart.push(tape)
  count_shelved(edit @copies, @tapes[tape], -1)
  @here = @slots[slot].cabinet
  step = Step { action: :pick(@tapes[tape].barcode), slot: @slots[slot].label }
  proof replay.one_more_step(@start, @capacity, @steps, step)
  @steps.push(step)
}

pub fn Floor.put(edit self, tape: TapeId, slot: SlotId) {
  require @tapes[tape].slot is none, @slots[slot].occupant is none
  proved require @is_built and @is_carried(tape) and @is_free(slot)
  claim @only_moved(old self, tape)
  claim never panics

  prove replay.is_empty(after_steps(@start, @steps), @slots[slot].label)
  @tapes[tape].slot = slot
  @slots[slot].occupant = tape
  _ = @free.remove(free_key(@slots[slot], slot))
  _ = @cart.remove(@cart.find(tape) else panic("a tape with no slot is on the cart"))
  count_shelved(edit @copies, @tapes[tape], 1)
  @here = @slots[slot].cabinet
  barcode = @tapes[tape].barcode
  action: Action = if @tapes[tape].target == slot { :place(barcode) } else { :park(barcode) }
  step = Step { action, slot: @slots[slot].label }
  proof replay.one_more_step(@start, @capacity, @steps, step)
  @steps.push(step)
}

fn count_shelved(edit copies: Map<Text, Copies>, tape: FloorTape, change: Int) {
  copy_set = tape.copy_set else return
  copies.get_or_insert(copy_set, Copies {}).shelved += change
}

pub fn Floor.set_goal(edit self, tape: TapeId, goal: SlotId?) {
  proved require @is_built and @has_tape(tape)
  proved require if goal is some(id) {
    @slots.get(Int(id)) is some(slot) and slot.wanted_by is none
  }

  claim @has_same_slots(old self)
  claim @tapes == (old @tapes).with_item_at(Int(tape), FloorTape { ..(old self).tapes[tape], goal })
  claim never panics except [sorted.SortedMap.count_one_more]

  if @tapes[tape].goal is some(slot) { set_wanted_by(edit @free, edit @slots[slot], slot, none) }
  if goal is some(slot) { set_wanted_by(edit @free, edit @slots[slot], slot, tape) }
  @tapes[tape].goal = goal
}

fn set_wanted_by(
  edit free: SortedMap<FreeKey, ()>,
  edit slot: FloorSlot,
  id: SlotId,
  tape: TapeId?,
) {
  _ = free.remove(free_key(slot, id))
  slot.wanted_by = tape
  if slot.occupant is none { _ = free.put(free_key(slot, id), ()) }
}
