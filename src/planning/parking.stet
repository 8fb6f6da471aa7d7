// Chooses the slot for a carried tape that can't wait for its goal. There are two occasions for
// that, and each has its own idea of a slot that suits.
import ./floor { Floor, SlotId, TapeId }
import ./swaps

// For a tape that has to leave the cart before anything else is planned, and may stay where it's
// put. Its goal is best, and then a spare slot in its own cabinet.
pub fn slot_for_unloading(floor: Floor, tape: TapeId) -> SlotId? {
  proved require floor.is_built and floor.is_carried(tape)
  claim if result is some(slot) { floor.is_free(slot) }
  claim never panics

  if floor.tapes[tape].goal is some(goal) and floor.slots[goal].occupant is none { return goal }
  choose(
    floor,
    slot => floor.slots[slot].wanted_by is none and not floor.is_outside_own_cabinet(tape, slot),
  )
}

// For a tape that's parked on the way to its goal. A slot suits if it can be fetched from there.
pub fn slot_on_the_way(floor: Floor, tape: TapeId) -> SlotId? {
  proved require floor.is_built and floor.has_goals() and floor.has_tape(tape)
  claim if result is some(slot) { floor.is_free(slot) }
  claim if result is none {
    every slot in floor.slots { slot.occupant is not none }
  }

  claim never panics

  avoided = swaps.slot_to_avoid(floor, tape)
  choose(floor, slot => slot != avoided and not floor.would_count_as_renamed_copy(tape, slot))
}

// Returns the next spare slot if that suits, or else the first free one that does. If none suits,
// any free slot will do, and again the next spare one is best.
inline fn choose(floor: Floor, suits: fn(SlotId) -> Bool) -> SlotId? {
  proved require floor.is_built
  claim if result is some(slot) { floor.is_free(slot) }
  claim if result is none {
    every slot in floor.slots { slot.occupant is not none }
  }

  spare = floor.next_spare_slot()
  if spare is some(slot) and suits(slot) { return slot }
  floor.first_free_slot_where(suits) else spare else floor.first_free_slot()
}
