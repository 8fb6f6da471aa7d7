// Keeps a plan from wearing a circle down to just a pair of duplicates. They could then change
// places only by way of a spare slot, and there may be none, or the last one may break.
import ./backlog { are_pair, blocker, goal }
import ./floor { Floor, SlotId, TapeId }

// If the other of its pair is in this tape's goal, returns where that one is going. Parking the
// tape there would make a swap.
pub fn slot_to_avoid(floor: Floor, tape: TapeId) -> SlotId? {
  other = try blocker(floor, tape)
  if other != tape and are_pair(floor, tape, other) { goal(floor, other) } else { none }
}

// With no spare slot, returns whether this tape and the other of its pair can only change places.
pub fn is_in_swap(floor: Floor, tape: TapeId) -> Bool {
  proved require floor.has_goals() and floor.has_tape(tape)
  claim never panics

  other = next_in_circle(floor, tape) else return false
  other != tape and are_pair(floor, tape, other) and next_in_circle(floor, other) == tape
}

// A tape that's alone on the cart counts as being in the one free slot.
fn next_in_circle(floor: Floor, tape: TapeId) -> TapeId? {
  blocker(floor, tape) else if floor.cart is [alone] { alone } else { none }
}

// Returns whether the other of its pair is all that's between this tape and a free slot.
pub fn has_only_its_pair_ahead(floor: Floor, tape: TapeId) -> Bool {
  slot_to_avoid(floor, tape) is some(slot) and floor.slots[slot].occupant is none
}

// Returns whether picking this tape would leave one on the cart that has only its pair ahead.
pub fn would_strand_pair(floor: Floor, tape: TapeId) -> Bool {
  if has_only_its_pair_ahead(floor, tape) { return true }
  second = follower(floor, tape) else return false
  first = follower(floor, second) else return false
  floor.tapes[first].slot is none and are_pair(floor, first, second)
}

// No plan's own moves strand a pair, but a plan may begin with one. Its carried tape has to be
// parked before the others are delivered, since their goals are the only slots that it can use.
pub fn stranded(floor: Floor) -> TapeId? {
  proved require floor.has_goals()
  claim if result is some(tape) { floor.is_carried(tape) }
  claim never panics

  if floor.has_slot_to_spare() { return none }
  floor.cart.first_where(tape => has_only_its_pair_ahead(floor, tape))
}

// If just a pair is between a carried tape and a free slot, returns the one that has to go first.
pub fn leader_of_pair(floor: Floor) -> TapeId? {
  proved require floor.has_goals()
  claim if result is some(tape) { floor.has_tape(tape) and floor.may_pick(tape) }
  claim never panics

  for carried in floor.cart {
    second = blocker(floor, carried) else continue
    first = blocker(floor, second) else continue
    if has_only_its_pair_ahead(floor, second) and floor.may_pick(first) { return first }
  }

  none
}

// Returns the tape whose goal this one is in.
fn follower(floor: Floor, tape: TapeId) -> TapeId? {
  floor.slots[try floor.tapes[tape].slot].wanted_by
}

// If the rest of a circle is turned around a busy tape, the one that it blocks ends up in the busy
// one's target. For a pair, that's a swap, so with no spare slot the blocked one can't make way.
pub fn must_await_pair(floor: Floor, tape: TapeId) -> Bool {
  proved require floor.has_tape(tape)
  claim never panics

  if floor.has_slot_to_spare() { return false }
  target = floor.tapes[tape].target else return false
  other = floor.slots[target].occupant else return false
  floor.tapes[other].is_busy and floor.tapes[other].has_target() and are_pair(floor, tape, other)
}
