// Decides where a plan leaves each tape.
import sorted
import ../model { Hold, Name }
import ./backlog { goal }
import ./floor { Floor, FloorTape, SlotId, TapeId }
import ./swaps

// Returns why this tape can't leave its slot for its target, if it can't.
inline fn pin(floor: Floor, tape: TapeId) -> Hold? {
  if floor.tapes[tape].slot is none { return none }
  if floor.tapes[tape].is_busy { return :busy }
  if floor.present_copies(tape) == 1 { :only_copy } else { none }
}

inline fn is_pinned(floor: Floor, tape: TapeId) -> Bool {
  pin(floor, tape) is not none or floor.counts_as_renamed_copy(tape)
}

// Which cabinets a tape may be given a slot in.
type Reach = own_cabinet | any_cabinet

// Gives every tape a goal of its own, which no pinned tape is in the way of.
//
// A tape that has no target, or can't have it, gets the first of these that no other tape wants:
// 1. The slot that it's in.
// 2. The one that the last plan gave it, or else each revision could undo the last step.
// 3. A spare slot, or failing that one that's being left.
//
// All three are tried in its own cabinet before any is tried elsewhere, so that a cabinet's own
// tapes come before visitors. But if no slot will be left empty, the second holds in any cabinet.
pub fn assign(edit floor: Floor) {
  require floor.tapes.size <= floor.slots.size
  proved require floor.is_built
  claim floor.has_goals()
  claim never panics except [sorted.SortedMap.count_one_more]

  leave_pinned_tapes(edit floor)
  is_full = not floor.has_slot_to_spare()
  may_swap = if is_full { displaced_tapes(floor) } else { [] }  // A spare slot undoes any swap.
  for reach in Reach.all {
    offer(edit floor, reach, tape => tape.slot)
    offer(edit floor, if is_full { :any_cabinet } else { reach }, tape => tape.earlier_parking)
    match reach {
      :own_cabinet => house_in_own_cabinet(edit floor)
      :any_cabinet => house_in_any_cabinet(edit floor)
    }
  }

  undo_swaps(edit floor, may_swap)
}

// A tape whose target holds a pinned one loses that goal, so it still makes way for the tape that
// needs its slot. Otherwise one pinned tape could hold up a circle of thousands.
fn leave_pinned_tapes(edit floor: Floor) {
  proved require floor.is_built
  claim never panics except [sorted.SortedMap.count_one_more]

  for tape in floor.tape_ids() {
    slot = floor.tapes[tape].slot else continue
    if not is_pinned(floor, tape) and not swaps.must_await_pair(floor, tape) { continue }
    if floor.slots[slot].wanted_by is some(blocked) { floor.set_goal(blocked, none) }
    floor.set_goal(tape, slot)
  }
}

// Returns the tapes that have no goal, and can't have their very first choice.
inline fn displaced_tapes(floor: Floor) -> List<TapeId> {
  without_goals(floor).filter(tape => {
    slot = floor.tapes[tape].slot else return true
    not may_have(floor, tape, slot, :own_cabinet)
  })
}

inline fn may_have(floor: Floor, tape: TapeId, slot: SlotId, reach: Reach) -> Bool {
  floor.slots[slot].wanted_by is none
    and (reach is :any_cabinet or not floor.is_outside_own_cabinet(tape, slot))
}

// Gives each tape that has no goal its choice of slot, if it may have that.
inline fn offer(edit floor: Floor, reach: Reach, choice: fn(FloorTape) -> SlotId?) {
  for tape in without_goals(floor) {
    slot = choice(floor.tapes[tape]) else continue
    if may_have(floor, tape, slot, reach) { floor.set_goal(tape, slot) }
  }
}

// A cabinet's displaced tapes get its spare slots, and then the unwanted ones that are being left.
fn house_in_own_cabinet(edit floor: Floor) {
  proved require floor.is_built

  // `set_goal` may add to the map of free slots, whose count could in theory overflow. The prover
  // says that this `except` isn't needed, but the proof fails without it.
  claim never panics except [sorted.SortedMap.count_one_more]

  // Those that have targets come last, since they'll be moving again.
  displaced = without_goals(floor).sorted_by(tape => floor.tapes[tape].has_target())
  var waiting = Map<Name, List<TapeId>>()
  for tape in reverse displaced {
    if floor.own_cabinet(tape) is some(cabinet) { waiting.get_or_insert(cabinet, []).push(tape) }
  }

  if waiting.is_empty() { return }
  for slot in floor.empty_slots() + unwanted_occupied_slots(floor) {
    invariant every _, tapes in waiting {
      every tape in tapes { floor.has_tape(tape) }
    }

    if floor.slots[slot].wanted_by is not none { continue }
    edit tapes = waiting.get(floor.slots[slot].label.cabinet) else continue
    floor.set_goal(tapes.pop() else continue, slot)
  }
}

fn without_goals(floor: Floor) -> List<TapeId> {
  claim every id in result { floor.has_tape(id) and floor.tapes[id].goal is none }
  claim every at, tape in floor.tapes {
    tape.goal is not none or any id in result { Int(id) == at }
  }

  claim result.all_distinct(id => id)
  claim never panics

  floor.tape_ids().filter(tape => floor.tapes[tape].goal is none)
}

spec fn are_unwanted_and_occupied(floor: Floor, ids: [SlotId]) -> Bool {
  has_only_those = every id in ids {
    floor.slots.get(Int(id)) is some(slot) and slot.occupant is not none and slot.wanted_by is none
  }

  has_them_all = every at, slot in floor.slots {
    if slot.occupant is not none and slot.wanted_by is none {
      any id in ids { Int(id) == at }
    }
  }

  ids.all_distinct(id => id) and has_only_those and has_them_all
}

fn unwanted_occupied_slots(floor: Floor) -> List<SlotId> {
  claim are_unwanted_and_occupied(floor, result)
  claim never panics

  occupied = floor.tapes.filter_map(tape => tape.slot)
  occupied.filter(slot => floor.slots[slot].wanted_by is none)
}

// The rest get any cabinet's spare slots, and then the unwanted ones that are being left.
fn house_in_any_cabinet(edit floor: Floor) {
  proved require floor.is_built and floor.tapes.size <= floor.slots.size
  claim floor.has_goals()
  claim never panics except [sorted.SortedMap.count_one_more]

  var leaving = unwanted_occupied_slots(floor)
  displaced = without_goals(floor)
  for done, tape in displaced {
    // The tapes that are still to come are just those that have no goal.
    invariant every at, each in floor.tapes {
      each.goal is not none or any id in displaced[done..] { Int(id) == at }
    }

    invariant every id in displaced[done..] { floor.tapes[id].goal is none }
    invariant are_unwanted_and_occupied(floor, leaving)

    proof floor.some_slot_is_unwanted(tape)
    if floor.next_spare_slot() is some(spare) {
      floor.set_goal(tape, spare)
    } else {
      floor.set_goal(tape, leaving.pop() else panic("there's a slot for every tape"))
    }
  }
}

// A tape that was given the slot of the duplicate that displaces it trades with another.
fn undo_swaps(edit floor: Floor, displaced: [TapeId]) {
  proved require floor.is_built and floor.has_goals()
  proved require every tape in displaced { floor.has_tape(tape) }
  claim floor.has_goals()
  claim never panics except [sorted.SortedMap.count_one_more]

  for at, tape in displaced {
    other = displaced[(at + 1) % displaced.size]
    if other == tape or not swaps.is_in_swap(floor, tape) { continue }
    (mine, theirs) = (goal(floor, tape), goal(floor, other))
    floor.set_goal(other, none)
    floor.set_goal(tape, theirs)
    floor.set_goal(other, mine)
  }
}

// Once the moves have been rehearsed, returns why they left this tape out of place, if they did.
pub fn hold(floor: Floor, id: TapeId) -> Hold? {
  proved require floor.has_tape(id)
  claim never panics

  tape = floor.tapes[id]
  slot = tape.slot else return :no_spare_slot
  if tape.has_broken_target { return pin(floor, id) else :target_blocked }
  target = try tape.target
  if slot == target { return none }
  if pin(floor, id) is some(reason) { return reason }
  is_blocked = floor.slots[target].occupant is some(other) and is_pinned(floor, other)
  if is_blocked { :target_blocked } else { :no_spare_slot }
}
