// The shelved tapes that still have to move, sorted so that the next one is found without a search.
import sorted { SortedMap }
import ./floor { Floor, SlotId, TapeId }

// What it takes to get a tape into its goal.
pub type Access =
  | open      // The goal is free.
  | exchange  // The tape that's there has to come onto the cart first.
  | tangled   // That one can never be on the cart with it.
  // It's an exchange, but the tape that comes onto the cart is tangled, so has to be parked.
  | snagged

// Returns the tape that's in this one's goal.
pub fn blocker(floor: Floor, tape: TapeId) -> TapeId? { floor.slots[goal(floor, tape)].occupant }

pub inline fn goal(floor: Floor, tape: TapeId) -> SlotId {
  floor.tapes[tape].goal else panic("goals are assigned before moves are ordered")
}

// Returns the cabinet that a tape is bound for.
pub fn destination(floor: Floor, tape: TapeId) -> Int { floor.slots[goal(floor, tape)].cabinet }

pub fn are_copies(floor: Floor, a: TapeId, b: TapeId) -> Bool {
  floor.tapes[a].copy_set is not none and floor.tapes[a].copy_set == floor.tapes[b].copy_set
}

// Returns whether these are the only two copies, which can never be on the cart together.
pub fn are_pair(floor: Floor, a: TapeId, b: TapeId) -> Bool {
  are_copies(floor, a, b) and floor.present_copies(a) == 2
}

pub fn is_tangled(floor: Floor, tape: TapeId) -> Bool {
  other = blocker(floor, tape) else return false
  floor.capacity == 1 or are_pair(floor, tape, other)
}

fn access(floor: Floor, tape: TapeId) -> Access {
  other = blocker(floor, tape) else return :open
  if is_tangled(floor, tape) { return :tangled }
  if is_tangled(floor, other) { :snagged } else { :exchange }
}

// Returns the tapes whose keys may change when this one moves into or out of the slot.
pub fn affected_by_move(floor: Floor, tape: TapeId, slot: SlotId) -> List<TapeId> {
  proved require floor.has_tape(tape) and Int(slot) < floor.slots.size
  claim every each in result { floor.has_tape(each) }
  claim never panics

  next = floor.slots[slot].wanted_by else return [tape]
  next_slot = floor.tapes[next].slot else return [tape, next]
  after_next = floor.slots[next_slot].wanted_by else return [tape, next]
  [tape, next, after_next]
}

// A tape's access, the cabinet that it's in, its destination and its id, all as numbers.
type Key = (Int, Int, Int, Int)

// A tape's key depends on the floor, so remove it before a move that affects it, and add it after.
pub type Backlog {
  by_origin: SortedMap<Key, ()> = SortedMap(),
  // the same keys, with the two cabinets exchanged
  by_destination: SortedMap<Key, ()> = SortedMap(),
  pub readonly tape_count: ProofOnly<Int>,
}
  claim has_ids_below(@by_origin, @tape_count) and has_ids_below(@by_destination, @tape_count)

spec fn has_ids_below(keys: SortedMap<Key, ()>, count: Int) -> Bool {
  keys.is_valid() and every entry in keys.entries() { 0 <= entry.key.3 < count }
}

pub spec fn Backlog.is_for(self, floor: Floor) -> Bool {
  @tape_count == floor.tapes.size and floor.has_goals()
}

pub fn Backlog.new(floor: Floor) -> Backlog {
  proved require floor.has_goals()
  claim result.is_for(floor)
  claim never panics except [sorted.SortedMap.count_one_more]

  var backlog = Backlog { tape_count: proof_only(floor.tapes.size) }
  for tape in floor.tape_ids() { backlog.add(floor, tape) }
  backlog
}

// Returns none for a tape that's on the cart or in its goal.
fn key_of(floor: Floor, tape: TapeId) -> Key? {
  proved require floor.has_goals() and floor.has_tape(tape)
  claim if result is some(key) { key.3 == Int(tape) }
  claim never panics

  slot = try floor.tapes[tape].slot
  if slot == goal(floor, tape) { return none }
  (Int(access(floor, tape)), floor.slots[slot].cabinet, destination(floor, tape), Int(tape))
}

pub fn Backlog.add(edit self, floor: Floor, tape: TapeId) {
  proved require @is_for(floor) and floor.has_tape(tape)
  claim never panics except [sorted.SortedMap.count_one_more]

  key = key_of(floor, tape) else return
  _ = @by_origin.put(key, ())
  _ = @by_destination.put((key.0, key.2, key.1, key.3), ())
}

pub fn Backlog.remove(edit self, floor: Floor, tape: TapeId) {
  proved require @is_for(floor) and floor.has_tape(tape)
  claim never panics

  key = key_of(floor, tape) else return
  _ = @by_origin.remove(key)
  _ = @by_destination.remove((key.0, key.2, key.1, key.3))
}

// Returns a tape of this kind from the operator's cabinet, or else the next one round that has any.
pub fn Backlog.nearest(self, floor: Floor, kind: Access, suits: fn(TapeId) -> Bool) -> TapeId? {
  proved require @is_for(floor)

  start = (Int(kind), 0, 0, 0)
  here = (Int(kind), floor.here, 0, 0)
  end = (Int(kind) + 1, 0, 0, 0)
  first_between(floor, @by_origin, here, end, suits)
    else first_between(floor, @by_origin, start, here, suits)
}

// Returns a tape of this kind that's in the operator's cabinet.
pub fn Backlog.leaving(self, floor: Floor, kind: Access, suits: fn(TapeId) -> Bool) -> TapeId? {
  proved require @is_for(floor)

  first_between(
    floor,
    @by_origin,
    (Int(kind), floor.here, 0, 0),
    (Int(kind), floor.here + 1, 0, 0),
    suits,
  )
}

// Returns a tape of this kind that's in the operator's cabinet, and is bound for the cabinet `to`.
pub fn Backlog.leaving_for(
  self,
  floor: Floor,
  to: Int,
  kind: Access,
  suits: fn(TapeId) -> Bool,
) -> TapeId? {
  proved require @is_for(floor)

  low = (Int(kind), floor.here, to, 0)
  first_between(floor, @by_origin, low, (Int(kind), floor.here, to + 1, 0), suits)
}

// Returns a tape of this kind that's bound for the cabinet `to`, from anywhere.
pub fn Backlog.bound_for(
  self,
  floor: Floor,
  to: Int,
  kind: Access,
  suits: fn(TapeId) -> Bool,
) -> TapeId? {
  proved require @is_for(floor)

  first_between(floor, @by_destination, (Int(kind), to, 0, 0), (Int(kind), to + 1, 0, 0), suits)
}

// Returns whether a tape in the operator's cabinet is bound for another.
pub fn Backlog.has_departure(self, floor: Floor) -> Bool {
  proved require @is_for(floor)
  claim never panics

  here = floor.here
  for kind in Access.all {
    start = (Int(kind), here, 0, 0)
    end = (Int(kind), here + 1, 0, 0)
    departure = first_between(floor, @by_origin, start, (Int(kind), here, here, 0), _ => true)
      else first_between(floor, @by_origin, (Int(kind), here, here + 1, 0), end, _ => true)
    if departure is not none { return true }
  }

  false
}

fn first_between(
  floor: Floor,
  keys: SortedMap<Key, ()>,
  low: Key,
  high: Key,
  suits: fn(TapeId) -> Bool,
) -> TapeId? {
  proved require has_ids_below(keys, floor.tapes.size)
  claim if result is some(tape) { floor.has_tape(tape) and suits(tape) }

  for entry in keys.iter().at_least(low).less_than(high) {
    invariant _rest.is_valid()
      and every left in _rest.entries() { 0 <= left.key.3 < floor.tapes.size }

    tape = TapeId.at(floor.tapes, entry.key.3)
    if suits(tape) { return tape }
  }

  none
}
