// Orders the moves that take every tape to its goal.
//
// It ends because a tape never leaves its goal, and a delivery is never far off. A tape is picked
// only if it can then be delivered, to make way for a delivery, or to open a circle, which frees
// another's goal. Parking happens only when nothing can be delivered or a pair is stranded, and
// empties the cart at worst.
import sorted
import server/store
import ../model { Hold, Name, Step }
import ../replay
import ../state { State }
import ./backlog { Backlog, blocker, destination, goal }
import ./floor { records_are_damaged, Floor, SlotId, TapeId }
import ./goals
import ./last_plan { LastPlan }
import ./parking
import ./swaps
import ./trips

// The first `urgent` steps put down carried last copies.
pub data Plan {
  steps: List<Step>,
  urgent: Size,
  holds: List<(Text, Hold)>,
  own_cabinets: List<(Text, Name)>,
}

pub fn make_plan(state: State) -> Plan {
  claim never panics except [
    records_are_damaged,
    sorted.SortedMap.count_one_more,
    store.panic_too_many_rows,
    store.panic_missing_row,
    store.panic_key_has_wrong_type,
  ]
  claim replay.can_follow(state, result.steps)
  claim every step in result.steps { step.action is not :look }
  claim result.urgent <= result.steps.size

  var floor = Floor(state, LastPlan(state))

  // A carried tape's duplicates may have gone missing since it was picked.
  unload(edit floor, (now, tape) => now.shelved_copies(tape) == 0)
  urgent = floor.steps.size
  if floor.tapes.size > floor.slots.size {
    // Unlisted tapes have turned up in all the spare slots, and more. Only unloading is safe.
    unload(edit floor, (_, _) => true)
  } else {
    unload(edit floor, (now, tape) => swaps.must_await_pair(now, tape))
    goals.assign(edit floor)
    var route = Route { backlog: Backlog(floor), floor }
    while route.advance() {}
    floor = route.floor
  }

  var holds = List<(Text, Hold)>(), own_cabinets = List<(Text, Name)>()
  for id: TapeId, tape in floor.tapes {
    if goals.hold(floor, id) is some(hold) { holds.push((tape.barcode, hold)) }
    if tape.own_cabinet is some(cabinet) { own_cabinets.push((tape.barcode, cabinet)) }
  }

  proof replay.order_of_rows_is_ignored(
    floor.start,
    state.tapes.contents(),
    floor.capacity,
    floor.steps,
  )
  Plan { steps: floor.steps, urgent, holds, own_cabinets }
}

// Puts down the carried tapes that should be, as far as there are free slots.
fn unload(edit floor: Floor, should: fn(Floor, TapeId) -> Bool) {
  proved require floor.is_built

  carried = copy floor.cart
  for done, tape in carried {
    invariant every left in carried[done..] { floor.is_carried(left) }

    if not should(floor, tape) { continue }
    if parking.slot_for_unloading(floor, tape) is some(slot) { floor.put(tape, slot) }
  }
}

type Route { backlog: Backlog, floor: Floor }
  claim @floor.is_built and @backlog.is_for(@floor) and @floor.tapes.size <= @floor.slots.size

// Makes the next move or few. Returns false if there are none left.
fn Route.advance(edit self) -> Bool {
  claim never panics except [sorted.SortedMap.count_one_more]

  if swaps.stranded(@floor) is some(tape) {
    @park(tape)
  } else if trips.delivery_here(@floor) is some(tape) {
    @deliver(tape)
  } else if trips.top_up(@floor, @backlog) is some(tape) {
    @pick(tape)
  } else if trips.delivery_at_best_stop(@floor) is some(tape) {
    @deliver(tape)
  } else if swaps.leader_of_pair(@floor) is some(tape) {
    @pick(tape)
  } else if not @floor.cart.is_empty() {
    @make_room()
  } else if trips.first_load(@floor, @backlog) is some(tape) {
    @pick(tape)
  } else {
    return @open_circles()
  }

  true
}

// Nothing on the cart can be delivered, so one tape is parked. If it counts as a renamed copy in
// that slot, it can't leave again, so the rest is planned around it.
fn Route.make_room(edit self) {
  proved require not @floor.cart.is_empty()
  claim never panics except [sorted.SortedMap.count_one_more]

  tape = trips.tape_to_park(@floor)
  @park(tape)
  if @floor.counts_as_renamed_copy(tape) {
    goals.assign(edit @floor)
    @backlog = Backlog(@floor)
  }
}

// All that's left, at least here, are circles that the cart can't turn by itself. Moving one tape
// of a circle to a spare slot lets the others follow. Returns false if there's no circle, or no
// spare slot.
fn Route.open_circles(edit self) -> Bool {
  claim never panics except [sorted.SortedMap.count_one_more]

  for _ in 0..min(@floor.capacity, @floor.free_count()) {
    tape = trips.circle_opener(@floor, @backlog) else break
    @pick(tape)

    // Gathering more saves no walk if this one needn't leave its cabinet.
    if destination(@floor, tape) == @floor.here and @floor.has_spare_slot_here() { break }
  }

  picked = copy @floor.cart
  for done, tape in picked {
    invariant every left in picked[done..] { @floor.is_carried(left) }

    @park(tape)
  }

  not picked.is_empty()
}

fn Route.deliver(edit self, tape: TapeId) {
  proved require @floor.is_carried(tape) and trips.can_deliver(@floor, tape)
  claim never panics except [sorted.SortedMap.count_one_more]

  if blocker(@floor, tape) is some(other) { @pick(other) }
  @floor.put(tape, goal(@floor, tape))
}

fn Route.pick(edit self, tape: TapeId) {
  proved require @floor.has_tape(tape) and @floor.may_pick(tape)
  claim @floor.only_moved(old @floor, tape)
  claim never panics except [sorted.SortedMap.count_one_more]

  slot = @floor.tapes[tape].slot else panic("only a shelved tape is picked")
  @move(tape, slot, floor => floor.pick(tape))
}

fn Route.park(edit self, tape: TapeId) {
  proved require @floor.is_carried(tape)
  claim @floor.only_moved(old @floor, tape)
  claim never panics except [sorted.SortedMap.count_one_more]

  proof @floor.some_slot_is_empty(tape)
  slot = parking.slot_on_the_way(@floor, tape) else panic("there's a slot for every tape")
  @move(tape, slot, floor => floor.put(tape, slot))
}

// Moves a tape into or out of a slot, and keeps the backlog in step.
inline fn Route.move(edit self, tape: TapeId, slot: SlotId, make_move: fn(edit Floor)) {
  affected = backlog.affected_by_move(@floor, tape, slot)
  for each in affected { @backlog.remove(@floor, each) }
  make_move(edit @floor)
  for each in affected { @backlog.add(@floor, each) }
}
