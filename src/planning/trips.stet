// Chooses what to load and where to go next, so that there's little walking. These are rules of
// thumb, and don't find the shortest route.
import ./backlog { Access, Backlog, are_copies, blocker, destination, is_tangled }
import ./floor { Floor, TapeId }
import ./swaps

const deliverable_kinds = [Access.open, Access.exchange, Access.snagged]

pub fn can_deliver(floor: Floor, tape: TapeId) -> Bool {
  other = blocker(floor, tape) else return true
  floor.may_pick(other) and not swaps.would_strand_pair(floor, other)
}

pub fn delivery_here(floor: Floor) -> TapeId? {
  proved require floor.has_goals()
  claim if result is some(tape) { floor.is_carried(tape) and can_deliver(floor, tape) }
  claim never panics

  floor.cart.first_where(
    tape => destination(floor, tape) == floor.here and can_deliver(floor, tape)
  )
}

// Returns a tape for the cabinet where the most can be delivered.
pub fn delivery_at_best_stop(floor: Floor) -> TapeId? {
  proved require floor.has_goals()
  claim if result is some(tape) { floor.is_carried(tape) and can_deliver(floor, tape) }
  claim never panics

  deliverable = floor.cart.filter(tape => can_deliver(floor, tape))
  stops = deliverable.group_by(tape => destination(floor, tape)).values()
  prove every tapes in stops { tapes.size > 0 and deliverable.has(tapes[0]) }
  (try stops.max_by(tapes => tapes.size))[0]
}

// Returns a tape to put on the empty cart, or none if it's time to open a circle.
pub fn first_load(floor: Floor, backlog: Backlog) -> TapeId? {
  proved require floor.is_built and backlog.is_for(floor)
  claim if result is some(tape) { floor.has_tape(tape) and floor.may_pick(tape) }
  claim never panics

  // A cabinet that needs nothing from the others is finished before it's left.
  if floor.has_spare_slot_here() and not backlog.has_departure(floor) {
    for kind in deliverable_kinds {
      if backlog.leaving(floor, kind, tape => floor.may_pick(tape)) is some(tape) { return tape }
    }

    if backlog.leaving(floor, :tangled, tape => opener_at(floor, tape) is not none) is not none {
      return none
    }
  }

  for kind in deliverable_kinds {
    if backlog.nearest(floor, kind, tape => floor.may_pick(tape)) is some(tape) { return tape }
  }

  none
}

// Returns a tape to take out of the nearest circle.
pub fn circle_opener(floor: Floor, backlog: Backlog) -> TapeId? {
  proved require backlog.is_for(floor)
  claim if result is some(tape) { floor.has_tape(tape) and floor.may_pick(tape) }
  claim never panics

  opener_at(floor, try backlog.nearest(floor, :tangled, tape => opener_at(floor, tape) is not none))
}

// A tape with no target might count as a renamed copy in the spare slot, and have to stay there. So
// the one ahead of it goes instead.
fn opener_at(floor: Floor, tape: TapeId) -> TapeId? {
  opener = if floor.tapes[tape].has_target() { tape } else { try blocker(floor, tape) }
  if floor.tapes[opener].has_target() and floor.may_pick(opener) { opener } else { none }
}

// A tape that may be renamed is the last choice, since it might count as a renamed copy in every
// slot that's free.
pub fn tape_to_park(floor: Floor) -> TapeId {
  proved require floor.has_goals() and not floor.cart.is_empty()
  claim floor.is_carried(result)
  claim never panics

  chosen = floor.cart.find_where(tape => is_tangled(floor, tape))
    else floor.cart.find_where(tape => not floor.tapes[tape].may_be_renamed())
  floor.cart[chosen else 0]
}

// Returns a tape that's worth loading before the next delivery. The best is one here that's going
// where the cart is, then any other here, and then one elsewhere that's going the same way.
pub fn top_up(floor: Floor, backlog: Backlog) -> TapeId? {
  proved require backlog.is_for(floor)
  claim if result is some(tape) { floor.has_tape(tape) and floor.may_pick(tape) }
  claim never panics

  kinds = kinds_that_fit(floor)
  if kinds.is_empty() { return none }
  var stops = Set.of([floor.here])
  for tape in floor.cart { stops.add(destination(floor, tape)) }

  for stop in stops {
    for kind in kinds {
      if backlog.leaving_for(floor, stop, kind, tape => can_join(floor, tape)) is some(tape) {
        return tape
      }
    }
  }

  for kind in kinds {
    if backlog.leaving(floor, kind, tape => can_join(floor, tape)) is some(tape) { return tape }
  }

  for carried in floor.cart {
    stop = destination(floor, carried)
    for kind in kinds {
      if backlog.bound_for(floor, stop, kind, tape => can_join(floor, tape)) is some(tape) {
        return tape
      }
    }
  }

  none
}

// An exchange needs a free place on the cart, so the last place is used only if there's none to
// make.
fn kinds_that_fit(floor: Floor) -> List<Access> {
  if floor.room() > 1 { return [:open, :exchange] }
  if floor.room() == 1 and floor.cart.all(tape => blocker(floor, tape) is none) {
    [:open]
  } else {
    []
  }
}

// Returns whether this tape, and then its blocker, can be picked with a copy left in a slot and no
// pair stranded.
inline fn can_join(floor: Floor, tape: TapeId) -> Bool {
  claim if result { floor.may_pick(tape) }

  if not floor.may_pick(tape) or swaps.would_strand_pair(floor, tape) { return false }
  other = blocker(floor, tape) else return true
  floor.may_pick(other) and not (are_copies(floor, tape, other) and floor.shelved_copies(tape) == 2)
}
