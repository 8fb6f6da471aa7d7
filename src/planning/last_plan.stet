// What a new plan takes over from the one that it replaces, so that a revision doesn't undo a job's
// progress.
import ../model { Name, Slot, Tape }
import ../state { State }

pub type LastPlan {
  own_cabinets: Map<Text, Name>,  // by barcode
  pickups: Set<(Text, Slot)>,     // where those tapes have yet to be picked from
  parking: Map<Text, Slot>,       // by barcode
}

pub fn LastPlan.new(state: State) -> LastPlan {
  own_cabinets = state.homes.all().to_map()
  var pickups = Set<(Text, Slot)>(), parking = Map<Text, Slot>()
  for row in state.steps.all() {
    step = row.value()
    match step.action {
      :pick(barcode) => if own_cabinets.has(barcode) { pickups.add((barcode, step.slot)) }
      :park(barcode) => if state.is_usable(step.slot) { parking[barcode] = step.slot }
      :place(_) | :check | :look => {}
    }
  }

  LastPlan { own_cabinets, pickups, parking }
}

// Returns the last slot that the tape was to be parked in, of those that can still be used.
pub fn LastPlan.parking_of(self, barcode: Str) -> read Slot? { @parking.get(barcode) }

// Returns the own cabinet of a tape with no target, if it's still on its way from there. One that
// has turned up somewhere unplanned belongs to that cabinet now.
pub fn LastPlan.own_cabinet_of(self, barcode: Str, tape: Tape) -> Name? {
  cabinet = try @own_cabinets.get(barcode)
  if tape.slot() is some(slot) and not @pickups.has((barcode, slot)) { none } else { cabinet }
}
