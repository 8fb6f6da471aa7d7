// What a planner may change.
import error
import ./model { max_slots, Cabinet, Name, SlotNumber }
import ./state { State }

// Adds a cabinet, or resizes one.
pub fn set_cabinet(edit state: State, name: Name, slots: SlotNumber) {
  state.cabinets.put(name, Cabinet { slots })
  if state.cabinets.all().values().sum(cabinet => cabinet.slots) > max_slots {
    fail error.conflict("The cabinets may have {max_slots} slots in all.", code: "too_many_slots")
  }
}
