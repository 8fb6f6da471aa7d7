// Judges, when the server starts, whether a plan that an older build saved can still be followed.
import ./model { Slot }
import ./planning/route
import ./state { State }

// An older build may have saved a plan that picks a renamed last copy, or leads to a dead end.
pub fn is_outdated(state: State) -> Bool {
  renamed_copy_slots = state.renamed_copy_slots()
  var stuck = Map<Text, Slot>()  // where each held tape is last parked
  for step in state.steps.all().values() {
    match step.action {
      :pick(barcode) => if renamed_copy_slots.has(step.slot) and state.may_be_renamed(barcode) {
        return true
      }
      :park(barcode) => if state.holds.has(barcode) { stuck[barcode] = step.slot }
      :place(_) | :check | :look => {}
    }
  }

  stuck.keys().any(barcode => ends_in_swap(state, stuck, barcode))
    and route.make_plan(state).holds != state.holds.all().to_list()
}

// Returns whether this tape and a duplicate are left in each other's targets.
fn ends_in_swap(state: State, stuck: Map<Text, Slot>, barcode: Str) -> Bool {
  tape = state.tapes.get(barcode) else return false
  (name, other) = state.tapes.find(it => it.target, stuck[barcode]) else return false
  tape.copy_set is not none
    and other.copy_set == tape.copy_set
    and (stuck.get(name) else other.slot()) == tape.target
}
