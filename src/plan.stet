// Keeps the stored plan in step with the records.
import ./planning/route
import ./state { State }

// Replaces the plan. Call this in any change to the records, other than following the next step.
pub fn revise(edit state: State) {
  plan = route.make_plan(state)
  state.steps.clear()
  for number, step in plan.steps { state.steps.insert(number, step) }
  state.holds.clear()
  for (barcode, hold) in plan.holds { state.holds.insert(barcode, hold) }
  state.plan_revision += 1
}

pub fn finish_step(edit state: State) {
  for number in state.steps.all().limit(1).keys() { state.steps.remove(number) }
}
