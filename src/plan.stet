// Keeps the stored plan in step with the records.
import ./model { Slot, Step }
import ./planning/route
import ./state { State }

// Replaces the plan. Call this in any change to the records, other than following the next step.
pub fn revise(edit state: State) {
  claim identical(state, State {
    ..old state,
    steps: state.steps,
    holds: state.holds,
    plan_revision: state.plan_revision,
  })

  plan = route.make_plan(state)
  state.steps.clear()
  for number, step in with_checks(plan.steps, state.doubtful_slots.all().keys()) {
    state.steps.insert(number, step)
  }

  state.holds.clear()
  for (barcode, hold) in plan.holds { state.holds.insert(barcode, hold) }
  state.plan_revision += 1
}

// A cabinet's doubtful slots are checked on first reaching it, before anything is put in one. The
// cabinets that no move reaches come last.
fn with_checks(moves: [Step], doubtful: [Slot]) -> List<Step> {
  checks = doubtful.map(slot => Step { action: :check, slot })
  var unchecked = checks.group_by(step => copy step.slot.cabinet), steps = List<Step>()
  for move in moves {
    if unchecked.swap_remove(move.slot.cabinet) is some(here) { steps.append(here) }
    steps.push(move)
  }

  steps + checks.filter(step => unchecked.has(step.slot.cabinet))
}

pub fn finish_step(edit state: State) {
  for number in state.steps.all().limit(1).keys() { state.steps.remove(number) }
}
