// Keeps the stored plan in step with the records.
//
// Each function that a route calls to change the records revises the plan itself, as its last act,
// since only it knows whether that's needed. Routes never do, and nor do such a function's helpers.
import sorted
import server/store
import ./checks
import ./model { Slot, Step }
import ./planning/floor { records_are_damaged }
import ./planning/route
import ./replay { can_follow, plan_is_safe }
import ./safety
import ./state { in_order, next_number, State }

// Replaces the plan with one for the records as they are now.
pub fn revise(edit state: State) {
  claim if safety.records_are_sound(old state) { records_are_damaged never called }
  claim never panics except [
    next_number,
    records_are_damaged,
    sorted.SortedMap.count_one_more,
    store.panic_too_many_rows,
    store.panic_missing_row,
    store.panic_key_has_wrong_type,
  ]
  claim identical(state, State {
    ..old state,
    steps: state.steps,
    holds: state.holds,
    homes: state.homes,
    plan_revision: state.plan_revision,
  })

  claim if safety.slots_exist(old state) { plan_is_safe(state) }
  claim replay.has_no_stale_look(state)

  plan = route.make_plan(state)
  steps = with_checks_and_looks(state, plan)
  replace_steps(edit state.steps, steps)
  state.holds.clear()
  for (barcode, hold) in plan.holds { state.holds.put(barcode, hold) }
  state.homes.clear()
  for (barcode, cabinet) in plan.own_cabinets { state.homes.put(barcode, cabinet) }
  state.plan_revision = next_number(state.plan_revision)
}

fn replace_steps(edit stored: store.Table<Int, Step>, steps: [Step]) {
  claim in_order(stored) == steps

  stored.clear()
  for number, step in steps {
    invariant every (key, _) in stored.entries() { key < number }

    stored.put(number, step)
  }
}

fn with_checks_and_looks(state: State, plan: route.Plan) -> List<Step> {
  proved require plan.urgent <= plan.steps.size
  proved require every step in plan.steps { step.action is not :look }
  claim replay.looks_are_due(state, result)
  claim if safety.slots_exist(state) and can_follow(state, plan.steps) { can_follow(state, result) }

  moves = plan.steps
  if state.audit_due.size() == 0 and state.search_due.size() == 0 {
    return with_checks(state, moves)
  }

  first = with_checks(state, with_search(state, moves, plan.urgent))
  steps = without_repeats(with_audits(state, first))
  proof replay.checks_are_ignored(state.tapes.contents(), state.cart_capacity, moves)
  proof replay.checks_are_ignored(state.tapes.contents(), state.cart_capacity, steps)
  steps
}

spec fn adds_only_due_looks(state: State, before: [Step], after: [Step]) -> Bool {
  replay.moves_in(after) == replay.moves_in(before)
    and every step in after { before.has(step) or safety.is_due(state, step.slot) }
}

// A search waits only for last copies to be put down.
fn with_search(state: State, moves: [Step], urgent: Size) -> List<Step> {
  proved require urgent <= moves.size
  claim adds_only_due_looks(state, moves, result)

  due = state.search_due.all().to_list().sorted_by(((_, turn)) => turn).map(((slot, _)) => slot)
  moves[..urgent] + looks_in(due) + moves[urgent..]
}

fn with_audits(state: State, steps: [Step]) -> List<Step> {
  claim adds_only_due_looks(state, steps, result)

  busy = busy_slots(state)
  steps + looks_in(state.audit_due.all().keys().filter(slot => not busy.has(slot)))
}

fn busy_slots(state: State) -> Set<Slot> {
  Set.of(state.tapes.all().values().filter(tape => tape.is_busy).filter_map(tape => tape.slot()))
}

fn looks_in(slots: [Slot]) -> List<Step> {
  claim replay.moves_in(result).is_empty()
  claim every step in result { slots.has(step.slot) }

  slots.map(slot => Step { action: :look, slot })
}

// Leaves out each look or check whose slot an earlier step scans.
fn without_repeats(steps: [Step]) -> List<Step> {
  claim replay.moves_in(result) == replay.moves_in(steps)
  claim every step in result { steps.has(step) }
  claim replay.has_no_second_look(result)

  var kept = List<Step>(), scanned = Set<Slot>()
  for step in steps {
    invariant replay.has_no_second_look(kept) and every each in kept { scanned.has(each.slot) }

    if step.action is :check | :look and scanned.has(step.slot) { continue }
    scanned.add(step.slot)
    kept.push(step)
  }

  kept
}

// A cabinet's checks come before its first move, so before anything is put in one of their slots.
// The cabinets that no move reaches come last. A look among the moves brings no check forward.
fn with_checks(state: State, moves: [Step]) -> List<Step> {
  claim if safety.slots_exist(state) and can_follow(state, moves) { can_follow(state, result) }
  claim replay.moves_in(result) == replay.moves_in(moves)
  claim every step in result {
    moves.has(step) or (step.action is :check and safety.awaits_check(state, step.slot))
  }

  spec (rows, capacity) = (state.tapes.contents(), state.cart_capacity)
  to_check = checks.slots(state)
  var unchecked = to_check.group_by(slot => copy slot.cabinet), steps = List<Step>()
  for done, move in moves {
    invariant replay.moves_in(steps) == replay.moves_in(moves[..done])
    invariant every _, slots in unchecked {
      every slot in slots { to_check.has(slot) }
    }

    invariant every step in steps {
      moves.has(step) or (step.action is :check and to_check.has(step.slot))
    }

    if move.action is not :look and unchecked.swap_remove(move.slot.cabinet) is some(here) {
      add_checks(edit steps, here)
    }

    steps.push(move)
  }

  add_checks(edit steps, to_check.filter(slot => unchecked.has(slot.cabinet)))
  proof replay.checks_are_ignored(rows, capacity, moves)
  proof replay.checks_are_ignored(rows, capacity, steps)
  steps
}

fn add_checks(edit steps: List<Step>, slots: [Slot]) {
  claim replay.moves_in(steps) == replay.moves_in(old steps)
  claim every step in steps {
    (old steps).has(step) or (step.action is :check and slots.has(step.slot))
  }

  for slot in slots { steps.push(Step { action: :check, slot }) }
}

// This reads the whole plan, so ask only about a slot that was due.
pub fn has_look(state: State, slot: Slot) -> Bool {
  state.steps.all().values().has(Step { action: :look, slot })
}

pub fn finish_step(edit state: State) {
  claim if (old state).steps_left().size > 0 { state.steps_left() == (old state).steps_left()[1..] }

  for number in state.steps.all().limit(1).keys() { state.steps.remove(number) }
}
