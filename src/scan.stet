// A scan says what the operator sees in one slot. If that's what the instruction called for, the
// step is done. Anything else is recorded as it was seen, and the plan is revised around it.
import error
import json { Json }
import sorted
import server/store
import ./checks
import ./model { Finding, Place, Slot, Step }
import ./plan
import ./planning/floor { records_are_damaged }
import ./records
import ./replay { plan_is_safe }
import ./safety { records_are_sound }
import ./shift
import ./state { next_number, State }

pub table Outcome | say: Str {
  picked          | "Put it on the cart."
  shelved         | "Leave it there."
  as_recorded     | "That matches the records. Leave the slot as it is."
  revised         | "That wasn't expected, so the plan has changed. Leave the slot as it is."
}

pub Outcome is Json

// `seen` is none for an empty slot.
pub fn record(edit state: State, operator: Str, number: Int, slot: Slot, seen: Text?) -> Outcome {
  // It's accepted from the operator on shift, with the right number and a real slot, whatever was
  // seen. Otherwise the guide could send a tape to a slot that the operator has found occupied.
  claim succeeds
    == (old state.operator == operator
      and old state.scan_number == number
      and safety.exists(old state.cabinets, slot))

  claim if fails { identical(state, old state) }

  // Nor is it lost to a panic. The library's are about its own limits and the state of its indexes.
  claim if records_are_sound(old state) { records_are_damaged never called }
  claim never panics except [
    next_number,
    records_are_damaged,
    sorted.SortedMap.count_one_more,
    store.panic_too_many_rows,
    store.panic_missing_row,
    store.panic_key_has_wrong_type,
    store.panic_key_is_shared,
    store.RawIndexes.check_unique,
    store.panic_index_is_not_built,
    store.RawIndexes.check_has_all_entries,
  ]

  // No scan counts twice.
  claim if succeeds { state.scan_number == number + 1 }

  // The tape is recorded just where the reply tells the operator to leave it.
  claim if succeeds and seen is some(barcode) {
    state.tapes.row(barcode) is some(tape)
      and if result is :picked { tape.place is :on_cart } else { tape.place == :shelved(slot) }
  }

  // Any other tape that was recorded in the slot is missing, and the rest keep their places.
  claim if succeeds {
    every barcode: Text {
      if seen != barcode and (old state).tapes.row(barcode) is some(was) {
        is_in_a_drive = was.is_busy and seen is none
        has_gone = was.place == :shelved(slot) and not is_in_a_drive
        state.tapes.row(barcode)?.place == if has_gone { Place.missing(slot) } else { was.place }
      }
    }
  }

  claim records.only_places_change(old state.tapes, state.tapes, seen)

  // A tape that it brings back is no longer written off, and every other write-off stands.
  claim if succeeds and seen is some(barcode) and (old state).tapes.row(barcode) is none {
    not state.written_off.has(barcode)
  }

  claim every barcode: Text {
    if seen != barcode {
      state.written_off.has(barcode) == (old state).written_off.has(barcode)
    }
  }

  // Seeing a tape in a broken slot clears that mark, and no other scan changes one.
  claim state.broken_slots.differs_only_at(old state.broken_slots, slot)
  claim if succeeds and state.broken_slots.has(slot) {
    (old state).broken_slots.has(slot) and (seen is none or result is :as_recorded)
  }

  claim if succeeds and records_are_sound(old state) {
    state.broken_slots.has(slot) == ((old state).broken_slots.has(slot) and seen is none)
  }

  // The operator is told that a scan matches the records exactly when no tape's record changes.
  claim if succeeds {
    (result is :as_recorded)
      == safety.are_same((old state).tapes.contents(), state.tapes.contents())
  }

  // It clears its own slot and no other. An audit isn't satisfied by a busy tape's empty slot.
  claim state.audit_skipped.differs_only_at(old state.audit_skipped, slot)
  claim if succeeds {
    is_in_a_drive = seen is none and any barcode: Text {
      (old state).tapes.row(barcode) is some(tape) and tape.place == :shelved(slot) and tape.is_busy
    }

    every due: Slot {
      state.audit_due.has(due)
        == ((old state).audit_due.has(due) and (due != slot or is_in_a_drive))
    }
  }

  claim if safety.seeks_only_missing(old state) { safety.seeks_only_missing(state) }
  claim if safety.seeks_only_missing(old state) and replay.has_no_stale_look(old state) {
    replay.has_no_stale_look(state)
  }

  claim identical(state.cabinets, old state.cabinets)
  claim state.cart_capacity == old state.cart_capacity and state.operator == old state.operator

  // The operator is told to load a tape only if that's safe.
  claim if succeeds and result is :picked {
    rows = (old state).tapes.contents()
    seen is some(barcode)
      and replay.is_safe(rows, state.cart_capacity, Step { action: :pick(barcode), slot })
      and safety.load(state.tapes.contents()) <= state.cart_capacity
  }

  // Making the move that was asked for, and only that, finishes it and leaves the rest of the plan.
  claim if succeeds and plan_is_safe(old state) {
    steps = (old state).steps_left()
    was_asked_for =
      seen is not none and steps.first() is some(step) and step.slot == slot and step.tape() == seen
    (result is :picked | :shelved) == was_asked_for
      and if was_asked_for { state.steps_left() == steps[1..] }
  }

  claim if records_are_sound(old state) { records_are_sound(state) }
  claim if records_are_sound(old state) and plan_is_safe(old state) { plan_is_safe(state) }
  claim if (old state).survives_losing_cart() { state.survives_losing_cart() }

  shift.check_has_cart(state, operator)

  // A pick's scan looks just like the tape being put back, so a repeat has to be told apart.
  if number != state.scan_number {
    fail error.conflict("The next scan is number {state.scan_number}.", code: "wrong_scan_number")
  }

  if not state.has_slot(slot) {
    fail error.bad_request("There's no such slot.", code: "no_such_slot")
  }

  state.scan_number = next_number(number)
  state.last_cabinet = slot.cabinet
  check = checks.remove(edit state, slot)
  was_due = state.is_due(slot)
  was_audited = state.is_auditing(slot.cabinet)  // Clearing the slot may finish the audit.
  clear_slot(edit state, slot, seen)
  if step_done(state, slot, seen) is some(step) {
    proof replay.later_looks_stay_due(old state, state, state.steps_left())
    return take_step(edit state, step)
  }

  if matches_records(state, slot, seen) {
    // It no longer needs its check or its look.
    if check is not none or (was_due and plan.has_look(state, slot)) { plan.revise(edit state) }
    return :as_recorded
  }

  if was_audited {
    finding = Finding { operator, slot, recorded: state.occupant(slot), seen }
    state.findings.put((slot.cabinet, number), finding)
  }

  if seen is some(barcode) {
    is_back = check is some(doubt) and doubt.is_about(barcode)
    records.shelve(edit state, barcode, slot, is_back)
  } else {
    records.vacate(edit state, slot)
  }

  plan.revise(edit state)
  :revised
}

// The slot is no longer due, unless an audit has yet to see its busy tape.
fn clear_slot(edit state: State, slot: Slot, seen: Text?) {
  claim state.audit_due.differs_only_at(old state.audit_due, slot)
  claim state.audit_skipped.differs_only_at(old state.audit_skipped, slot)
  claim state.search_due.differs_only_at(old state.search_due, slot)
  claim if safety.seeks_only_missing(old state) { safety.seeks_only_missing(state) }

  state.search_due.remove(slot)
  if seen is none and state.has_busy_tape(slot) { return }
  if state.is_auditing(slot.cabinet) { state.audit_skipped.remove(slot) }
  state.audit_due.remove(slot)
}

// Returns the instruction, if this is the scan that it called for.
fn step_done(state: State, slot: Slot, seen: Text?) -> Step? {
  step = try state.next_step()
  if step.slot != slot or not state.allows_next_step() { return none }
  is_expected = if step.action is :look {
    matches_records(state, slot, seen)
  } else {
    step.tape() == seen
  }

  if not is_expected { return none }

  // A planner may have listed a tape in a slot that was waiting for its check.
  if step.action is :check and state.occupant(slot) is not none { return none }
  step
}

fn matches_records(state: State, slot: Slot, seen: Text?) -> Bool {
  barcode = state.occupant(slot) else return seen is none
  seen == barcode or (seen is none and state.tapes.get(barcode)?.is_busy == true)
}

fn take_step(edit state: State, step: Step) -> Outcome {
  proved require state.steps_left().first() == step and state.allows(step)
  claim state.broken_slots.differs_only_at(old state.broken_slots, step.slot)
  claim not state.broken_slots.has(step.slot)
  claim if records_are_sound(old state) { records_are_sound(state) }
  claim if result is :picked { safety.load(state.tapes.contents()) <= state.cart_capacity }
  claim if plan_is_safe(old state) { plan_is_safe(state) }
  claim if safety.seeks_only_missing(old state)
      and replay.looks_are_due(old state, (old state).steps_left()[1..]) {
    replay.has_no_stale_look(state)
  }

  claim if safety.seeks_only_missing(old state) { safety.seeks_only_missing(state) }

  spec (rows, steps) = (state.tapes.contents(), state.steps_left())
  outcome = make_move(edit state, step)
  proof replay.rest_is_safe(rows, state.tapes.contents(), state.cart_capacity, steps)
  plan.finish_step(edit state)
  outcome
}

fn make_move(edit state: State, step: Step) -> Outcome {
  proved require state.allows(step)
  spec rows = (old state).tapes.contents()
  claim if replay.is_safe(rows, state.cart_capacity, step) {
    safety.are_same(replay.after_step(rows, step), state.tapes.contents())
  }

  match step.action {
    :check | :look => :as_recorded
    :pick(barcode) => {
      records.load(edit state, barcode) catch _ { panic("the rules allow only a safe instruction") }
      :picked
    }
    :place(barcode) | :park(barcode) => {
      records.shelve(edit state, barcode, step.slot)
      :shelved
    }
  }
}
