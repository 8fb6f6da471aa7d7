// What it means for steps to be safe, if they're followed in order. Only claims use this, and it
// shares no code with the planner or with `State.allows`.
part proofs/replay

import ./model { Place, Slot, Step, Tape }
import ./safety { load, load_of, Rows }
import ./state { State }

spec fn moved(rows: Rows, barcode: Text, place: Place) -> Rows {
  tape = rows.get(barcode) else return rows
  rows.with_entry(barcode, Tape { ..tape, place })
}

pub spec fn after_step(rows: Rows, step: Step) -> Rows {
  match step.action {
    :check | :look => rows
    :pick(barcode) => moved(rows, barcode, :on_cart)
    :place(barcode) | :park(barcode) => moved(rows, barcode, :shelved(step.slot))
  }
}

pub spec fn after_steps(rows: Rows, steps: [Step]) -> Rows {
  last = steps.last() else return rows
  after_step(after_steps(rows, steps[..steps.size - 1]), last)
}

pub spec fn is_empty(rows: Rows, slot: Slot) -> Bool {
  every barcode: Text { rows.get(barcode)?.place != :shelved(slot) }
}

pub spec fn has_another_shelved(rows: Rows, barcode: Text, copy_set: Text) -> Bool {
  any other: Text {
    other != barcode
      and rows.get(other) is some(kept)
      and kept.copy_set == copy_set
      and kept.place is :shelved(_)
  }
}

pub spec fn are_all_missing(rows: Rows, copy_set: Text) -> Bool {
  every barcode: Text {
    if rows.get(barcode) is some(tape) and tape.copy_set == copy_set { tape.place is :missing(_) }
  }
}

// A tape went missing from this slot, and all of its duplicates are missing too. A tape that's in
// it, and that the planner has said nothing about, may be that last copy under another name.
pub spec fn may_hold_renamed_copy(rows: Rows, slot: Slot) -> Bool {
  any barcode: Text {
    rows.get(barcode) is some(lost)
      and lost.place == :missing(slot)
      and lost.copy_set is some(name)
      and are_all_missing(rows, name)
  }
}

pub spec fn is_safe(rows: Rows, capacity: Int, step: Step) -> Bool {
  match step.action {
    :check | :look => true
    :pick(barcode) => {
      tape = rows.get(barcode) else return false
      leaves_a_copy = match tape.copy_set {
        some(name) => has_another_shelved(rows, barcode, name)
        none => tape.target is not none or not may_hold_renamed_copy(rows, step.slot)
      }

      tape.place == :shelved(step.slot)
        and not tape.is_busy
        and load(rows) < capacity
        and leaves_a_copy
    }
    :place(barcode) | :park(barcode) => {
      rows.get(barcode)?.place is some(:on_cart) and is_empty(rows, step.slot)
    }
  }
}

pub spec fn are_safe(rows: Rows, capacity: Int, steps: [Step]) -> Bool {
  last = steps.last() else return true
  earlier = steps[..steps.size - 1]
  are_safe(rows, capacity, earlier) and is_safe(after_steps(rows, earlier), capacity, last)
}

pub spec fn can_follow(state: State, steps: [Step]) -> Bool {
  are_safe(state.tapes.contents(), state.cart_capacity, steps)
    and every step in steps { safety.is_usable(state, step.slot) }
}

pub spec fn plan_is_safe(state: State) -> Bool { can_follow(state, state.steps_left()) }

// No look is in a slot that an earlier step scans.
pub spec fn has_no_second_look(steps: [Step]) -> Bool {
  every later, step in steps {
    if step.action is :look {
      every earlier in 0..later { steps[earlier].slot != step.slot }
    }
  }
}

// Each look's slot is still due when its turn comes, so none outlasts its audit or its search.
pub spec fn looks_are_due(state: State, steps: [Step]) -> Bool {
  has_no_second_look(steps) and every step in steps {
    if step.action is :look { safety.is_due(state, step.slot) }
  }
}

pub spec fn has_no_stale_look(state: State) -> Bool { looks_are_due(state, state.steps_left()) }

pub proof fn new_plan_is_safe() { claim plan_is_safe(State {}) }

pub proof fn new_plan_has_no_stale_look() {
  claim safety.seeks_only_missing(State {}) and has_no_stale_look(State {})
}

// The spec's rules, for every point in a safe plan.
pub proof fn safe_steps_do_no_harm(rows: Rows, capacity: Int, steps: [Step], at: Int) {
  require are_safe(rows, capacity, steps), load(rows) <= capacity, 0 <= at < steps.size

  spec (before, after) = (after_steps(rows, steps[..at]), after_steps(rows, steps[..at + 1]))
  claim load(after) <= capacity
  claim if steps[at].action is :place(_) | :park(_) {
    every barcode: Text { before.get(barcode)?.place != :shelved(steps[at].slot) }
  }

  claim if steps[at].action is :pick(barcode) and before.get(barcode)?.copy_set is some(copy_set) {
    has_another_shelved(after, barcode, copy_set)
  }

  load_stays_within(rows, capacity, steps[..at + 1])
}
