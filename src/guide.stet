// What the operator is shown.
import json { Json }
import ./audit
import ./checks
import ./model { Name, Slot, Status, Step }
import ./state { State }

pub data StepView { action: Text, tape: Text?, slot: Slot, say: Text }
pub StepView is Json { writes_null = true }

pub fn StepView.new(state: State, step: Step) -> StepView {
  claim result.slot == step.slot and result.tape == step.tape()
  claim (result.action == "pick") == (step.action is :pick(_))
  claim (result.action == "place" or result.action == "park")
    == (step.action is :place(_) | :park(_))

  slot = step.slot
  match step.action {
    :check => StepView { action: "check", tape: none, slot, say: words_for_check(state, slot) }
    :look => StepView { action: "look", tape: none, slot, say: "Scan whatever is in {slot}." }
    :pick(tape) => StepView { action: "pick", tape, slot, say: "Scan {tape} in {slot}." }
    :place(tape) => StepView {
      action: "place",
      tape,
      slot,
      say: "Put {tape} in {slot}, and scan it.",
    }
    :park(tape) => StepView {
      action: "park",
      tape,
      slot,
      say: "Park {tape} in {slot}, and scan it.",
    }
  }
}

fn words_for_check(state: State, slot: Slot) -> Text {
  scan = "Scan whatever is in {slot}."
  repeat = checks.repeat_at(state, slot) else return scan
  "{repeat.barcode} was seen in both {repeat.slot} and {slot}. "
    + "If each still has one, label the one in {slot} with an unused name. {scan}"
}

// A job is waiting if there's no step to take, but a tape is held or missing, or an audit is open.
pub type Progress = working | waiting | done

pub data CartView { capacity: Int, tapes: List<Text> }

pub data Guide {
  progress: Progress,
  operator: Text?,
  scan_number: Int,
  step: StepView?,
  cart: CartView,
  plan_revision: Int,
  steps_left: Int,
  held: Int,
  missing: Int,
  searching_for: Text?,
  awaits_release: Text?,
}

pub Guide is Json { writes_null = true }

pub fn Guide.new(state: State) -> Guide {
  // It shows the cart's exact contents, and the first step of the plan.
  claim every barcode: Text {
    result.cart.tapes.has(barcode) == (state.tapes.row(barcode)?.place is some(:on_cart))
  }

  claim match state.steps_left().first() {
    some(first) => result.step == StepView(state, first)
    none => result.step is none
  }

  claim result.steps_left == state.steps_left().size and result.scan_number == state.scan_number

  // A job isn't called done while a step is left, a tape is held or missing, or an audit is open.
  spec any_is_missing = any barcode: Text { state.tapes.row(barcode)?.place is some(:missing(_)) }
  spec any_is_open = any slot: Slot { state.audit_due.row(slot) is not none }
  claim (result.progress is :done)
    == (state.steps_left().is_empty()
      and state.holds.size() == 0
      and not any_is_missing
      and not any_is_open)

  claim if result.progress is :done {
    every name: Name { audit.latest(state, name) != :open }
  }

  // It awaits only a busy tape whose slot is due, and names one if there's nothing else to do.
  claim if result.awaits_release is some(barcode) {
    state.steps_left().is_empty() and audit.waits_for(state, barcode)
  }

  claim if state.steps_left().is_empty() and result.awaits_release is none {
    every barcode: Text { not audit.waits_for(state, barcode) }
  }

  prove if state.audit_due.size() > 0 {
    state.audit_due.row(state.audit_due.entries()[0].0) is not none
  }

  step = state.next_step()
  held = state.holds.size()
  missing = state.tapes.count_by(it => it.status, Status.missing.name)
  Guide {
    progress: if step is not none {
      :working
    } else if held > 0 or missing > 0 or state.audit_due.size() > 0 {
      :waiting
    } else {
      :done
    },
    operator: state.operator,
    scan_number: state.scan_number,
    step: step.map(next => StepView(state, next)),
    cart: CartView { capacity: state.cart_capacity, tapes: state.cart() },
    plan_revision: state.plan_revision,
    steps_left: state.steps.size(),
    held,
    missing,
    searching_for: state.searching_for(),
    awaits_release: if step is none { audit.first_busy_tape(state) } else { none },
  }
}
