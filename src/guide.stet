// What the operator is shown.
import json { Json }
import ./model { Slot, Step }

pub data StepView { action: Text, tape: Text?, slot: Slot, say: Text }
pub StepView is Json { writes_null = true }

pub fn StepView.new(step: Step) -> StepView {
  slot = step.slot
  match step.action {
    :pick(tape) => StepView { action: "pick", tape, slot, say: "Scan {tape} in {slot}." }
    :place(tape) => StepView {
      action: "place",
      tape,
      slot,
      say: "Put {tape} in {slot}, and scan it.",
    }
    :park(tape) => StepView {
      action: "park",
      tape,
      slot,
      say: "Park {tape} in {slot}, and scan it.",
    }
  }
}
