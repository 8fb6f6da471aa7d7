import ../model { Step }
import ../samples { lab, slot }

test "a tape's parking is the last that the plan has for it in a slot that can still be used" {
  var state = lab(1, [4], ["T1 cart"])
  for number, label in ["A-1", "A-2", "A-3", "A-5"] {
    state.steps.insert(number, Step { action: :park("T1"), slot: slot(label) })
  }

  state.broken_slots.put(slot("A-3"), ())
  expect LastPlan(state).parking_of("T1") == slot("A-2")
}
