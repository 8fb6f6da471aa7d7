import ./samples { lab, slot }
import ./scan

// Adds a check as an older build did, with no reason.
pub fn add_without_reason(edit state: State, label: Str) {
  state.doubtful_slots.put(slot(label), ())
}

test "a check is removed together with its reason" {
  var state = lab(1, [2], [])
  repeat = Repeat { barcode: "T1", slot: slot("A-2") }
  add(edit state, slot("A-1"), "T1", repeat)
  add(edit state, slot("A-1"), "T2")
  expect slots(state) == [slot("A-1")] and repeat_at(state, slot("A-1")) == repeat
  expect remove(edit state, slot("A-1")) == Doubt { strays: ["T1", "T2"], repeat }
  expect slots(state).is_empty() and repeat_at(state, slot("A-1")) is none
  expect remove(edit state, slot("A-1")) is none
}

test "after an older build's check, a repeated barcode is noticed one check later" {
  var state = lab(1, [2], ["T1 A-2"])
  state.operator = "ann"
  add_without_reason(edit state, "A-1")
  _ = scan.record(edit state, "ann", 1, slot("A-1"), "T1")
  expect slots(state) == [slot("A-2")] and repeat_at(state, slot("A-2")) is none
  _ = scan.record(edit state, "ann", 2, slot("A-2"), "T1")
  expect repeat_at(state, slot("A-1")) == Repeat { barcode: "T1", slot: slot("A-2") }
}
