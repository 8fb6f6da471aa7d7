import ./model { Action, Step, Tape }
import ./plan
import ./samples { lab, slot }

fn save_steps(edit state: State, steps: [(Action, Str)]) {
  for number, (action, label) in steps {
    state.steps.insert(number, Step { action, slot: slot(label) })
  }
}

test "an older build's plan is outdated if any step picks a renamed last copy" {
  var state = lab(2, [3], ["X1 A-1", "U1 A-2 A-1"])
  state.tapes.insert("T1", Tape { place: :missing(slot("A-1")), copy_set: "x" })
  save_steps(edit state, [(:pick("U1"), "A-2"), (:pick("X1"), "A-1")])
  expect is_outdated(state)
  plan.revise(edit state)
  expect not is_outdated(state)
}

test "an older build's plan is outdated if it leads to a dead end" {
  var state = lab(2, [3], ["T1 cart A-2 x", "T2 A-2 A-1 x", "T3 cart A-3"])
  save_steps(edit state, [(:place("T3"), "A-3"), (:park("T1"), "A-1")])
  for barcode in ["T1", "T2"] { state.holds.put(barcode, :no_spare_slot) }
  expect is_outdated(state)
  plan.revise(edit state)
  expect not is_outdated(state)
}

test "a plan with no dead end isn't outdated, even if a new one would hold other tapes" {
  var state = lab(
    2,
    [5],
    [
      "T1 A-1 A-4",
      "T2 cart A-2 x",
      "T3 A-2 A-3 x",
      "P1 A-3 - y",
      "P2 A-4 - z",
    ],
  )
  save_steps(edit state, [
    (:park("T2"), "A-5"),
    (:pick("T3"), "A-2"),
    (:pick("T1"), "A-1"),
    (:park("T3"), "A-1"),
    (:pick("T2"), "A-5"),
    (:park("T1"), "A-5"),
    (:place("T2"), "A-2"),
  ])
  for barcode in ["T1", "T3"] { state.holds.put(barcode, :target_blocked) }
  expect not is_outdated(state)
}
