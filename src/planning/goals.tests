import ../model { Step }
import ../samples { lab }
import ../state { State }
import ./floor { floor_of }

// Returns the tapes' goals, in the order of their barcodes.
fn goals_in(state: State) -> Text {
  var floor = floor_of(state)
  assign(edit floor)
  floor.tapes.filter_map(tape => "{floor.slots[try tape.goal].label}").join(" ")
}

test "a tape with no target stays, unless its slot is needed" {
  expect goals_in(lab(1, [4], ["T1 A-1 A-2", "T2 A-2", "T3 A-3"])) == "A-2 A-4 A-3"
}

test "with no spare slot, a displaced tape gets one that's being left" {
  expect goals_in(lab(1, [2], ["T1 A-1 A-2", "T2 A-2"])) == "A-2 A-1"
}

test "an only copy stays, and holds up just the tape that wants its slot" {
  state = lab(1, [4], ["T1 A-1 A-2 x", "T2 A-2 A-3", "T3 A-3 A-1", "T4 missing - x"])
  expect goals_in(state) == "A-1 A-3 A-4"
}

test "each tape that's left out of place has a reason" {
  floor = floor_of(lab(1, [3], ["T1 A-1 A-2 x", "T2 A-2 A-1", "T3 A-3 A-3 y", "T4 cart"]))
  expected: List<Hold?> = [:only_copy, :target_blocked, none, :no_spare_slot]
  expect floor.tape_ids().map(tape => hold(floor, tape)) == expected
}

test "a displaced tape keeps the slot that the last plan gave it" {
  var state = lab(2, [4], ["T1 A-1 A-2", "T2 A-2"])
  state.steps.insert(0, Step { action: :park("T2"), slot: samples.slot("A-4") })
  expect goals_in(state) == "A-2 A-4"
}

test "a cabinet's room goes to a tape with no target before one whose target is blocked" {
  tapes = ["T1 A-1 B-1", "T2 A-2", "T3 B-1 - x", "T4 B-2 A-1", "T5 B-3 A-2"]
  expect goals_in(lab(2, [3, 4], tapes)) == "B-4 A-3 B-1 A-1 A-2"
}
