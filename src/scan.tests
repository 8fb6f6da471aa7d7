import ./busy
import ./model { Tape }
import ./samples { lab, slot, words }

fn scan(edit state: State, label: Str, seen: Text?) -> Outcome {
  state.operator = "ann"
  record(edit state, "ann", state.scan_number, slot(label), seen)
}

fn steps_left(state: State) -> Text { words(state.steps.all().values()) }

// T1 has been picked from A-1, on its way to A-3.
fn carrying_t1() -> State {
  var state = lab(2, [4], ["T1 A-1 A-3 x", "T2 A-2 - x"])
  plan.revise(edit state)
  expect scan(edit state, "A-1", "T1") == :picked
  state
}

test "expected scans don't revise the plan" {
  var state = carrying_t1()
  expect scan(edit state, "A-2", "T2") == :as_recorded
  expect scan(edit state, "A-3", none) == :as_recorded
  expect scan(edit state, "A-3", "T1") == :shelved
  expect steps_left(state) == "" and state.plan_revision == 1 and state.cart().is_empty()
}

test "an unlisted tape in a target is moved out of the way" {
  var state = carrying_t1()
  expect scan(edit state, "A-3", "X") == :revised
  expect steps_left(state) == "pick X A-3, place T1 A-3, park X A-1"
}

test "a tape that's put in the wrong slot is fetched from there" {
  var state = carrying_t1()
  expect scan(edit state, "A-4", "T1") == :revised
  expect steps_left(state) == "pick T1 A-4, place T1 A-3"
}

test "a carried tape's duplicate that turns up in its target isn't picked beside it" {
  var state = carrying_t1()
  expect scan(edit state, "A-3", "T2") == :revised
  expect steps_left(state)
    == "check A-2, park T1 A-2, pick T2 A-3, park T2 A-1, pick T1 A-2, place T1 A-3"
}

test "a tape that isn't there is missing, and its duplicate waits until it's found" {
  var state = lab(2, [4], ["T1 A-1 A-3 x", "T2 A-2 A-4 x"])
  plan.revise(edit state)
  expect scan(edit state, "A-1", none) == :revised
  expect state.tapes.get("T1")?.place == :missing(slot("A-1"))
  expect steps_left(state) == "" and state.holds.get("T2") == :only_copy
  expect scan(edit state, "A-3", "T1") == :revised
  expect steps_left(state) == "pick T2 A-2, place T2 A-4"
}

test "a revised plan starts where the operator is standing" {
  var state = lab(1, [2, 3], ["T1 A-1 A-2", "T2 B-1 B-2"])
  _ = scan(edit state, "B-3", "X")
  expect steps_left(state).starts_with("pick T2 B-1")
}

test "the rest of a circle is turned around a busy tape, whose empty slot is kept for it" {
  var state = lab(2, [4], ["T1 A-1 A-2", "T2 A-2 A-3", "T3 A-3 A-1"])
  busy.set_mark(edit state, "T1", true)
  expect scan(edit state, "A-1", none) == :as_recorded
  expect steps_left(state) == "pick T3 A-3, park T3 A-4, pick T2 A-2, place T2 A-3"
}

test "when two tapes were mixed up, finding one leads to the other" {
  var state = lab(2, [2, 1], ["T1 A-1 A-2", "T2 B-1"])
  plan.revise(edit state)
  expect scan(edit state, "A-1", "T2") == :revised
  expect steps_left(state) == "check B-1"
  expect scan(edit state, "B-1", "T1") == :revised
  expect steps_left(state) == "pick T1 B-1, place T1 A-2"
}

test "a slot that's found empty needs no more checks, whether or not it was its turn" {
  var state = lab(2, [2, 2], ["T1 B-1", "T2 B-2"])
  _ = scan(edit state, "A-1", "T1")
  _ = scan(edit state, "A-2", "T2")
  expect scan(edit state, "B-2", none) == :as_recorded
  expect steps_left(state) == "check B-1"
  expect scan(edit state, "B-1", none) == :as_recorded
  expect steps_left(state) == "" and checks.slots(state).is_empty()
}

test "a tape that was listed in a slot awaiting its check is missing if the check finds nothing" {
  var state = lab(1, [3], ["T1 A-1 A-2"])
  checks.add_without_reason(edit state, "A-1")
  plan.revise(edit state)
  expect steps_left(state) == "check A-1, pick T1 A-1, place T1 A-2"
  expect scan(edit state, "A-1", none) == :revised
  expect state.tapes.get("T1")?.place == :missing(slot("A-1")) and steps_left(state) == ""
}

test "an unlisted tape in a target is recorded, even if the planner could list no more" {
  var state = carrying_t1()
  for number in 2..50_000 {
    state.tapes.insert("M{number}", Tape { place: :missing(none) })
  }

  expect scan(edit state, "A-3", "X") == :revised
  expect steps_left(state) == "pick X A-3, place T1 A-3, park X A-1"
}
