import ./checks
import ./model { Tape }
import ./samples { lab, words }

fn plan_for(before: State, last_seen: Str) -> Text {
  var state = copy before
  state.tapes.put("lost", Tape { place: :missing(Slot.read(last_seen)), copy_set: "x" })
  start(edit state, "lost")
  words(state.steps.all().values())
}

test "a search goes outward from where the tape was, and then to the gaps" {
  expect plan_for(lab(1, [2, 7], ["T1 A-1", "T2 B-3", "T3 B-7"]), "B-4")
    == "look B-4, look B-3, look B-5, look B-2, look B-6, look A-2, look B-1"
}

test "a search skips the slots that a cabinet doesn't have, or has lost" {
  full = lab(1, [2], ["T1 A-1", "T2 A-2"])
  expect plan_for(full, "A-1") == "look A-1, look A-2"
  expect plan_for(full, "A-4") == "look A-2"
  expect plan_for(full, each("A-50000", "nowhere")) == ""
}

test "only a last copy, and the checks before it, come before a search" {
  var state = lab(3, [3, 2], ["T1 cart A-1 x", "T2 cart A-2 x", "T3 B-2"])
  for label in ["A-3", "B-1", "B-2"] { checks.add_without_reason(edit state, label) }
  expect plan_for(state, "nowhere")
    == "check A-3, place T1 A-1, look A-2, look B-1, place T2 A-2, check B-2"
}
