import ../samples { lab, words }
import ./parking { put_down }

pub fn floor_of(state: State) -> Floor { Floor(state, LastPlan(state)) }

test "rehearsed moves become steps, and leave a copy in a slot" {
  var floor = floor_of(lab(3, [3], ["T1 A-1 A-3 x", "T2 A-2 - x", "T3 missing - x"]))
  [first, second] = floor.tape_ids() else panic("a missing tape isn't on the floor")
  floor.pick(first)
  expect not floor.may_pick(second)
  put_down(edit floor, first)
  floor.pick(second)
  put_down(edit floor, second)
  expect words(floor.steps) == "pick T1 A-1, place T1 A-3, pick T2 A-2, park T2 A-1"
}
