import ../samples { lab, words }

pub fn floor_of(state: State) -> Floor { Floor(state, LastPlan(state)) }

test "rehearsed moves become steps, and leave a copy in a slot" {
  var floor = floor_of(lab(3, [3], ["T1 A-1 A-3 x", "T2 A-2 - x", "T3 missing - x"]))
  [first, second] = floor.tape_ids() else panic("a missing tape isn't on the floor")
  floor.pick(first)
  expect not floor.may_pick(second)
  floor.put_down(first)
  floor.pick(second)
  floor.put_down(second)
  expect words(floor.steps) == "pick T1 A-1, place T1 A-3, pick T2 A-2, park T2 A-1"
}

test "a tape is parked in a spare slot before one that another tape wants" {
  var floor = floor_of(lab(1, [1, 3], ["T1 B-1 B-2", "T2 B-2 B-3", "T3 B-3 B-1"]))
  floor.pick(floor.tape_ids()[0])
  expect not floor.may_pick(floor.tape_ids()[1])
  floor.put_down(floor.cart[0])
  expect words(floor.steps) == "pick T1 B-1, park T1 A-1"
}

test "a tape stays on the cart if every slot is taken" {
  var floor = floor_of(lab(1, [1], ["T1 cart A-1", "T2 A-1"]))
  floor.put_down(floor.cart[0])
  expect floor.steps.is_empty() and floor.cart.size == 1
}
