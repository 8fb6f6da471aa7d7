import ../samples { lab, words }
import ./floor { floor_of }

pub fn put_down(edit floor: Floor, tape: TapeId) {
  if slot_for_unloading(floor, tape) is some(slot) { floor.put(tape, slot) }
}

test "a tape is parked in a spare slot before one that another tape wants" {
  var floor = floor_of(lab(1, [1, 3], ["T1 B-1 B-2", "T2 B-2 B-3", "T3 B-3 B-1"]))
  floor.pick(floor.tape_ids()[0])
  expect not floor.may_pick(floor.tape_ids()[1])
  put_down(edit floor, floor.cart[0])
  expect words(floor.steps) == "pick T1 B-1, park T1 A-1"
}

test "a tape stays on the cart if every slot is taken" {
  var floor = floor_of(lab(1, [1], ["T1 cart A-1", "T2 A-1"]))
  put_down(edit floor, floor.cart[0])
  expect floor.steps.is_empty() and floor.cart.size == 1
}
