import ./samples { lab, slot }

test "the cart takes tapes until it's full" {
  var state = lab(2, [3], ["T1 A-1", "T2 A-2", "T3 A-3"])
  load(edit state, "T1")
  expect load(edit state, "T1") fails :already_on_cart
  expect load(edit state, "T9") fails :unknown_tape
  load(edit state, "T2")
  expect load(edit state, "T3") fails :cart_full
  expect state.cart() == ["T1", "T2"] and state.occupant(slot("A-1")) is none
}

test "one copy stays in a slot, and a missing one doesn't count" {
  var state = lab(9, [3], ["T1 A-1 - x", "T2 A-2 - x", "T3 A-3 - x", "T4 missing - x"])
  load(edit state, "T1")
  load(edit state, "T2")
  expect load(edit state, "T3") fails :last_copy
  load(edit state, "T4")
  shelve(edit state, "T1", slot("A-2"))
  load(edit state, "T3")
}

test "a tape that's alone in its copy set stays off the cart" {
  expect lab(9, [1], ["T1 A-1 - x"]).load_refusal("T1") == :last_copy
}

test "a tape that's seen in another's slot makes that one missing" {
  var state = lab(1, [3], ["T1 A-1", "T2 A-2", "T3 cart", "T4 missing"])
  seen = each("T2", "T3", "T4", "unlisted")
  shelve(edit state, seen, slot("A-1"))
  expect state.occupant(slot("A-1")) == seen
  expect state.tapes.get("T1")?.place == :missing(slot("A-1"))
}
