import ./samples { lab }

test "the cart can't be made smaller than its load" {
  var state = lab(3, [1], ["T1 cart", "T2 cart"])
  set_cart_capacity(edit state, 2)
  expect set_cart_capacity(edit state, 1) fails e and e.code == "cart_too_small"
  expect state.cart_capacity == 2
}

test "copy sets can't be changed so that the cart has a whole one" {
  var state = lab(3, [1], ["T1 cart - x", "T2 A-1 - x", "T3 cart"])
  entry =
    json.decode<Entry>(each(`{"barcode":"T2","copy_set":null}`, `{"barcode":"T3","copy_set":"y"}`))
  expect set_tapes(edit state, [entry]) fails e and e.code == "all_copies_on_cart"
}

test "a missing tape can be written off, unless its only duplicate is on the cart" {
  var state = lab(3, [1], ["T1 cart - x", "T2 missing - x", "T3 missing", "T4 A-1"])
  write_off(edit state, "T3")
  expect not state.tapes.has("T3")
  expect write_off(edit state, "T4") fails e and e.code == "not_missing"
  expect write_off(edit state, "T2") fails e and e.code == "all_copies_on_cart"
}

test "a written-off tape doesn't count toward the limit" {
  var state = State {}
  for number in 0..max_tapes {
    state.tapes.insert("{number}", Tape { place: :missing(none) })
  }

  write_off(edit state, "0")
  set_tapes(edit state, [json.decode<Entry>(`{"barcode":"new","slot":null}`)])
  expect state.tapes.size() == max_tapes
}

test "a slot that may hide a missing tape can't be removed" {
  var state = lab(1, [2], [])
  checks.add_without_reason(edit state, "A-2")
  expect set_cabinet(edit state, "A", 1) fails e and e.code == "slot_in_use"
}
