// Tapes that are lost from the cart, or found outside any slot.
import server/scenarios
import ../main { client }
import ./helpers {
  expect_conflict, mark_broken, next_scan, on_shift, set_cart, with_pair, with_swap,
}

with scenarios

test "a tape that's lost from the cart is missing until it's found" {
  with_swap(() => {
    ann = on_shift("ann")
    _ = ann.post("/scans", next_scan())
    expect_conflict(client("bo").post("/tapes/T1/lost", ""), "not_your_shift")
    expect_conflict(ann.post("/tapes/T2/lost", ""), "not_on_cart")
    lost = ann.post("/tapes/T1/lost", "")
    expect lost.int_at("missing") == 1 and lost.int_at("cart.tapes.size") == 0
    found = ann.post("/tapes/T1/found", "")
    expect found.int_at("missing") == 0
      and found.text_at("step.say") == "Park T1 in B-2, and scan it."
  })
}

test "a loose tape goes on the cart only if that's safe, and its slot is then checked" {
  with_swap(() => {
    ann = on_shift("ann")
    _ = ann.post("/scans", next_scan())
    expect_conflict(ann.post("/tapes/T3/found", ""), "cart_full")
    _ = set_cart(3)
    expect_conflict(ann.post("/tapes/T1/found", ""), "already_on_cart")
    expect_conflict(ann.post("/tapes/T2/found", ""), "last_copy")
    expect_conflict(ann.post("/tapes/T9/found", ""), "unknown_tape")
    expect ann.post("/tapes/T3/found", "").json_at("cart.tapes") == `["T1","T3"]`
    expect ann.get("/plan").contains("Scan whatever is in A-2.")
  })
}

test "a loose tape isn't sent to a broken slot" {
  with_pair(() => {
    _ = mark_broken("A-4", true)
    expect client("ann").post("/tapes/T9/found", "").text_at("message")
      == "Keep that tape off the cart. Put it in an empty slot that isn't broken, and scan it."
  })
}
