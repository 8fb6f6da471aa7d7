// The rules on the cart. Each returns whether a change keeps it.
part of state

// Only loading a tape or resizing the cart could overfill it.
fn keeps_to_capacity(before: State, after: State) -> Bool {
  load_fits = after.cart_load() <= after.cart_capacity
  nothing_loaded = after.tapes.all_changes(before.tapes, (_, was, now) => {
    now?.place is not some(:on_cart) or was?.place is some(:on_cart)
  })

  load_fits or (nothing_loaded and after.cart_capacity == before.cart_capacity)
}

// The proof that a scan keeps this rule goes through only if it's inline.
inline fn leaves_a_copy(before: State, after: State) -> Bool {
  after.tapes.all_changes(before.tapes, (_, was, now) => {
    tape = now else return true
    copy_set = tape.copy_set else return true
    tape.place is not :on_cart or was?.place is some(:on_cart) or after.shelved_copies(copy_set) > 0
  })
}

fn loads_no_busy_tape(before: State, after: State) -> Bool {
  after.tapes.all_changes(before.tapes, (_, was, now) => {
    is_busy_on_cart(was) or not is_busy_on_cart(now)
  })
}

fn is_busy_on_cart(row: Tape?) -> Bool {
  row is some(tape) and tape.is_busy and tape.place is :on_cart
}
