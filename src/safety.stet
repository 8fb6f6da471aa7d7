// What's true of every saved state. It's stated from the rows alone, so that it doesn't share a
// mistake with the indexes, or with the code that decides what's allowed.
part proofs/safety

import ./model { Tape }
import ./state { State, Tapes }

pub spec fn carried_among(rows: SpecMap<Text, Tape>) -> SpecMap<Text, Tape> {
  rows.filter((_, tape) => tape.place is :on_cart)
}

pub spec fn load(tapes: Tapes) -> Int {
  opaque
  carried_among(tapes.contents()).size()
}

pub spec fn load_of(row: Tape?) -> Int { Int(row?.place is some(:on_cart)) }

pub spec fn records_are_sound(state: State) -> Bool { load(state.tapes) <= state.cart_capacity }

pub proof fn new_state_is_sound() { claim records_are_sound(State {}) }
