// The rules on tapes and their slots. Each returns whether a change keeps it.
part of state

fn moves_no_tape(before: State, after: State) -> Bool {
  after.tapes.all_changes(before.tapes, (_, was, now) => {
    tape = now else return true
    if was is some(former) { tape.place == former.place } else { tape.place is not :on_cart }
  })
}

fn keeps_to_limit(before: State, after: State) -> Bool {
  after.tapes.size() <= max(max_tapes, before.tapes.size())
    or after.scan_number != before.scan_number
}

fn leaves_broken_empty(before: State, after: State) -> Bool {
  none_put_in = after.tapes.all_changes(before.tapes, (_, was, now) => {
    slot = now?.slot() else return true
    was?.slot() == slot or not after.broken_slots.has(slot)
  })

  none_put_in and after.broken_slots.all_changes(before.broken_slots, (slot, _, now) => {
    now is none or after.tapes.count_by(it => it.slot, slot) == 0
  })
}
