// The rules on write-offs. Each returns whether a change keeps it.
part of state

fn drops_only_missing(before: State, after: State) -> Bool {
  after.tapes.all_changes(before.tapes, (_, was, now) => {
    now is not none or was?.place is some(:missing(_))
  })
}

fn remembers_write_offs(before: State, after: State) -> Bool {
  after.tapes.all_changes(before.tapes, (barcode, was, now) => match (was, now) {
    (some(_), none) => after.written_off.has(barcode)
    (none, some(_)) => not after.written_off.has(barcode)
    else => true
  })
}

// The proof that a scan keeps this rule goes through only if it's inline.
inline fn ends_write_offs_by_scan(before: State, after: State, is_scan: Bool) -> Bool {
  after.written_off.all_changes(before.written_off, (barcode, _, now) => {
    now is not none or (is_scan and after.tapes.get(barcode)?.place is some(:shelved(_)))
  })
}
