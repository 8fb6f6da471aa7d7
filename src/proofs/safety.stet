part of safety

proof fn same_keys_same_size(a: Rows, b: Rows) {
  require every barcode: Text { a.has(barcode) == b.has(barcode) }
  claim a.size() == b.size()

  // Neither can have more keys than the other.
  pigeonhole(a.keys(), barcode => barcode, b.keys())
  pigeonhole(b.keys(), barcode => barcode, a.keys())  // and the other way round
}

pub proof fn load_after_edit(before: Rows, after: Rows, barcode: Text) {
  require every other: Text { other == barcode or after.get(other) == before.get(other) }
  claim load(after) == load(before) - load_of(before.get(barcode)) + load_of(after.get(barcode))

  same_keys_same_size(carried(before).without(barcode), carried(after).without(barcode))
}

pub proof fn load_of_part(subset: Rows, rows: Rows) {
  require every barcode: Text {
    if subset.has(barcode) { subset.get(barcode) == rows.get(barcode) }
  }

  claim load(subset) <= load(rows)

  pigeonhole(carried(subset).keys(), barcode => barcode, carried(rows).keys())
}
