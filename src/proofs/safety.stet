part of safety

proof fn same_keys_same_size(a: SpecMap<Text, Tape>, b: SpecMap<Text, Tape>) {
  require every barcode: Text { a.has(barcode) == b.has(barcode) }
  claim a.size() == b.size()

  pigeonhole(a.keys(), barcode => barcode, b.keys())
  pigeonhole(b.keys(), barcode => barcode, a.keys())
}

pub proof fn load_after_edit(before: Tapes, after: Tapes, barcode: Text) {
  require after.differs_only_at(before, barcode)
  claim load(after) == load(before) - load_of(before.row(barcode)) + load_of(after.row(barcode))

  same_keys_same_size(
    carried_among(before.contents()).without(barcode),
    carried_among(after.contents()).without(barcode),
  )
}
