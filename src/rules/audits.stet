// The rules on audits and searches. Each returns whether a change keeps it.
part of state

fn audits_every_slot(before: State, after: State) -> Bool {
  begin_whole = after.audits.all_changes(before.audits, (name, _, now) => {
    now is some(audit) and (audit.is_cancelled or after.is_all_due(name, 0))
  })

  begin_whole and after.cabinets.all_changes(before.cabinets, (name, was, _) => {
    not before.is_auditing(name) or after.is_all_due(name, was?.slots else 0)
  })
}

fn leaves_slots_due(before: State, after: State, is_scan: Bool) -> Bool {
  after.audit_due.all_changes(before.audit_due, (slot, _, now) => {
    now is not none
      or (is_scan and after.last_cabinet == slot.cabinet)
      or after.audits.get(slot.cabinet)?.is_cancelled == true
      or after.is_skipped_as_broken(slot)
  })
}

fn remembers_skipped(before: State, after: State, is_scan: Bool) -> Bool {
  after.audit_skipped.all_changes(before.audit_skipped, (slot, _, now) => {
    now is not none
      or (is_scan and after.last_cabinet == slot.cabinet)
      or after.audit_due.has(slot)
      or not after.has_slot(slot)
  })
}

// Returns whether all the cabinet's slots after this number are due for its audit, or skipped.
fn State.is_all_due(self, cabinet: Str, after: Size) -> Bool {
  claim result == every slot: Slot {
    if slot.cabinet == cabinet and slot.number > after and safety.exists(@cabinets, slot) {
      @audit_due.row(slot) is not none or @is_skipped_as_broken(slot)
    }
  }

  name = Name.of(cabinet) else return true
  for index in after..(@cabinets.get(name)?.slots else 0) {
    slot = Slot { cabinet: name, number: index + 1 }
    if not @audit_due.has(slot) and not @is_skipped_as_broken(slot) { return false }
  }

  true
}

fn State.is_skipped_as_broken(self, slot: Slot) -> Bool {
  @is_broken(slot) and @audit_skipped.has(slot)
}

fn State.seeks_only_missing(self) -> Bool {
  claim result == safety.seeks_only_missing(self)

  @search_due.size() == 0
    or (@last_sought is some(barcode) and @tapes.get(barcode)?.place is some(:missing(_)))
}
