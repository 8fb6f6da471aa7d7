// An audit has every slot of one cabinet scanned. It's open for as long as a slot is due for it, so
// nothing has to finish it.
import error
import json { Json }
import ./model { Audit, Name, Slot, SlotNumber }
import ./plan
import ./safety
import ./state { remove_slots, SlotSet, State }

pub fn start(edit state: State, name: Name) {
  claim identical(state.tapes, old state.tapes)
  claim succeeds == (state.cabinets.has(name) and not (old state).is_auditing(name))
  claim if succeeds {
    every slot: Slot {
      if slot.cabinet == name and safety.exists(state.cabinets, slot) {
        is_broken = state.broken_slots.has(slot)
        state.audit_due.has(slot) != is_broken and state.audit_skipped.has(slot) == is_broken
      }
    }
  }

  cabinet = error.found(state.cabinets.get(name))
  if state.is_auditing(name) {
    fail error.conflict("That cabinet is already being audited.", code: "audit_open")
  }

  state.audits.put(name, Audit {})
  _ = state.findings.remove_range(:under(name))
  remove_slots(edit state.audit_skipped, name, 0)
  for index in 0..cabinet.slots {
    invariant every each: Slot {
      is_reached = each.cabinet == name and each.number <= index
      is_broken = state.broken_slots.has(each)
      was_skipped = each.cabinet != name and (old state).audit_skipped.has(each)
      state.audit_due.has(each)
          == ((old state).audit_due.has(each) or (is_reached and not is_broken))
        and state.audit_skipped.has(each) == (was_skipped or (is_reached and is_broken))
    }

    slot = Slot { cabinet: name, number: index + 1 }
    if state.is_broken(slot) {
      state.audit_skipped.put(slot, ())
    } else {
      state.audit_due.put(slot, ())
    }
  }

  plan.revise(edit state)
}

pub fn cancel(edit state: State, name: Name) {
  claim identical(state.tapes, old state.tapes)
  claim if succeeds { latest(state, name) == :cancelled }
  claim state.audit_due.has_same_origin(old state.audit_due)
  claim every slot: Slot {
    if slot.cabinet != name { state.audit_due.row(slot) == (old state).audit_due.row(slot) }
  }

  _ = error.found(state.cabinets.get(name))
  if not state.is_auditing(name) {
    fail error.conflict("That cabinet has no open audit.", code: "no_audit")
  }

  state.audits.put(name, Audit { is_cancelled: true })
  for slot in state.audit_due.all_with_key(it => it.cabinet, name).keys() {
    state.audit_due.remove(slot)
  }

  plan.revise(edit state)
}

// Adds the cabinet's slots that come after the number `after`, up to and including `last`.
pub fn make_due(edit due: SlotSet, name: Name, after: Size, last: SlotNumber) {
  claim every slot: Slot {
    due.has(slot) == ((old due).has(slot) or (slot.cabinet == name and after < slot.number <= last))
  }

  for index in after..last { due.put(Slot { cabinet: name, number: index + 1 }, ()) }
}

// An audit doesn't wait for a broken slot, but has to remember that it hasn't seen it.
pub fn skip(edit state: State, slot: Slot) {
  if not state.audit_due.has(slot) { return }
  state.audit_due.remove(slot)
  state.audit_skipped.put(slot, ())
}

// An incomplete audit has ended without seeing a slot that was broken.
pub type AuditState = open | finished | incomplete | cancelled
pub AuditState is Json

// Returns the state of the cabinet's latest audit, if it has had one.
pub fn latest(state: State, name: Name) -> AuditState? {
  claim if result == :finished {
    state.audits.row(name)?.is_cancelled == false
      and every slot: Slot { slot.cabinet != name or state.audit_due.row(slot) is none }
      and every slot: Slot {
        slot.cabinet != name or state.audit_skipped.row(slot) is none
      }
  }

  audit = try state.audits.get(name)
  if state.is_auditing(name) { return :open }
  if audit.is_cancelled { return :cancelled }
  if state.audit_skipped.count_by(it => it.cabinet, name) > 0 { :incomplete } else { :finished }
}

pub spec fn waits_for(state: State, barcode: Text) -> Bool {
  state.tapes.row(barcode) is some(tape)
    and tape.is_busy
    and tape.place is :shelved(slot)
    and state.audit_due.row(slot) is not none
}

// Returns the busy tape in the first slot that's due and has one. Only an audit can be left waiting
// for a release, since a search looks in a busy tape's slot too.
pub fn first_busy_tape(state: State) -> Text? {
  claim if result is some(barcode) { waits_for(state, barcode) }
  claim if result is none {
    every barcode: Text { not waits_for(state, barcode) }
  }

  for row in state.audit_due.all() {
    if state.has_busy_tape(row.key()) { return state.occupant(row.key()) }
  }

  none
}
