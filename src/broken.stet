// A broken slot is out of the job, until its mark is cleared or a tape is seen in it.
import error
import ./audit
import ./checks
import ./model { Slot }
import ./plan
import ./replay
import ./safety
import ./state { State }

pub fn set_mark(edit state: State, slot: Slot, is_broken: Bool) {
  claim identical(state.tapes, old state.tapes)
  claim succeeds
    == (safety.exists(state.cabinets, slot)
      and if is_broken { replay.is_empty(state.tapes.contents(), slot) })
  claim if succeeds { state.broken_slots.has(slot) == is_broken }
  claim state.broken_slots.differs_only_at(old state.broken_slots, slot)

  // Clearing a mark brings back no check, and makes nothing due.
  claim if not is_broken {
    checks.are_unchanged(old state, state)
      and identical(state.audit_due, old state.audit_due)
      and identical(state.search_due, old state.search_due)
  }

  // Repeating a mark changes nothing at all.
  claim if (old state).broken_slots.has(slot) == is_broken { identical(state, old state) }

  if not state.has_slot(slot) { fail error.not_found() }
  if is_broken and state.occupant(slot) is not none {
    fail error.conflict("That slot is recorded as holding a tape.", code: "slot_in_use")
  }

  if state.is_broken(slot) == is_broken { return }
  if is_broken {
    state.broken_slots.put(slot, ())
    _ = checks.remove(edit state, slot)
    state.search_due.remove(slot)
    audit.skip(edit state, slot)
  } else {
    state.broken_slots.remove(slot)
  }

  plan.revise(edit state)
}
