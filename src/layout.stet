// What a planner may change. Every accepted edit revises the plan, even one that changes nothing.
import error
import json { Json }
import ./audit
import ./checks
import ./model { max_slots, max_tapes, Cabinet, Capacity, Name, Place, Slot, SlotNumber, Tape }
import ./plan
import ./safety { records_are_sound }
import ./search
import ./state { put_tape, remove_slots, State }

spec fn is_unused(state: State, slot: Slot) -> Bool {
  not safety.awaits_check(state, slot) and not safety.is_due(state, slot) and every barcode: Text {
    state.tapes.row(barcode)?.place != :shelved(slot) and state.tapes.row(barcode)?.target != slot
  }
}

// Adds a cabinet, or resizes one. If it fails, the caller has to discard the state.
pub fn set_cabinet(edit state: State, name: Name, slots: SlotNumber) {
  claim if succeeds and records_are_sound(old state) { records_are_sound(state) }

  former = state.cabinets.get(name)?.slots else 0
  for number in slots + 1..=former {
    invariant every lost: Slot {
      if lost.cabinet == name and slots < lost.number < number { is_unused(state, lost) }
    }

    slot = Slot { cabinet: name, number }
    if state.occupant(slot) is not none or state.wanted_by(slot) is not none {
      fail error.conflict("Slot {number} holds a tape, or is a tape's target.", code: "slot_in_use")
    }

    if checks.is_awaited(state, slot) or state.is_due(slot) {
      fail error.conflict("Slot {number} has yet to be checked.", code: "slot_in_use")
    }
  }

  remove_slots(edit state.broken_slots, name, slots)
  if state.is_auditing(name) {
    remove_slots(edit state.audit_skipped, name, slots)
    audit.make_due(edit state.audit_due, name, former, slots)
  }

  state.cabinets.put(name, Cabinet { slots })
  if state.cabinets.all().values().sum(cabinet => cabinet.slots) > max_slots {
    fail error.conflict("The cabinets may have {max_slots} slots in all.", code: "too_many_slots")
  }

  // Without this step, the claim is proved only by a longer search.
  prove if records_are_sound(old state) { records_are_sound(state) }
  plan.revise(edit state)
}

pub fn set_cart_capacity(edit state: State, capacity: Capacity) {
  load = state.cart_load()
  if load > capacity {
    fail error.conflict("The cart has {load} tapes on it.", code: "cart_too_small")
  }

  state.cart_capacity = capacity
  plan.revise(edit state)
}

// Takes a missing tape off the records, such as one that was destroyed or a misread barcode.
pub fn write_off(edit state: State, barcode: Str) {
  claim if succeeds {
    state.tapes.row(barcode) is none and state.written_off.has(barcode)
  }

  claim state.tapes.differs_only_at(old state.tapes, barcode)
  claim if records_are_sound(old state) { records_are_sound(state) }

  if error.found(state.tapes.get(barcode)).place is not :missing(_) {
    fail error.conflict("Only a missing tape can be written off.", code: "not_missing")
  }

  state.tapes.remove(barcode)
  state.written_off.put(barcode, ())
  search.end_for(edit state, barcode)
  proof safety.load_after_edit((old state).tapes.contents(), state.tapes.contents(), barcode)
  check_copies(state)
  plan.revise(edit state)
}

fn check_copies(state: State) {
  if state.carries_all_copies() {
    fail error.conflict(
      "The cart would have all the copies of some data. Have one put in a slot first.",
      code: "all_copies_on_cart",
    )
  }
}

// What the planner says about one tape. A field that's left out stays as it is, and null clears it.
pub data Entry is Json { barcode: Name, slot: Slot??, target: Slot??, copy_set: Name?? }

spec fn loads_nothing(before: State, after: State) -> Bool {
  every barcode: Text {
    if after.tapes.row(barcode) is some(tape) and tape.place is :on_cart {
      before.tapes.row(barcode) is some(was) and was.place is :on_cart
    }
  }
}

spec fn clears_nothing(before: State, after: State) -> Bool {
  after.audit_due.has_same_origin(before.audit_due) and every slot: Slot {
    if before.audit_due.row(slot) is not none { after.audit_due.row(slot) is not none }
  }
}

// Every slot or target that a tape has been given is one that an entry names.
spec fn new_slots_are_listed(before: State, after: State, entries: [Entry]) -> Bool {
  every barcode: Text {
    (was, now) = (before.tapes.row(barcode), after.tapes.row(barcode))
    slot_is_listed = if now?.place is some(:shelved(slot)) and was?.place != :shelved(slot) {
      any entry in entries { entry.slot == some(some(slot)) }
    }

    target_is_listed = if now?.target is some(target) and was?.target != target {
      any entry in entries { entry.target == some(some(target)) }
    }

    slot_is_listed and target_is_listed
  }
}

spec fn has_no_clash(state: State, entry: Entry) -> Bool {
  (if entry.slot is some(some(slot)) { safety.holds_at_most_one(state.tapes, slot) })
    and (if entry.target is some(some(target)) {
      safety.is_wanted_at_most_once(state.tapes, target)
    })
}

// A tape keeps its place and its busy mark. It keeps its target and its copy set too, unless its
// own entry gives the new one.
spec fn changes_only_what_is_listed(before: State, after: State, entries: [Entry]) -> Bool {
  every barcode: Text {
    if before.tapes.row(barcode) is some(was) {
      after.tapes.row(barcode) is some(now)
        and now.place == was.place
        and now.is_busy == was.is_busy
        and (now.target == was.target or any entry in entries {
          entry.barcode == barcode and entry.target is some(target) and target == now.target
        })
        and (now.copy_set == was.copy_set or any entry in entries {
          entry.barcode == barcode and entry.copy_set is some(name) and name == now.copy_set
        })
    }
  }
}

// The records have all that this entry says. A tape that's listed with no slot is in none.
spec fn is_recorded(state: State, entry: Entry) -> Bool {
  tape = state.tapes.row(entry.barcode) else return false
  is_in_place = match entry.slot {
    some(some(slot)) => tape.place == :shelved(slot)
    some(none) => tape.place is not :shelved(_)
    none => true
  }

  is_in_place
    and (if entry.target is some(target) { tape.target == target })
    and (if entry.copy_set is some(copy_set) { tape.copy_set == copy_set })
}

// Adds or updates these tapes. If it fails, the caller has to discard the state.
pub fn set_tapes(edit state: State, entries: [Entry]) {
  claim if succeeds {
    every entry in entries {
      is_recorded(state, entry) and not state.written_off.has(entry.barcode)
    }
  }

  claim changes_only_what_is_listed(old state, state, entries)
  claim loads_nothing(old state, state)
  claim clears_nothing(old state, state)
  claim if succeeds and records_are_sound(old state) { records_are_sound(state) }
  claim if succeeds { state.survives_losing_cart() }

  check_none_written_off(state, entries)
  known = state.tapes.size()
  set_each_tape(edit state, entries)

  // Clashes are looked for last, so that one request can exchange two tapes' targets.
  for index, entry in reverse entries {
    invariant every later in index..entries.size { has_no_clash(state, entries[later]) }

    check_no_clash(state, index, entry)
  }

  // Only a slot that an entry names could have become shared.
  prove if safety.no_slot_is_shared(old state.tapes) { safety.no_slot_is_shared(state.tapes) }
  check_copies(state)

  // Scans may have passed the limit already, which mustn't stop edits to the tapes that are known.
  if state.tapes.size() > max(max_tapes, known) { fail error.conflict("There are too many tapes.") }
  plan.revise(edit state)
}

// An old list may be out of date in other ways too, but this is the refusal that it gets.
fn check_none_written_off(state: State, entries: [Entry]) {
  index = entries.find_where(entry => state.written_off.has(entry.barcode)) else return
  fail about(
    index,
    "barcode",
    error.conflict(
      "That tape was written off. Take it off the list, or have it scanned into a slot if it has turned up.",
      code: "written_off",
    ),
  )
}

// This is apart from `set_tapes` so that `listed` is freed before the revision, which needs the
// memory.
inline fn set_each_tape(edit state: State, entries: [Entry]) {
  var listed = Set<Text>()
  for index, entry in entries {
    invariant every done in entries[..index] {
      listed.has(done.barcode) and is_recorded(state, done)
    }

    invariant changes_only_what_is_listed(old state, state, entries)
    invariant clears_nothing(old state, state)
    invariant new_slots_are_listed(old state, state, entries)

    // The prover can find these two, but only by a long search.
    invariant safety.load(state.tapes.contents()) == safety.load((old state).tapes.contents())
    invariant if safety.slots_exist(old state) { safety.slots_exist(state) }

    if listed.has(entry.barcode) {
      fail about(
        index,
        "barcode",
        error.bad_request("That tape is listed twice.", code: "listed_twice"),
      )
    }

    listed.add(entry.barcode)
    set_tape(edit state, index, entry)
  }
}

fn set_tape(edit state: State, index: Int, entry: Entry) {
  check_slot_exists(state, index, "slot", entry.slot)
  check_slot_exists(state, index, "target", entry.target)
  var tape = state.tapes.get(entry.barcode) else Tape { place: first_place(index, entry) }

  // A list that was drawn up before the latest scans mustn't undo them.
  if entry.slot is some(slot) and slot != tape.slot() {
    fail about(
      index,
      "slot",
      error.conflict(
        "That tape is recorded elsewhere, and only a scan can move it.",
        code: "tape_elsewhere",
      ),
    )
  }

  if entry.slot is some(some(slot)) and state.is_broken(slot) {
    fail about(index, "slot", error.conflict("That slot is broken.", code: "slot_broken"))
  }

  if entry.slot is some(some(slot))
      and state.is_auditing(slot.cabinet)
      and not state.tapes.has(entry.barcode) {
    state.audit_due.put(slot, ())
  }

  if entry.target is some(target) { tape.target = target }
  if entry.copy_set is some(copy_set) { tape.copy_set = copy_set }
  put_tape(edit state.tapes, entry.barcode, tape)
}

fn first_place(index: Int, entry: Entry) -> Place {
  match entry.slot {
    some(some(slot)) => :shelved(slot)
    some(none) => :missing(none)
    none => fail about(
      index,
      "slot",
      error.bad_request("A new tape needs a slot, or null if it's missing.", code: "slot_needed"),
    )
  }
}

fn check_slot_exists(state: State, index: Int, field: Str, given: Slot??) {
  if given is some(some(slot)) and not state.has_slot(slot) {
    fail about(index, field, error.bad_request("There's no such slot.", code: "no_such_slot"))
  }
}

fn check_no_clash(state: State, index: Int, entry: Entry) {
  claim if succeeds { has_no_clash(state, entry) }

  if entry.slot is some(some(slot)) and state.tapes.count_by(it => it.slot, slot) > 1 {
    fail about(index, "slot", error.conflict("Another tape is in that slot.", code: "slot_taken"))
  }

  if entry.target is some(some(target)) and state.tapes.count_by(it => it.target, target) > 1 {
    fail about(
      index,
      "target",
      error.conflict("Another tape has that target.", code: "target_taken"),
    )
  }
}

// Says which entry a failure is about, since there may be thousands.
fn about(index: Int, field: Str, take failure: error.Error) -> error.Error {
  error.with_field(failure, "tapes[{index}].{field}")
}
