// The stored data, and the questions that are asked of it.
part rules, rules/audits, rules/cart, rules/tapes, rules/write_offs

import server/saved_state { Tx }
import server/store
import ./model {
  max_tapes, Audit, Cabinet, Capacity, Doubt, Finding, Hold, Name, Slot, Status, Step, Tape,
}
import ./replay
import ./safety

pub type Tapes = store.Table<Text, Tape, store.InMemory, TapeIndexes>

pub type SlotSet = store.Table<Slot, (), store.InMemory, SlotIndexes>

pub type State {
  pub cabinets: store.Table<Text, Cabinet> = store.Table(),  // by name
  pub tapes: Tapes = store.Table(),                          // by barcode
  // The barcodes of tapes that were written off, and haven't been scanned since.
  pub written_off: store.Table<Text, ()> = store.Table(),
  // The slots that await a check, and why. Use these two only through checks.stet.
  pub doubtful_slots: store.Table<Slot, ()> = store.Table(),
  pub doubts: store.Table<Slot, Doubt> = store.Table(),
  // Slots that can't take a tape. They're out of the job, though one may still be a target.
  pub broken_slots: SlotSet = store.Table(),
  pub cart_capacity: Capacity = 1,
  pub operator: Text? = none,      // who has the cart
  pub scan_number: Int = 1,        // of the next scan
  pub last_cabinet: Text? = none,  // where the latest scan was made

  pub audits: store.Table<Text, Audit> = store.Table(),  // each cabinet's latest, by its name
  pub audit_due: SlotSet = store.Table(),                // what the open audits have yet to see
  // What the latest audits stopped waiting for because it was broken, and never saw.
  pub audit_skipped: SlotSet = store.Table(),
  // What the latest audits found, by cabinet and scan number.
  pub findings: store.Table<(Text, Int), Finding> = store.Table(),

  pub last_sought: Text? = none,  // the tape of the latest search, which may have ended
  // What that search has yet to see. Slots with lower numbers here have their turns first.
  pub search_due: store.Table<Slot, Int> = store.Table(),

  // The plan. A step is removed once it's done, so the first is the operator's instruction.
  pub steps: store.Table<Int, Step> = store.Table(),
  pub holds: store.Table<Text, Hold> = store.Table(),  // by barcode
  // The own cabinet of each tape with no target that the plan moves. It keeps its saved name.
  pub homes: store.Table<Text, Name> = store.Table(),
  pub plan_revision: Int = 0,
}

pub State is store.Tables

pub const database = saved_state.Database<State>.new()

// A tape's row is the only record of where it is. What a slot or the cart holds is found through
// these, so the two can't disagree.
pub data TapeIndexes {
  slot: store.Index<Slot>,
  target: store.Index<Slot>,
  missing_from: store.Index<Slot>,
  status: store.Index<Text>,
  shelved_copies: store.Index<Text>,   // by copy set
  copies_off_cart: store.Index<Text>,  // by copy set, including those that are missing
}

pub TapeIndexes is store.Indexes<Text, Tape> {
  fn add_keys(edit self, _barcode: Text, tape: Tape) {
    if tape.place is :shelved(slot) { @slot.add_unique(slot) }
    if tape.target is some(target) { @target.add_unique(target) }
    if tape.place is :missing(some(slot)) { @missing_from.add(slot) }
    @status.add(tape.status().name)
    if tape.copy_set is some(copy_set) {
      if tape.place is :shelved(_) { @shelved_copies.add(copy_set) }
      if tape.place is not :on_cart { @copies_off_cart.add(copy_set) }
    }
  }
}

pub data SlotIndexes { cabinet: store.Index<Text> }

pub SlotIndexes is store.Indexes<Slot, ()> {
  fn add_keys(edit self, slot: Slot, _row: ()) { @cabinet.add(slot.cabinet) }
}

// Removes the cabinet's slots that come after this number.
pub fn remove_slots(edit slots: SlotSet, cabinet: Name, after: Size) {
  claim slots.has_same_origin(old slots)
  claim every slot: Slot {
    is_removed = slot.cabinet == cabinet and slot.number > after
    slots.row(slot) == if is_removed { none } else { (old slots).row(slot) }
  }

  removed = slots.all_with_key(it => it.cabinet, cabinet).keys().filter(slot => slot.number > after)
  for done, slot in removed {
    invariant every each: Slot {
      slots.row(each) == if removed[..done].has(each) { none } else { (old slots).row(each) }
    }

    slots.remove(slot)
  }
}

// Adds or replaces a tape's row. Edits go through here, so that proofs can follow the cart's load.
pub fn put_tape(edit tapes: Tapes, barcode: Str, tape: Tape) {
  claim safety.load(tapes.contents())
    == safety.load((old tapes).contents())
      - safety.load_of((old tapes).row(barcode))
      + safety.load_of(tape)

  tapes.put(barcode, tape)
  proof safety.load_after_edit((old tapes).contents(), tapes.contents(), barcode)
}

pub fn next_number(number: Int) -> Int { number.checked_add(1) else panic("a counter has run out") }

pub fn State.has_slot(self, slot: Slot) -> Bool {
  @cabinets.get(slot.cabinet) is some(cabinet) and slot.number <= cabinet.slots
}

pub fn State.is_broken(self, slot: Slot) -> Bool { @broken_slots.has(slot) }

pub fn State.is_usable(self, slot: Slot) -> Bool { @has_slot(slot) and not @is_broken(slot) }

// Returns the barcode of the tape that's recorded in this slot.
pub fn State.occupant(self, slot: Slot) -> Text? { (try @tapes.find(it => it.slot, slot)).0 }

// Returns the barcode of the tape whose target this slot is.
pub fn State.wanted_by(self, slot: Slot) -> Text? { (try @tapes.find(it => it.target, slot)).0 }

pub fn State.has_busy_tape(self, slot: Slot) -> Bool {
  @tapes.find(it => it.slot, slot) is some((_, tape)) and tape.is_busy
}

pub fn State.slots_to_audit(self, cabinet: Str) -> Int {
  @audit_due.count_by(it => it.cabinet, cabinet)
}

pub fn State.is_auditing(self, cabinet: Str) -> Bool {
  claim result == any slot: Slot { slot.cabinet == cabinet and @audit_due.row(slot) is not none }

  @slots_to_audit(cabinet) > 0
}

pub fn State.searching_for(self) -> Text? {
  if @search_due.size() > 0 { @last_sought } else { none }
}

pub fn State.is_due(self, slot: Slot) -> Bool { @audit_due.has(slot) or @search_due.has(slot) }

// Returns the barcodes of the tapes on the cart.
pub fn State.cart(self) -> List<Text> {
  claim every barcode: Text {
    result.has(barcode) == (@tapes.row(barcode)?.place is some(:on_cart))
  }

  @tapes.all_with_key(it => it.status, Status.on_cart.name).keys()
}

pub fn State.cart_load(self) -> Int {
  // The store's counts stop at this size.
  claim result == min(safety.load(@tapes.contents()), 1 << 50)

  @tapes.count_by(it => it.status, Status.on_cart.name)
}

pub fn State.shelved_copies(self, copy_set: Str) -> Int {
  claim every barcode: Text {
    if @tapes.row(barcode) is some(tape)
        and tape.copy_set == copy_set
        and tape.place is :shelved(_) {
      result > 0
    }
  }

  @tapes.count_by(it => it.shelved_copies, copy_set)
}

fn State.copies_off_cart(self, copy_set: Str) -> Int {
  claim (result > 0) == @has_copy_off_cart(copy_set)

  @tapes.count_by(it => it.copies_off_cart, copy_set)
}

pub fn State.carries_all_copies(self) -> Bool {
  claim result == not @survives_losing_cart()

  carried = @tapes.all_with_key(it => it.status, Status.on_cart.name).values()
  for tape in carried {
    if tape.copy_set is some(copy_set) and @copies_off_cart(copy_set) == 0 { return true }
  }

  false
}

pub type LoadRefusal = unknown_tape | already_on_cart | busy | cart_full | last_copy

pub fn State.load_refusal(self, barcode: Str) -> LoadRefusal? {
  tape = @tapes.get(barcode) else return :unknown_tape
  if tape.place is :on_cart { return :already_on_cart }
  if tape.is_busy { return :busy }
  if @cart_load() >= @cart_capacity { return :cart_full }
  if tape.copy_set is some(copy_set) and not @has_another_shelved(barcode, copy_set) {
    return :last_copy
  }

  none
}

fn State.has_another_shelved(self, barcode: Str, copy_set: Str) -> Bool {
  claim result == replay.has_another_shelved(@tapes.contents(), barcode, copy_set)

  is_counted =
    @tapes.get(barcode) is some(tape) and tape.copy_set == copy_set and tape.place is :shelved(_)
  @shelved_copies(copy_set) > Int(is_counted)
}

// Returns the slots that may hold a renamed copy, which is the last copy of some data under a
// made-up name. A tape that may be renamed isn't picked from one.
pub fn State.renamed_copy_slots(self) -> Set<Slot> {
  claim every slot: Slot {
    result.has(slot) == replay.may_hold_renamed_copy(@tapes.contents(), slot)
  }

  var present = Set<Text>(), slots = Set<Slot>()
  tapes = @tapes.all().values()
  for done, tape in tapes {
    invariant every name in present { not replay.are_all_missing(@tapes.contents(), name) }
    invariant every each in tapes[..done] {
      if each.place is not :missing(_) and each.copy_set is some(name) { present.has(name) }
    }

    if tape.place is not :missing(_) and tape.copy_set is some(name) { present.add(name) }
  }

  for done, tape in tapes {
    invariant every label in slots { replay.may_hold_renamed_copy(@tapes.contents(), label) }
    invariant every lost in tapes[..done] {
      if lost.place is :missing(some(label)) and lost.copy_set is some(name) {
        present.has(name) or slots.has(label)
      }
    }

    :missing(some(slot)) = tape.place else continue
    if tape.copy_set is some(name) and not present.has(name) { slots.add(slot) }
  }

  slots
}

fn State.may_hold_renamed_copy(self, slot: Slot) -> Bool {
  claim result == replay.may_hold_renamed_copy(@tapes.contents(), slot)

  // The count nearly always saves reading every tape.
  @tapes.count_by(it => it.missing_from, slot) > 0 and @renamed_copy_slots().has(slot)
}

// Returns whether this tape has no target or copy set, as one with a made-up name wouldn't.
pub fn State.may_be_renamed(self, barcode: Str) -> Bool {
  @tapes.get(barcode) is some(tape) and tape.target is none and tape.copy_set is none
}

pub spec fn in_order(steps: store.Table<Int, Step>) -> [Step] {
  steps.entries().map(((_, step)) => step)
}

pub spec fn State.steps_left(self) -> [Step] { in_order(@steps) }

pub fn State.next_step(self) -> Step? {
  claim result == @steps_left().first()

  @steps.get(try @steps.all().limit(1).keys().first())
}

// Returns whether the operator could be told to take this step now.
pub fn State.allows(self, step: Step) -> Bool {
  claim result
    == (safety.is_usable(self, step.slot)
      and replay.is_safe(@tapes.contents(), @cart_capacity, step))
  claim if result and step.action is :place(_) | :park(_) {
    every barcode: Text { @tapes.row(barcode)?.place != :shelved(step.slot) }
  }

  if not @is_usable(step.slot) { return false }
  match step.action {
    :check | :look => true
    :pick(barcode) => {
      @occupant(step.slot) == barcode
        and @load_refusal(barcode) is none
        and not (@may_be_renamed(barcode) and @may_hold_renamed_copy(step.slot))
    }
    :place(barcode) | :park(barcode) => {
      @tapes.get(barcode)?.place is some(:on_cart) and @occupant(step.slot) is none
    }
  }
}

pub fn State.allows_next_step(self) -> Bool {
  claim if replay.plan_is_safe(self) { result }

  step = @next_step() else return true
  proof replay.first_and_rest(@tapes.contents(), @cart_capacity, @steps_left())
  @allows(step)
}

// Losing the cart wouldn't lose any duplicated data. This is stated from the rows alone, so that it
// doesn't share a mistake with the indexes.
pub spec fn State.survives_losing_cart(self) -> Bool {
  every barcode: Text {
    if @tapes.row(barcode) is some(tape)
        and tape.place is :on_cart
        and tape.copy_set is some(copy_set) {
      @has_copy_off_cart(copy_set)
    }
  }
}

pub spec fn State.has_copy_off_cart(self, copy_set: Str) -> Bool {
  any barcode: Text {
    @tapes.row(barcode) is some(tape) and tape.copy_set == copy_set and tape.place is not :on_cart
  }
}

pub proof fn new_state_is_safe() { claim State {}.survives_losing_cart() }
