// The stored data, and the rules that every change to it has to keep.
import server/saved_state { Tx }
import server/store
import ./model {
  max_tapes, Audit, Cabinet, Capacity, Doubt, Finding, Hold, Name, Slot, Status, Step, Tape,
}
import ./replay
import ./safety

pub type Tapes = store.Table<Text, Tape, store.InMemory, TapeIndexes>

pub type SlotSet = store.Table<Slot, (), store.InMemory, SlotIndexes>

pub type State {
  pub cabinets: store.Table<Text, Cabinet> = store.Table(),  // by name
  pub tapes: Tapes = store.Table(),                          // by barcode
  // The barcodes of tapes that were written off, and haven't been scanned since.
  pub written_off: store.Table<Text, ()> = store.Table(),
  // The slots that await a check, and why. Use these two only through checks.stet.
  pub doubtful_slots: store.Table<Slot, ()> = store.Table(),
  pub doubts: store.Table<Slot, Doubt> = store.Table(),
  // Slots that can't take a tape. They're out of the job, though one may still be a target.
  pub broken_slots: SlotSet = store.Table(),
  pub cart_capacity: Capacity = 1,
  pub operator: Text? = none,      // who has the cart
  pub scan_number: Int = 1,        // of the next scan
  pub last_cabinet: Text? = none,  // where the latest scan was made

  pub audits: store.Table<Text, Audit> = store.Table(),  // each cabinet's latest, by its name
  pub audit_due: SlotSet = store.Table(),                // what the open audits have yet to see
  // What the latest audits stopped waiting for because it was broken, and never saw.
  pub audit_skipped: SlotSet = store.Table(),
  // What the latest audits found, by cabinet and scan number.
  pub findings: store.Table<(Text, Int), Finding> = store.Table(),

  pub last_sought: Text? = none,  // the tape of the latest search, which may have ended
  // What that search has yet to see. Slots with lower numbers here have their turns first.
  pub search_due: store.Table<Slot, Int> = store.Table(),

  // The plan. A step is removed once it's done, so the first is the operator's instruction.
  pub steps: store.Table<Int, Step> = store.Table(),
  pub holds: store.Table<Text, Hold> = store.Table(),  // by barcode
  // The own cabinet of each tape with no target that the plan moves. It keeps its saved name.
  pub homes: store.Table<Text, Name> = store.Table(),
  pub plan_revision: Int = 0,
}

pub State is store.Tables

pub const database = saved_state.Database<State>.new()

// A tape's row is the only record of where it is. What a slot or the cart holds is found through
// these, so the two can't disagree.
pub data TapeIndexes {
  slot: store.Index<Slot>,
  target: store.Index<Slot>,
  missing_from: store.Index<Slot>,
  status: store.Index<Text>,
  shelved_copies: store.Index<Text>,   // by copy set
  copies_off_cart: store.Index<Text>,  // by copy set, including those that are missing
}

pub TapeIndexes is store.Indexes<Text, Tape> {
  fn add_keys(edit self, _barcode: Text, tape: Tape) {
    if tape.place is :shelved(slot) { @slot.add_unique(slot) }
    if tape.target is some(target) { @target.add_unique(target) }
    if tape.place is :missing(some(slot)) { @missing_from.add(slot) }
    @status.add(tape.status().name)
    if tape.copy_set is some(copy_set) {
      if tape.place is :shelved(_) { @shelved_copies.add(copy_set) }
      if tape.place is not :on_cart { @copies_off_cart.add(copy_set) }
    }
  }
}

pub data SlotIndexes { cabinet: store.Index<Text> }

pub SlotIndexes is store.Indexes<Slot, ()> {
  fn add_keys(edit self, slot: Slot, _row: ()) { @cabinet.add(slot.cabinet) }
}

// Removes the cabinet's slots that come after this number.
pub fn remove_slots(edit slots: SlotSet, cabinet: Name, after: Size) {
  claim slots.has_same_origin(old slots)
  claim every slot: Slot {
    is_removed = slot.cabinet == cabinet and slot.number > after
    slots.row(slot) == if is_removed { none } else { (old slots).row(slot) }
  }

  removed = slots.all_with_key(it => it.cabinet, cabinet).keys().filter(slot => slot.number > after)
  for done, slot in removed {
    invariant every each: Slot {
      slots.row(each) == if removed[..done].has(each) { none } else { (old slots).row(each) }
    }

    slots.remove(slot)
  }
}

// Adds or replaces a tape's row. Edits go through here, so that proofs can follow the cart's load.
pub fn put_tape(edit tapes: Tapes, barcode: Str, tape: Tape) {
  claim safety.load(tapes.contents())
    == safety.load((old tapes).contents())
      - safety.load_of((old tapes).row(barcode))
      + safety.load_of(tape)

  tapes.put(barcode, tape)
  proof safety.load_after_edit((old tapes).contents(), tapes.contents(), barcode)
}

pub fn next_number(number: Int) -> Int { number.checked_add(1) else panic("a counter has run out") }

pub fn State.has_slot(self, slot: Slot) -> Bool {
  @cabinets.get(slot.cabinet) is some(cabinet) and slot.number <= cabinet.slots
}

pub fn State.is_broken(self, slot: Slot) -> Bool { @broken_slots.has(slot) }

pub fn State.is_usable(self, slot: Slot) -> Bool { @has_slot(slot) and not @is_broken(slot) }

// Returns the barcode of the tape that's recorded in this slot.
pub fn State.occupant(self, slot: Slot) -> Text? { (try @tapes.find(it => it.slot, slot)).0 }

// Returns the barcode of the tape whose target this slot is.
pub fn State.wanted_by(self, slot: Slot) -> Text? { (try @tapes.find(it => it.target, slot)).0 }

pub fn State.has_busy_tape(self, slot: Slot) -> Bool {
  @tapes.find(it => it.slot, slot) is some((_, tape)) and tape.is_busy
}

pub fn State.slots_to_audit(self, cabinet: Str) -> Int {
  @audit_due.count_by(it => it.cabinet, cabinet)
}

pub fn State.is_auditing(self, cabinet: Str) -> Bool {
  claim result == any slot: Slot { slot.cabinet == cabinet and @audit_due.row(slot) is not none }

  @slots_to_audit(cabinet) > 0
}

fn State.is_skipped_as_broken(self, slot: Slot) -> Bool {
  @is_broken(slot) and @audit_skipped.has(slot)
}

// Returns whether all the cabinet's slots after this number are due for its audit, or skipped.
fn State.is_all_due(self, cabinet: Str, after: Size) -> Bool {
  claim result == every slot: Slot {
    if slot.cabinet == cabinet and slot.number > after and safety.exists(@cabinets, slot) {
      @audit_due.row(slot) is not none or @is_skipped_as_broken(slot)
    }
  }

  name = Name.of(cabinet) else return true
  for index in after..(@cabinets.get(name)?.slots else 0) {
    slot = Slot { cabinet: name, number: index + 1 }
    if not @audit_due.has(slot) and not @is_skipped_as_broken(slot) { return false }
  }

  true
}

pub fn State.searching_for(self) -> Text? {
  if @search_due.size() > 0 { @last_sought } else { none }
}

fn State.seeks_only_missing(self) -> Bool {
  claim result == safety.seeks_only_missing(self)

  @search_due.size() == 0
    or (@last_sought is some(barcode) and @tapes.get(barcode)?.place is some(:missing(_)))
}

pub fn State.is_due(self, slot: Slot) -> Bool { @audit_due.has(slot) or @search_due.has(slot) }

// Returns the barcodes of the tapes on the cart.
pub fn State.cart(self) -> List<Text> {
  claim every barcode: Text {
    result.has(barcode) == (@tapes.row(barcode)?.place is some(:on_cart))
  }

  @tapes.all_with_key(it => it.status, Status.on_cart.name).keys()
}

pub fn State.cart_load(self) -> Int {
  // The store's counts stop at this size.
  claim result == min(safety.load(@tapes.contents()), 1 << 50)

  @tapes.count_by(it => it.status, Status.on_cart.name)
}

pub fn State.shelved_copies(self, copy_set: Str) -> Int {
  claim every barcode: Text {
    if @tapes.row(barcode) is some(tape)
        and tape.copy_set == copy_set
        and tape.place is :shelved(_) {
      result > 0
    }
  }

  @tapes.count_by(it => it.shelved_copies, copy_set)
}

fn State.copies_off_cart(self, copy_set: Str) -> Int {
  claim (result > 0) == @has_copy_off_cart(copy_set)

  @tapes.count_by(it => it.copies_off_cart, copy_set)
}

pub fn State.carries_all_copies(self) -> Bool {
  claim result == not @survives_losing_cart()

  carried = @tapes.all_with_key(it => it.status, Status.on_cart.name).values()
  for tape in carried {
    if tape.copy_set is some(copy_set) and @copies_off_cart(copy_set) == 0 { return true }
  }

  false
}

pub type LoadRefusal = unknown_tape | already_on_cart | busy | cart_full | last_copy

pub fn State.load_refusal(self, barcode: Str) -> LoadRefusal? {
  tape = @tapes.get(barcode) else return :unknown_tape
  if tape.place is :on_cart { return :already_on_cart }
  if tape.is_busy { return :busy }
  if @cart_load() >= @cart_capacity { return :cart_full }
  if tape.copy_set is some(copy_set) and not @has_another_shelved(barcode, copy_set) {
    return :last_copy
  }

  none
}

fn State.has_another_shelved(self, barcode: Str, copy_set: Str) -> Bool {
  claim result == replay.has_another_shelved(@tapes.contents(), barcode, copy_set)

  is_counted =
    @tapes.get(barcode) is some(tape) and tape.copy_set == copy_set and tape.place is :shelved(_)
  @shelved_copies(copy_set) > Int(is_counted)
}

// Returns the slots that may hold a renamed copy, which is the last copy of some data under a
// made-up name. A tape that may be renamed isn't picked from one.
pub fn State.renamed_copy_slots(self) -> Set<Slot> {
  claim every slot: Slot {
    result.has(slot) == replay.may_hold_renamed_copy(@tapes.contents(), slot)
  }

  var present = Set<Text>(), slots = Set<Slot>()
  tapes = @tapes.all().values()
  for done, tape in tapes {
    invariant every name in present { not replay.are_all_missing(@tapes.contents(), name) }
    invariant every each in tapes[..done] {
      if each.place is not :missing(_) and each.copy_set is some(name) { present.has(name) }
    }

    if tape.place is not :missing(_) and tape.copy_set is some(name) { present.add(name) }
  }

  for done, tape in tapes {
    invariant every label in slots { replay.may_hold_renamed_copy(@tapes.contents(), label) }
    invariant every lost in tapes[..done] {
      if lost.place is :missing(some(label)) and lost.copy_set is some(name) {
        present.has(name) or slots.has(label)
      }
    }

    :missing(some(slot)) = tape.place else continue
    if tape.copy_set is some(name) and not present.has(name) { slots.add(slot) }
  }

  slots
}

fn State.may_hold_renamed_copy(self, slot: Slot) -> Bool {
  claim result == replay.may_hold_renamed_copy(@tapes.contents(), slot)

  // The count nearly always saves reading every tape.
  @tapes.count_by(it => it.missing_from, slot) > 0 and @renamed_copy_slots().has(slot)
}

// Returns whether this tape has no target or copy set, as one with a made-up name wouldn't.
pub fn State.may_be_renamed(self, barcode: Str) -> Bool {
  @tapes.get(barcode) is some(tape) and tape.target is none and tape.copy_set is none
}

pub spec fn in_order(steps: store.Table<Int, Step>) -> [Step] {
  steps.entries().map(((_, step)) => step)
}

pub spec fn State.steps_left(self) -> [Step] { in_order(@steps) }

pub fn State.next_step(self) -> Step? {
  claim result == @steps_left().first()

  @steps.get(try @steps.all().limit(1).keys().first())
}

// Returns whether the operator could be told to take this step now.
pub fn State.allows(self, step: Step) -> Bool {
  claim result
    == (safety.is_usable(self, step.slot)
      and replay.is_safe(@tapes.contents(), @cart_capacity, step))
  claim if result and step.action is :place(_) | :park(_) {
    every barcode: Text { @tapes.row(barcode)?.place != :shelved(step.slot) }
  }

  if not @is_usable(step.slot) { return false }
  match step.action {
    :check | :look => true
    :pick(barcode) => {
      @occupant(step.slot) == barcode
        and @load_refusal(barcode) is none
        and not (@may_be_renamed(barcode) and @may_hold_renamed_copy(step.slot))
    }
    :place(barcode) | :park(barcode) => {
      @tapes.get(barcode)?.place is some(:on_cart) and @occupant(step.slot) is none
    }
  }
}

pub fn State.allows_next_step(self) -> Bool {
  claim if replay.plan_is_safe(self) { result }

  step = @next_step() else return true
  proof replay.first_and_rest(@tapes.contents(), @cart_capacity, @steps_left())
  @allows(step)
}

fn is_busy_on_cart(row: Tape?) -> Bool {
  row is some(tape) and tape.is_busy and tape.place is :on_cart
}

// Losing the cart wouldn't lose any duplicated data. This is stated from the rows alone, so that it
// doesn't share a mistake with the indexes.
pub spec fn State.survives_losing_cart(self) -> Bool {
  every barcode: Text {
    if @tapes.row(barcode) is some(tape)
        and tape.place is :on_cart
        and tape.copy_set is some(copy_set) {
      @has_copy_off_cart(copy_set)
    }
  }
}

pub spec fn State.has_copy_off_cart(self, copy_set: Str) -> Bool {
  any barcode: Text {
    @tapes.row(barcode) is some(tape) and tape.copy_set == copy_set and tape.place is not :on_cart
  }
}

pub proof fn new_state_is_safe() { claim State {}.survives_losing_cart() }

pub State is saved_state.Stored {
  fn rules(before: State, after: State, edit tx: Tx) {
    State {
      cabinets,
      tapes,
      written_off,
      doubtful_slots: _,
      doubts: _,
      broken_slots,
      cart_capacity,
      operator: _,
      scan_number,
      last_cabinet,
      audits,
      audit_due,
      audit_skipped,
      findings: _,
      last_sought: _,
      search_due: _,
      steps: _,
      holds: _,
      homes: _,
      plan_revision: _,
    } = after

    none_dropped = tapes.all_changes(before.tapes, (_, was, now) => {
      now is not none or was?.place is some(:missing(_))
    })

    kept_none_dropped = tx.keeps_rule("only a missing tape can be written off", none_dropped)
    proved require kept_none_dropped

    stay_off = tapes.all_changes(before.tapes, (barcode, was, now) => match (was, now) {
      (some(_), none) => written_off.has(barcode)
      (none, some(_)) => not written_off.has(barcode)
      else => true
    })

    kept_stay_off = tx.keeps_rule("a tape that leaves the records stays written off", stay_off)
    proved require kept_stay_off

    is_scan = before.operator == tx.user_id and scan_number != before.scan_number
    seen_again = written_off.all_changes(before.written_off, (barcode, _, now) => {
      now is not none or (is_scan and tapes.get(barcode)?.place is some(:shelved(_)))
    })

    kept_seen_again = tx.keeps_rule("only a scan in a slot ends a write-off", seen_again)
    proved require kept_seen_again

    copy_stays = tapes.all_changes(before.tapes, (_, was, now) => {
      tape = now else return true
      copy_set = tape.copy_set else return true
      tape.place is not :on_cart
        or was?.place is some(:on_cart)
        or after.shelved_copies(copy_set) > 0
    })

    kept_copy_stays =
      tx.keeps_rule("a tape is loaded only while a duplicate is in a slot", copy_stays)
    proved require kept_copy_stays

    busy_stay = tapes.all_changes(before.tapes, (_, was, now) => {
      is_busy_on_cart(was) or not is_busy_on_cart(now)
    })

    kept_busy_stay = tx.keeps_rule("a busy tape is never on the cart", busy_stay)
    proved require kept_busy_stay

    by_operator = before.operator == tx.user_id
      or tapes.all_changes(before.tapes, (_, was, now) => {
        tape = now else return true
        if was is some(former) { tape.place == former.place } else { tape.place is not :on_cart }
      })

    kept_by_operator = tx.keeps_rule("only the operator who has the cart moves a tape", by_operator)
    proved require kept_by_operator

    load_fits = after.cart_load() <= cart_capacity
    nothing_loaded = tapes.all_changes(before.tapes, (_, was, now) => {
      now?.place is not some(:on_cart) or was?.place is some(:on_cart)
    })

    // Only loading a tape or resizing the cart could overfill it.
    kept_load_fits = tx.keeps_rule(
      "the cart is never overfilled",
      load_fits or (nothing_loaded and cart_capacity == before.cart_capacity),
    )
    proved require kept_load_fits

    kept_limit = tx.keeps_rule(
      "only a scan adds a tape past the limit",
      tapes.size() <= max(max_tapes, before.tapes.size()) or scan_number != before.scan_number,
    )
    proved require kept_limit

    all_due = audits.all_changes(before.audits, (name, _, now) => {
      now is some(audit) and (audit.is_cancelled or after.is_all_due(name, 0))
    })
      and cabinets.all_changes(before.cabinets, (name, was, _) => {
        not before.is_auditing(name) or after.is_all_due(name, was?.slots else 0)
      })

    kept_all_due = tx.keeps_rule("an audit takes in every slot, even one that's added", all_due)
    proved require kept_all_due

    stay_due = audit_due.all_changes(before.audit_due, (slot, _, now) => {
      now is not none
        or (is_scan and last_cabinet == slot.cabinet)
        or audits.get(slot.cabinet)?.is_cancelled == true
        or after.is_skipped_as_broken(slot)
    })

    kept_stay_due = tx.keeps_rule("only scans in its cabinet finish an audit", stay_due)
    proved require kept_stay_due

    stay_skipped = audit_skipped.all_changes(before.audit_skipped, (slot, _, now) => {
      now is not none
        or (is_scan and last_cabinet == slot.cabinet)
        or audit_due.has(slot)
        or not after.has_slot(slot)
    })

    kept_stay_skipped =
      tx.keeps_rule("an audit doesn't forget a slot that it skipped", stay_skipped)
    proved require kept_stay_skipped

    kept_search = tx.keeps_rule(
      "only a missing tape is searched for",
      after.seeks_only_missing() or not before.seeks_only_missing(),
    )
    proved require kept_search

    broken_are_empty = tapes.all_changes(before.tapes, (_, was, now) => {
      slot = now?.slot() else return true
      was?.slot() == slot or not broken_slots.has(slot)
    })
      and broken_slots.all_changes(before.broken_slots, (slot, _, now) => {
        now is none or tapes.count_by(it => it.slot, slot) == 0
      })

    kept_empty = tx.keeps_rule("no tape is recorded in a broken slot", broken_are_empty)
    proved require kept_empty

    tx.guard_rule("the cart never carries all the copies", not after.carries_all_copies())
    is_safe = after.allows_next_step()
    tx.guard_rule("the next instruction is safe", is_safe)

    // A new server starts out with all of these, so those two guards never refuse a change.
    if not tx.skips_proof {
      proved require if before.survives_losing_cart() { after.survives_losing_cart() }
      proved require if safety.seeks_only_missing(before) and replay.has_no_stale_look(before) {
        replay.has_no_stale_look(after)
      }

      proved require if safety.records_are_sound(before) { safety.records_are_sound(after) }
      proved require if safety.records_are_sound(before) and replay.plan_is_safe(before) {
        replay.plan_is_safe(after) and is_safe
      }
    }
  }
}
