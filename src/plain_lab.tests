// A plain version of the records, written from README.md and NOTES.md, which
// scenes/comparison.tests compares with the server. It has no planner and no indexes. Each change
// returns whether it's accepted.

// A place is a slot's label, "cart" or "missing".
pub data PlainTape { place: Text, target: Text? = none, copy_set: Text? = none, busy: Bool = false }

pub data PlainFinding { scan_number: Int, slot: Text, recorded: Text?, seen: Text? }

pub data PlainAudit {
  state: Text = "open",
  due: List<Text>,
  unseen: List<Text>,
  findings: List<PlainFinding> = [],
}

// The tapes that turned up elsewhere since a slot's check was added, and what's said before it.
pub data PlainCheck { turned_up: List<Text> = [], advice: Text = "" }

pub data PlainLab {
  capacity: Int = 1,
  slots: Set<Text> = Set(),
  broken: Set<Text> = Set(),
  slots_to_check: Set<Text> = Set(),
  latest_checks: Map<Text, PlainCheck> = Map(),  // by slot
  tapes: Map<Text, PlainTape> = Map(),
  written_off: Set<Text> = Set(),
  missing_from: Map<Text, Text> = Map(),  // the place that each tape last went missing from
  scans: Int = 0,
  audits: Map<Text, PlainAudit> = Map(),
  searching_for: Text? = none,
  slots_to_search: List<Text> = [],
}

pub fn PlainLab.tapes_in(self, place: Str) -> List<Text> {
  @tapes.keys().filter(barcode => @tapes[barcode].place == place).sorted()
}

fn PlainLab.move(edit self, barcode: Str, place: Str) {
  if place == "missing" { @missing_from[barcode] = @tapes[barcode].place }
  if @searching_for == barcode { _ = @cancel_search() }
  @tapes.get_or_insert(barcode, PlainTape { place }).place = place
}

pub fn PlainLab.load(edit self, barcode: Str) -> Bool {
  tape = @tapes.get(barcode) else return false
  if tape.place == "cart" or tape.busy or @tapes_in("cart").size >= @capacity { return false }
  leaves_a_copy = @tapes.any((name, other) => {
    name != barcode and other.copy_set == tape.copy_set and @slots.has(other.place)
  })

  if tape.copy_set is not none and not leaves_a_copy { return false }
  @move(barcode, "cart")
  true
}

fn PlainLab.add_check(edit self, slot: Str, barcode: Str) {
  if not @slots_to_check.has(slot) { @latest_checks[slot] = PlainCheck {} }
  @slots_to_check.add(slot)
  @latest_checks[slot].turned_up.push(barcode)
}

pub fn PlainLab.words_for(self, action: Str, slot: Str) -> Text {
  advice = if action == "check" { @latest_checks[slot].advice } else { "" }
  "{advice}Scan whatever is in {slot}."
}

pub fn PlainLab.load_loose(edit self, barcode: Str) -> Bool {
  former = copy @tapes.get(barcode)?.place else return false
  if not @load(barcode) { return false }
  if @slots.has(former) { @add_check(former, barcode) }
  true
}

pub fn PlainLab.unload(edit self, barcode: Str, place: Str) -> Bool {
  if not @tapes_in("cart").has(barcode) { return false }
  @move(barcode, place)
  true
}

pub fn PlainLab.see(edit self, slot: Str, seen: Text?) -> Bool {
  if not @slots.has(slot) { return false }
  for barcode in @tapes_in(slot) {
    if seen is not none or not @tapes[barcode].busy { @move(barcode, "missing") }
  }

  awaited_check = @slots_to_check.has(slot)
  _ = @slots_to_check.swap_remove(slot)
  barcode = seen else return true
  if copy @tapes.get(barcode)?.place is some(former) and @slots.has(former) {
    @add_check(former, barcode)
    if awaited_check and @latest_checks[slot].turned_up.has(barcode) {
      @latest_checks[former].advice = "{barcode} was seen in both {slot} and {former}. If each still has one, label the one in {former} with an unused name. "
    }
  }

  _ = @written_off.swap_remove(barcode)
  _ = @broken.swap_remove(slot)
  @move(barcode, slot)
  true
}

pub fn PlainLab.write_off(edit self, barcode: Str) -> Bool {
  @tapes_in("missing").has(barcode) and @try_edit(edited => {
    _ = edited.tapes.swap_remove(barcode)
    edited.written_off.add(barcode)
    if edited.searching_for == barcode { _ = edited.cancel_search() }
  })
}

pub fn PlainLab.set_busy(edit self, barcode: Str, busy: Bool) -> Bool {
  edit tape = @tapes.get(barcode) else return false
  if busy and tape.place == "cart" { return false }
  tape.busy = busy
  true
}

pub fn PlainLab.set_broken(edit self, slot: Str, broken: Bool) -> Bool {
  if not @slots.has(slot) or (broken and not @tapes_in(slot).is_empty()) { return false }
  if not broken {
    _ = @broken.swap_remove(slot)
    return true
  }

  @broken.add(slot)
  _ = @slots_to_check.swap_remove(slot)
  @clear_for_search(slot)
  for _, edit audit in @audits { audit.clear(slot) }
  true
}

// A planner's edit is accepted if the records still make sense after it.
pub fn PlainLab.try_edit(edit self, make_edit: fn(edit PlainLab)) -> Bool {
  var edited = copy self
  make_edit(edit edited)
  if not edited.makes_sense() { return false }
  for slot in edited.slots.keys() {
    if @slots.has(slot) and @tapes_in(slot) == edited.tapes_in(slot) { continue }
    edit audit = edited.audits.get(cabinet_of(slot)) else continue
    if audit.state == "open" {
      audit.due.push_unique(slot)
      audit.unseen.push_unique(slot)
    }
  }

  edited.broken = edited.broken.intersection(edited.slots)
  for _, edit audit in edited.audits { audit.unseen.retain(slot => edited.slots.has(slot)) }

  self = edited
  true
}

fn PlainLab.makes_sense(self) -> Bool {
  for barcode, tape in @tapes {
    if @written_off.has(barcode) or @broken.has(tape.place) { return false }
    others = @tapes.keys().filter(name => name != barcode).map(name => copy @tapes[name])
    if tape.target is some(target) {
      if not @slots.has(target) or others.any(other => other.target == target) { return false }
    }

    if tape.place == "cart" {
      has_copy = others.any(other => other.copy_set == tape.copy_set and other.place != "cart")
      if tape.copy_set is not none and not has_copy { return false }
    } else if tape.place != "missing" {
      if not @slots.has(tape.place) or others.any(other => other.place == tape.place) {
        return false
      }
    }
  }

  @tapes_in("cart").size <= @capacity
    and @slots.has_all(@slots_to_check)
    and (@slots_to_search + @slots_to_audit()).all(slot => @slots.has(slot))
}

// A label here is one letter and one digit, so labels also sort by cabinet and number.
fn cabinet_of(slot: Str) -> Text { slot[..1] }

fn PlainLab.slots_to_audit(self) -> List<Text> {
  @audits.values().flat_map(audit => copy audit.due).sorted()
}

fn PlainLab.may_look_empty(self, slot: Str) -> Bool {
  @tapes_in(slot).all(barcode => @tapes[barcode].busy)
}

fn PlainLab.has_busy_tape(self, slot: Str) -> Bool {
  @tapes_in(slot).any(barcode => @tapes[barcode].busy)
}

pub fn PlainLab.first_due_busy_tape(self) -> Text? {
  due = (@slots_to_search + @slots_to_audit()).sorted()
  @tapes_in(try due.first_where(slot => @has_busy_tape(slot))).first()
}

pub fn PlainLab.start_audit(edit self, cabinet: Str) -> Bool {
  if @audits.get(cabinet)?.state == "open" { return false }
  slots = @slots.keys().filter(slot => cabinet_of(slot) == cabinet)
  var audit = PlainAudit { due: slots, unseen: slots }
  for slot in @broken { audit.clear(slot) }
  @audits[cabinet] = audit
  true
}

fn PlainAudit.clear(edit self, slot: Str) {
  @due.retain(due => due != slot)
  if @state == "open" and @due.is_empty() {
    @state = if @unseen.is_empty() { "finished" } else { "incomplete" }
  }
}

pub fn PlainLab.cancel_audit(edit self, cabinet: Str) -> Bool {
  edit audit = @audits.get(cabinet) else return false
  if audit.state != "open" { return false }
  audit.state = "cancelled"
  audit.due.clear()
  true
}

pub fn PlainLab.start_search(edit self, barcode: Str) -> Bool {
  if not @tapes_in("missing").has(barcode) { return false }
  slots = @slots.keys().sorted()
  var near = List<Text>()
  if @missing_from.get(barcode) is some(last) and last != "cart" {
    for distance in 0..=2 {
      near += slots.filter(
        slot => slot[0] == last[0] and (Int(slot[2]) - last[2]).abs() == distance
      )
    }
  }

  @slots_to_search = near + slots.filter(slot => not near.has(slot) and @may_look_empty(slot))
  @slots_to_search.retain(slot => not @broken.has(slot))
  @searching_for = if @slots_to_search.is_empty() { none } else { barcode }
  true
}

pub fn PlainLab.cancel_search(edit self) -> Bool {
  @slots_to_search.clear()
  @searching_for.take() is not none
}

fn PlainLab.clear_for_search(edit self, slot: Str) {
  @slots_to_search.retain(due => due != slot)
  if @slots_to_search.is_empty() { @searching_for = none }
}

// Counts an accepted scan toward the audits and the search. `before` is the records before it.
pub fn PlainLab.count_scan(edit self, before: PlainLab, slot: Str, seen: Text?, outcome: Str) {
  @scans += 1
  @clear_for_search(slot)
  finding = PlainFinding {
    scan_number: @scans,
    slot,
    recorded: before.tapes_in(slot).first(),
    seen,
  }

  edit audit = @audits.get(cabinet_of(slot)) else return
  if audit.state != "open" or (seen is none and before.has_busy_tape(slot)) { return }
  if outcome == "revised" { audit.findings.push(finding) }
  audit.unseen.retain(unseen => unseen != slot)
  audit.clear(slot)
}

pub data PlainStep { action: Text, tape: Text?, slot: Text }

// Returns the whole plan that has these moves.
pub fn PlainLab.plan_around(self, moves: [PlainStep]) -> List<PlainStep> {
  var steps = List<PlainStep>(), search_at = 0
  var shelved_sets =
    @tapes.values().filter(tape => @slots.has(tape.place)).map(tape => copy tape.copy_set)
  checks = scans_of("check", @slots_to_check.keys().sorted())
  for move in moves {
    steps += checks.filter(check => cabinet_of(check.slot) == cabinet_of(move.slot)) + [move]
    copy_set = @tapes[move.tape else panic("a move has a tape")].copy_set
    if copy_set is not none and not shelved_sets.has(copy_set) {
      shelved_sets.push(copy_set)
      search_at = steps.size
    }
  }

  audited = @slots_to_audit().filter(slot => not @has_busy_tape(slot))
  later = steps[search_at..] + checks + scans_of("look", audited)
  var plan = List<PlainStep>()
  for step in steps[..search_at] + scans_of("look", @slots_to_search) + later {
    if step.tape is not none or plan.all(earlier => earlier.slot != step.slot) { plan.push(step) }
  }

  plan
}

fn scans_of(action: Str, slots: [Text]) -> List<PlainStep> {
  slots.map(slot => PlainStep { action, tape: none, slot })
}

// Follows a plan, expecting each step to be safe. Returns the tapes that it leaves out of place.
pub fn PlainLab.left_undone_by(self, steps: [PlainStep]) -> List<Text> {
  var lab = copy self
  for step in steps {
    expect lab.slots.has(step.slot) and not lab.broken.has(step.slot)
    expect step.action == "look" or lab.slots_to_check.has(step.slot) == (step.action == "check")
    _ = lab.slots_to_check.swap_remove(step.slot)
    barcode = step.tape else continue
    if step.action == "pick" {
      expect lab.tapes_in(step.slot) == [barcode]
      expect lab.load(barcode)
    } else {
      expect lab.tapes_in(step.slot).is_empty()
      expect lab.unload(barcode, step.slot)
    }
  }

  expect lab.slots_to_check.is_empty()
  lab.tapes.retain((_, tape) => {
    tape.place == "cart"
      or (tape.place != "missing" and tape.place != (tape.target else tape.place))
  })

  lab.tapes.keys().sorted()
}
