// Each test breaks a rule in `State.rules` on purpose. The routes never do, so nothing else would
// notice if a rule were weakened.
import ./audit
import ./model { Action, Place }
import ./samples { lab, slot }

fn is_allowed(before: State, make_edit: fn(edit State)) -> Bool {
  var after = copy before, tx = saved_state.fake_tx("ann", Moment.epoch())
  make_edit(edit after)
  saved_state.run_rules(before, after, edit tx)
  tx.broken_rule is none
}

fn may_move(start: State, barcode: Str, place: Place, operator: Text? = "ann") -> Bool {
  var before = copy start
  before.operator = operator
  is_allowed(before, state => {
    _ = state.tapes.update(barcode, tape => { tape.place = place })
  })
}

fn write_off(edit state: State, barcode: Str) {
  state.tapes.remove(barcode)
  state.written_off.put(barcode, ())
}

test "only a missing tape can be written off" {
  before = lab(1, [1], ["T1 A-1", "T2 cart", "T3 missing"])
  barcode = each("T1", "T2", "T3")
  expect is_allowed(before, state => write_off(edit state, barcode)) == (barcode == "T3")
}

test "a tape can't leave the records without a trace" {
  expect not is_allowed(lab(1, [1], ["T1 missing"]), state => state.tapes.remove("T1"))
}

test "a written-off tape returns only when the operator on shift scans it in a slot" {
  var before = lab(1, [1], ["T1 missing"])
  write_off(edit before, "T1")
  before.operator = each("ann", "bo")
  (is_scan, ends_write_off) = (each(false, true), each(false, true))
  place = each(Place.shelved(slot("A-1")), Place.on_cart, Place.missing(none))
  is_kept = is_allowed(before, state => {
    if is_scan { state.scan_number += 1 }
    if ends_write_off { state.written_off.remove("T1") }
    state.tapes.insert("T1", Tape { place })
  })

  expect is_kept
    == (before.operator == "ann" and is_scan and ends_write_off and place is :shelved(_))
}

test "a scan doesn't end the write-off of a tape that it didn't see" {
  var before = lab(1, [1], ["T1 missing"])
  write_off(edit before, "T1")
  before.operator = "ann"
  expect not is_allowed(before, state => {
    state.scan_number += 1
    state.written_off.remove("T1")
  })
}

test "the cart is never overfilled" {
  before = lab(2, [1], ["T1 A-1", "T2 cart", "T3 cart"])
  expect not may_move(before, "T1", :on_cart)
  expect not is_allowed(before, state => { state.cart_capacity = 1 })
  expect may_move(State { ..before, cart_capacity: 3 }, "T1", :on_cart)
}

test "a tape is loaded only while a duplicate is in a slot" {
  expect may_move(lab(9, [2], ["T1 A-1 - x", "T2 A-2 - x"]), "T1", :on_cart)
  expect not may_move(lab(9, [2], ["T1 A-1 - x", "T2 cart - x"]), "T1", :on_cart)
  expect not may_move(lab(9, [2], ["T1 A-1 - x", "T2 missing - x"]), "T1", :on_cart)
}

test "the cart isn't left with all the copies by writing off the others" {
  before = lab(9, [1], ["T1 cart - x", "T2 missing - x"])
  expect not is_allowed(before, state => write_off(edit state, "T2"))
}

test "only a scan adds a tape past the limit" {
  (count, is_scan) = (each(max_tapes, max_tapes + 1), each(false, true))
  is_kept = is_allowed(State {}, state => {
    if is_scan { state.scan_number += 1 }
    for number in 0..count {
      state.tapes.insert("{number}", Tape { place: :missing(none) })
    }
  })

  expect is_kept == (count == max_tapes or is_scan)
}

fn may_instruct(capacity: Capacity, action: Action, label: Str) -> Bool {
  before = lab(capacity, [3], ["T1 A-1", "T2 A-2 - x", "T3 cart - x"])
  is_allowed(before, state => state.steps.insert(0, Step { action, slot: slot(label) }))
}

test "an instruction puts a carried tape only in a free slot" {
  action = each(Action.place("T3"), Action.park("T3"))
  expect may_instruct(1, action, "A-3")
  expect not may_instruct(1, action, "A-1") and not may_instruct(1, action, "A-4")
  expect not may_instruct(1, :place("T1"), "A-3")
}

test "an instruction picks a tape only from its slot, and only if it may be loaded" {
  expect may_instruct(2, :pick("T1"), "A-1")
  expect not may_instruct(2, :pick("T1"), "A-3")
  expect not may_instruct(1, :pick("T1"), "A-1")
  expect not may_instruct(2, :pick("T2"), "A-2")
}

test "an instruction doesn't pick a tape that may be a last copy under another name" {
  (renamed, duplicate) = (each("X1 A-1", "X1 A-1 A-2"), each("missing", "cart", "A-3"))
  lost_from = each("A-1", "A-2")
  var before = lab(9, [3], [renamed, "T2 {duplicate} - x"])
  before.tapes.insert("T1", Tape { place: :missing(slot(lost_from)), copy_set: "x" })
  pick = Step { action: :pick("X1"), slot: slot("A-1") }
  expect is_allowed(before, state => state.steps.insert(0, pick))
    != (renamed == "X1 A-1" and duplicate == "missing" and lost_from == "A-1")
}

test "a busy tape is never on the cart" {
  var before = lab(9, [1], ["T1 A-1"])
  _ = before.tapes.update("T1", tape => { tape.is_busy = true })
  expect not may_move(before, "T1", :on_cart)
  expect not before.allows(Step { action: :pick("T1"), slot: slot("A-1") })
}

test "only the operator who has the cart moves a tape" {
  before = lab(9, [1], ["T1 A-1"])
  expect may_move(before, "T1", :on_cart)
  expect not may_move(before, "T1", :on_cart, operator: "bo")
  expect not may_move(before, "T1", :missing(none), operator: none)
  expect not is_allowed(before, state => state.tapes.insert("T2", Tape { place: :on_cart }))
}

test "an audit begins with every slot due, and an added slot becomes due" {
  var before = lab(1, [2], [])
  is_due = each(false, true)
  expect is_due == is_allowed(before, state => {
    state.audits.put("A", Audit {})
    state.audit_due.put(slot("A-1"), ())
    if is_due { state.audit_due.put(slot("A-2"), ()) }
  })

  audit.start(edit before, "A")
  expect is_due == is_allowed(before, state => {
    state.cabinets.put("A", Cabinet { slots: 3 })
    if is_due { state.audit_due.put(slot("A-3"), ()) }
  })
}

test "a scan clears a due slot only in its own cabinet" {
  var before = lab(1, [1, 1], [])
  audit.start(edit before, "A")
  before.operator = "ann"
  before.last_cabinet = each("A", "B")
  is_scan = each(false, true)
  is_kept = is_allowed(before, state => {
    if is_scan { state.scan_number += 1 }
    state.audit_due.remove(slot("A-1"))
  })

  expect is_kept == (is_scan and before.last_cabinet == "A")
}

test "an audit skips only a broken slot, and doesn't forget it" {
  var before = lab(1, [2], [])
  (is_broken, is_skipped) = (each(false, true), each(false, true))
  has_begun = each(false, true)
  if has_begun { audit.start(edit before, "A") }
  is_kept = is_allowed(before, state => {
    if not has_begun { audit.start(edit state, "A") }
    state.audit_due.remove(slot("A-2"))
    if is_broken { state.broken_slots.put(slot("A-2"), ()) }
    if is_skipped { state.audit_skipped.put(slot("A-2"), ()) }
  })

  expect is_kept == (is_broken and is_skipped)
  before.audit_skipped.put(slot("A-1"), ())
  before.audit_due.remove(slot("A-1"))
  expect not is_allowed(before, state => state.audit_skipped.remove(slot("A-1")))
}

test "only a missing tape is searched for" {
  var before = lab(1, [2], ["T1 missing", "T2 A-2"])
  before.last_sought = "T1"
  before.search_due.put(slot("A-1"), 0)
  expect may_move(before, "T1", :missing(slot("A-1")))
  expect not may_move(before, "T1", each(Place.on_cart, Place.shelved(slot("A-1"))))
  expect not is_allowed(before, state => write_off(edit state, "T1"))
  expect not is_allowed(before, state => { state.last_sought = "T2" })
}

test "no tape is recorded in a broken slot" {
  var before = lab(1, [3], ["T1 A-1"])
  before.broken_slots.put(slot("A-2"), ())
  expect may_move(before, "T1", :shelved(slot("A-3")))
  expect not may_move(before, "T1", :shelved(slot("A-2")))
  expect not is_allowed(before, state => {
    state.tapes.insert("T2", Tape { place: :shelved(slot("A-2")) })
  })

  expect is_allowed(before, state => state.broken_slots.put(slot("A-3"), ()))
  expect not is_allowed(before, state => state.broken_slots.put(slot("A-1"), ()))
}

test "no instruction names a broken slot" {
  var before = lab(1, [2], ["T1 cart"])
  action = each(Action.place("T1"), Action.park("T1"), Action.check, Action.look)
  before.steps.insert(0, Step { action, slot: slot("A-1") })
  label = each("A-1", "A-2")
  expect is_allowed(before, state => state.broken_slots.put(slot(label), ())) == (label == "A-2")
}
