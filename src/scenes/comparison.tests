// Sends random requests to both the server and the plain records, and compares them after each.
import json { Json }
import random { Rng }
import server/scenarios { Reply }
import ../main { client, with_server }
import ../plain_lab { PlainFinding, PlainLab, PlainStep, PlainTape }
import ./helpers {
  broken_in, cancel_audit, expect_no_change, mark_broken, mark_busy, on_shift, plan_revision,
  resize, restart, send_scan, set_cart, set_tapes, start_audit, start_search,
}

with scenarios

data ShownTape {
  barcode: Text,
  status: Text,
  slot: Text?,
  target: Text?,
  copy_set: Text?,
  busy: Bool,
}

data ShownTapes is Json { tapes: List<ShownTape> }
data ShownPlan is Json { steps: List<PlainStep> }
data WordedStep { action: Text, slot: Text, say: Text }
data WordedPlan is Json { steps: List<WordedStep> }
data ShownHold { barcode: Text }
data ShownHolds is Json { holds: List<ShownHold> }
data ShownAudit is Json { state: Text, slots_due: Int, findings: List<PlainFinding> }

// Compares all that the server shows with the plain records, and returns the plan.
fn expect_agreement(lab: PlainLab) -> List<PlainStep> {
  pat = client("pat")
  tapes = json.decode<ShownTapes>(pat.get("/tapes").body).tapes
  expect lab.tapes == Map.of(tapes, tape => {
    place = tape.slot else if tape.status == "on_cart" { "cart" } else { tape.status }
    (
      copy tape.barcode,
      PlainTape { place, target: tape.target, copy_set: tape.copy_set, busy: tape.busy },
    )
  })

  expect broken_in("A") + broken_in("B") == lab.broken.keys().sorted()
  shown_plan = pat.get("/plan").body
  for step in json.decode<WordedPlan>(shown_plan).steps {
    if step.action is "check" | "look" { expect step.say == lab.words_for(step.action, step.slot) }
  }

  steps = json.decode<ShownPlan>(shown_plan).steps
  holds = json.decode<ShownHolds>(pat.get("/holds").body).holds
  expect lab.left_undone_by(steps) == holds.map(hold => copy hold.barcode)
  expect steps == lab.plan_around(steps.filter(step => step.tape is not none))
  guide = pat.get("/guide")
  expect guide.json_at("cart.tapes") == json.encode(lab.tapes_in("cart"))
  expect guide.json_at("searching_for") == json.encode(lab.searching_for)
  awaited = if steps.is_empty() { lab.first_due_busy_tape() } else { none }
  expect guide.json_at("awaits_release") == json.encode(awaited)
  says_why = not holds.is_empty() or guide.int_at("missing") > 0 or awaited is not none
  expect (guide.text_at("progress") == "waiting") == (steps.is_empty() and says_why)
  for name, audit in lab.audits {
    expect json.decode<ShownAudit>(pat.get("/cabinets/{name}/audit").body)
      == ShownAudit { state: audit.state, slots_due: audit.due.size, findings: audit.findings }
  }

  steps
}

data SentEntry is Json { barcode: Text, slot: Text?, target: Text??, copy_set: Text?? }

fn any_slot(edit rng: Rng) -> Text { "{["A", "B"][rng.below(2)]}-{1 + rng.below(3)}" }

fn expect_answer(reply: Reply, is_accepted: Bool) {
  if is_accepted { expect reply.status() == 200 } else { expect reply.status() is 400 | 404 | 409 }
}

// Most scans are in the slot that the step names, and many find the tape that it names.
fn scan_both(edit lab: PlainLab, edit rng: Rng, steps: [PlainStep]) {
  step: PlainStep? = steps.first()
  var slot = any_slot(edit rng), seen: Text? = none
  if rng.below(3) > 0 { seen = "T{rng.below(7)}" }
  if step is some(asked) and rng.below(4) > 0 {
    slot = asked.slot
    if rng.below(4) > 0 {
      seen = if asked.action == "look" { lab.tapes_in(slot).first() } else { asked.tape }
    }
  }

  (before, revision) = (copy lab, plan_revision())
  reply = send_scan(slot, seen)
  if seen is some(barcode) and step == PlainStep { action: "pick", tape: seen, slot } {
    expect reply.text_at("outcome") == "picked"
    expect lab.load(barcode)
  } else {
    expect_answer(reply, lab.see(slot, seen))
  }

  if not lab.slots.has(slot) { return }
  outcome = reply.text_at("outcome")
  lab.count_scan(before, slot, seen, outcome)
  if steps.find(PlainStep { action: "look", tape: none, slot }) is some(turn) {
    matches = lab.tapes == before.tapes
    expect outcome == if matches { "as_recorded" } else { "revised" }
    expect plan_revision() == revision + Int(turn > 0 or not matches)
  }
}

fn list_in_both(edit lab: PlainLab, edit rng: Rng, barcode: Str) {
  var tape = lab.tapes.get(barcode) else PlainTape { place: any_slot(edit rng) }
  tape.target = if rng.below(6) > 0 { any_slot(edit rng) } else { none }
  tape.copy_set = if rng.below(2) > 0 { "set{rng.below(4) / 3}" } else { none }
  slot: Text? = if lab.tapes.has(barcode) { none } else { tape.place }
  entry = SentEntry { barcode, slot, target: some(tape.target), copy_set: some(tape.copy_set) }
  reply = set_tapes(json.encode(entry))
  expect reply.contains("written_off") == lab.written_off.has(barcode)
  expect_answer(reply, lab.try_edit(edited => { edited.tapes[barcode] = tape }))
}

fn resize_in_both(edit lab: PlainLab, cabinet: Str, size: Int) {
  expect_answer(
    resize(cabinet, size),
    lab.try_edit(edited => {
      edited.slots.retain(slot => not slot.starts_with(cabinet))
      for number in 1..=size { edited.slots.add("{cabinet}-{number}") }
    }),
  )
}

fn audit_or_search_in_both(edit lab: PlainLab, edit rng: Rng) {
  cabinet = ["A", "B"][rng.below(2)]
  barcodes = lab.tapes_in("missing") + ["T{rng.below(7)}"]
  barcode = barcodes[rng.below(barcodes.size)]
  match rng.below(8) {
    0 => expect_answer(cancel_audit(cabinet), lab.cancel_audit(cabinet))
    1 => expect_answer(client("bo").delete("/search"), lab.cancel_search())
    2 | 3 => expect_answer(start_audit(cabinet), lab.start_audit(cabinet))
    else => expect_answer(start_search(barcode), lab.start_search(barcode))
  }
}

fn mark_slot_in_both(edit lab: PlainLab, edit rng: Rng) {
  (slot, broken) = (any_slot(edit rng), rng.below(3) > 0)
  (was_broken, revision) = (lab.broken.has(slot), plan_revision())
  expect_answer(mark_broken(slot, broken), lab.set_broken(slot, broken))
  expect plan_revision() == revision + Int(lab.broken.has(slot) != was_broken)
}

fn change_both(edit lab: PlainLab, edit rng: Rng, steps: [PlainStep]) {
  (pat, ann) = (client("pat"), client("ann"))
  (barcode, size, busy) = ("T{rng.below(7)}", 1 + rng.below(3), rng.below(2) == 0)
  match rng.below(25) {
    0 => expect_answer(ann.post("/tapes/{barcode}/found", ""), lab.load_loose(barcode))
    1 => expect_answer(ann.post("/tapes/{barcode}/lost", ""), lab.unload(barcode, "missing"))
    2 => if lab.tapes.get(barcode)?.busy == busy {
      expect_no_change(() => mark_busy(barcode, busy))
    } else {
      expect_answer(mark_busy(barcode, busy), lab.set_busy(barcode, busy))
    }
    3 => expect_answer(pat.delete("/tapes/{barcode}"), lab.write_off(barcode))
    4 => expect_answer(set_cart(size), lab.try_edit(edited => { edited.capacity = size }))
    5 => resize_in_both(edit lab, "B", size)
    6 => restart()
    7..=11 => list_in_both(edit lab, edit rng, barcode)
    12 => for missing in lab.tapes_in("missing") {
      expect_answer(pat.delete("/tapes/{missing}"), lab.write_off(missing))
    }
    else => scan_both(edit lab, edit rng, steps)
  }
}

fn compare_with_plain_records(seed: u64, has_looks: Bool, slots_break: Bool = false) {
  with_server(() => {
    var lab = PlainLab {}, rng = random.new(seed)
    _ = on_shift("ann")
    for cabinet in ["A", "B"] { resize_in_both(edit lab, cabinet, 3) }
    for number in 0..7 { list_in_both(edit lab, edit rng, "T{number}") }
    var steps = expect_agreement(lab)
    for _ in 0..40 {
      if slots_break and rng.below(4) == 0 {
        mark_slot_in_both(edit lab, edit rng)
      } else if has_looks and rng.below(4) == 0 {
        audit_or_search_in_both(edit lab, edit rng)
      } else {
        change_both(edit lab, edit rng, steps)
      }

      steps = expect_agreement(lab)
    }
  })
}

test "the server agrees with plain records, and its whole plan is safe, after any requests" (
  seed: u64,
) {
  compare_with_plain_records(seed, false)
}

test "the server agrees with plain records during audits and searches" (seed: u64) {
  compare_with_plain_records(seed, true)
}

test "the server agrees with plain records as slots break and are mended" (seed: u64) {
  compare_with_plain_records(seed, true, slots_break: true)
}

test "the plain records also refuse to list a tape in a broken slot" {
  compare_with_plain_records(30457588, true, slots_break: true)
}
