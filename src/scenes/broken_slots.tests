// A broken slot is out of the job.
import tasks
import server/scenarios
import ../main { client }
import ./helpers {
  audit_of, awaits_release, broken_in, expect_conflict, expect_no_change, guide_and_plan,
  holds_shown, is_searching, mark_broken, mark_busy, next_scan, plan_in_words, plan_revision,
  resize, restart, send_scan, set_tapes, start_audit, start_search, with_lab, with_pair,
}

with scenarios

test "only a real slot with no tape recorded in it can be marked as broken" {
  with_pair(() => {
    for slot in ["A-5", "A-0", "A", "Z-1"] {
      expect mark_broken(slot, true).status() == 404 and mark_broken(slot, false).status() == 404
    }

    expect client("ann").put("/slots/A-4/broken", `{}`).status() == 400
    _ = mark_busy("T2", true)
    _ = send_scan("A-2", none)
    expect_conflict(mark_broken("A-2", true), "slot_in_use")
    expect_no_change(() => mark_broken("A-2", false))
    expect broken_in("A").is_empty()
  })
}

test "a list may give a broken slot as a target, but puts no tape in it" {
  with_pair(() => {
    _ = mark_broken("A-4", true)
    retarget = `{"barcode":"T1","target":"A-4"}`
    refused = set_tapes(retarget + `,{"barcode":"T3","slot":"A-4"}`)
    expect_conflict(refused, "slot_broken")
    expect refused.text_at("field") == "tapes[1].slot"
      and plan_in_words() == "pick T1 A-1, place T1 A-3"
    expect_conflict(set_tapes(`{"barcode":"T1","slot":"A-4"}`), "tape_elsewhere")
    expect set_tapes(retarget).int_at("held") == 1
    expect_conflict(resize("A", 3), "slot_in_use")
    expect broken_in("A") == ["A-4"]
  })
}

test "a slot loses its mark if a tape is seen in it, or it's cut" {
  with_pair(() => {
    for slot in ["A-3", "A-4"] { _ = mark_broken(slot, true) }
    _ = send_scan("A-3", none)
    for slots in [3, 4] { expect resize("A", slots).status() == 200 }
    expect broken_in("A") == ["A-3"]
    expect send_scan("A-3", "X").text_at("outcome") == "revised" and broken_in("A").is_empty()
  })
}

test "an audit doesn't wait for a broken slot, but isn't finished without it" {
  with_lab(1, [("A", 2)], "", () => {
    if each(false, true) { _ = mark_broken("A-2", true) }
    _ = start_audit("A")
    for broken in [true, false] {
      _ = mark_broken("A-2", broken)
      expect plan_in_words() == "look A-1" and audit_of("A") == "open 1"
    }

    expect send_scan("A-1", none).text_at("guide.progress") == "done"
    restart()
    _ = send_scan("A-2", none)
    expect resize("A", 1).status() == 200 and audit_of("A") == "incomplete 0"
    _ = start_audit("A")
    _ = send_scan("A-1", none)
    expect audit_of("A") == "finished 0"

    _ = mark_broken("A-1", true)
    expect audit_of("A") == "finished 0"
    expect start_audit("A").text_at("progress") == "done" and audit_of("A") == "incomplete 0"
  })
}

test "an audit finishes if its broken slot is scanned or cut while it's open" {
  with_lab(1, [("A", 2)], "", () => {
    way = each("scanned first", "scanned later", "cut")
    _ = start_audit("A")
    if way == "scanned first" { _ = send_scan("A-2", none) }
    _ = mark_broken("A-2", true)
    if way == "scanned later" { _ = send_scan("A-2", none) }
    if way == "cut" { _ = resize("A", 1) }
    _ = send_scan("A-1", none)
    expect audit_of("A") == "finished 0"
  })
}

test "a search skips broken slots, and ends if its last due one is marked" {
  with_pair(() => {
    _ = send_scan("A-2", none)
    for slot in ["A-2", "A-3"] { _ = mark_broken(slot, true) }
    _ = start_search("T2")
    expect plan_in_words() == "look A-1, look A-4"
    _ = send_scan("A-1", "T1")
    _ = mark_broken("A-4", true)
    expect not is_searching() and plan_in_words() == ""
  })
}

test "a slot that's marked just as a tape is put in it has the tape, and no mark" {
  with_pair(() => {
    _ = send_scan("A-1", "T1")
    scan = next_scan()
    (marked, scanned) = simulate(only: [], () => {
      tasks.all(() => mark_broken("A-3", true), () => client("ann").post("/scans", scan))
    })

    expect (marked.status(), scanned.text_at("outcome")) is (200, "revised") | (409, "shelved")
    expect client("ann").get("/tapes/T1").text_at("slot") == "A-3" and broken_in("A").is_empty()
  })
}

test "with more tapes than unbroken slots, even a swap that fits on the cart waits" {
  tapes = """
    \{"barcode":"T1","slot":"A-1","target":"A-4"},
    \{"barcode":"T2","slot":"A-2","target":"A-3"},
    \{"barcode":"T3","slot":"A-3","target":"A-2"}
    """
  with_lab(3, [("A", 4)], tapes, () => {
    ann = client("ann")
    expect send_scan("A-1", "T1").text_at("outcome") == "picked"
    for slot in ["A-1", "A-4"] { expect mark_broken(slot, true).status() == 200 }
    guide = ann.get("/guide")
    expect guide.json_at("step") == "null" and guide.json_at("cart.tapes") == `["T1"]`
    expect guide.int_at("held") == 3 and holds_shown().count("no_spare_slot") == 3

    _ = mark_broken("A-4", false)
    for _ in 0..5 { expect ann.post("/scans", next_scan()).status() == 200 }
    expect ann.get("/guide").text_at("progress") == "done"
  })
}

// Each part carries on from the one before.
test "broken slots, through a swap, a restart, a search and an audit" {
  tapes = """
    \{"barcode":"T1","slot":"A-1","target":"A-2","copy_set":"r"},
    \{"barcode":"T2","slot":"A-2","target":"A-1","copy_set":"r"}
    """
  with_lab(2, [("A", 4)], tapes, () => {
    parking_slot_breaks()
    refusals_change_nothing()
    target_breaks()
    target_is_mended()
    last_spare_slot_breaks()
    due_slot_breaks()
    slot_to_check_breaks()
    audit_awaits_releases()
  })
}

const t1_is_blocked = `[{"barcode":"T1","reason":"target_blocked"}]`

fn parking_slot_breaks() {
  expect send_scan("A-1", "T1").text_at("guide.step.say") == "Park T1 in A-3, and scan it."
  revision = plan_revision()
  expect mark_broken("A-3", true).int_at("plan_revision") == revision + 1
  expect plan_in_words() == "park T1 A-4, pick T2 A-2, place T2 A-1, pick T1 A-4, place T1 A-2"
  expect broken_in("A") == ["A-3"]
  expect_no_change(() => mark_broken("A-3", true))
}

fn refusals_change_nothing() {
  before = guide_and_plan()
  expect_conflict(mark_broken("A-2", true), "slot_in_use")
  for slot in ["A-5", "Z-1"] { expect mark_broken(slot, true).status() == 404 }
  expect_conflict(set_tapes(`{"barcode":"T3","slot":"A-3"}`), "slot_broken")
  expect guide_and_plan() == before
}

fn target_breaks() {
  ann = client("ann")
  for _ in 0..4 { _ = ann.post("/scans", next_scan()) }
  expect mark_broken("A-2", true).json_at("cart.tapes") == `["T1"]`
  expect plan_in_words() == "park T1 A-4"
  expect send_scan("A-4", "T1").text_at("outcome") == "shelved"
  restart()
  guide = ann.get("/guide")
  expect broken_in("A") == ["A-2", "A-3"] and guide.text_at("progress") == "waiting"
  expect holds_shown() == t1_is_blocked and ann.get("/tapes/T1").text_at("target") == "A-2"
  expect awaits_release() == "null"
}

fn target_is_mended() {
  expect send_scan("A-2", none).text_at("outcome") == "as_recorded"
  expect broken_in("A") == ["A-2", "A-3"]
  _ = mark_broken("A-2", false)
  expect plan_in_words() == "pick T1 A-4, place T1 A-2"
  _ = send_scan("A-4", "T1")
  expect send_scan("A-2", "T1").text_at("guide.progress") == "done" and broken_in("A") == ["A-3"]
}

fn last_spare_slot_breaks() {
  _ = mark_broken("A-4", true)
  listed = set_tapes(`{"barcode":"T1","target":"A-1"},{"barcode":"T2","target":"A-2"}`)
  expect listed.int_at("steps_left") == 0
  expect holds_shown()
    == `[{"barcode":"T1","reason":"no_spare_slot"},{"barcode":"T2","reason":"no_spare_slot"}]`
  expect resize("A", 3).status() == 200
  grown = resize("A", 4)
  expect broken_in("A") == ["A-3"] and grown.int_at("held") == 0 and grown.int_at("steps_left") == 6
  expect plan_in_words().count("park") == 1 and plan_in_words().contains("park T1 A-4")
}

fn due_slot_breaks() {
  expect send_scan("A-2", none).int_at("guide.missing") == 1
  _ = start_search("T1")
  expect plan_in_words() == "look A-2, look A-1, look A-4"
  for broken in [true, false] {
    _ = mark_broken("A-4", broken)
    expect plan_in_words() == "look A-2, look A-1"
  }

  expect send_scan("A-2", none).text_at("outcome") == "as_recorded"
  expect send_scan("A-1", "T2").text_at("outcome") == "as_recorded" and not is_searching()
}

fn slot_to_check_breaks() {
  expect send_scan("A-3", "T1").text_at("outcome") == "revised" and broken_in("A").is_empty()
  _ = send_scan("A-2", "T2")
  expect plan_in_words() == "check A-1, pick T1 A-3, place T1 A-1"
  expect mark_broken("A-1", true).json_at("step") == "null" and holds_shown() == t1_is_blocked
  _ = mark_broken("A-1", false)
  expect plan_in_words() == "pick T1 A-3, place T1 A-1"
  _ = send_scan("A-3", "T1")
  expect send_scan("A-1", "T1").text_at("guide.progress") == "done"
}

fn audit_awaits_releases() {
  for barcode in ["T1", "T2"] { _ = mark_busy(barcode, true) }
  _ = start_audit("A")
  expect plan_in_words() == "look A-3, look A-4" and awaits_release() == "null"
  _ = send_scan("A-3", none)
  expect send_scan("A-4", none).text_at("guide.progress") == "waiting"
  expect awaits_release() == `"T1"`
  expect mark_busy("T1", false).json_at("awaits_release") == "null"
  last = send_scan("A-1", "T1")
  expect last.text_at("guide.awaits_release") == "T2" and last.int_at("guide.scan_number") == 20
}
