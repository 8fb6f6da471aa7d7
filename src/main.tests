// These tests run the real server on a simulated network, disk and clock.
import json
import tasks
import server/access_test { Customer }
import server/request_search
import server/scenarios { TestClient, anonymous, as_user }
import ./scenes/helpers {
  audit_of, awaits_release, broken_in, cancel_audit, expect_conflict, expect_no_change, findings_of,
  guide_and_plan, holds_shown, is_searching, mark_broken, mark_busy, next_scan, on_shift,
  original_list, plan_in_words, plan_revision, resize, restart, send_scan, set_cart, set_tapes,
  start_audit, start_search, with_lab, with_pair, with_swap,
}

with scenarios

fn token(name: Str) -> Text { "{name}-token-for-the-tests" }

// Pat is a planner, and Ann and Bo are operators.
pub fn with_server(scene: fn()) {
  planners = "PLANNER_TOKENS=pat:{token("pat")}"
  operators = "OPERATOR_TOKENS=ann:{token("ann")},bo:{token("bo")}"
  scenarios.run(main, settings: [planners, operators], scene)
}

pub fn client(name: Str) -> TestClient {
  as_user(name).with_header("authorization", "Bearer {token(name)}")
}

test "an audit looks in the slots that no move scans, and then finishes" {
  with_pair(() => {
    revision = plan_revision() + 1
    expect start_audit("A").int_at("plan_revision") == revision
    expect plan_in_words() == "pick T1 A-1, place T1 A-3, look A-2, look A-4"
    _ = send_scan("A-1", "T1")
    expect send_scan("A-3", "T1").json_at("guide.step")
      == `{"action":"look","tape":null,"slot":"A-2","say":"Scan whatever is in A-2."}`
    expect send_scan("A-2", "T2").text_at("outcome") == "as_recorded" and audit_of("A") == "open 1"
    expect send_scan("A-4", none).text_at("guide.progress") == "done"
    expect audit_of("A") == "finished 0" and plan_revision() == revision
    expect_conflict(cancel_audit("A"), "no_audit")
  })
}

test "a scan out of turn clears a due slot, and revises the plan only if it had a look" {
  with_pair(() => {
    revision = start_audit("A").int_at("plan_revision")
    expect send_scan("A-3", none).int_at("guide.plan_revision") == revision
    expect send_scan("A-4", none).int_at("guide.plan_revision") == revision + 1
    expect plan_in_words() == "pick T1 A-1, place T1 A-3, look A-2" and audit_of("A") == "open 2"
  })
}

test "an audit waits until it has seen a busy tape" {
  with_pair(() => {
    _ = mark_busy("T2", true)
    _ = start_audit("A")
    expect plan_in_words() == "pick T1 A-1, place T1 A-3, look A-4"
    for slot in ["A-1", "A-3"] { _ = send_scan(slot, "T1") }
    _ = send_scan("A-4", none)
    expect send_scan("A-2", none).text_at("guide.progress") == "waiting"
    expect send_scan("A-2", "T2").text_at("guide.progress") == "done"
  })
}

test "with no step left, the guide names the first busy tape that an audit waits for" {
  with_lab(1, [("B", 1), ("A", 10)], "", () => {
    tapes = [("T3", "A-9"), ("T2", "A-10"), ("T1", "B-1")]
    for (barcode, slot) in tapes {
      _ = send_scan(slot, barcode)
      expect mark_busy(barcode, true).json_at("awaits_release") == "null"
    }

    for name in ["B", "A"] { _ = start_audit(name) }
    for number in 1..=8 {
      expect awaits_release() == "null"
      _ = send_scan("A-{number}", none)
    }

    for (barcode, slot) in tapes {
      expect awaits_release() == json.quote(barcode)
      _ = send_scan(slot, barcode)
    }

    expect awaits_release() == "null"
  })
}

test "new slots and new tapes become due only while an audit is open" {
  with_pair(() => {
    _ = start_audit("A")
    expect_conflict(resize("A", 3), "slot_in_use")
    _ = send_scan("A-2", "T2")
    _ = send_scan("A-4", none)
    expect set_tapes(original_list).status() == 200 and audit_of("A") == "open 2"
    expect set_tapes(`{"barcode":"T3","slot":"A-4"}`).status() == 200 and audit_of("A") == "open 3"
    expect resize("A", 6).status() == 200 and audit_of("A") == "open 5"

    expect cancel_audit("A").int_at("steps_left") == 2
    expect resize("A", 7).status() == 200
    expect set_tapes(`{"barcode":"T4","slot":"A-5"}`).status() == 200
    expect audit_of("A") == "cancelled 0"
  })
}

test "audits go by cabinet name and slot number, and each is cancelled alone" {
  with_server(() => {
    expect start_audit("A").status() == 404 and cancel_audit("A").status() == 404
    for (name, slots) in [("AB", 1), ("A-1", 1), ("A", 10)] {
      expect resize(name, slots).status() == 200 and start_audit(name).status() == 200
    }

    expect plan_in_words().ends_with("look A-9, look A-10, look A-1-1, look AB-1")
    expect audit_of("A") == "open 10" and cancel_audit("A").status() == 200
    expect plan_in_words() == "look A-1-1, look AB-1"
  })
}

test "findings are the revised scans of an open audit's own cabinet, up to its last" {
  with_swap(() => {
    _ = on_shift("ann")
    _ = send_scan("A-2", "early")
    _ = start_audit("A")
    _ = send_scan("B-2", "elsewhere")
    _ = send_scan("A-2", "early")
    _ = send_scan("A-1", "T3")
    _ = send_scan("A-2", "late")
    restart()
    _ = start_audit("B")
    expect audit_of("A") == "finished 0" and findings_of("B") == "[]"
    expect findings_of("A")
      == `[{"scan_number":4,"operator":"ann","slot":"A-1","recorded":"T1","seen":"T3"}]`
    expect start_audit("A").status() == 200 and findings_of("A") == "[]"
  })
}

test "findings come in pages, oldest first, and never from another cabinet" {
  with_swap(() => {
    ann = on_shift("ann")
    for name in ["A", "B"] {
      _ = start_audit(name)
      for number in [2, 2, 1] { _ = send_scan("{name}-{number}", "X{plan_revision()}") }
    }

    first = ann.get("/cabinets/A/audit?limit=2")
    expect first.int_at("findings.size") == 2 and first.int_at("findings.1.scan_number") == 2
    rest = ann.get("/cabinets/A/audit?from={first.text_at("next")}")
    expect rest.int_at("findings.size") == 1 and rest.text_at("findings.0.slot") == "A-1"
    expect rest.json_at("next") == "null"
    for from in ["not-a-cursor", "5", first.text_at("next")] {
      expect ann.get("/cabinets/B/audit?from={from}").json_at("findings") == findings_of("B")
    }

    later = ann.get("/cabinets/B/audit?limit=1").text_at("next")
    expect ann.get("/cabinets/A/audit?from={later}").json_at("findings") == findings_of("A")
  })
}

test "a search ends with its tape, by a cancellation, or when there's nowhere left to look" {
  with_swap(() => {
    ann = on_shift("ann")
    _ = send_scan("A-2", none)
    expect start_search("T3").text_at("searching_for") == "T3"
    _ = send_scan("A-2", "other")
    expect send_scan("A-1", "T1").text_at("outcome") == "as_recorded" and is_searching()
    reply = match each("scanned", "found", "written off", "cancelled", "exhausted") {
      "scanned" => send_scan("A-2", "T3")
      "found" => ann.post("/tapes/T3/found", "")
      "written off" => client("pat").delete("/tapes/T3")
      "cancelled" => client("bo").delete("/search")
      else => send_scan("B-2", none)
    }

    expect reply.status() == 200 and not is_searching() and not plan_in_words().contains("look")
    expect_conflict(ann.delete("/search"), "no_search")
  })
}

test "only a missing tape is searched for, and a search with nowhere to look replaces another" {
  with_swap(() => {
    _ = on_shift("ann")
    _ = set_tapes(`{"barcode":"T4","slot":null},{"barcode":"T5","slot":"B-2"}`)
    _ = send_scan("A-2", "other")
    expect start_search("T3").int_at("steps_left") == 2
    expect_conflict(start_search("T1"), "not_missing")
    expect start_search("T9").status() == 404
    expect mark_busy("T3", true).text_at("searching_for") == "T3"
    expect start_search("T4").int_at("steps_left") == 0 and not is_searching()
    _ = client("pat").delete("/tapes/T4")
    expect start_search("T4").status() == 404
  })
}

test "a search that's started just as its tape turns up sends nobody to look" {
  with_pair(() => {
    _ = send_scan("A-2", none)
    scan = `{"scan_number":2,"slot":"A-4","tape":"T2"}`
    _ = simulate(
      only: [],
      () => tasks.all(() => start_search("T2"), () => client("ann").post("/scans", scan)),
    )
    expect not is_searching() and not plan_in_words().contains("look")
  })
}

// Each part carries on from the one before.
test "audits and searches, through a restart and a change of shift" {
  tapes = """
    \{"barcode":"T1","slot":"A-1","target":"A-6","copy_set":"r"},
    \{"barcode":"T2","slot":"A-2"},
    \{"barcode":"T3","slot":"A-3","copy_set":"r"},
    \{"barcode":"T4","slot":"A-4"},
    \{"barcode":"T5","slot":"A-5"},
    \{"barcode":"T6","slot":"B-1"}
    """
  with_lab(2, [("A", 6), ("B", 3)], tapes, () => {
    audit_begins()
    audit_misses_a_tape()
    search_is_handed_over()
    search_and_audit_finish()
    last_copy_comes_before_a_search()
    audit_is_cancelled()
  })
}

fn audit_begins() {
  expect start_audit("A").status() == 200
  expect plan_in_words() == "pick T1 A-1, place T1 A-6, look A-2, look A-3, look A-4, look A-5"
  expect client("ann").get("/cabinets/A/audit").body
    == `{"state":"open","slots_due":6,"findings":[],"next":null}`
  expect_conflict(start_audit("A"), "audit_open")
  expect client("ann").post("/cabinets/B/audit", "").status() == 403
  expect client("ann").get("/cabinets/B/audit").status() == 404
}

const t3_is_gone = `[{"scan_number":4,"operator":"ann","slot":"A-3","recorded":"T3","seen":null}]`

fn audit_misses_a_tape() {
  revision = plan_revision()
  for slot in ["A-1", "A-6"] { _ = send_scan(slot, "T1") }
  looked = send_scan("A-2", "T2")
  expect looked.text_at("outcome") == "as_recorded" and looked.json_at("guide.cart.tapes") == "[]"
  expect plan_revision() == revision and audit_of("A") == "open 3"
  _ = mark_busy("T5", true)
  expect plan_in_words() == "look A-3, look A-4" and audit_of("A") == "open 3"

  expect send_scan("A-3", none).text_at("outcome") == "revised"
  _ = send_scan("A-4", "T4")
  last = send_scan("A-5", none)
  expect last.text_at("outcome") == "as_recorded" and last.json_at("guide.step") == "null"
  expect audit_of("A") == "open 1" and findings_of("A") == t3_is_gone
}

fn search_is_handed_over() {
  expect_conflict(start_search("T2"), "not_missing")
  expect start_search("T3").status() == 200
  others = "look A-2, look A-4, look A-1, look A-5, look B-2, look B-3"
  expect plan_in_words() == "look A-3, {others}"
  expect_conflict(resize("B", 2), "slot_in_use")
  _ = send_scan("A-3", none)
  restart()
  expect client("bo").post("/shift", `{"take_over":true}`).text_at("searching_for") == "T3"
  expect plan_in_words() == others
}

fn search_and_audit_finish() {
  seen = send_scan("B-2", "T3", by: "bo")
  expect seen.text_at("outcome") == "revised" and seen.text_at("guide.progress") == "waiting"
  expect seen.int_at("guide.missing") == 0 and seen.int_at("guide.held") == 0
  expect not is_searching() and plan_in_words() == ""
  _ = resize("A", 7)
  expect audit_of("A") == "open 2" and plan_in_words() == "look A-7"
  _ = mark_busy("T5", false)
  expect plan_in_words() == "look A-5, look A-7"
  _ = send_scan("A-5", "T5", by: "bo")
  expect send_scan("A-7", none, by: "bo").text_at("guide.progress") == "done"
  expect audit_of("A") == "finished 0" and findings_of("A") == t3_is_gone
}

fn last_copy_comes_before_a_search() {
  _ = set_tapes(`{"barcode":"T1","target":"A-1"}`)
  expect send_scan("A-6", "T1", by: "bo").text_at("outcome") == "picked"
  _ = send_scan("B-2", none, by: "bo")
  _ = start_search("T3")
  expect plan_in_words()
    == "place T1 A-1, look B-2, look B-1, look B-3, look A-3, look A-6, look A-7"
  expect send_scan("A-1", "T1", by: "bo").text_at("outcome") == "shelved"
  _ = client("pat").delete("/tapes/T3")
  expect not is_searching() and client("bo").get("/guide").text_at("progress") == "done"
  expect_conflict(client("bo").delete("/search"), "no_search")
}

fn audit_is_cancelled() {
  _ = start_audit("B")
  expect send_scan("B-3", "T6", by: "bo").text_at("outcome") == "revised"
  expect plan_in_words() == "check B-1, look B-2"
  _ = send_scan("B-1", none, by: "bo")
  expect audit_of("B") == "open 1"
  _ = set_tapes(`{"barcode":"T7","slot":"B-1"}`)
  expect audit_of("B") == "open 2" and plan_in_words() == "look B-1, look B-2"

  expect cancel_audit("B").text_at("progress") == "done" and audit_of("B") == "cancelled 0"
  expect findings_of("B")
    == `[{"scan_number":14,"operator":"bo","slot":"B-3","recorded":null,"seen":"T6"}]`
  expect_conflict(cancel_audit("B"), "no_audit")
  _ = start_audit("B")
  expect audit_of("B") == "open 3" and findings_of("B") == "[]"
}

test "only a real slot with no tape recorded in it can be marked as broken" {
  with_pair(() => {
    for slot in ["A-5", "A-0", "A", "Z-1"] {
      expect mark_broken(slot, true).status() == 404 and mark_broken(slot, false).status() == 404
    }

    expect client("ann").put("/slots/A-4/broken", `{}`).status() == 400
    _ = mark_busy("T2", true)
    _ = send_scan("A-2", none)
    expect_conflict(mark_broken("A-2", true), "slot_in_use")
    expect_no_change(() => mark_broken("A-2", false))
    expect broken_in("A").is_empty()
  })
}

test "a list may give a broken slot as a target, but puts no tape in it" {
  with_pair(() => {
    _ = mark_broken("A-4", true)
    retarget = `{"barcode":"T1","target":"A-4"}`
    refused = set_tapes(retarget + `,{"barcode":"T3","slot":"A-4"}`)
    expect_conflict(refused, "slot_broken")
    expect refused.text_at("field") == "tapes[1].slot"
      and plan_in_words() == "pick T1 A-1, place T1 A-3"
    expect_conflict(set_tapes(`{"barcode":"T1","slot":"A-4"}`), "tape_elsewhere")
    expect set_tapes(retarget).int_at("held") == 1
    expect_conflict(resize("A", 3), "slot_in_use")
    expect broken_in("A") == ["A-4"]
  })
}

test "a slot loses its mark if a tape is seen in it, or it's cut" {
  with_pair(() => {
    for slot in ["A-3", "A-4"] { _ = mark_broken(slot, true) }
    _ = send_scan("A-3", none)
    for slots in [3, 4] { expect resize("A", slots).status() == 200 }
    expect broken_in("A") == ["A-3"]
    expect send_scan("A-3", "X").text_at("outcome") == "revised" and broken_in("A").is_empty()
  })
}

test "an audit doesn't wait for a broken slot, but isn't finished without it" {
  with_lab(1, [("A", 2)], "", () => {
    if each(false, true) { _ = mark_broken("A-2", true) }
    _ = start_audit("A")
    for broken in [true, false] {
      _ = mark_broken("A-2", broken)
      expect plan_in_words() == "look A-1" and audit_of("A") == "open 1"
    }

    expect send_scan("A-1", none).text_at("guide.progress") == "done"
    restart()
    _ = send_scan("A-2", none)
    expect resize("A", 1).status() == 200 and audit_of("A") == "incomplete 0"
    _ = start_audit("A")
    _ = send_scan("A-1", none)
    expect audit_of("A") == "finished 0"

    _ = mark_broken("A-1", true)
    expect audit_of("A") == "finished 0"
    expect start_audit("A").text_at("progress") == "done" and audit_of("A") == "incomplete 0"
  })
}

test "an audit finishes if its broken slot is scanned or cut while it's open" {
  with_lab(1, [("A", 2)], "", () => {
    way = each("scanned first", "scanned later", "cut")
    _ = start_audit("A")
    if way == "scanned first" { _ = send_scan("A-2", none) }
    _ = mark_broken("A-2", true)
    if way == "scanned later" { _ = send_scan("A-2", none) }
    if way == "cut" { _ = resize("A", 1) }
    _ = send_scan("A-1", none)
    expect audit_of("A") == "finished 0"
  })
}

test "a search skips broken slots, and ends if its last due one is marked" {
  with_pair(() => {
    _ = send_scan("A-2", none)
    for slot in ["A-2", "A-3"] { _ = mark_broken(slot, true) }
    _ = start_search("T2")
    expect plan_in_words() == "look A-1, look A-4"
    _ = send_scan("A-1", "T1")
    _ = mark_broken("A-4", true)
    expect not is_searching() and plan_in_words() == ""
  })
}

test "a slot that's marked just as a tape is put in it has the tape, and no mark" {
  with_pair(() => {
    _ = send_scan("A-1", "T1")
    scan = next_scan()
    (marked, scanned) = simulate(only: [], () => {
      tasks.all(() => mark_broken("A-3", true), () => client("ann").post("/scans", scan))
    })

    expect (marked.status(), scanned.text_at("outcome")) is (200, "revised") | (409, "shelved")
    expect client("ann").get("/tapes/T1").text_at("slot") == "A-3" and broken_in("A").is_empty()
  })
}

// Each part carries on from the one before.
test "broken slots, through a swap, a restart, a search and an audit" {
  tapes = """
    \{"barcode":"T1","slot":"A-1","target":"A-2","copy_set":"r"},
    \{"barcode":"T2","slot":"A-2","target":"A-1","copy_set":"r"}
    """
  with_lab(2, [("A", 4)], tapes, () => {
    parking_slot_breaks()
    refusals_change_nothing()
    target_breaks()
    target_is_mended()
    last_spare_slot_breaks()
    due_slot_breaks()
    doubtful_slot_breaks()
    audit_awaits_releases()
  })
}

const t1_is_blocked = `[{"barcode":"T1","reason":"target_blocked"}]`

fn parking_slot_breaks() {
  expect send_scan("A-1", "T1").text_at("guide.step.say") == "Park T1 in A-3, and scan it."
  revision = plan_revision()
  expect mark_broken("A-3", true).int_at("plan_revision") == revision + 1
  expect plan_in_words() == "park T1 A-4, pick T2 A-2, place T2 A-1, pick T1 A-4, place T1 A-2"
  expect broken_in("A") == ["A-3"]
  expect_no_change(() => mark_broken("A-3", true))
}

fn refusals_change_nothing() {
  before = guide_and_plan()
  expect_conflict(mark_broken("A-2", true), "slot_in_use")
  for slot in ["A-5", "Z-1"] { expect mark_broken(slot, true).status() == 404 }
  expect_conflict(set_tapes(`{"barcode":"T3","slot":"A-3"}`), "slot_broken")
  expect guide_and_plan() == before
}

fn target_breaks() {
  ann = client("ann")
  for _ in 0..4 { _ = ann.post("/scans", next_scan()) }
  expect mark_broken("A-2", true).json_at("cart.tapes") == `["T1"]`
  expect plan_in_words() == "park T1 A-4"
  expect send_scan("A-4", "T1").text_at("outcome") == "shelved"
  restart()
  guide = ann.get("/guide")
  expect broken_in("A") == ["A-2", "A-3"] and guide.text_at("progress") == "waiting"
  expect holds_shown() == t1_is_blocked and ann.get("/tapes/T1").text_at("target") == "A-2"
  expect awaits_release() == "null"
}

fn target_is_mended() {
  expect send_scan("A-2", none).text_at("outcome") == "as_recorded"
  expect broken_in("A") == ["A-2", "A-3"]
  _ = mark_broken("A-2", false)
  expect plan_in_words() == "pick T1 A-4, place T1 A-2"
  _ = send_scan("A-4", "T1")
  expect send_scan("A-2", "T1").text_at("guide.progress") == "done" and broken_in("A") == ["A-3"]
}

fn last_spare_slot_breaks() {
  _ = mark_broken("A-4", true)
  listed = set_tapes(`{"barcode":"T1","target":"A-1"},{"barcode":"T2","target":"A-2"}`)
  expect listed.int_at("steps_left") == 0
  expect holds_shown()
    == `[{"barcode":"T1","reason":"no_spare_slot"},{"barcode":"T2","reason":"no_spare_slot"}]`
  expect resize("A", 3).status() == 200
  grown = resize("A", 4)
  expect broken_in("A") == ["A-3"] and grown.int_at("held") == 0 and grown.int_at("steps_left") == 6
  expect plan_in_words().count("park") == 1 and plan_in_words().contains("park T1 A-4")
}

fn due_slot_breaks() {
  expect send_scan("A-2", none).int_at("guide.missing") == 1
  _ = start_search("T1")
  expect plan_in_words() == "look A-2, look A-1, look A-4"
  for broken in [true, false] {
    _ = mark_broken("A-4", broken)
    expect plan_in_words() == "look A-2, look A-1"
  }

  expect send_scan("A-2", none).text_at("outcome") == "as_recorded"
  expect send_scan("A-1", "T2").text_at("outcome") == "as_recorded" and not is_searching()
}

fn doubtful_slot_breaks() {
  expect send_scan("A-3", "T1").text_at("outcome") == "revised" and broken_in("A").is_empty()
  _ = send_scan("A-2", "T2")
  expect plan_in_words() == "check A-1, pick T1 A-3, place T1 A-1"
  expect mark_broken("A-1", true).json_at("step") == "null" and holds_shown() == t1_is_blocked
  _ = mark_broken("A-1", false)
  expect plan_in_words() == "pick T1 A-3, place T1 A-1"
  _ = send_scan("A-3", "T1")
  expect send_scan("A-1", "T1").text_at("guide.progress") == "done"
}

fn audit_awaits_releases() {
  for barcode in ["T1", "T2"] { _ = mark_busy(barcode, true) }
  _ = start_audit("A")
  expect plan_in_words() == "look A-3, look A-4" and awaits_release() == "null"
  _ = send_scan("A-3", none)
  expect send_scan("A-4", none).text_at("guide.progress") == "waiting"
  expect awaits_release() == `"T1"`
  expect mark_busy("T1", false).json_at("awaits_release") == "null"
  last = send_scan("A-1", "T1")
  expect last.text_at("guide.awaits_release") == "T2" and last.int_at("guide.scan_number") == 20
}

test "a stranger can use no route, and an operator can't change the layout" {
  with_swap(() => {
    planning = [
      "PUT /cabinets/A",
      "PUT /cart",
      "POST /tapes",
      "DELETE /tapes/T1",
      "POST /cabinets/A/audit",
      "DELETE /cabinets/A/audit",
    ]
    others = [
      "GET /guide",
      "GET /plan",
      "GET /holds",
      "GET /tapes",
      "GET /tapes/T1",
      "GET /cabinets/A",
      "GET /cabinets/A/audit",
      "POST /shift",
      "DELETE /shift",
      "POST /scans",
      "POST /tapes/T1/found",
      "POST /tapes/T1/lost",
      "PUT /tapes/T1/busy",
      "PUT /slots/B-2/broken",
      "POST /tapes/T1/search",
      "DELETE /search",
    ]

    for route in planning {
      expect status_of(anonymous(), route) == 401 and status_of(client("ann"), route) == 403
    }

    for route in others { expect status_of(anonymous(), route) == 401 }
  })
}

fn status_of(caller: TestClient, route: Str) -> Int {
  [method, path] = route.words().list() else panic("a route is a method and a path")
  caller.call(method, path, "").status()
}

// Gives the search a working request for each route, to vary and to send in other orders.
fn set_up_job(name: Str) -> Customer {
  (pat, ann) = (client("pat"), on_shift("ann"))
  _ = set_cart(2)
  _ = resize(name, 4)
  for number in 1..=3 {
    entry = json.object()
      .put("barcode", "{name}{number}")
      .put("slot", "{name}-{number}")
      .put("target", "{name}-{number % 3 + 1}")
      .put("copy_set", name)
    _ = set_tapes(entry.finish())
  }

  _ = set_tapes(`{"barcode":"gone","slot":null}`)
  _ = start_search("gone")
  _ = ann.delete("/search")
  _ = start_search("gone")
  _ = start_audit(name)
  _ = cancel_audit(name)
  _ = start_audit(name)
  for broken in [true, false] { _ = mark_broken("{name}-4", broken, by: "ann") }
  _ = pat.delete("/tapes/gone")
  _ = mark_busy("{name}3", true)
  _ = ann.post("/tapes/{name}1/found", "")
  _ = ann.post("/tapes/{name}1/lost", "")
  _ = ann.post("/scans", next_scan())
  Customer { people: [pat, ann] }
}

test "no sequence of requests breaks a rule" (seed: request_search.Seed) {
  request_search.run(with_server, seed, set_up_job)
}
