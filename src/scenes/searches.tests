// A search looks for one missing tape, and may run beside audits.
import tasks
import server/scenarios
import ../main { client }
import ./helpers {
  audit_of, cancel_audit, expect_conflict, findings_of, is_searching, mark_busy, on_shift,
  plan_in_words, plan_revision, resize, restart, send_scan, set_tapes, start_audit, start_search,
  with_lab, with_pair, with_swap,
}

with scenarios

test "a search ends with its tape, by a cancellation, or when there's nowhere left to look" {
  with_swap(() => {
    ann = on_shift("ann")
    _ = send_scan("A-2", none)
    expect start_search("T3").text_at("searching_for") == "T3"
    _ = send_scan("A-2", "other")
    expect send_scan("A-1", "T1").text_at("outcome") == "as_recorded" and is_searching()
    reply = match each("scanned", "found", "written off", "cancelled", "exhausted") {
      "scanned" => send_scan("A-2", "T3")
      "found" => ann.post("/tapes/T3/found", "")
      "written off" => client("pat").delete("/tapes/T3")
      "cancelled" => client("bo").delete("/search")
      else => send_scan("B-2", none)
    }

    expect reply.status() == 200 and not is_searching() and not plan_in_words().contains("look")
    expect_conflict(ann.delete("/search"), "no_search")
  })
}

test "only a missing tape is searched for, and a search with nowhere to look replaces another" {
  with_swap(() => {
    _ = on_shift("ann")
    _ = set_tapes(`{"barcode":"T4","slot":null},{"barcode":"T5","slot":"B-2"}`)
    _ = send_scan("A-2", "other")
    expect start_search("T3").int_at("steps_left") == 2
    expect_conflict(start_search("T1"), "not_missing")
    expect start_search("T9").status() == 404
    expect mark_busy("T3", true).text_at("searching_for") == "T3"
    expect start_search("T4").int_at("steps_left") == 0 and not is_searching()
    _ = client("pat").delete("/tapes/T4")
    expect start_search("T4").status() == 404
  })
}

test "a search that's started just as its tape turns up sends nobody to look" {
  with_pair(() => {
    _ = send_scan("A-2", none)
    scan = `{"scan_number":2,"slot":"A-4","tape":"T2"}`
    _ = simulate(
      only: [],
      () => tasks.all(() => start_search("T2"), () => client("ann").post("/scans", scan)),
    )
    expect not is_searching() and not plan_in_words().contains("look")
  })
}

// Each part carries on from the one before.
test "audits and searches, through a restart and a change of shift" {
  tapes = """
    \{"barcode":"T1","slot":"A-1","target":"A-6","copy_set":"r"},
    \{"barcode":"T2","slot":"A-2"},
    \{"barcode":"T3","slot":"A-3","copy_set":"r"},
    \{"barcode":"T4","slot":"A-4"},
    \{"barcode":"T5","slot":"A-5"},
    \{"barcode":"T6","slot":"B-1"}
    """
  with_lab(2, [("A", 6), ("B", 3)], tapes, () => {
    audit_begins()
    audit_misses_a_tape()
    search_is_handed_over()
    search_and_audit_finish()
    last_copy_comes_before_a_search()
    audit_is_cancelled()
  })
}

fn audit_begins() {
  expect start_audit("A").status() == 200
  expect plan_in_words() == "pick T1 A-1, place T1 A-6, look A-2, look A-3, look A-4, look A-5"
  expect client("ann").get("/cabinets/A/audit").body
    == `{"state":"open","slots_due":6,"findings":[],"next":null}`
  expect_conflict(start_audit("A"), "audit_open")
  expect client("ann").post("/cabinets/B/audit", "").status() == 403
  expect client("ann").get("/cabinets/B/audit").status() == 404
}

const t3_is_gone = `[{"scan_number":4,"operator":"ann","slot":"A-3","recorded":"T3","seen":null}]`

fn audit_misses_a_tape() {
  revision = plan_revision()
  for slot in ["A-1", "A-6"] { _ = send_scan(slot, "T1") }
  looked = send_scan("A-2", "T2")
  expect looked.text_at("outcome") == "as_recorded" and looked.json_at("guide.cart.tapes") == "[]"
  expect plan_revision() == revision and audit_of("A") == "open 3"
  _ = mark_busy("T5", true)
  expect plan_in_words() == "look A-3, look A-4" and audit_of("A") == "open 3"

  expect send_scan("A-3", none).text_at("outcome") == "revised"
  _ = send_scan("A-4", "T4")
  last = send_scan("A-5", none)
  expect last.text_at("outcome") == "as_recorded" and last.json_at("guide.step") == "null"
  expect audit_of("A") == "open 1" and findings_of("A") == t3_is_gone
}

fn search_is_handed_over() {
  expect_conflict(start_search("T2"), "not_missing")
  expect start_search("T3").status() == 200
  others = "look A-2, look A-4, look A-1, look A-5, look B-2, look B-3"
  expect plan_in_words() == "look A-3, {others}"
  expect_conflict(resize("B", 2), "slot_in_use")
  _ = send_scan("A-3", none)
  restart()
  expect client("bo").post("/shift", `{"take_over":true}`).text_at("searching_for") == "T3"
  expect plan_in_words() == others
}

fn search_and_audit_finish() {
  seen = send_scan("B-2", "T3", by: "bo")
  expect seen.text_at("outcome") == "revised" and seen.text_at("guide.progress") == "waiting"
  expect seen.int_at("guide.missing") == 0 and seen.int_at("guide.held") == 0
  expect not is_searching() and plan_in_words() == ""
  _ = resize("A", 7)
  expect audit_of("A") == "open 2" and plan_in_words() == "look A-7"
  _ = mark_busy("T5", false)
  expect plan_in_words() == "look A-5, look A-7"
  _ = send_scan("A-5", "T5", by: "bo")
  expect send_scan("A-7", none, by: "bo").text_at("guide.progress") == "done"
  expect audit_of("A") == "finished 0" and findings_of("A") == t3_is_gone
}

fn last_copy_comes_before_a_search() {
  _ = set_tapes(`{"barcode":"T1","target":"A-1"}`)
  expect send_scan("A-6", "T1", by: "bo").text_at("outcome") == "picked"
  _ = send_scan("B-2", none, by: "bo")
  _ = start_search("T3")
  expect plan_in_words()
    == "place T1 A-1, look B-2, look B-1, look B-3, look A-3, look A-6, look A-7"
  expect send_scan("A-1", "T1", by: "bo").text_at("outcome") == "shelved"
  _ = client("pat").delete("/tapes/T3")
  expect not is_searching() and client("bo").get("/guide").text_at("progress") == "done"
  expect_conflict(client("bo").delete("/search"), "no_search")
}

fn audit_is_cancelled() {
  _ = start_audit("B")
  expect send_scan("B-3", "T6", by: "bo").text_at("outcome") == "revised"
  expect plan_in_words() == "check B-1, look B-2"
  _ = send_scan("B-1", none, by: "bo")
  expect audit_of("B") == "open 1"
  _ = set_tapes(`{"barcode":"T7","slot":"B-1"}`)
  expect audit_of("B") == "open 2" and plan_in_words() == "look B-1, look B-2"

  expect cancel_audit("B").text_at("progress") == "done" and audit_of("B") == "cancelled 0"
  expect findings_of("B")
    == `[{"scan_number":14,"operator":"bo","slot":"B-3","recorded":null,"seen":"T6"}]`
  expect_conflict(cancel_audit("B"), "no_audit")
  _ = start_audit("B")
  expect audit_of("B") == "open 3" and findings_of("B") == "[]"
}
