// An audit has every slot of one cabinet scanned.
import json
import server/scenarios
import ../main { with_server }
import ./helpers {
  audit_of, awaits_release, cancel_audit, expect_conflict, findings_of, mark_busy, on_shift,
  original_list, plan_in_words, plan_revision, resize, restart, send_scan, set_tapes, start_audit,
  with_lab, with_pair, with_swap,
}

with scenarios

test "an audit looks in the slots that no move scans, and then finishes" {
  with_pair(() => {
    revision = plan_revision() + 1
    expect start_audit("A").int_at("plan_revision") == revision
    expect plan_in_words() == "pick T1 A-1, place T1 A-3, look A-2, look A-4"
    _ = send_scan("A-1", "T1")
    expect send_scan("A-3", "T1").json_at("guide.step")
      == `{"action":"look","tape":null,"slot":"A-2","say":"Scan whatever is in A-2."}`
    expect send_scan("A-2", "T2").text_at("outcome") == "as_recorded" and audit_of("A") == "open 1"
    expect send_scan("A-4", none).text_at("guide.progress") == "done"
    expect audit_of("A") == "finished 0" and plan_revision() == revision
    expect_conflict(cancel_audit("A"), "no_audit")
  })
}

test "a scan out of turn clears a due slot, and revises the plan only if it had a look" {
  with_pair(() => {
    revision = start_audit("A").int_at("plan_revision")
    expect send_scan("A-3", none).int_at("guide.plan_revision") == revision
    expect send_scan("A-4", none).int_at("guide.plan_revision") == revision + 1
    expect plan_in_words() == "pick T1 A-1, place T1 A-3, look A-2" and audit_of("A") == "open 2"
  })
}

test "an audit waits until it has seen a busy tape" {
  with_pair(() => {
    _ = mark_busy("T2", true)
    _ = start_audit("A")
    expect plan_in_words() == "pick T1 A-1, place T1 A-3, look A-4"
    for slot in ["A-1", "A-3"] { _ = send_scan(slot, "T1") }
    _ = send_scan("A-4", none)
    expect send_scan("A-2", none).text_at("guide.progress") == "waiting"
    expect send_scan("A-2", "T2").text_at("guide.progress") == "done"
  })
}

test "with no step left, the guide names the first busy tape that an audit waits for" {
  with_lab(1, [("B", 1), ("A", 10)], "", () => {
    tapes = [("T3", "A-9"), ("T2", "A-10"), ("T1", "B-1")]
    for (barcode, slot) in tapes {
      _ = send_scan(slot, barcode)
      expect mark_busy(barcode, true).json_at("awaits_release") == "null"
    }

    for name in ["B", "A"] { _ = start_audit(name) }
    for number in 1..=8 {
      expect awaits_release() == "null"
      _ = send_scan("A-{number}", none)
    }

    for (barcode, slot) in tapes {
      expect awaits_release() == json.quote(barcode)
      _ = send_scan(slot, barcode)
    }

    expect awaits_release() == "null"
  })
}

test "new slots and new tapes become due only while an audit is open" {
  with_pair(() => {
    _ = start_audit("A")
    expect_conflict(resize("A", 3), "slot_in_use")
    _ = send_scan("A-2", "T2")
    _ = send_scan("A-4", none)
    expect set_tapes(original_list).status() == 200 and audit_of("A") == "open 2"
    expect set_tapes(`{"barcode":"T3","slot":"A-4"}`).status() == 200 and audit_of("A") == "open 3"
    expect resize("A", 6).status() == 200 and audit_of("A") == "open 5"

    expect cancel_audit("A").int_at("steps_left") == 2
    expect resize("A", 7).status() == 200
    expect set_tapes(`{"barcode":"T4","slot":"A-5"}`).status() == 200
    expect audit_of("A") == "cancelled 0"
  })
}

test "audits go by cabinet name and slot number, and each is cancelled alone" {
  with_server(() => {
    expect start_audit("A").status() == 404 and cancel_audit("A").status() == 404
    for (name, slots) in [("AB", 1), ("A-1", 1), ("A", 10)] {
      expect resize(name, slots).status() == 200 and start_audit(name).status() == 200
    }

    expect plan_in_words().ends_with("look A-9, look A-10, look A-1-1, look AB-1")
    expect audit_of("A") == "open 10" and cancel_audit("A").status() == 200
    expect plan_in_words() == "look A-1-1, look AB-1"
  })
}

test "findings are the revised scans of an open audit's own cabinet, up to its last" {
  with_swap(() => {
    _ = on_shift("ann")
    _ = send_scan("A-2", "early")
    _ = start_audit("A")
    _ = send_scan("B-2", "elsewhere")
    _ = send_scan("A-2", "early")
    _ = send_scan("A-1", "T3")
    _ = send_scan("A-2", "late")
    restart()
    _ = start_audit("B")
    expect audit_of("A") == "finished 0" and findings_of("B") == "[]"
    expect findings_of("A")
      == `[{"scan_number":4,"operator":"ann","slot":"A-1","recorded":"T1","seen":"T3"}]`
    expect start_audit("A").status() == 200 and findings_of("A") == "[]"
  })
}

test "findings come in pages, oldest first, and never from another cabinet" {
  with_swap(() => {
    ann = on_shift("ann")
    for name in ["A", "B"] {
      _ = start_audit(name)
      for number in [2, 2, 1] { _ = send_scan("{name}-{number}", "X{plan_revision()}") }
    }

    first = ann.get("/cabinets/A/audit?limit=2")
    expect first.int_at("findings.size") == 2 and first.int_at("findings.1.scan_number") == 2
    rest = ann.get("/cabinets/A/audit?from={first.text_at("next")}")
    expect rest.int_at("findings.size") == 1 and rest.text_at("findings.0.slot") == "A-1"
    expect rest.json_at("next") == "null"
    for from in ["not-a-cursor", "5", first.text_at("next")] {
      expect ann.get("/cabinets/B/audit?from={from}").json_at("findings") == findings_of("B")
    }

    later = ann.get("/cabinets/B/audit?limit=1").text_at("next")
    expect ann.get("/cabinets/A/audit?from={later}").json_at("findings") == findings_of("A")
  })
}
