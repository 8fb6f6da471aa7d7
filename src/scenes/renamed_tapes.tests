// A tape with a made-up name may be the last copy of its data.
import server/scenarios
import ../main { client }
import ./helpers { holds_shown, next_scan, restart, send_scan, set_tapes, with_lab }

with scenarios

// T2 is missing, and its duplicate T1 has been scanned as X1. U1 needs that slot.
fn with_renamed_copy(scene: fn()) {
  tapes = """
    \{"barcode":"T1","slot":"A-1","copy_set":"r"},
    \{"barcode":"T2","slot":"A-2","copy_set":"r"},
    \{"barcode":"U1","slot":"A-3","target":"A-1"}
    """
  with_lab(2, [("A", 4)], tapes, () => {
    _ = send_scan("A-2", none)
    expect send_scan("A-1", "X1").text_at("outcome") == "revised"
    scene()
  })
}

fn expect_u1_is_blocked() {
  guide = client("ann").get("/guide")
  expect guide.json_at("step") == "null" and guide.text_at("progress") == "waiting"
  expect guide.int_at("missing") == 2
  expect holds_shown() == `[{"barcode":"U1","reason":"target_blocked"}]`
}

test "a tape that may be a last copy under another name isn't picked" {
  with_renamed_copy(() => {
    expect_u1_is_blocked()
    restart()
    expect_u1_is_blocked()
    expect set_tapes(`{"barcode":"X1","copy_set":"r"}`).status() == 200
    expect_u1_is_blocked()
  })
}

test "a renamed tape's slot is freed by a copy turning up, a write-off or a target" {
  with_renamed_copy(() => {
    ann = client("ann")
    (reply, missing) = match each("copy", "write-off", "target") {
      "copy" => (send_scan("A-2", "T2"), 1)
      "write-off" => (client("pat").delete("/tapes/T1"), 1)
      else => (set_tapes(`{"barcode":"X1","target":"A-4"}`), 2)
    }

    expect reply.status() == 200 and holds_shown() == "[]"
    for _ in 0..4 { expect ann.post("/scans", next_scan()).status() == 200 }
    guide = ann.get("/guide")
    expect guide.text_at("progress") == "waiting" and guide.int_at("missing") == missing
    expect ann.get("/tapes/U1").text_at("slot") == "A-1"
  })
}

test "a renamed tape that's found outside its slot may go on the cart" {
  with_renamed_copy(() => {
    found = client("ann").post("/tapes/X1/found", "")
    expect found.status() == 200 and found.json_at("cart.tapes") == `["X1"]`
    expect found.int_at("held") == 0 and found.text_at("step.action") == "check"
    expect found.text_at("step.say") == "Scan whatever is in A-1."
  })
}
