// Nobody is told to move a tape that's in use.
import tasks
import server/scenarios
import ../main { client }
import ./helpers {
  expect_conflict, expect_no_change, holds_shown, mark_busy, next_scan, on_shift, plan_revision,
  send_scan, set_cart, with_lab, with_pair, with_swap,
}

with scenarios

test "a busy tape holds up its swap until it's released" {
  with_swap(() => {
    ann = on_shift("ann")
    expect mark_busy("T1", true).text_at("progress") == "waiting"
    expect holds_shown()
      == `[{"barcode":"T1","reason":"busy"},{"barcode":"T2","reason":"target_blocked"}]`
    expect client("bo").put("/tapes/T1/busy", `{"busy":false}`).int_at("steps_left") == 6
    _ = ann.post("/scans", next_scan())
    expect_conflict(mark_busy("T1", true), "on_cart")
  })
}

test "only a busy mark that changes the tape revises the plan" {
  with_pair(() => {
    for busy in [true, false] {
      revision = plan_revision()
      expect mark_busy("T2", busy).int_at("plan_revision") == revision + 1
      expect_no_change(() => mark_busy("T2", busy))
    }

    expect send_scan("A-1", "T1").text_at("outcome") == "picked"
    expect_no_change(() => mark_busy("T1", false))
    expect_conflict(mark_busy("T1", true), "on_cart")
    expect mark_busy("T9", false).status() == 404
  })
}

test "a busy mark that's sent several times at once revises the plan once" {
  with_pair(() => {
    revision = plan_revision()
    revisions = simulate(only: [], () => {
      tasks.map_index(3, _ => mark_busy("T1", true).int_at("plan_revision"))
    })

    expect revisions.all(shown => shown == revision + 1)
  })
}

test "a busy tape that's found outside its slot is left where it is" {
  with_swap(() => {
    ann = on_shift("ann")
    _ = mark_busy("T3", true)
    reply = ann.post("/tapes/T3/found", "")
    expect_conflict(reply, "busy")
    expect reply.text_at("message") == "That tape is in use. Leave it where it is."
  })
}

test "whatever is reported about a busy tape, nobody is told to move it" {
  // Once T1 is picked, T2 is its last copy, and a cart of one is full.
  (barcode, capacity, is_missing) = (each("T2", "T3"), each(1, 2), each(false, true))
  report = each("found", "lost", "A-2", "B-1", "B-2")
  with_swap(() => {
    ann = on_shift("ann")
    expect ann.post("/scans", next_scan()).text_at("outcome") == "picked"
    _ = set_cart(capacity)
    if is_missing {
      _ = send_scan(ann.get("/tapes/{barcode}").text_at("slot"), none)
    }

    expect mark_busy(barcode, true).status() == 200

    advice = match report {
      "found" | "lost" => ann.post("/tapes/{barcode}/{report}", "").text_at("message")
      else => send_scan(report, barcode).text_at("say")
    }

    expect not advice.lower_ascii().words().any(word => word is "put" | "park" | "take" | "move")
    expect not ann.get("/plan").body.contains(barcode)
  })
}

test "a released tape is back in its slot, even if that was scanned as empty" {
  tapes = """
    \{"barcode":"T1","slot":"A-1","target":"A-3","copy_set":"r"},
    \{"barcode":"T2","slot":"A-2","copy_set":"r"}
    """
  with_lab(2, [("A", 3)], tapes, () => {
    _ = mark_busy("T2", true)
    expect send_scan("A-2", none).text_at("outcome") == "as_recorded"
    expect mark_busy("T2", false).int_at("missing") == 0
    expect client("ann").get("/tapes/T2").text_at("slot") == "A-2"
    expect send_scan("A-1", "T1").text_at("outcome") == "picked"
  })
}
