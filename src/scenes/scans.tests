// Each scan counts once, and records just what was seen.
import tasks
import server/scenarios
import ../main { client }
import ./helpers {
  guide_and_plan, next_scan, on_shift, plan_in_words, restart, send_scan, set_cart, set_tapes,
  start_search, with_lab, with_one_move, with_swap,
}

with scenarios

test "a scan that's sent twice at once counts once" {
  with_swap(() => {
    (ann, scan) = (on_shift("ann"), next_scan())
    statuses = simulate(only: [], () => tasks.map_index(2, _ => ann.post("/scans", scan).status()))
    expect statuses.sorted() == [200, 409]
    expect ann.get("/guide").json_at("cart.tapes") == `["T1"]`
  })
}

test "if the planner cancels a move during its scan, the reply agrees with the cart" {
  with_swap(() => {
    (ann, scan) = (on_shift("ann"), next_scan())
    cancel = `{"barcode":"T1","target":null},{"barcode":"T2","target":null}`
    (scanned, _) =
      simulate(only: [], () => tasks.all(() => ann.post("/scans", scan), () => set_tapes(cancel)))
    carried = if scanned.text_at("outcome") == "picked" { 1 } else { 0 }
    guide = ann.get("/guide")
    expect guide.int_at("cart.tapes.size") == carried and guide.int_at("steps_left") == carried
  })
}

test "whatever fails, an answered scan is kept and a retry doesn't count twice" {
  with_swap(() => {
    (ann, scan) = (on_shift("ann").with_header("idempotency-key", "first"), next_scan())
    reply = simulate(() => ann.post("/scans", scan))
    if reply.end is :status(200) { expect ann.get("/guide").int_at("scan_number") == 2 }
    expect ann.post("/scans", scan).text_at("outcome") == "picked"
    guide = ann.get("/guide")
    expect guide.json_at("cart.tapes") == `["T1"]` and guide.int_at("steps_left") == 5
  })
}

test "only an explicit null in a real slot makes a tape missing, and a planner can write it off" {
  with_swap(() => {
    ann = on_shift("ann")
    expect ann.post("/scans", `{"scan_number":1,"slot":"A-1"}`).status() == 400
    expect ann.post("/scans", `{"scan_number":1,"slot":"A-3","tape":"T1"}`).status() == 400
    reply = ann.post("/scans", `{"scan_number":1,"slot":"A-1","tape":null}`)
    expect reply.text_at("guide.progress") == "waiting" and reply.int_at("guide.missing") == 1
    expect ann.get("/tapes/T1").text_at("missing_from") == "A-1"
    expect client("pat").delete("/tapes/T1").int_at("held") == 1
    expect set_tapes(`{"barcode":"T2","copy_set":null}`).int_at("steps_left") == 2
  })
}

test "a scan of an invalid barcode is refused, and a barcode's case matters" {
  with_one_move(() => {
    before = guide_and_plan()
    for barcode in ["T 1", "", "T".repeat(65)] {
      expect send_scan("A-2", barcode).status() == 400 and guide_and_plan() == before
    }

    expect send_scan("A-3", "t1").text_at("outcome") == "revised"
    ann = client("ann")
    expect ann.get("/tapes/T1").text_at("slot") == "A-1"
    expect ann.get("/tapes/t1").text_at("slot") == "A-3"
  })
}

const check_with_advice = `{"action":"check","tape":null,"slot":"A-2","say":"T1 was seen in both A-1 and A-2. If each still has one, label the one in A-2 with an unused name. Scan whatever is in A-2."}`

test "a barcode that keeps turning up in two slots gets advice, through restarts and shifts" {
  tapes = `{"barcode":"T1","slot":"A-1"},{"barcode":"T2","slot":"A-4","target":"A-3"}`
  with_lab(2, [("A", 4)], tapes, () => {
    expect send_scan("A-2", "T1").text_at("guide.step.say") == "Scan whatever is in A-1."
    restart()

    again = send_scan("A-1", "T1")
    expect again.text_at("outcome") == "revised"
      and again.json_at("guide.step") == check_with_advice
    restart()
    expect client("bo").post("/shift", `{"take_over":true}`).json_at("step") == check_with_advice
    _ = set_cart(2)
    expect client("bo").get("/plan").json_at("steps.0") == check_with_advice

    _ = send_scan("A-2", each(some("X1"), none), by: "bo")
    expect send_scan("A-4", "T2", by: "bo").text_at("outcome") == "picked"
    expect send_scan("A-3", "T2", by: "bo").text_at("guide.progress") == "done"
  })
}

test "a look that stands in for a check has no advice, which returns with the check" {
  with_lab(2, [("A", 4)], `{"barcode":"T1","slot":"A-1"},{"barcode":"T2","slot":"A-4"}`, () => {
    ann = client("ann")
    _ = send_scan("A-4", none)
    _ = send_scan("A-2", "T1")
    expect send_scan("A-1", "T1").json_at("guide.step") == check_with_advice
    expect start_search("T2").status() == 200
    expect plan_in_words() == "look A-4, look A-3, look A-2"
    expect ann.get("/plan").text_at("steps.2.say") == "Scan whatever is in A-2."
    expect ann.delete("/search").json_at("step") == check_with_advice
  })
}
