// The laboratories, requests and expectations that the scenes share.
import json { Json }
import server/scenarios { Reply, TestClient, power_loss, start }
import ../main { client, with_server }

with scenarios

// Sets up the cart, the cabinets and the tapes, and puts Ann on shift.
pub fn with_lab(capacity: Int, cabinets: [(Str, Int)], tapes: Str, scene: fn()) {
  with_server(() => {
    expect set_cart(capacity).status() == 200
    for (name, slots) in cabinets { expect resize(name, slots).status() == 200 }
    expect set_tapes(tapes).status() == 200
    _ = on_shift("ann")
    scene()
  })
}

// T1 and T2 duplicate each other, and have to change places. T3 stays, and B-2 is the spare slot.
// The cart hasn't been sized, and nobody is on shift.
pub fn with_swap(scene: fn()) {
  with_server(() => {
    for name in ["A", "B"] { expect resize(name, 2).status() == 200 }

    reply = set_tapes("""
      \{"barcode":"T1","slot":"A-1","target":"B-1","copy_set":"run7"},
      \{"barcode":"T2","slot":"B-1","target":"A-1","copy_set":"run7"},
      \{"barcode":"T3","slot":"A-2"}
      """)
    expect reply.status() == 200
    scene()
  })
}

// T1 and T2 are the two copies of some data, and T1 has to move.
pub const original_list = """
  \{"barcode":"T1","slot":"A-1","target":"A-3","copy_set":"r"},
  \{"barcode":"T2","slot":"A-2","target":"A-2","copy_set":"r"}
  """

pub fn with_pair(scene: fn()) { with_lab(2, [("A", 4)], original_list, scene) }

// T1 has to move from A-1 to A-2, and A-3 is spare.
pub fn with_one_move(scene: fn()) {
  with_lab(2, [("A", 3)], `{"barcode":"T1","slot":"A-1","target":"A-2"}`, scene)
}

pub fn restart() {
  power_loss()
  start([])
}

pub fn set_cart(capacity: Int) -> Reply {
  client("pat").put("/cart", json.object().put("capacity", capacity).finish())
}

pub fn resize(name: Str, slots: Int) -> Reply {
  client("pat").put("/cabinets/{name}", json.object().put("slots", slots).finish())
}

pub fn set_tapes(entries: Str) -> Reply { client("pat").post("/tapes", "\{\"tapes\":[{entries}]}") }

pub fn start_audit(name: Str) -> Reply { client("pat").post("/cabinets/{name}/audit", "") }

pub fn cancel_audit(name: Str) -> Reply { client("pat").delete("/cabinets/{name}/audit") }

pub fn on_shift(name: Str) -> TestClient {
  expect client(name).post("/shift", `{}`).text_at("operator") == name
  client(name)
}

data SentScan is Json { scan_number: Int, slot: Text, tape: Text?? }

pub fn send_scan(slot: Str, seen: Text?, by: Str = "ann") -> Reply {
  scan_number = client(by).get("/guide").int_at("scan_number")
  client(by).post("/scans", json.encode(SentScan { scan_number, slot, tape: some(seen) }))
}

// Returns the scan of an operator who does as the guide says.
pub fn next_scan() -> Text {
  guide = client("pat").get("/guide")
  json.object()
    .put("scan_number", guide.int_at("scan_number"))
    .put("slot", guide.text_at("step.slot"))
    .put("tape", guide.text_at("step.tape"))
    .finish()
}

pub fn mark_busy(barcode: Str, busy: Bool) -> Reply {
  client("ann").put("/tapes/{barcode}/busy", json.object().put("busy", busy).finish())
}

pub fn mark_broken(slot: Str, broken: Bool, by: Str = "bo") -> Reply {
  client(by).put("/slots/{slot}/broken", json.object().put("broken", broken).finish())
}

pub fn start_search(barcode: Str) -> Reply { client("ann").post("/tapes/{barcode}/search", "") }

pub fn plan_revision() -> Int { client("ann").get("/guide").int_at("plan_revision") }

data ShownStep { action: Text, tape: Text?, slot: Text }
data ShownPlan is Json { steps: List<ShownStep> }

// Returns the plan, as in "check A-1, pick T1 A-3".
pub fn plan_in_words() -> Text {
  steps = json.decode<ShownPlan>(client("ann").get("/plan").body).steps
  lines = steps.map(step => match step.tape {
    some(tape) => "{step.action} {tape} {step.slot}"
    none => "{step.action} {step.slot}"
  })

  lines.join(", ")
}

pub fn holds_shown() -> Text { client("ann").get("/holds").json_at("holds") }

pub fn awaits_release() -> Text { client("ann").get("/guide").json_at("awaits_release") }

pub fn is_searching() -> Bool {
  client("ann").get("/guide").json_at("searching_for") != "null"
}

// Returns an audit's state and its count of due slots, as in "open 3".
pub fn audit_of(name: Str) -> Text {
  reply = client("ann").get("/cabinets/{name}/audit")
  "{reply.text_at("state")} {reply.int_at("slots_due")}"
}

pub fn findings_of(name: Str) -> Text {
  client("ann").get("/cabinets/{name}/audit").json_at("findings")
}

data ShownSlot { slot: Text, broken: Bool }
data ShownCabinet is Json { slots: List<ShownSlot> }

pub fn broken_in(name: Str) -> List<Text> {
  slots = json.decode<ShownCabinet>(client("ann").get("/cabinets/{name}").body).slots
  slots.filter(shown => shown.broken).map(shown => copy shown.slot)
}

pub fn guide_and_plan() -> List<Text> {
  ["/guide", "/plan", "/holds"].map(path => copy client("ann").get(path).body)
}

pub fn expect_conflict(reply: Reply, code: Str) {
  expect reply.status() == 409 and reply.text_at("error") == code
}

// Expects the request to be accepted, and to change nothing.
pub fn expect_no_change(send: fn() -> Reply) {
  before = guide_and_plan()
  reply = send()
  expect reply.status() == 200 and reply.body == before[0]
  expect guide_and_plan() == before
}
