// Runs the real server on a simulated network, disk and clock. The tests here cover every route,
// and scenes/ has a file for each subject.
import json
import server/access_test { Customer }
import server/request_search
import server/scenarios { TestClient, anonymous, as_user }
import ./scenes/helpers {
  cancel_audit, mark_broken, mark_busy, next_scan, on_shift, resize, set_cart, set_tapes,
  start_audit, start_search, with_swap,
}

with scenarios

fn token(name: Str) -> Text { "{name}-token-for-the-tests" }

// Pat is a planner, and Ann and Bo are operators.
pub fn with_server(scene: fn()) {
  planners = "PLANNER_TOKENS=pat:{token("pat")}"
  operators = "OPERATOR_TOKENS=ann:{token("ann")},bo:{token("bo")}"
  scenarios.run(main, settings: [planners, operators], scene)
}

pub fn client(name: Str) -> TestClient {
  as_user(name).with_header("authorization", "Bearer {token(name)}")
}

test "a stranger can use no route, and an operator can't change the layout" {
  with_swap(() => {
    planning = [
      "PUT /cabinets/A",
      "PUT /cart",
      "POST /tapes",
      "DELETE /tapes/T1",
      "POST /cabinets/A/audit",
      "DELETE /cabinets/A/audit",
    ]
    others = [
      "GET /guide",
      "GET /plan",
      "GET /holds",
      "GET /tapes",
      "GET /tapes/T1",
      "GET /cabinets/A",
      "GET /cabinets/A/audit",
      "POST /shift",
      "DELETE /shift",
      "POST /scans",
      "POST /tapes/T1/found",
      "POST /tapes/T1/lost",
      "PUT /tapes/T1/busy",
      "PUT /slots/B-2/broken",
      "POST /tapes/T1/search",
      "DELETE /search",
    ]

    for route in planning {
      expect status_of(anonymous(), route) == 401 and status_of(client("ann"), route) == 403
    }

    for route in others { expect status_of(anonymous(), route) == 401 }
  })
}

fn status_of(caller: TestClient, route: Str) -> Int {
  [method, path] = route.words().list() else panic("a route is a method and a path")
  caller.call(method, path, "").status()
}

test "the health check needs no token" {
  with_server(() => { expect anonymous().get("/healthz").status() == 200 })
}

// Gives the search a working request for each route, to vary and to send in other orders.
fn set_up_job(name: Str) -> Customer {
  (pat, ann) = (client("pat"), on_shift("ann"))
  _ = set_cart(2)
  _ = resize(name, 4)
  for number in 1..=3 {
    entry = json.object()
      .put("barcode", "{name}{number}")
      .put("slot", "{name}-{number}")
      .put("target", "{name}-{number % 3 + 1}")
      .put("copy_set", name)
    _ = set_tapes(entry.finish())
  }

  _ = set_tapes(`{"barcode":"gone","slot":null}`)
  _ = start_search("gone")
  _ = ann.delete("/search")
  _ = start_search("gone")
  _ = start_audit(name)
  _ = cancel_audit(name)
  _ = start_audit(name)
  for broken in [true, false] { _ = mark_broken("{name}-4", broken, by: "ann") }
  _ = pat.delete("/tapes/gone")
  _ = mark_busy("{name}3", true)
  _ = ann.post("/tapes/{name}1/found", "")
  _ = ann.post("/tapes/{name}1/lost", "")
  _ = ann.post("/scans", next_scan())
  Customer { people: [pat, ann] }
}

test "no sequence of requests breaks a rule" (seed: request_search.Seed) {
  request_search.run(with_server, seed, set_up_job)
}
