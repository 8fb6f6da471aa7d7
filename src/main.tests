// These tests run the real server on a simulated network, disk and clock.
import server/scenarios { TestClient, anonymous, as_user, kill, start }

with scenarios

fn token(name: Str) -> Text { "{name}-token-for-the-tests" }

// Pat is a planner, and Ann and Bo are operators.
fn with_server(scene: fn()) {
  planners = "PLANNER_TOKENS=pat:{token("pat")}"
  operators = "OPERATOR_TOKENS=ann:{token("ann")},bo:{token("bo")}"
  scenarios.run(main, settings: [planners, operators], scene)
}

fn client(name: Str) -> TestClient {
  as_user(name).with_header("authorization", "Bearer {token(name)}")
}

test "only a planner adds a cabinet" {
  with_server(() => {
    expect anonymous().put("/cabinets/A", `{"slots":3}`).status() == 401
    expect client("eve").put("/cabinets/A", `{"slots":3}`).status() == 401
    expect client("ann").put("/cabinets/A", `{"slots":3}`).status() == 403
    expect client("pat").put("/cabinets/A", `{"slots":0}`).status() == 400
    expect client("pat").put("/cabinets/A", `{"slots":3}`).status() == 204
  })
}

test "the limit on slots counts the cabinets from before a crash" {
  with_server(() => {
    pat = client("pat")
    expect pat.put("/cabinets/A", `{"slots":49999}`).status() == 204
    kill()
    start([])
    expect pat.put("/cabinets/B", `{"slots":2}`).text_at("error") == "too_many_slots"
    expect pat.put("/cabinets/B", `{"slots":1}`).status() == 204
  })
}
