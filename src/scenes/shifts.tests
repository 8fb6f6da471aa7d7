// One operator at a time has the cart, and the next one inherits it.
import tasks
import server/scenarios
import ../main { client }
import ./helpers { expect_conflict, next_scan, on_shift, restart, with_swap }

with scenarios

test "the cart is handed over, or taken over on purpose" {
  with_swap(() => {
    (ann, bo) = (on_shift("ann"), client("bo"))
    expect_conflict(bo.post("/shift", `{}`), "cart_in_use")
    expect_conflict(bo.delete("/shift"), "not_your_shift")
    expect ann.delete("/shift").json_at("operator") == "null"
    _ = on_shift("bo")
    expect ann.post("/shift", `{"take_over":true}`).text_at("step.say") == "Scan T1 in A-1."
    expect bo.get("/guide").text_at("operator") == "ann"
  })
}

test "when two operators reach for the cart, only one gets it" {
  with_swap(() => {
    statuses = simulate(only: [], () => {
      tasks.map_index(2, i => client(["ann", "bo"][i]).post("/shift", `{}`).status())
    })

    expect statuses.sorted() == [200, 409]
  })
}

test "the next shift inherits the cart and the plan, even after a power loss" {
  with_swap(() => {
    ann = on_shift("ann")
    for _ in 0..3 { expect ann.post("/scans", next_scan()).status() == 200 }
    steps = ann.get("/plan").body
    _ = ann.delete("/shift")
    restart()

    bo = client("bo")
    expect bo.post("/shift", `{}`).json_at("cart.tapes") == `["T2"]`
    expect bo.get("/plan").body == steps
    expect_conflict(ann.post("/scans", next_scan()), "not_your_shift")
    for _ in 0..3 { expect bo.post("/scans", next_scan()).status() == 200 }
    expect bo.get("/guide").text_at("progress") == "done"
    expect bo.get("/tapes/T1").text_at("slot") == "B-1"
      and bo.get("/tapes/T2").text_at("slot") == "A-1"
  })
}
