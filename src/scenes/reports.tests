// The routes that only read the records.
import server/scenarios
import ../main { client }
import ./helpers { mark_busy, set_tapes, with_one_move, with_swap }

with scenarios

test "tapes are found by barcode, by status and by cabinet" {
  with_swap(() => {
    ann = client("ann")
    expect set_tapes(`{"barcode":"T4","slot":null}`).status() == 200
    expect ann.get("/tapes/T1").text_at("slot") == "A-1"
    expect ann.get("/tapes/T9").status() == 404
    expect ann.get("/tapes?status=to_move").int_at("tapes.size") == 2
    expect ann.get("/tapes?status=missing").text_at("tapes.0.barcode") == "T4"
    next = ann.get("/tapes?limit=2").text_at("next")
    expect ann.get("/tapes?from={next}").text_at("tapes.0.barcode") == "T3"
    expect ann.get("/cabinets/B").json_at("slots")
      == `[{"slot":"B-1","tape":"T2","wanted_by":"T1","broken":false},{"slot":"B-2","tape":null,"wanted_by":null,"broken":false}]`
  })
}

test "a `from` that isn't a cursor gives the first page" {
  with_swap(() => {
    (ann, path) = (client("ann"), each("/tapes", "/plan", "/holds"))
    if path == "/holds" { expect mark_busy("T1", true).int_at("held") == 2 }
    first = ann.get("{path}?limit=1")
    expect first.json_at("next") != "null"
    expect ann.get("{path}?limit=1&from={each("T2", "3", "not-a-cursor")}").body == first.body
  })
}

test "a page's limit and status have to be valid" {
  with_one_move(() => {
    for path in ["/plan?limit=0", "/plan?limit=1001", "/tapes?status=busy"] {
      expect client("ann").get(path).status() == 400
    }
  })
}
