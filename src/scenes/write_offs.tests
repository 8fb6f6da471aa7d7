// A tape that is written off stays off the records until it's scanned.
import server/scenarios { Reply }
import ../main { client }
import ./helpers {
  expect_conflict, holds_shown, mark_busy, original_list, restart, send_scan, set_tapes, with_pair,
}

with scenarios

fn write_off_t2() {
  expect send_scan("A-2", none).text_at("outcome") == "revised"
  expect client("pat").delete("/tapes/T2").status() == 200
}

fn expect_written_off(reply: Reply, index: Int) {
  expect_conflict(reply, "written_off")
  expect reply.text_at("field") == "tapes[{index}].barcode"
  expect reply.text_at("message")
    == "tapes[{index}].barcode: That tape was written off. Take it off the list, or have it scanned into a slot if it has turned up."
}

test "an old list can't bring back a written-off tape, even after a restart" {
  with_pair(() => {
    ann = client("ann")
    write_off_t2()
    guide = ann.get("/guide")
    expect guide.text_at("progress") == "waiting" and guide.json_at("step") == "null"
    expect guide.int_at("missing") == 0 and guide.int_at("held") == 1

    expect_written_off(set_tapes(original_list), 1)
    expect ann.get("/tapes/T2").status() == 404
    expect ann.get("/guide").body == guide.body
    expect holds_shown() == `[{"barcode":"T1","reason":"only_copy"}]`

    restart()
    expect_written_off(set_tapes(`{"barcode":"T9","slot":"A-4"},{"barcode":"T2","slot":null}`), 1)
    expect ann.get("/tapes/T9").status() == 404

    scanned = send_scan("A-1", "T1")
    expect scanned.text_at("outcome") == "as_recorded"
      and scanned.json_at("guide.cart.tapes") == "[]"
    expect_conflict(ann.post("/tapes/T2/found", ""), "unknown_tape")
  })
}

test "a scan brings back a written-off tape, which can be listed and written off again" {
  with_pair(() => {
    ann = client("ann")
    expect send_scan("A-2", none).int_at("guide.missing") == 1
    expect mark_busy("T2", true).status() == 200
    expect client("pat").delete("/tapes/T2").status() == 200

    expect send_scan("A-2", "T2").text_at("outcome") == "revised"
    expect ann.get("/tapes/T2").body
      == `{"barcode":"T2","status":"settled","slot":"A-2","missing_from":null,"target":null,"copy_set":null,"busy":false}`
    expect holds_shown() == `[{"barcode":"T1","reason":"only_copy"}]`
    expect set_tapes(original_list).status() == 200
    expect ann.get("/guide").text_at("step.say") == "Scan T1 in A-1."

    expect send_scan("A-1", "T1").text_at("outcome") == "picked"
    shelved = send_scan("A-3", "T1")
    expect shelved.text_at("outcome") == "shelved" and shelved.text_at("guide.progress") == "done"
    write_off_t2()
    expect_written_off(set_tapes(`{"barcode":"T2","copy_set":"r"}`), 0)
  })
}

test "a written-off tape is named, whatever else is wrong with the list" {
  with_pair(() => {
    write_off_t2()
    for first in [`{"barcode":"T1"}`, `{"barcode":"T1","slot":"A-3"}`, `{"barcode":"T9"}`] {
      for fields in [`"slot":"A-1"`, `"slot":"B-1"`, `"target":"A-3"`, `"target":"A-5"`] {
        expect_written_off(set_tapes("{first},\{\"barcode\":\"T2\",{fields}}"), 1)
      }
    }

    expect_written_off(set_tapes(`{"barcode":"T2"},{"barcode":"T2"}`), 0)
  })
}
