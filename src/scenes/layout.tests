// What a planner may change: the cabinets, the cart and the list of tapes.
import json
import server/scenarios { anonymous, kill, start }
import ../main { client, with_server }
import ./helpers {
  expect_conflict, guide_and_plan, plan_in_words, plan_revision, resize, send_scan, set_cart,
  set_tapes, with_lab, with_one_move, with_swap,
}

with scenarios

test "only a planner adds a cabinet" {
  with_server(() => {
    expect anonymous().put("/cabinets/A", `{"slots":3}`).status() == 401
    expect client("eve").put("/cabinets/A", `{"slots":3}`).status() == 401
    expect client("ann").put("/cabinets/A", `{"slots":3}`).status() == 403
    expect client("pat").put("/cabinets/A", `{"slots":0}`).status() == 400
    expect client("pat").put("/cabinets/A", `{"slots":3}`).status() == 200
  })
}

test "the limit on slots counts the cabinets from before a crash" {
  with_server(() => {
    expect resize("A", 49_999).status() == 200
    kill()
    start([])
    expect_conflict(resize("B", 2), "too_many_slots")
    expect resize("B", 1).status() == 200
  })
}

test "a cabinet can only lose slots that are empty and unwanted" {
  with_swap(() => {
    expect_conflict(resize("A", 1), "slot_in_use")
    _ = set_tapes(`{"barcode":"T3","target":"B-2"}`)
    expect_conflict(resize("B", 1), "slot_in_use")
    _ = set_tapes(`{"barcode":"T3","target":null}`)
    expect resize("B", 1).status() == 200
  })
}

test "a field that's left out is kept, null clears it, and targets can be exchanged" {
  with_swap(() => {
    reply =
      set_tapes(`{"barcode":"T1","target":"A-1"},{"barcode":"T2","target":"B-1","copy_set":null}`)
    expect reply.status() == 200
    tapes = client("pat").get("/tapes?status=settled")
    expect tapes.int_at("tapes.size") == 3
    expect tapes.text_at("tapes.0.copy_set") == "run7"
      and tapes.json_at("tapes.1.copy_set") == "null"
  })
}

test "a list with a bad entry is refused whole, and the entry is named" {
  with_swap(() => {
    before = client("pat").get("/tapes").body
    for (entry, code, field) in [
      (`{"barcode":"T3"}`, "listed_twice", "barcode"),
      (`{"barcode":"T4"}`, "slot_needed", "slot"),
      (`{"barcode":"T4","slot":"B-3"}`, "no_such_slot", "slot"),
      (`{"barcode":"T1","target":"C-1"}`, "no_such_slot", "target"),
      (`{"barcode":"T4","slot":"A-1"}`, "slot_taken", "slot"),
      (`{"barcode":"T1","target":"A-1"}`, "target_taken", "target"),
      (`{"barcode":"T1","slot":"B-2"}`, "tape_elsewhere", "slot"),
      (`{"barcode":"T1","slot":null}`, "tape_elsewhere", "slot"),
    ] {
      reply = set_tapes(`{"barcode":"T3","target":"B-2"},` + entry)
      expect reply.text_at("error") == code and reply.text_at("field") == "tapes[1].{field}"
    }

    expect client("pat").get("/tapes").body == before
  })
}

test "the plan is revised by each change to the layout" {
  with_swap(() => {
    pat = client("pat")
    first = pat.get("/plan?limit=2")
    expect first.text_at("steps.1.say") == "Park T1 in B-2, and scan it."
    expect pat.get("/plan?from={first.text_at("next")}").int_at("steps.size") == 4

    expect resize("B", 1).body == `{"plan_revision":4,"steps_left":0,"held":2}`
    expect pat.get("/holds").json_at("holds.0") == `{"barcode":"T1","reason":"no_spare_slot"}`

    // With a larger cart and a third copy, they need no spare slot.
    expect set_cart(2).int_at("held") == 2
    expect set_tapes(`{"barcode":"T3","copy_set":"run7"}`).int_at("steps_left") == 4
    expect pat.get("/holds").int_at("holds.size") == 0
  })
}

test "an edit that changes nothing still revises the plan" {
  with_one_move(() => {
    revision = plan_revision()
    reply = match each("cart", "cabinet", "list") {
      "cart" => set_cart(2)
      "cabinet" => resize("A", 3)
      else => set_tapes("")
    }

    expect reply.int_at("plan_revision") == revision + 1
    expect plan_in_words() == "pick T1 A-1, place T1 A-2"
  })
}

test "two tapes can't be made one copy set while both are on the cart" {
  tapes = """
    \{"barcode":"T1","slot":"A-1","target":"B-1"},
    \{"barcode":"T2","slot":"A-2","target":"B-2"}
    """
  with_lab(2, [("A", 3), ("B", 2)], tapes, () => {
    expect send_scan("A-1", "T1").text_at("outcome") == "picked"
    expect send_scan("A-2", "T2").text_at("outcome") == "picked"
    before = guide_and_plan()
    pair = `{"barcode":"T1","copy_set":"r"},{"barcode":"T2","copy_set":"r"}`
    expect_conflict(set_tapes(pair), "all_copies_on_cart")
    expect guide_and_plan() == before
    expect send_scan("B-1", "T1").text_at("outcome") == "shelved"
    expect set_tapes(pair).status() == 200 and plan_in_words() == "place T2 B-2"
  })
}

test "cabinets are visited in the order of their names, as text" {
  names = each(["C1", "C10", "C2"], ["C01", "C02", "C10"])
  entries = names.map(name => {
    json.object().put("barcode", name).put("slot", "{name}-1").put("target", "{name}-2").finish()
  })

  with_lab(2, names.reversed().map(name => (name, 2)), entries.join(","), () => {
    moves = names.map(name => "pick {name} {name}-1, place {name} {name}-2")
    expect plan_in_words() == moves.join(", ")
  })
}
