#!/usr/bin/env python3
"""Breaks slots in the built server's largest job, during an audit and a search."""
import random
import sys

sys.dont_write_bytecode = True
from real_size import LIMIT, Server, shuffled_pairs


def largest_with_broken_slots():
    cabinet = "C" * 64
    audit = f"/cabinets/{cabinet}/audit"
    with Server("broken") as server:
        slots = server.furnish(1, [cabinet], LIMIT)
        tapes = shuffled_pairs(slots[:-4], LIMIT - 4, 64) + [{"barcode": "gone", "slot": None}]
        tapes[0]["target"] = slots[-2]
        server.timed("pat", "POST /tapes", {"tapes": tapes})
        server.timed("bo", f"PUT /slots/{slots[-1]}/broken", {"broken": True})
        server.timed("pat", f"POST {audit}")
        server.timed("ann", "POST /tapes/gone/search")
        guide = server.timed("bo", f"PUT /slots/{slots[-2]}/broken", {"broken": True})

    with Server("broken") as server:
        assert server.timed("bo", f"PUT /slots/{slots[-2]}/broken", {"broken": True}) == guide
        assert server.call("bo", "GET /holds")["holds"] == [{"barcode": tapes[0]["barcode"], "reason": "target_blocked"}]
        assert server.call("bo", f"GET {audit}")["slots_due"] == LIMIT - 2
        longer = {"tapes": tapes + [{"barcode": "new", "slot": slots[-1]}]}
        assert server.timed("pat", "POST /tapes", longer, status=409)["error"] == "slot_broken"
        server.timed("pat", f"PUT /cabinets/{cabinet}", {"slots": LIMIT - 1})
        shown = server.timed("bo", f"GET /cabinets/{cabinet}")["slots"]
        assert [each["slot"] for each in shown if each["broken"]] == [slots[-2]]
        assert server.timed("bo", f"PUT /slots/{slots[-2]}/broken", {"broken": False})["held"] == 0


if __name__ == "__main__":
    random.seed(1)
    largest_with_broken_slots()
