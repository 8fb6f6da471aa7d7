#!/usr/bin/env python3
"""Gives the built server the largest circle with no spare slot, and the most tapes that make way."""
import sys

sys.dont_write_bytecode = True
from real_size import LIMIT, Server


def largest_circle():
    with Server("circle") as server:
        slots = server.furnish(200, ["C" * 64], LIMIT)
        tapes = [
            {"barcode": f"{i:064}", "slot": slots[i - 1], "target": slots[i], "copy_set": f"{i // 2:064}"}
            for i in range(LIMIT)
        ]
        assert server.timed("pat", "POST /tapes", {"tapes": tapes})["held"] == 0


def most_making_way():
    """Every other tape takes its neighbor's slot, and then one neighbor may be a renamed last copy."""
    with Server("making-way") as server:
        slots = server.furnish(1, [f"{i:064}" for i in range(100)], LIMIT // 100)
        tapes = [
            {"barcode": f"{i:064}", "slot": slots[i], "target": slots[i - 1] if i % 2 else None}
            for i in range(LIMIT - 2)
        ]
        assert server.timed("pat", "POST /tapes", {"tapes": tapes})["held"] == 0
        server.timed("pat", "POST /tapes", {"tapes": [tapes[0] | {"copy_set": "alone"}]})
        server.timed("ann", "POST /shift", {})
        guide = server.timed("ann", "POST /scans", {"scan_number": 1, "slot": slots[0], "tape": "X1"})["guide"]

    with Server("making-way") as server:
        assert server.timed("ann", "GET /guide") == guide
        assert server.call("bo", "GET /holds")["holds"] == [{"barcode": tapes[1]["barcode"], "reason": "target_blocked"}]


if __name__ == "__main__":
    largest_circle()
    most_making_way()
