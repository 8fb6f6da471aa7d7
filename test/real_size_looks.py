#!/usr/bin/env python3
"""Gives the built server the largest audits and searches."""
import random
import sys

sys.dont_write_bytecode = True
from real_size import LIMIT, Server, largest, shuffled_pairs


def most_looks():
    """Every slot is due for both an audit and a search, and then every tape has to move as well."""
    cabinet = "C" * 64
    audit = f"/cabinets/{cabinet}/audit"
    with Server("looks") as server:
        slots = server.furnish(1, [cabinet], LIMIT)
        server.call("pat", "POST /tapes", {"tapes": [{"barcode": "gone", "slot": None}]})
        assert server.timed("pat", f"POST {audit}")["steps_left"] == LIMIT
        assert server.timed("ann", "POST /tapes/gone/search")["steps_left"] == LIMIT
        swaps = [tape | {"target": slots[i ^ 1]} for i, tape in enumerate(shuffled_pairs(slots, LIMIT - 2, 64))]
        revision = server.timed("pat", "POST /tapes", {"tapes": swaps})["plan_revision"]

    with Server("looks") as server:
        assert server.timed("ann", "POST /shift", {})["searching_for"] == "gone"
        for number, tape in [(1, swaps[0]), (2, swaps[-1])]:  # in turn, and then out of turn
            scan = {"scan_number": number, "slot": tape["slot"], "tape": tape["barcode"]}
            assert server.timed("ann", "POST /scans", scan)["guide"]["plan_revision"] == revision + number - 1
        assert server.timed("ann", f"GET {audit}")["slots_due"] == LIMIT - 2
        server.timed("ann", "POST /tapes/gone/search")
        server.timed("ann", "DELETE /search")
        server.timed("pat", f"DELETE {audit}")
        server.timed("pat", f"POST {audit}")


if __name__ == "__main__":
    random.seed(1)
    largest(capacity=1, cabinet_count=1, is_audited=True)
    most_looks()
