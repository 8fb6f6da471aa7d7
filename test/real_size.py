#!/usr/bin/env python3
"""Drives the built server through a job of thousands of tapes, and gives it the largest layouts."""
import http.client
import json
import os
import random
import subprocess
import time

TOKENS = {name: f"{name}-token-for-the-tests" for name in ["pat", "ann", "bo"]}
LIMIT = 50_000


class Server:
    """Runs the program on a data folder, and kills it without warning at the end."""

    def __init__(self, folder):
        self.folder = folder

    def __enter__(self):
        settings = {
            "DATA": self.folder,
            "PLANNER_TOKENS": f"pat:{TOKENS['pat']}",
            "OPERATOR_TOKENS": f"ann:{TOKENS['ann']},bo:{TOKENS['bo']}",
        }
        with open("server.log", "a") as log:
            self.process = subprocess.Popen(
                [os.environ["PROGRAM"]], env=os.environ | settings, stdout=subprocess.PIPE, stderr=log
            )
        assert self.process.stdout.readline(), "the server didn't start"
        self.connection = http.client.HTTPConnection("127.0.0.1", int(os.environ["PORT"]), timeout=90)
        return self

    def __exit__(self, *_):
        self.process.kill()
        self.process.wait()

    def call(self, name, route, body=None, status=200):
        method, path = route.split()
        headers = {"Authorization": f"Bearer {TOKENS[name]}", "Content-Type": "application/json"}
        self.connection.request(method, path, None if body is None else json.dumps(body), headers)
        response = self.connection.getresponse()
        reply = json.load(response)
        assert response.status == status, (route, response.status, reply)
        return reply

    def timed(self, name, route, body=None, status=200):
        start = time.monotonic()
        reply = self.call(name, route, body, status)
        print(f"{self.folder}: {route[:24]:24} {time.monotonic() - start:.2f} s")
        return reply

    def furnish(self, capacity, cabinets, size):
        self.call("pat", "PUT /cart", {"capacity": capacity})
        for cabinet in cabinets:
            self.call("pat", f"PUT /cabinets/{cabinet}", {"slots": size})
        return [f"{cabinet}-{number}" for cabinet in cabinets for number in range(1, size + 1)]


def shuffled_pairs(slots, count, width):
    targets = random.sample(slots, count)
    return [
        {"barcode": f"{i:0{width}}", "slot": slots[i], "target": targets[i], "copy_set": f"{i // 2:0{width}}"}
        for i in range(count)
    ]


def work(server, name, guide, shelves, cart, scans):
    """Follows the guide. `shelves` and `cart` are where the tapes really are."""
    for _ in range(scans):
        step = guide["step"]
        if step is None:
            break
        slot = step["slot"]
        if step["action"] in ("place", "park") and slot not in shelves:
            cart.remove(step["tape"])
            shelves[slot] = step["tape"]
        scan = {"scan_number": guide["scan_number"], "slot": slot, "tape": shelves.get(slot)}
        reply = server.call(name, "POST /scans", scan)
        if reply["outcome"] == "picked":
            cart.add(shelves.pop(slot))
        guide = reply["guide"]
        assert guide["cart"]["tapes"] == sorted(cart) and len(cart) <= 12
        assert len({int(tape) // 2 for tape in cart}) == len(cart), "the cart has both of a pair"
    return guide


def whole_job():
    with Server("job") as server:
        slots = server.furnish(12, "ABCDEF", 500)
        tapes = shuffled_pairs(slots, 2_994, 6)
        server.timed("pat", "POST /tapes", {"tapes": tapes})
        shelves, cart = {tape["slot"]: tape["barcode"] for tape in tapes}, set()
        for _ in range(15):
            a, b = random.sample(sorted(shelves), 2)
            shelves[a], shelves[b] = shelves[b], shelves[a]
        left = work(server, "ann", server.call("ann", "POST /shift", {}), shelves, cart, 3_000)

    with Server("job") as server:
        guide = server.call("bo", "POST /shift", {"take_over": True})
        assert cart and guide == left | {"operator": "bo"}
        guide = work(server, "bo", guide, shelves, cart, 3_200)
        assert guide["progress"] == "done"
        assert shelves == {tape["target"]: tape["barcode"] for tape in tapes}
        print(f"job: done in {guide['scan_number'] - 1} scans")


def largest(capacity, cabinet_count, is_audited=False):
    with Server("audited" if is_audited else f"cart-of-{capacity}") as server:
        cabinets = [f"{i:064}" for i in range(cabinet_count)]
        slots = server.furnish(capacity, cabinets, LIMIT // cabinet_count)
        if is_audited:
            server.timed("pat", f"POST /cabinets/{cabinets[0]}/audit")
        tapes = shuffled_pairs(slots, LIMIT - 2, 64) + [{"barcode": "gone", "slot": None}]
        assert server.timed("pat", "POST /tapes", {"tapes": tapes})["held"] == 0
        server.timed("ann", "POST /shift", {})
        surprise = {"scan_number": 1, "slot": slots[-1], "tape": "unlisted"}
        assert server.timed("ann", "POST /scans", surprise)["outcome"] == "revised"
        # At the limit and past it, a planner can edit tapes but not add one. A scan still can.
        for number, barcode in [(2, "extra"), (3, "unlisted")]:
            refusal = server.call("pat", "POST /tapes", {"tapes": [{"barcode": "new", "slot": None}]}, status=409)
            assert refusal["message"] == "There are too many tapes."
            server.timed("pat", "POST /tapes", {"tapes": [{"barcode": "gone", "copy_set": barcode}]})
            server.timed("ann", "POST /scans", {"scan_number": number, "slot": slots[-2], "tape": barcode})
            assert server.call("ann", f"GET /tapes/{barcode}")["slot"] == slots[-2]
        tape = tapes[0]["barcode"]
        server.timed("ann", f"POST /tapes/{tape}/found")
        server.timed("ann", f"POST /tapes/{tape}/lost")
        guide = server.timed("ann", f"PUT /tapes/{tape}/busy", {"busy": True})
        assert server.timed("ann", f"PUT /tapes/{tape}/busy", {"busy": True}) == guide
        server.timed("pat", "DELETE /tapes/gone")
        refusal = server.timed("pat", "POST /tapes", {"tapes": tapes}, status=409)
        assert (refusal["error"], refusal["field"]) == ("written_off", f"tapes[{len(tapes) - 1}].barcode")
        for path in ["/guide", "/holds", "/plan?limit=1000", "/tapes?limit=1000", f"/cabinets/{cabinets[0]}"]:
            server.timed("ann", f"GET {path}")


if __name__ == "__main__":
    random.seed(1)
    whole_job()
    largest(capacity=1, cabinet_count=1)
    largest(capacity=200, cabinet_count=100)
