#!/usr/bin/env python3
"""A morning on which no driver answers, and 300 new cars then come at once.

A deadline is at least 5 minutes away, so this takes about 8. Run it in an empty folder, with
PROGRAM and PORT set as for the scripts in test/.
"""
import os
import random
import sys
import time
from concurrent.futures import ThreadPoolExecutor
from datetime import datetime, timedelta, timezone

sys.path.append(os.path.join(os.path.dirname(__file__), "..", "test"))
from server import Server

DRIVERS, LATECOMERS, RIDERS = 1000, 300, 3100
OFFICE = {"lat": 51.57, "lon": -1.31}


def at_once(work, items):
    with ThreadPoolExecutor(8) as pool:
        return list(pool.map(work, items))


def any_home():
    return {"lat": 51.75 + random.uniform(-0.006, 0.006), "lon": -1.26 + random.uniform(-0.01, 0.01)}


with Server() as server:

    def join(i):
        return server.sign_up(f"staff{i}", source=f"127.0.{i // 250 % 8}.{1 + i % 250}")

    def post(token):
        offer = {"waypoints": [any_home(), OFFICE], "window": window, "seats": 3, "max_detour_m": 5000}
        server.call(201, "POST", "/routes", offer, token)

    def ask(token):
        ride = {"pickup": any_home(), "drop_off": OFFICE, "window": window}
        return server.call(201, "POST", "/rides", ride, token)

    def ride_of(token):
        return server.call(200, "GET", "/rides", token=token)["rides"][0]

    staff = at_once(join, range(DRIVERS + LATECOMERS + RIDERS))
    drivers, latecomers, riders = staff[:DRIVERS], staff[DRIVERS:-RIDERS], staff[-RIDERS:]
    now = datetime.now(timezone.utc)
    window = {"earliest": now.isoformat(), "latest": (now + timedelta(minutes=10)).isoformat()}

    at_once(post, drivers)
    asked = at_once(ask, riders)
    assert sum(ride["status"] == "waiting" for ride in asked) == RIDERS - 3 * DRIVERS
    time.sleep(5 * 60 + 15)

    # The newest request is the last to be served.
    _, last_rider = max((ride["id"], token) for ride, token in zip(asked, riders))
    began, longest = time.monotonic(), 0
    at_once(post, latecomers)
    while ride_of(last_rider)["status"] == "waiting":
        sent = time.monotonic()
        server.call(404, "DELETE", "/rides/none", token=last_rider)
        longest = max(longest, time.monotonic() - sent)
        time.sleep(0.1)
    took = time.monotonic() - began
    print(f"the line moved in {took:.0f} s, and a write waited up to {longest:.2f} s")
    assert took < 30 and longest < 1

    for before, after in zip(asked, at_once(ride_of, riders)):
        assert after["status"] == "proposed" and after["car"]["driver"] not in before["asked"]
