#!/usr/bin/env python3
"""A morning on which no driver answers, and one new car then moves every overdue ride.

A deadline is at least 5 minutes away, so this takes about 10. Run it in an empty folder, with
PROGRAM and PORT set as for the scripts in test/.
"""
import os
import sys
import time
from collections import Counter
from concurrent.futures import ThreadPoolExecutor
from datetime import datetime, timedelta, timezone

sys.path.append(os.path.join(os.path.dirname(__file__), "..", "test"))
from server import Server

DRIVERS, RIDERS, STRANDED = 1000, 3000, 1000
ROAD = [{"lat": 51.5, "lon": i / 300} for i in range(100)]
FAR_AWAY = {"lat": 40, "lon": 0}


def at_once(work, items):
    with ThreadPoolExecutor(8) as pool:
        return list(pool.map(work, items))


def timed(work):
    began = time.monotonic()
    work()
    return time.monotonic() - began


with Server() as server:

    def join(i):
        return server.sign_up(f"staff{i}", source=f"127.0.{i // 250 % 8}.{1 + i % 250}")

    def post(token, seats=3):
        offer = {"waypoints": ROAD, "window": window, "seats": seats, "max_detour_m": 3000}
        return server.call(201, "POST", "/routes", offer, token)

    def ask(token, pickup=ROAD[10]):
        ride = {"pickup": pickup, "drop_off": ROAD[-1], "window": window}
        return server.call(201, "POST", "/rides", ride, token)

    def ride_of(token):
        return server.call(200, "GET", "/rides", token=token)["rides"][0]

    def cpu_ticks():
        with open(f"/proc/{server.process.pid}/stat") as stat:
            return sum(map(int, stat.read().split()[13:15]))

    def until_idle(label, not_before):
        """No request says when the background has caught up, so this watches the server's CPU time."""
        began, longest, is_busy = time.monotonic(), 0, True
        while is_busy or datetime.now(timezone.utc) < not_before:
            ticks = cpu_ticks()
            longest = max(longest, timed(lambda: server.call(404, "DELETE", "/rides/none", token=bus)))
            time.sleep(3)
            is_busy = cpu_ticks() - ticks > 10
        print(f"{label} in {time.monotonic() - began:.0f} s, and a write waited up to {longest:.2f} s")
        assert longest < 2

    bus, *staff = at_once(join, range(1 + DRIVERS + RIDERS + STRANDED))
    drivers, riders, stranded = staff[:DRIVERS], staff[DRIVERS:-STRANDED], staff[-STRANDED:]
    last = datetime.now(timezone.utc) + timedelta(minutes=12)
    window = {"earliest": last.isoformat(), "latest": last.isoformat()}

    # The oldest requests fit no car, so every walk of the line has to pass them.
    at_once(post, drivers)
    at_once(lambda token: ask(token, FAR_AWAY), stranded)
    asked = sorted(at_once(ask, riders), key=lambda ride: ride["id"])
    deadlines = [datetime.fromisoformat(ride["car"]["answer_by"].replace("Z", "+00:00")) for ride in asked]
    time.sleep((min(deadlines) - datetime.now(timezone.utc)).total_seconds())
    until_idle("the deadlines passed", not_before=max(deadlines))
    assert all(len(ride["asked"]) == 1 for ride in at_once(ride_of, riders))

    assert timed(lambda: post(bus, seats=20)) < 2
    until_idle("the line moved", not_before=max(deadlines))
    moved = sorted(at_once(ride_of, riders), key=lambda ride: ride["id"])
    assert all(ride["status"] == "proposed" and len(ride["asked"]) == 2 for ride in moved)

    # The oldest took the new car, and each of the others a seat that an older one had left.
    room = Counter({moved[0]["car"]["route"]: 20})
    for before, after in zip(asked, moved):
        room[after["car"]["route"]] -= 1
        assert room[after["car"]["route"]] >= 0
        room[before["car"]["route"]] += 1
