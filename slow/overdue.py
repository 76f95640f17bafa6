#!/usr/bin/env python3
"""A morning on which no driver answers, and one new car then moves every overdue ride.

A deadline is at least 5 minutes away, so this takes about 10. Run it in an empty folder, with
PROGRAM and PORT set as for the scripts in test/.
"""
import os
import sys
import time
from concurrent.futures import ThreadPoolExecutor
from datetime import datetime, timedelta, timezone

sys.path.append(os.path.join(os.path.dirname(__file__), "..", "test"))
from server import Server

DRIVERS, RIDERS, STRANDED = 1000, 3000, 1000
ROAD = [{"lat": 51.5, "lon": i / 300} for i in range(100)]
FAR_AWAY = {"lat": 40, "lon": 0}


def at_once(work, items):
    with ThreadPoolExecutor(8) as pool:
        return list(pool.map(work, items))


def timed(work):
    began = time.monotonic()
    work()
    return time.monotonic() - began


with Server() as server:

    def join(i):
        return server.sign_up(f"staff{i}", source=f"127.0.{i // 250 % 8}.{1 + i % 250}")

    def post(token, seats=3):
        offer = {"waypoints": ROAD, "window": window, "seats": seats, "max_detour_m": 3000}
        return server.call(201, "POST", "/routes", offer, token)

    def ask(token, pickup=ROAD[10]):
        ride = {"pickup": pickup, "drop_off": ROAD[-1], "window": window}
        return server.call(201, "POST", "/rides", ride, token)

    def ride_of(token):
        return server.call(200, "GET", "/rides", token=token)["rides"][0]

    def write_once():
        server.call(404, "DELETE", "/rides/none", token=bus)

    bus, *staff = at_once(join, range(1 + DRIVERS + RIDERS + STRANDED))
    drivers, riders, stranded = staff[:DRIVERS], staff[DRIVERS:-STRANDED], staff[-STRANDED:]
    last = datetime.now(timezone.utc) + timedelta(minutes=12)
    window = {"earliest": last.isoformat(), "latest": last.isoformat()}

    # The oldest requests fit no car, so every walk of the line has to pass them.
    at_once(post, drivers)
    at_once(lambda token: ask(token, FAR_AWAY), stranded)
    answer_by = max(ride["car"]["answer_by"] for ride in at_once(ask, riders))
    overdue = datetime.fromisoformat(answer_by.replace("Z", "+00:00")) + timedelta(seconds=10)
    waits = []
    while datetime.now(timezone.utc) < overdue:
        waits.append(timed(write_once))
        time.sleep(0.2)
    print(f"as the deadlines passed, a write waited up to {max(waits):.2f} s")
    assert all(len(ride["asked"]) == 1 for ride in at_once(ride_of, riders))

    began = time.monotonic()
    waits = [timed(lambda: post(bus, seats=20))]
    while len(ride_of(riders[-1])["asked"]) < 2:
        waits.append(timed(write_once))
        time.sleep(0.2)
    print(f"the line moved in {time.monotonic() - began:.0f} s, and a write waited up to {max(waits):.2f} s")
    time.sleep(5)
    rides = at_once(ride_of, riders)
    assert all(ride["status"] == "proposed" and len(ride["asked"]) == 2 for ride in rides)
    assert max(waits) < 2
