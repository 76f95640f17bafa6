#!/usr/bin/env python3
"""A day falls due for 500 drivers and 2,000 regulars at the same moment.

It has to wait for that moment, so it takes about 6 minutes. Run it in an empty folder, with PROGRAM
and PORT set as for the scripts in test/.
"""
import os
import sys
import time
from concurrent.futures import ThreadPoolExecutor
from datetime import datetime, timedelta, timezone

sys.path.append(os.path.join(os.path.dirname(__file__), "..", "test"))
from server import Server

DRIVERS, BUSES, RIDERS = 500, 40, 2000
ROAD = [{"lat": 51.5, "lon": i / 300} for i in range(100)]


def at_once(work, items):
    with ThreadPoolExecutor(8) as pool:
        return list(pool.map(work, items))


with Server() as server:
    longest = {}

    def write(label, status, method, path, token, body=None):
        began = time.monotonic()
        reply = server.call(status, method, path, body, token)
        longest[label] = max(longest.get(label, 0), time.monotonic() - began)
        return reply

    def post(token, plan):
        return write("post", 201, "POST", "/commutes", token, {**plan, "weekly": weekly})["id"]

    def rides_of(token):
        return server.call(200, "GET", "/rides", token=token)["rides"]

    def accept_one(rider):
        """Has the driver of any proposed ride accept it for always."""
        for ride in rides_of(rider):
            if ride["status"] == "proposed":
                driver = staff[int(ride["car"]["driver"][5:].split("@")[0])]
                path = f"/routes/{ride['car']['route']}/proposals/{ride['id']}/accept?always=true"
                return write("accept", 200, "POST", path, driver)

    def join(i):
        return server.sign_up(f"staff{i}", source=f"127.0.{i // 250 % 8}.{1 + i % 250}")

    staff = at_once(join, range(DRIVERS + RIDERS))
    drivers, riders = staff[:DRIVERS], staff[DRIVERS:]
    opens = (datetime.now(timezone.utc) + timedelta(minutes=5)).replace(second=0, microsecond=0)
    times = {"earliest": f"{opens:%H:%M}", "latest": f"{opens + timedelta(hours=2):%H:%M}"}
    weekly = {"days": "mon tue wed thu fri sat sun".split(), **times, "zone": "UTC"}

    cars = [{"waypoints": ROAD, "seats": 20 if i < BUSES else 3, "max_detour_m": 3000} for i in range(DRIVERS)]
    commutes = [post(driver, car) for driver, car in zip(drivers, cars)]
    for rider in riders:
        post(rider, {"pickup": ROAD[10], "drop_off": ROAD[-1]})
        accept_one(rider)

    # Refusing one ride finds each a second driver, so that the cars are linked by their regulars.
    for i, rider in enumerate(riders[:1000]):
        ride = rides_of(rider)[1 + i % 6]
        if ride["status"] == "confirmed":
            write("refuse", 200, "POST", f"/rides/{ride['id']}/proposals/{ride['car']['route']}/refuse", rider)
            accept_one(rider)

    assert datetime.now(timezone.utc) < opens, "the set-up took too long"
    time.sleep((opens - datetime.now(timezone.utc)).total_seconds())
    began = time.monotonic()
    for driver in drivers:
        while len(server.call(200, "GET", "/routes", token=driver)["routes"]) < 9:
            write("meanwhile", 404, "DELETE", "/rides/none", driver)
    print(f"the day was made in {time.monotonic() - began:.0f} s")
    seated = sum(len(rides) == 9 and rides[-1]["status"] == "confirmed" for rides in at_once(rides_of, riders))
    assert seated > 0.9 * RIDERS, seated

    for driver, commute in zip(drivers[:5], commutes):
        write("delete", 204, "DELETE", f"/commutes/{commute}", driver)
    print(", ".join(f"{label} {seconds:.2f} s" for label, seconds in longest.items()))
    assert max(longest.values()) < 2
