#!/usr/bin/env python3
"""One crowded morning on the built server, with routes and cars as large as they may be."""
import random
import time
from concurrent.futures import ThreadPoolExecutor

from server import Server

DRIVERS, RIDERS = 1000, 500
WINDOW = {"earliest": "2100-01-04T07:30:00Z", "latest": "2100-01-04T08:00:00Z"}
OFFICE = {"lat": 51.5, "lon": 0}


def any_home():
    return {"lat": 51.5 + random.uniform(-0.3, 0.3), "lon": random.uniform(-0.3, 0.3)}


def offer(seats, max_detour):
    home = any_home()
    waypoints = [{k: home[k] + (OFFICE[k] - home[k]) * i / 99 for k in home} for i in range(100)]
    return {"waypoints": waypoints, "window": WINDOW, "seats": seats, "max_detour_m": max_detour}


def at_once(label, work, items):
    began = time.monotonic()
    with ThreadPoolExecutor(8) as pool:
        results = list(pool.map(work, items))
    print(f"{label}: {len(results)} in {time.monotonic() - began:.1f} s")
    return results


def check(route):
    """The spec's rules, on a route as its driver sees it."""
    assert route["detour_m"] <= route["max_detour_m"]
    assert len(route["riders"]) <= route["seats"]["total"]
    for rider in route["riders"]:
        kinds = [stop["kind"] for stop in route["stops"] if stop.get("ride") == rider["ride"]]
        assert kinds == ["pickup", "drop_off"]


random.seed(1)
with Server() as server:

    def join(i):
        # Sign-ups are limited for each address.
        return server.sign_up(f"staff{i}", source=f"127.0.0.{1 + i % 250}")

    def accept_all(token):
        (route,) = server.call(200, "GET", "/routes", token=token)["routes"]
        while route["proposals"]:
            path = f"/routes/{route['id']}/proposals/{route['proposals'][0]['ride']}/accept"
            route = server.call(200, "POST", path, token=token)
        check(route)
        return route

    def change(route, body, status=200):
        began = time.monotonic()
        reply = server.call(status, "PATCH", f"/routes/{route['id']}", body, bus)
        print(f"changing to {body}: {time.monotonic() - began:.2f} s")
        return reply

    def status(token):
        return server.call(200, "GET", "/rides", token=token)["rides"][0]["status"]

    bus, *staff = at_once("joining", join, range(1 + DRIVERS + RIDERS))
    drivers, riders = staff[:DRIVERS], staff[DRIVERS:]
    rides = [({"pickup": any_home(), "drop_off": OFFICE, "window": WINDOW}, t) for t in riders]

    # Half of the riders ask before there's a car, and the first car takes all that it can.
    at_once("asking early", lambda it: server.call(201, "POST", "/rides", *it), rides[::2])
    empty = server.call(201, "POST", "/routes", offer(20, 1_000_000), bus)
    assert change(empty, {"seats": 1})["proposals"] == empty["proposals"][:1]
    assert len(change(empty, {"seats": 20})["proposals"]) == 20
    full = accept_all(bus)
    assert full["seats"]["free"] == 0 and len(full["stops"]) == 140

    offers = [(offer(3, 3_000), token) for token in drivers]
    at_once("posting", lambda it: server.call(201, "POST", "/routes", *it), offers)
    at_once("asking late", lambda it: server.call(201, "POST", "/rides", *it), rides[1::2])

    server.kill()
    server.start()
    assert server.call(200, "GET", f"/routes/{full['id']}", token=bus) == full

    assert change(full, {"seats": 19}, 409)["error"] == "too_few_seats"
    assert change(full, {"max_detour_m": full["detour_m"] - 1}, 409)["error"] == "limit_too_low"
    assert change(full, {"max_detour_m": full["detour_m"]})["stops"] == full["stops"]
    assert change(full, {"max_detour_m": 1_000_000}) == full

    # A rider turns the full car down, and is searched for among all the others.
    leaver = full["riders"][0]
    token = staff[int(leaver["email"].removeprefix("staff").split("@")[0]) - 1]
    path = f"/rides/{leaver['ride']}/proposals/{full['id']}/refuse"
    ride = server.call(200, "POST", path, token=token)
    assert ride["status"] in ("proposed", "waiting") and ride["asked"][0] == "staff0@example.com"
    assert server.call(200, "GET", f"/routes/{full['id']}/seats", token=bus)["free"] == 1
    server.call(204, "DELETE", f"/routes/{full['id']}", token=bus)

    # A ride that one acceptance puts out goes to another driver, so this takes a few rounds.
    for _ in range(20):
        routes = at_once("accepting", accept_all, drivers)
        statuses = at_once("looking", status, riders)
        if set(statuses) <= {"confirmed", "waiting"}:
            break
    else:
        raise AssertionError("the proposals never settled")

    seated = [rider["email"] for route in routes for rider in route["riders"]]
    assert len(seated) == len(set(seated)) == statuses.count("confirmed") > 0.9 * RIDERS
