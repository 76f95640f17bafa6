#!/usr/bin/env python3
"""The largest commutes on the built server: every day, 100 waypoints, 20 seats and many regulars."""
import time
from concurrent.futures import ThreadPoolExecutor
from datetime import datetime, timedelta, timezone

from server import Server

REGULARS = 200
ROAD = [{"lat": 51.5, "lon": i / 300} for i in range(100)]
BUS = {"waypoints": ROAD, "seats": 20, "max_detour_m": 1_000_000}
NOW = datetime.now(timezone.utc)


def daily(hours_ahead):
    """No day falls due while this runs, and a driver has eight routes."""
    opens = NOW + timedelta(hours=hours_ahead)
    times = {"earliest": f"{opens:%H:%M}", "latest": f"{opens + timedelta(minutes=30):%H:%M}"}
    return {"weekly": {"days": "mon tue wed thu fri sat sun".split(), **times, "zone": "UTC"}}


with Server() as server:
    longest = {}

    def write(label, status, method, path, token, body=None):
        began = time.monotonic()
        reply = server.call(status, method, path, body, token)
        longest[label] = max(longest.get(label, 0), time.monotonic() - began)
        return reply

    def post(token, plan, hours_ahead=2, status=201):
        return write("post", status, "POST", "/commutes", token, {**plan, **daily(hours_ahead)})

    def listed(kind, token):
        return server.call(200, "GET", f"/{kind}", token=token)[kind]

    def accept(driver, ride):
        path = f"/routes/{ride['car']['route']}/proposals/{ride['id']}/accept?always=true"
        write("accept", 200, "POST", path, driver)

    def riders_of(driver):
        """The numbers of those in each route after the first."""
        routes = listed("routes", driver)[1:]
        return [sorted(int(it["email"][5:].split("@")[0]) for it in r["riders"]) for r in routes]

    def join(i):
        return server.sign_up(f"staff{i}", source=f"127.0.0.{1 + i % 250}")

    with ThreadPoolExecutor(8) as pool:
        *riders, dan, eve = pool.map(join, range(REGULARS + 2))

    dans = post(dan, BUS)["id"]
    for hours_ahead in range(3, 12):
        post(dan, BUS, hours_ahead)
    assert post(dan, BUS, 12, status=409)["error"] == "too_many_commutes"
    assert len(listed("routes", dan)) == 80
    for extra in listed("commutes", dan)[1:]:
        write("delete", 204, "DELETE", f"/commutes/{extra['id']}", dan)

    last_day = f"/routes/{listed('routes', dan)[-1]['id']}"
    write("change", 200, "PATCH", last_day, dan, {"seats": 1})

    # Each is accepted for the first day and then cancels it, which leaves room to accept the next.
    commutes = []
    for i, rider in enumerate(riders):
        commutes.append(post(rider, {"pickup": {"lat": 51.51, "lon": i / 1000}, "drop_off": ROAD[-1]})["id"])
        first = listed("rides", rider)[0]
        accept(dan, first)
        write("cancel", 204, "DELETE", f"/rides/{first['id']}", rider)
    assert riders_of(dan)[-1] == [0]
    write("change", 200, "PATCH", last_day, dan, {"seats": 20})
    assert riders_of(dan) == [list(range(20))] * 7
    assert [it["commute"] for it in listed("commutes", dan)[0]["regulars"]] == commutes

    server.kill()
    server.start()

    # The next in order takes each seat that the first gives up.
    write("part", 204, "DELETE", f"/commutes/{commutes[0]}/regulars/{dans}", riders[0])
    ride = listed("rides", riders[1])[0]
    path = f"/rides/{ride['id']}/proposals/{ride['car']['route']}/refuse?always=true"
    write("part", 200, "POST", path, riders[1])
    fortnight = {"first": f"{NOW:%F}", "last": f"{NOW + timedelta(days=14):%F}"}
    write("away", 200, "PUT", f"/commutes/{commutes[2]}/away", riders[2], fortnight)
    write("delete", 204, "DELETE", f"/commutes/{commutes[3]}", riders[3])
    assert riders_of(dan) == [list(range(4, 24))] * 7

    # As many spans as a commute may have, none of them yet due.
    for owner, commute in (dan, dans), (riders[4], commutes[4]):
        for i in range(21):
            day = f"{NOW + timedelta(days=20 + 2 * i):%F}"
            write("away", 200 if i < 20 else 409, "PUT", f"/commutes/{commute}/away", owner, {"first": day, "last": day})
        write("back", 204, "DELETE", f"/commutes/{commute}/away", owner)
        assert "away" not in listed("commutes", owner)[0]

    post(eve, BUS)
    assert [len(route["proposals"]) for route in listed("routes", eve)[1:]] == [20] * 7
    write("away", 200, "PUT", f"/commutes/{dans}/away", dan, fortnight)
    write("delete", 204, "DELETE", f"/commutes/{dans}", dan)
    assert listed("routes", dan) == [] and listed("commutes", riders[4])[0]["regulars"] == []

    print(", ".join(f"{label} {seconds:.2f} s" for label, seconds in longest.items()))
