#!/usr/bin/env python3
"""A short check of the built server, on real sockets and files."""
from server import Server

with Server() as server:
    dan = server.sign_up("dan")
    window = {"earliest": "2100-01-04T07:30:00Z", "latest": "2100-01-04T08:00:00Z"}
    waypoints = [{"lat": 51.75, "lon": -1.26}, {"lat": 51.57, "lon": -1.31}]
    offer = {"waypoints": waypoints, "window": window, "seats": 3, "max_detour_m": 5000}
    route = server.call(201, "POST", "/routes", offer, dan)

    # The route is really on the disk.
    server.kill()
    server.start()
    assert server.call(200, "GET", "/routes", token=dan) == {"routes": [route]}

    server.process.terminate()
    assert server.process.wait(30) == 0, "the server didn't stop cleanly"
