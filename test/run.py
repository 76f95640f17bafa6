#!/usr/bin/env python3
"""A short check of the built server, on real sockets and files."""
from server import Server

with Server() as server:
    dan = server.sign_up("dan")

    # The account is really on the disk.
    server.kill()
    server.start()
    server.call(204, "POST", "/logout", token=dan)

    server.process.terminate()
    assert server.process.wait(30) == 0, "the server didn't stop cleanly"
