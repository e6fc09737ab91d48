#!/usr/bin/env python3
"""Checks that 50,000 tiles, each sent under a new idempotency key, give their room back when they're deleted.

Run it in an empty folder, with the built server in PROGRAM, a free port in PORT and its address in URL.
"""
import pathlib
import sys
import uuid
from concurrent.futures import ThreadPoolExecutor

sys.path.insert(0, str(pathlib.Path(__file__).resolve().parent.parent / "test"))
from client import Survey, floats, has_room, limited_to, request

with limited_to("128M"):
    busy, other = Survey("busy"), Survey("other")
    for flight in range(50):
        busy.start_flight(f"flight {flight}")
        with ThreadPoolExecutor(8) as pool:
            list(pool.map(lambda i: busy.upload(i, 1, 1, floats([i]), key=str(uuid.uuid4())), range(1000)))
        busy.wait_until_done()
        assert request("DELETE", busy.flight, busy.crew).status == 204

    assert has_room(other.upload, "large", 4000, 3000, floats([7.5]) * (4000 * 3000)), "the room was kept"
    other.wait_until_done()
