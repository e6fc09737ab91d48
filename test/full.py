#!/usr/bin/env python3
"""Fills the built server's memory, and checks that it finishes what it has accepted and still serves its crews."""
import copy
import itertools
from concurrent.futures import ThreadPoolExecutor

from client import (
    NODATA, Survey, call, check_no_try_failed, damage, fill_with_flights, floats, has_room, limited_to, refusal_of, request,
)

LARGEST = floats([7.5]) * (8192 * 4096)
MEDIUM = floats([7.5]) * (2000 * 2000)
SPOILED = floats([8.5]) * (2000 * 2000)


def fill(survey, lane):
    """The longest names take the most memory."""
    for i in itertools.count():
        if not has_room(survey.upload, f"{lane}-{i:098}", 1, 1, floats([i])):
            return


with limited_to("128M"):
    first = Survey("first")
    assert not has_room(first.upload, "largest", 8192, 4096, LARGEST), "the largest tile was accepted"
    assert call("GET", f"{first.flight}/tiles", first.crew)["tiles"] == []
    first.upload("small", 4, 1, floats([10, 20, NODATA, 40]), nodata=NODATA)
    first.upload("spoiled", 2000, 2000, SPOILED, size=0.02)
    first.wait_until_done()
    damage(SPOILED, len(SPOILED) // 2)

    others = [Survey(f"other{i}") for i in range(2)]
    first.upload("medium", 2000, 2000, MEDIUM)
    with ThreadPoolExecutor(8) as pool:
        list(pool.map(fill, others * 4, range(8)))

    assert not has_room(first.upload, "another", 2000, 2000, MEDIUM)
    first.crew = call("POST", "/login", None, {"name": "first", "password": "a long password"})["token"]
    first.wait_until_done()
    assert first.download("medium", "reprojected").read() == MEDIUM
    assert first.upload("medium", 2000, 2000, MEDIUM)["status"] == "done"
    assert refusal_of(first.upload, "spoiled", 2000, 2000, SPOILED, size=0.02) == (409, "damaged")

    assert request("DELETE", f"{first.flight}/tiles/small", first.crew).status == 204
    for survey in others:
        survey.wait_until_done()
        assert request("DELETE", survey.flight, survey.crew).status == 204
    first.upload("another", 2000, 2000, MEDIUM)
    first.wait_until_done()
    check_no_try_failed()

# Flights take all the memory that they can in the middle of a large upload, and then the server is killed.
with limited_to("128M", keeps_data=True):
    first, other = Survey("first"), Survey("other")

    def halves():
        half = LARGEST[: 8192 * 1000 * 4]
        yield half
        with ThreadPoolExecutor(8) as pool:
            list(pool.map(fill_with_flights, [copy.copy(other) for _ in range(8)]))
        yield half

    first.upload("large", 8192, 2000, halves())
with limited_to("128M"):
    first.wait_until_done()
    other.start_flight("after")
    check_no_try_failed()

# README.md asks for this much.
with limited_to("512M"):
    first = Survey("first")
    first.upload("largest", 8192, 4096, LARGEST)
    first.wait_until_done()
    assert first.download("largest", "reprojected").read() == LARGEST
