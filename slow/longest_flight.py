#!/usr/bin/env python3
"""Uploads, reprojects and deletes a flight of 10,000 tiles, which can take minutes on a slow disk.

Run it in an empty folder, with the built server in PROGRAM, a free port in PORT and its address in URL.
"""
import pathlib
import sys
from concurrent.futures import ThreadPoolExecutor

sys.path.insert(0, str(pathlib.Path(__file__).resolve().parent.parent / "test"))
from client import Survey, call, floats, refusal_of, request, start_server

TILES = 10_000


def check_is_full(survey, name):
    assert refusal_of(survey.upload, name, 1, 1, floats([0])) == (409, "conflict"), "the flight took a tile too many"


server = start_server()
try:
    survey = Survey("long")
    with ThreadPoolExecutor(16) as pool:
        list(pool.map(lambda i: survey.upload(i, 1, 1, floats([i]), size=2), range(TILES)))

    check_is_full(survey, TILES)
    assert request("DELETE", f"{survey.flight}/tiles/0", survey.crew).status == 204
    survey.upload(TILES, 1, 1, floats([TILES]), size=2)
    check_is_full(survey, "extra")

    survey.wait_until_done()
    for i in range(1, TILES + 1):
        assert survey.download(i, "reprojected").read() == floats([i] * 4), f"tile {i} is wrong"

    assert request("DELETE", survey.flight, survey.crew).status == 204
    assert call("GET", "/flights", survey.crew)["flights"] == []
finally:
    server.kill()
