#!/usr/bin/env python3
"""Checks that the built server's answer on room stays the same as it loads and frees large tiles."""
import collections
import http.client
import os
import threading
from concurrent.futures import ThreadPoolExecutor

from client import Survey, check_no_try_failed, floats, layout_of, limited_to

WIDTH, ROWS_PER_MIB, TILES, ASKERS = 8192, 32, 16, 32


def connect():
    return http.client.HTTPConnection(os.environ["URL"].removeprefix("http://"), timeout=120)


def status_of(connection, method, path, headers, body):
    connection.request(method, path, body, headers)
    reply = connection.getresponse()
    reply.read()
    return reply.status


def short_upload(survey, mib):
    layout = layout_of(WIDTH, mib * ROWS_PER_MIB, size=0.002)
    return "PUT", f"{survey.flight}/tiles/a?{layout}", {"Authorization": f"Bearer {survey.drone}"}, b"x"


def statuses_beside_large_tiles(busy, mib, request):
    """Sends one request over and over, since the memory reads wrong for only a moment at a time."""
    height = mib * ROWS_PER_MIB
    pixels = floats([7.5]) * (WIDTH * height)
    is_over = threading.Event()

    def ask():
        connection, statuses = connect(), collections.Counter()
        while not is_over.is_set():
            statuses[status_of(connection, *request)] += 1
        return statuses

    with ThreadPoolExecutor(ASKERS) as pool:
        askers = [pool.submit(ask) for _ in range(ASKERS)]
        try:
            for i in range(TILES):
                busy.upload(i, WIDTH, height, pixels, size=0.002)
            busy.wait_until_done()
        finally:
            is_over.set()
    check_no_try_failed()
    return sum((asker.result() for asker in askers), collections.Counter())


# There's room for one tile, but not if it's counted twice. A sign-up with no name gets its 400 only if
# there's room, and takes none.
with limited_to("300M"):
    sign_up = "POST", "/join", {"Content-Type": "application/json"}, b'{"name":"","password":""}'
    statuses = statuses_beside_large_tiles(Survey("busy"), 128, sign_up)
    assert set(statuses) == {400}, statuses

# This tile is a little too large to fit beside what the server keeps. Its body is too short, so with room it
# would get 400.
with limited_to("200M"):
    busy, other = Survey("busy"), Survey("other")
    least_refused = next(mib for mib in range(80, 124) if status_of(connect(), *short_upload(other, mib)) == 507)
    statuses = statuses_beside_large_tiles(busy, 80, short_upload(other, least_refused + 4))
    assert set(statuses) == {507}, statuses
