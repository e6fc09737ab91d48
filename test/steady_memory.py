#!/usr/bin/env python3
"""Checks that the built server's answer on room stays the same as it loads and frees large tiles."""
import collections
import http.client
import os
import threading
from concurrent.futures import ThreadPoolExecutor

from client import Survey, check_no_try_failed, floats, limited_to

WIDTH, HEIGHT, TILES, ASKERS = 8192, 4096, 16, 8
PIXELS = floats([7.5]) * (WIDTH * HEIGHT)


def statuses_beside_large_tiles(busy, method, path, token, body):
    """Sends one request over and over, since the memory reads wrong for under a millisecond at a time."""
    is_over = threading.Event()

    def ask():
        connection = http.client.HTTPConnection(os.environ["URL"].removeprefix("http://"), timeout=120)
        headers = {"Content-Type": "application/json"} | ({"Authorization": f"Bearer {token}"} if token else {})
        statuses = collections.Counter()
        while not is_over.is_set():
            connection.request(method, path, body, headers)
            reply = connection.getresponse()
            reply.read()
            statuses[reply.status] += 1
        return statuses

    with ThreadPoolExecutor(ASKERS) as pool:
        askers = [pool.submit(ask) for _ in range(ASKERS)]
        try:
            for i in range(TILES):
                busy.upload(i, WIDTH, HEIGHT, PIXELS, metres=0.001)
            busy.wait_until_done()
        finally:
            is_over.set()
    check_no_try_failed()
    return sum((asker.result() for asker in askers), collections.Counter())


# There's room for one tile, but not if it's counted twice. A sign-up with no name gets its 400 only if
# there's room, and takes none.
with limited_to("300M"):
    statuses = statuses_beside_large_tiles(Survey("busy"), "POST", "/join", None, b'{"name":"","password":""}')
    assert set(statuses) == {400}, statuses
