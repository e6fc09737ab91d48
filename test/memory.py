#!/usr/bin/env python3
"""Runs the largest tiles through the built server, under a limit on its memory."""
import itertools
import time
from concurrent.futures import ThreadPoolExecutor

from client import Survey, check_no_try_failed, floats, limited_to

WIDTH, HEIGHT = 8192, 4096
PIXELS = floats(range(WIDTH)) * HEIGHT
RESULT = floats([2 * column + 0.5 for column in range(WIDTH // 2)]) * (HEIGHT // 2)


def upload_largest(survey):
    """The grid's pixels are twice the size. A result is never in memory whole, so that only saves time."""
    for name in "a", "b":
        survey.upload(name, WIDTH, HEIGHT, PIXELS, size=0.5)


def check_results(surveys):
    """Each tile is done at its first try, while other crews sign up and upload small ones."""
    deadline = time.monotonic() + 300
    for i in itertools.count():
        Survey(f"small{i}").upload("tile", 1, 1, floats([7]), size=2)
        are_done = all(survey.is_done() for survey in surveys)
        check_no_try_failed()
        if are_done:
            break
        assert time.monotonic() < deadline, "the tiles weren't reprojected"
        time.sleep(0.5)

    for survey in surveys:
        assert survey.download("b", "reprojected").read() == RESULT, "the result is wrong"


# There's room for one tile, but not for a copy of it.
with limited_to("300M"):
    alone = Survey("alone")
    upload_largest(alone)
    check_results([alone])

# There are more crews than can have a turn. README.md asks for 512 MB, so that there's also room to delete
# the longest flight meanwhile.
with limited_to("400M"):
    busy = [Survey(f"busy{i}") for i in range(4)]
    with ThreadPoolExecutor(len(busy)) as pool:
        list(pool.map(upload_largest, busy))
    check_results(busy)
