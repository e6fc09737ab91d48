#!/usr/bin/env python3
"""Runs the largest tile and the largest result through the built server, with a kill in between."""
import math
import struct
import time

from client import NODATA, Survey, damage, floats, refusal_of, start_server

WIDTH, HEIGHT = 8192, 4096


def check_result(download):
    """The source is a ramp across its columns, with a last row of nodata."""
    # The pixels are half the size, so each is a quarter of a source pixel from a source centre.
    ramp = floats([min(max(column / 2 - 0.25, 0), WIDTH - 1) for column in range(2 * WIDTH)])
    for row in range(2 * HEIGHT):
        line = download.read(len(ramp))
        if row < 2 * HEIGHT - 2:
            assert line == ramp, f"row {row} is wrong"
        else:
            assert all(map(math.isnan, struct.unpack(f"<{2 * WIDTH}f", line))), f"row {row} has data"
    assert download.read() == b""


server = start_server()
try:
    large, small = Survey("large"), Survey("small")
    pixels = floats(range(WIDTH)) * (HEIGHT - 1) + floats([NODATA] * WIDTH)
    window = large.upload("tile", WIDTH, HEIGHT, pixels, size=2, nodata=NODATA)["reprojected"]
    assert window["width"] * window["height"] == 1 << 27

    server.kill()
    server.wait()
    server = start_server()
    started = time.monotonic()

    small.upload("tile", 1, 1, floats([7]), size=2)
    small.wait_until_done()
    assert not large.is_done(), "the small tile waited for the large one"
    assert small.download("tile", "reprojected").read() == floats([7] * 4)

    large.wait_until_done()
    print(f"the largest tile took {time.monotonic() - started:.1f} s")
    check_result(large.download("tile", "reprojected"))
    original = large.download("tile", "original").read()
    assert original == pixels, "the original has changed"

    assert refusal_of(large.upload, "tile", WIDTH, HEIGHT, pixels, size=2, nodata=NODATA) is None
    damage(pixels, len(pixels) - 1)
    assert refusal_of(large.upload, "tile", WIDTH, HEIGHT, pixels, size=2, nodata=NODATA) == (409, "damaged")

    server.terminate()
    assert server.wait(30) == 0, "the server didn't stop cleanly"
finally:
    server.kill()
