#!/usr/bin/env python3
"""Runs the largest mosaic through the built server in README.md's memory, with a kill in between.

Most of it is nodata, to save time. slow/mosaics.py fills it with the largest tiles.
"""
import math
import time

from client import Mosaic, Survey, check_no_try_failed, floats, limited_to, request

WIDTH, HEIGHT = 32768, 16384
NAN = floats([math.nan])

with limited_to("512M", keeps_data=True):
    large, small = Survey("large"), Survey("small")

    # Two halves of a ramp, half a pixel off the grid. The largest tile is shrunk onto 64 by 32 pixels below them.
    for left in 0, 3000:
        large.upload(left, 3000, 600, floats(range(left, left + 3000)) * 600, column=left + 0.5)
    large.upload("fine", 8192, 4096, floats([7.5]) * (8192 * 4096), row=600, size=1 / 128)
    large.wait_until_done()
    mosaic = Mosaic(large, window=[0, 0, WIDTH, HEIGHT])
    time.sleep(1)
    check_no_try_failed()

with limited_to("512M"):
    small.upload("tile", 1, 1, floats([7]), size=2)
    small.wait_until_done()
    assert not mosaic.is_done(), "the small tile waited for the mosaic"
    mosaic.wait_until_done()
    check_no_try_failed()
    assert request("DELETE", large.flight, large.crew).status == 204

    ramp = floats([max(column - 0.5, 0) for column in range(6000)])
    rows = [ramp + NAN * (WIDTH - 6000)] * 600
    rows += [floats([7.5] * 64) + NAN * (WIDTH - 64)] * 32
    rows += [NAN * WIDTH] * (HEIGHT - len(rows))
    download = mosaic.pixels()
    for number, row in enumerate(rows):
        assert download.read(len(row)) == row, f"row {number} is wrong"
    assert download.read() == b""
    assert request("DELETE", mosaic.path, large.crew).status == 204
