#!/usr/bin/env python3
"""Checks that the built server accepts a mosaic only with the memory for its turns, and then keeps that."""
import copy
import pathlib
from concurrent.futures import ThreadPoolExecutor

from client import Mosaic, Survey, check_no_try_failed, fill_with_flights, floats, has_room, limited_to

MEDIUM = floats([7.5]) * (2000 * 2000)

# Each of these mosaics loads all that a turn may, which 64 MB has no room for.
with limited_to("128M", keeps_data=True):
    crews, other = [Survey("first"), Survey("second")], Survey("other")
    for survey in crews:
        for i in range(3):
            survey.upload(i, 2000, 2000, MEDIUM, size=0.25)
        survey.wait_until_done()
with limited_to("64M", keeps_data=True):
    assert not has_room(Mosaic, crews[0]), "a mosaic was accepted with no memory for its turns"

# Their tiles are hidden, to keep them waiting while flights take all the memory that they can.
with limited_to("128M", keeps_data=True):
    files = [path for path in pathlib.Path("data/blobs").rglob("*") if path.stat().st_size >= len(MEDIUM)]
    for i, path in enumerate(files):
        path.rename(f"hidden{i}")
    mosaics = [Mosaic(survey) for survey in crews]
    with ThreadPoolExecutor(8) as pool:
        list(pool.map(fill_with_flights, [copy.copy(other) for _ in range(8)]))
    assert not any(mosaic.is_done() for mosaic in mosaics)
for i, path in enumerate(files):
    pathlib.Path(f"hidden{i}").rename(path)
with limited_to("128M"):
    for mosaic in mosaics:
        mosaic.wait_until_done()
        assert mosaic.pixels().read() == floats([7.5]) * (500 * 500)
    check_no_try_failed()
