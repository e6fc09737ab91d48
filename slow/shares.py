#!/usr/bin/env python3
"""Runs small flights beside other crews' large ones at full size, which takes about a quarter of an hour.

Run it in an empty folder with 20 GB free, with the built server in PROGRAM, a free port in PORT and its
address in URL. To run only some cases, pass their names.
"""
import copy
import pathlib
import shutil
import sys
import time
from concurrent.futures import ThreadPoolExecutor

sys.path.insert(0, str(pathlib.Path(__file__).resolve().parent.parent / "test"))
from client import Survey, floats, request, start_server, wait_until

# A tile's width and height, and how many of the project's pixels each of its own is across.
LARGE, THERMAL, TINY, MEDIUM, FINE = (2000, 2000, 3), (640, 512, 1), (2, 1, 1), (100, 100, 10), (2000, 2000, 0.01)


def upload(crew, count, tile, drones=1):
    """Spreads the tiles over the crew's flight, and one of each further drone's."""
    flights = [copy.copy(crew) for _ in range(drones)]
    for flight in flights[1:]:
        flight.launch_drone("another")

    width, height, size = tile
    pixels = floats([7.5]) * (width * height)
    for i in range(count):
        flights[i % drones].upload(i, width, height, pixels, size=size)


def wait_for(crew, count):
    wait_until(lambda: crew.tiles_done() >= count, 900, "the tiles weren't reprojected")


def busy_crews(count, tiles, tile, drones=1):
    crews = [Survey(f"busy{i}") for i in range(count)]
    with ThreadPoolExecutor(count) as pool:
        list(pool.map(lambda crew: upload(crew, tiles, tile, drones), crews))
    return crews


def check_wait(crew, count, others, most):
    """Waits until `count` of the crew's tiles are done, while the others get `most` each."""
    started, before = time.monotonic(), [other.tiles_done() for other in others]
    wait_for(crew, count)
    further = [other.tiles_done() - done for other, done in zip(others, before)]
    print(f"  it took {time.monotonic() - started:.1f} s, and the others went from {before} by {further}")
    assert max(further) <= most, "the flight was held up"


def restart(**settings):
    global server
    server.kill()
    server.wait()
    server = start_server(**settings)


def small_flight(crews=2, tile=THERMAL, drones=1, is_restarted=False):
    late = Survey("late")
    busy = busy_crews(crews, 25, LARGE, drones)
    upload(late, 40, tile)
    if is_restarted:
        restart()
    check_wait(late, 40, busy, 4)

    for i in range(40):
        result = late.download(i, "reprojected").read()
        assert result == floats([7.5]) * (tile[0] * tile[1]), f"tile {i} is wrong"
    for crew in busy:
        wait_for(crew, 25)


def large_tile():
    late = Survey("late")
    busy = busy_crews(2, 400, MEDIUM)
    upload(late, 1, LARGE)
    check_wait(late, 1, busy, 199)


def deletion():
    late = Survey("late")
    leaving, staying = busy_crews(2, 25, LARGE)
    upload(late, 40, THERMAL)
    wait_for(late, 1)
    assert request("DELETE", leaving.flight, leaving.crew).status == 204
    wait_for(late, 40)
    wait_for(staying, 25)


def freeing():
    """The longest flight's files take seconds to free, and its crew has another under way."""
    leaving, staying = Survey("leaving"), Survey("staying")
    longest = leaving.flight
    for i in range(10_000):
        leaving.upload(i, 1, 1, floats([i]))
    wait_for(leaving, 10_000)

    leaving.start_flight("next")
    for crew in leaving, staying:
        upload(crew, 200, MEDIUM)
    assert request("DELETE", longest, leaving.crew).status == 204
    for _ in range(8):
        # A fast machine runs out of tiles, and a hold-up shows only while some are waiting.
        if staying.is_done():
            staying.start_flight("more")
            upload(staying, 200, MEDIUM)
        before = staying.tiles_done()
        was_waiting = not staying.is_done()
        time.sleep(1)
        assert not was_waiting or staying.tiles_done() > before, "the other crew was held up"


def uploading():
    """On one core, every connection shares the worker's. On several, only some do."""
    restart(STET_CORES="1")
    late = Survey("late")

    def time_uploads(flight):
        late.start_flight(flight)
        started = time.monotonic()
        upload(late, 40, FINE)
        return time.monotonic() - started

    alone = time_uploads("alone")
    busy = busy_crews(2, 25, LARGE)
    beside = time_uploads("beside")
    print(f"  the uploads took {alone:.1f} s alone, and {beside:.1f} s beside busy crews")
    assert all(crew.tiles_done() < 25 for crew in busy), "the others weren't busy"
    assert beside <= 3 * alone, "the uploads were held up"


CASES = {
    "two_crews": small_flight,
    "five_crews": lambda: small_flight(crews=5),
    "tiny_tiles": lambda: small_flight(tile=TINY),
    "restart": lambda: small_flight(is_restarted=True),
    "five_drones": lambda: small_flight(drones=5),
    "large_tile": large_tile,
    "deletion": deletion,
    "freeing": freeing,
    "uploading": uploading,
}

for name in sys.argv[1:] or CASES:
    print(name, flush=True)
    server = start_server()
    try:
        CASES[name]()
    finally:
        server.kill()
        server.wait()
        shutil.rmtree("data")
