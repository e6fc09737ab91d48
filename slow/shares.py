#!/usr/bin/env python3
"""Runs small flights beside other crews' large ones at full size, which takes about a quarter of an hour.

Run it in an empty folder with 20 GB free, with the built server in PROGRAM, a free port in PORT and its
address in URL. To run only some cases, pass their names.
"""
import pathlib
import shutil
import sys
import time
from concurrent.futures import ThreadPoolExecutor

sys.path.insert(0, str(pathlib.Path(__file__).resolve().parent.parent / "test"))
from client import call, floats, request, start_server

# A tile's width and height, and how many of the project's pixels each of its own is across.
LARGE, THERMAL, TINY, MEDIUM = (2000, 2000, 3), (640, 512, 1), (2, 1, 1), (100, 100, 10)


class Crew:
    """A new crew, with a flight for each of its drones."""

    def __init__(self, name, drones=1):
        self.token = call("POST", "/join", None, {"name": name, "password": "a long password"})["token"]
        grid = {"name": name, "transform": [0, 1, 0, 0, 0, -1], "threshold": 0.5}
        self.project = call("POST", "/projects", self.token, grid)["id"]
        self.keys = [call("POST", "/drones", self.token, {"name": name})["key"] for _ in range(drones)]
        self.start_flights()

    def start_flights(self):
        flight = {"name": "flight", "project": self.project}
        self.flights = ["/flights/" + call("POST", "/flights", key, flight)["id"] for key in self.keys]

    def upload(self, count, tile):
        width, height, scale = tile
        layout = f"width={width}&height={height}&transform=0,{scale},0,0,0,-{scale}"
        pixels = floats([7.5]) * (width * height)
        for i in range(count):
            drone = i % len(self.keys)
            call("PUT", f"{self.flights[drone]}/tiles/{i}?{layout}", self.keys[drone], pixels)

    def done(self):
        return sum(flight["tiles_done"] for flight in call("GET", "/flights", self.token)["flights"])

    def wait_for(self, count):
        deadline = time.monotonic() + 900
        while self.done() < count:
            assert time.monotonic() < deadline, "the tiles weren't reprojected"
            time.sleep(0.02)


def busy_crews(count, tiles, tile, drones=1):
    crews = [Crew(f"busy{i}", drones) for i in range(count)]
    with ThreadPoolExecutor(count) as pool:
        list(pool.map(lambda crew: crew.upload(tiles, tile), crews))
    return crews


def check_wait(crew, count, others, most):
    """Waits until `count` of the crew's tiles are done, while the others get `most` each."""
    started, before = time.monotonic(), [other.done() for other in others]
    crew.wait_for(count)
    further = [other.done() - done for other, done in zip(others, before)]
    print(f"  it took {time.monotonic() - started:.1f} s, and the others went from {before} by {further}")
    assert max(further) <= most, "the flight was held up"


def restart(**settings):
    global server
    server.kill()
    server.wait()
    server = start_server(**settings)


def small_flight(crews=2, tile=THERMAL, drones=1, is_restarted=False):
    late = Crew("late")
    busy = busy_crews(crews, 25, LARGE, drones)
    late.upload(40, tile)
    if is_restarted:
        restart()
    check_wait(late, 40, busy, 4)

    for i in range(40):
        result = request("GET", f"{late.flights[0]}/tiles/{i}/reprojected", late.token).read()
        assert result == floats([7.5]) * (tile[0] * tile[1]), f"tile {i} is wrong"
    for crew in busy:
        crew.wait_for(25)


def large_tile():
    late = Crew("late")
    busy = busy_crews(2, 400, MEDIUM)
    late.upload(1, LARGE)
    check_wait(late, 1, busy, 199)


def deletion():
    late = Crew("late")
    leaving, staying = busy_crews(2, 25, LARGE)
    late.upload(40, THERMAL)
    late.wait_for(1)
    assert request("DELETE", leaving.flights[0], leaving.token).status == 204
    late.wait_for(40)
    staying.wait_for(25)


def freeing():
    """The longest flight's files take seconds to free, and its crew has another under way."""
    leaving, staying = Crew("leaving"), Crew("staying")
    longest = leaving.flights[0]
    for i in range(10_000):
        call("PUT", f"{longest}/tiles/{i}?width=1&height=1&transform=0,1,0,0,0,-1", leaving.keys[0], floats([i]))
    leaving.wait_for(10_000)

    leaving.start_flights()
    for crew in leaving, staying:
        crew.upload(200, MEDIUM)
    assert request("DELETE", longest, leaving.token).status == 204
    for _ in range(8):
        before = staying.done()
        time.sleep(1)
        assert staying.done() > before, "the other crew was held up"


def uploading():
    """On one core, every connection shares the worker's. On several, only some do."""
    restart(STET_CORES="1")
    late, pixels = Crew("late"), floats([7.5]) * (2000 * 2000)
    layout = "width=2000&height=2000&transform=0,0.01,0,0,0,-0.01"

    def time_uploads(prefix):
        started = time.monotonic()
        for i in range(40):
            call("PUT", f"{late.flights[0]}/tiles/{prefix}{i}?{layout}", late.keys[0], pixels)
        return time.monotonic() - started

    alone = time_uploads("alone")
    busy = busy_crews(2, 25, LARGE)
    beside = time_uploads("beside")
    print(f"  the uploads took {alone:.1f} s alone, and {beside:.1f} s beside busy crews")
    assert all(crew.done() < 25 for crew in busy), "the others weren't busy"
    assert beside <= 3 * alone, "the uploads were held up"


CASES = {
    "two_crews": small_flight,
    "five_crews": lambda: small_flight(crews=5),
    "tiny_tiles": lambda: small_flight(tile=TINY),
    "restart": lambda: small_flight(is_restarted=True),
    "five_drones": lambda: small_flight(drones=5),
    "large_tile": large_tile,
    "deletion": deletion,
    "freeing": freeing,
    "uploading": uploading,
}

for name in sys.argv[1:] or CASES:
    print(name, flush=True)
    server = start_server()
    try:
        CASES[name]()
    finally:
        server.kill()
        server.wait()
        shutil.rmtree("data")
