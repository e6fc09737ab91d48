#!/usr/bin/env python3
"""Runs the largest tile and the largest result through the built server, with a kill in between."""
import json
import math
import os
import struct
import subprocess
import time
import urllib.request

WIDTH, HEIGHT = 8192, 4096
NODATA = -9999
opener = urllib.request.build_opener(urllib.request.ProxyHandler({}))


def start_server():
    server = subprocess.Popen([os.environ["PROGRAM"]], stdout=subprocess.PIPE)
    assert server.stdout.readline(), "the server didn't start"
    return server


def request(method, path, token=None, body=None):
    headers = {"Authorization": f"Bearer {token}"} if token else {}
    if isinstance(body, dict):
        body, headers["Content-Type"] = json.dumps(body).encode(), "application/json"
    call = urllib.request.Request(os.environ["URL"] + path, body, headers, method=method)
    return opener.open(call, timeout=120)


def call(*args):
    return json.load(request(*args))


class Survey:
    """A new crew, whose drone has started a flight for a grid of half-metre pixels."""

    def __init__(self, name):
        self.crew = call("POST", "/join", None, {"name": name, "password": "a long password"})["token"]
        grid = {"name": name, "transform": [500000, 0.5, 0, 4100000, 0, -0.5], "threshold": 0.5}
        project = call("POST", "/projects", self.crew, grid)["id"]
        self.drone = call("POST", "/drones", self.crew, {"name": name})["key"]
        flight = call("POST", "/flights", self.drone, {"name": name, "project": project})["id"]
        self.tile = f"/flights/{flight}/tiles/tile"

    def upload(self, width, height, pixels):
        layout = f"width={width}&height={height}&transform=500000,1,0,4100000,0,-1&nodata={NODATA}"
        return call("PUT", f"{self.tile}?{layout}", self.drone, pixels)

    def is_done(self):
        return call("GET", self.tile, self.crew)["status"] == "done"

    def wait_until_done(self):
        deadline = time.monotonic() + 300
        while not self.is_done():
            assert time.monotonic() < deadline, "the tile wasn't reprojected"
            time.sleep(0.02)


def floats(values):
    return struct.pack(f"<{len(values)}f", *values)


def check_result(download):
    """The source is a ramp across its columns, with a last row of nodata."""
    # The pixels are half the size, so each is a quarter of a source pixel from a source centre.
    ramp = floats([min(max(column / 2 - 0.25, 0), WIDTH - 1) for column in range(2 * WIDTH)])
    for row in range(2 * HEIGHT):
        line = download.read(len(ramp))
        if row < 2 * HEIGHT - 2:
            assert line == ramp, f"row {row} is wrong"
        else:
            assert all(map(math.isnan, struct.unpack(f"<{2 * WIDTH}f", line))), f"row {row} has data"
    assert download.read() == b""


server = start_server()
try:
    large, small = Survey("large"), Survey("small")
    pixels = floats(range(WIDTH)) * (HEIGHT - 1) + floats([NODATA] * WIDTH)
    window = large.upload(WIDTH, HEIGHT, pixels)["reprojected"]
    assert window["width"] * window["height"] == 1 << 27

    server.kill()
    server.wait()
    server = start_server()
    started = time.monotonic()

    small.upload(1, 1, floats([7]))
    small.wait_until_done()
    assert not large.is_done(), "the small tile waited for the large one"
    assert request("GET", small.tile + "/reprojected", small.crew).read() == floats([7] * 4)

    large.wait_until_done()
    print(f"the largest tile took {time.monotonic() - started:.1f} s")
    check_result(request("GET", large.tile + "/reprojected", large.crew))
    original = request("GET", large.tile + "/original", large.crew).read()
    assert original == pixels, "the original has changed"

    server.terminate()
    assert server.wait(30) == 0, "the server didn't stop cleanly"
finally:
    server.kill()
