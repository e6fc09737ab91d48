"""Starts the built server that PROGRAM names, and calls it at URL, for the scripts."""
import contextlib
import json
import math
import os
import pathlib
import shutil
import struct
import subprocess
import time
import urllib.error
import urllib.request

NODATA = -9999
LOG = pathlib.Path("log")
opener = urllib.request.build_opener(urllib.request.ProxyHandler({}))


def start_server(log=None, **settings):
    server = subprocess.Popen([os.environ["PROGRAM"]], stdout=subprocess.PIPE, stderr=log, env=os.environ | settings)
    assert server.stdout.readline(), "the server didn't start"
    return server


@contextlib.contextmanager
def limited_to(memory, keeps_data=False):
    with LOG.open("w") as log:
        server = start_server(log, STET_MEMORY=memory)
    try:
        yield
    finally:
        server.kill()
        server.wait()
        if not keeps_data:
            shutil.rmtree("data")


def check_no_try_failed():
    failures = [line for line in LOG.read_text().splitlines() if "will be tried again" in line]
    assert not failures, failures[0]


def request(method, path, token=None, body=None, key=None):
    headers = {"Authorization": f"Bearer {token}"} if token else {}
    if key:
        headers["Idempotency-Key"] = key
    if isinstance(body, dict):
        body, headers["Content-Type"] = json.dumps(body).encode(), "application/json"
    call = urllib.request.Request(os.environ["URL"] + path, body, headers, method=method)
    return opener.open(call, timeout=120)


def call(*args):
    return json.load(request(*args))


def has_room(send, *args, **options):
    """Returns whether the server took what `send` sends, or refused it with 507."""
    try:
        send(*args, **options)
        return True
    except urllib.error.HTTPError as refusal:
        if refusal.code != 507:
            raise
        return False


def refusal_of(send, *args, **options):
    """Returns the status and the error that the server refuses what `send` sends with, or None."""
    try:
        send(*args, **options)
    except urllib.error.HTTPError as refusal:
        return refusal.code, json.load(refusal)["error"]


def damage(pixels, at):
    """Changes one byte of the one stored file that starts with these pixels."""
    large = [path for path in pathlib.Path("data/blobs").glob("[!-]*") if path.stat().st_size >= len(pixels)]
    [path] = [path for path in large if path.read_bytes().startswith(pixels)]
    with path.open("r+b") as file:
        file.seek(at)
        file.write(bytes([pixels[at] ^ 1]))


def fill_with_flights(survey):
    while has_room(survey.start_flight, "\N{HELICOPTER}" * 100):
        pass


class Survey:
    """A new crew, whose drone has started a flight for a grid of half-metre pixels."""

    def __init__(self, name):
        self.crew = call("POST", "/join", None, {"name": name, "password": "a long password"})["token"]
        grid = {"name": name, "transform": [500000, 0.5, 0, 4100000, 0, -0.5], "threshold": 0.5}
        self.project = call("POST", "/projects", self.crew, grid)["id"]
        self.drone = call("POST", "/drones", self.crew, {"name": name})["key"]
        self.start_flight(name)

    def start_flight(self, name):
        flight = call("POST", "/flights", self.drone, {"name": name, "project": self.project})["id"]
        self.flight = f"/flights/{flight}"

    def upload(self, name, width, height, pixels, metres=1, key=None):
        layout = f"width={width}&height={height}&transform=500000,{metres},0,4100000,0,-{metres}&nodata={NODATA}"
        return call("PUT", f"{self.flight}/tiles/{name}?{layout}", self.drone, pixels, key)

    def upload_at(self, name, width, height, pixels, column, row, size=1, turn=0):
        """The tile's corner and its pixels' size are in the grid's pixels, and `turn` is in degrees."""
        cos, sin = (size / 2 * part(math.radians(turn)) for part in (math.cos, math.sin))
        transform = ",".join(map(repr, [500000 + column / 2, cos, sin, 4100000 - row / 2, sin, -cos]))
        layout = f"width={width}&height={height}&transform={transform}"
        return call("PUT", f"{self.flight}/tiles/{name}?{layout}", self.drone, pixels)

    def is_done(self):
        flight = call("GET", self.flight, self.crew)
        return flight["tiles_done"] == flight["tiles"]

    def download(self, name, which):
        return request("GET", f"{self.flight}/tiles/{name}/{which}", self.crew)

    def wait_until_done(self):
        deadline = time.monotonic() + 300
        while not self.is_done():
            assert time.monotonic() < deadline, "the flight wasn't reprojected"
            time.sleep(0.02)


class Mosaic:
    """A new mosaic of a survey's flight."""

    def __init__(self, survey, **fields):
        self.crew = survey.crew
        asked = {"name": "map", "flights": [survey.flight.split("/")[2]]} | fields
        self.reply = call("POST", "/mosaics", self.crew, asked)
        self.path = f"/mosaics/{self.reply['id']}"

    def is_done(self):
        return call("GET", self.path, self.crew)["status"] == "done"

    def wait_until_done(self):
        deadline = time.monotonic() + 900
        while not self.is_done():
            assert time.monotonic() < deadline, "the mosaic wasn't made"
            time.sleep(0.02)

    def pixels(self):
        """Returns the download, read as far as its first pixel."""
        download = request("GET", f"{self.path}/geotiff", self.crew)
        download.read(int(download.headers["Content-Length"]) - 4 * self.reply["width"] * self.reply["height"])
        return download


def floats(values):
    return struct.pack(f"<{len(values)}f", *values)
