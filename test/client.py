"""Starts the built server that PROGRAM names, and calls it at URL, for the scripts."""
import contextlib
import json
import math
import os
import pathlib
import shutil
import struct
import subprocess
import time
import urllib.error
import urllib.request

NODATA = -9999

# The grid of every survey's project.
WEST, NORTH, METRES_PER_PIXEL = 500000, 4100000, 0.5

LOG = pathlib.Path("log")
opener = urllib.request.build_opener(urllib.request.ProxyHandler({}))


def start_server(log=None, **settings):
    server = subprocess.Popen([os.environ["PROGRAM"]], stdout=subprocess.PIPE, stderr=log, env=os.environ | settings)
    assert server.stdout.readline(), "the server didn't start"
    return server


@contextlib.contextmanager
def limited_to(memory, keeps_data=False):
    with LOG.open("w") as log:
        server = start_server(log, STET_MEMORY=memory)
    try:
        yield
    finally:
        server.kill()
        server.wait()
        if not keeps_data:
            shutil.rmtree("data")


def check_no_try_failed():
    failures = [line for line in LOG.read_text().splitlines() if "will be tried again" in line]
    assert not failures, failures[0]


def request(method, path, token=None, body=None, key=None):
    headers = {"Authorization": f"Bearer {token}"} if token else {}
    if key:
        headers["Idempotency-Key"] = key
    if isinstance(body, dict):
        body, headers["Content-Type"] = json.dumps(body).encode(), "application/json"
    call = urllib.request.Request(os.environ["URL"] + path, body, headers, method=method)
    return opener.open(call, timeout=120)


def call(*args):
    return json.load(request(*args))


def has_room(send, *args, **options):
    """Returns whether the server took what `send` sends, or refused it with 507."""
    try:
        send(*args, **options)
        return True
    except urllib.error.HTTPError as refusal:
        if refusal.code != 507:
            raise
        return False


def refusal_of(send, *args, **options):
    """Returns the status and the error that the server refuses what `send` sends with, or None."""
    try:
        send(*args, **options)
    except urllib.error.HTTPError as refusal:
        return refusal.code, json.load(refusal)["error"]


def wait_until(is_true, seconds, failure):
    deadline = time.monotonic() + seconds
    while not is_true():
        assert time.monotonic() < deadline, failure
        time.sleep(0.02)


def damage(pixels, at):
    """Changes one byte of the one stored file that starts with these pixels."""
    large = [path for path in pathlib.Path("data/blobs").glob("[!-]*") if path.stat().st_size >= len(pixels)]
    [path] = [path for path in large if path.read_bytes().startswith(pixels)]
    with path.open("r+b") as file:
        file.seek(at)
        file.write(bytes([pixels[at] ^ 1]))


def fill_with_flights(survey):
    while has_room(survey.start_flight, "\N{HELICOPTER}" * 100):
        pass


def layout_of(width, height, column=0, row=0, size=1, turn=0, nodata=None):
    """Returns an upload's query. The corner and a pixel's `size` are in the grid's pixels, and `turn` is in degrees."""
    cos, sin = (size * METRES_PER_PIXEL * part(math.radians(turn)) for part in (math.cos, math.sin))
    transform = [WEST + column * METRES_PER_PIXEL, cos, sin, NORTH - row * METRES_PER_PIXEL, sin, -cos]
    marker = "" if nodata is None else f"&nodata={nodata}"
    return f"width={width}&height={height}&transform={','.join(map(repr, transform))}{marker}"


class Survey:
    """A new crew, whose drone has started a flight."""

    def __init__(self, name):
        self.crew = call("POST", "/join", None, {"name": name, "password": "a long password"})["token"]
        transform = [WEST, METRES_PER_PIXEL, 0, NORTH, 0, -METRES_PER_PIXEL]
        project = {"name": name, "transform": transform, "threshold": 0.5}
        self.project = call("POST", "/projects", self.crew, project)["id"]
        self.launch_drone(name)

    def launch_drone(self, name):
        self.drone = call("POST", "/drones", self.crew, {"name": name})["key"]
        self.start_flight(name)

    def start_flight(self, name):
        flight = call("POST", "/flights", self.drone, {"name": name, "project": self.project})["id"]
        self.flight = f"/flights/{flight}"

    def upload(self, name, width, height, pixels, *, key=None, **layout):
        """`layout` is as for `layout_of`, and `key` is an idempotency key."""
        return call("PUT", f"{self.flight}/tiles/{name}?{layout_of(width, height, **layout)}", self.drone, pixels, key)

    def tiles_done(self):
        """Counts those of all the crew's flights."""
        return sum(flight["tiles_done"] for flight in call("GET", "/flights", self.crew)["flights"])

    def is_done(self):
        flight = call("GET", self.flight, self.crew)
        return flight["tiles_done"] == flight["tiles"]

    def download(self, name, which):
        return request("GET", f"{self.flight}/tiles/{name}/{which}", self.crew)

    def wait_until_done(self):
        wait_until(self.is_done, 300, "the flight wasn't reprojected")


class Mosaic:
    """A new mosaic of a survey's flight."""

    def __init__(self, survey, **fields):
        self.crew = survey.crew
        asked = {"name": "map", "flights": [survey.flight.split("/")[2]]} | fields
        self.reply = call("POST", "/mosaics", self.crew, asked)
        self.path = f"/mosaics/{self.reply['id']}"

    def is_done(self):
        return call("GET", self.path, self.crew)["status"] == "done"

    def wait_until_done(self):
        wait_until(self.is_done, 900, "the mosaic wasn't made")

    def download(self):
        return request("GET", f"{self.path}/geotiff", self.crew)

    def pixels(self):
        """Returns the download, read as far as its first pixel."""
        download = self.download()
        download.read(int(download.headers["Content-Length"]) - 4 * self.reply["width"] * self.reply["height"])
        return download


def floats(values):
    return struct.pack(f"<{len(values)}f", *values)
