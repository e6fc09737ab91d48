#!/usr/bin/env python3
"""Makes the largest and the most awkward mosaics in README.md's memory, which takes about a quarter of an hour.

Run it in an empty folder with 25 GB free, with the built server in PROGRAM, a free port in PORT and its
address in URL. To run only some cases, pass their names.
"""
import math
import pathlib
import struct
import sys
import time
from concurrent.futures import ThreadPoolExecutor

sys.path.insert(0, str(pathlib.Path(__file__).resolve().parent.parent / "test"))
from client import Mosaic, Survey, check_no_try_failed, floats, limited_to, refusal_of

WIDTH, HEIGHT = 8192, 4096
LEVEL = floats([7.5])


def in_parallel(upload, count):
    with ThreadPoolExecutor(8) as pool:
        list(pool.map(upload, range(count)))


def longest_wait(late, is_done):
    """Sends one small tile after another until the others are done."""
    late.start_flight("small")
    started, waits = time.monotonic(), []
    while not waits or not is_done():
        sent = time.monotonic()
        late.upload(len(waits), 1, 1, LEVEL, size=2)
        late.wait_until_done()
        waits.append(time.monotonic() - sent)
        time.sleep(0.2)
    print(f"  that took {time.monotonic() - started:.1f} s, and a small tile waited up to {max(waits):.2f} s")
    return max(waits)


def make(upload, scale=2, **fields):
    """Two crews each make a mosaic. That holds a third up no longer than tiles do which grow by `scale`."""
    late, busy = Survey("late"), [Survey("ann"), Survey("bo")]
    in_parallel(lambda i: busy[i].upload("tile", WIDTH, HEIGHT, LEVEL * (WIDTH * HEIGHT), size=scale), 2)
    beside_tiles = longest_wait(late, lambda: all(survey.is_done() for survey in busy))

    for survey in busy:
        survey.start_flight("map")
        upload(survey)
    for survey in busy:
        survey.wait_until_done()
    mosaics = [Mosaic(survey, **fields) for survey in busy]
    assert longest_wait(late, lambda: all(mosaic.is_done() for mosaic in mosaics)) <= beside_tiles
    return busy[0], mosaics[0]


def check_level(mosaic, least):
    """At least this many pixels are valid, and they're all as the tiles' are."""
    download, valid, size = mosaic.pixels(), 0, 0
    while chunk := download.read(1 << 20):
        assert not chunk.replace(LEVEL, b"").replace(floats([math.nan]), b""), "a pixel is wrong"
        valid, size = valid + chunk.count(LEVEL), size + len(chunk)
    assert valid >= least and size == 4 * mosaic.reply["width"] * mosaic.reply["height"], valid


def largest():
    def upload(survey):
        for i in range(16):
            pixels = floats(range(i * WIDTH, (i + 1) * WIDTH)) * HEIGHT
            survey.upload(i, WIDTH, HEIGHT, pixels, column=i % 4 * WIDTH, row=i // 4 * HEIGHT)

    _, mosaic = make(upload, scale=1)
    started, download = time.monotonic(), mosaic.pixels()
    for down in range(4):
        row = floats(range(4 * down * WIDTH, 4 * (down + 1) * WIDTH))
        assert all(download.read(len(row)) == row for _ in range(HEIGHT)), "a row is wrong"
    assert download.read() == b""
    print(f"  the download took {time.monotonic() - started:.1f} s")


def most_tiles():
    def upload(survey):
        in_parallel(lambda i: survey.upload(i, 1, 1, floats([i]), column=i % 100 + 0.5, row=i // 100), 10_000)

    survey, mosaic = make(upload)
    rows = list(struct.iter_unpack("<101f", mosaic.pixels().read()))
    assert [row[1:100] for row in rows] == [tuple(100 * y + x - 0.5 for x in range(1, 100)) for y in range(100)]

    full = survey.flight
    survey.start_flight("one more")
    survey.upload("extra", 1, 1, LEVEL, size=2)
    flights = [flight.split("/")[2] for flight in (full, survey.flight)]
    assert refusal_of(Mosaic, survey, flights=flights) == (422, "too_many_tiles"), "the mosaic took a tile too many"


def deepest():
    """At the edges, each of the tiles asks all the others for a neighbour."""
    def upload(survey):
        in_parallel(lambda i: survey.upload(i, 4, 4, LEVEL * 16, column=0.5, row=0.5), 10_000)

    check_level(make(upload)[1], 15)


def turned():
    """Large tiles overlap by three quarters each way, as a survey's do."""
    def upload(survey):
        for i in range(16):
            survey.upload(i, 4000, 3000, LEVEL * (4000 * 3000), column=i % 4 * 1000, row=i // 4 * 750, turn=30 + i)

    check_level(make(upload)[1], 4000 * 3000)


def finest():
    """Each of the largest tiles is all needed for a few pixels."""
    def upload(survey):
        for i in range(8):
            survey.upload(i, WIDTH, HEIGHT, LEVEL * (WIDTH * HEIGHT), size=1 / 64)

    check_level(make(upload)[1], 128 * 64)


def thinnest(width, height):
    def upload(survey):
        survey.upload("tile", width >> 4 or 1, height >> 4 or 1, LEVEL * (1 << 25))

    check_level(make(upload, window=[0, 0, width, height])[1], 1 << 25)


CASES = {
    "largest": largest,
    "most_tiles": most_tiles,
    "deepest": deepest,
    "turned": turned,
    "finest": finest,
    "one_row": lambda: thinnest(1 << 29, 1),
    "one_column": lambda: thinnest(1, 1 << 29),
}

for name in sys.argv[1:] or CASES:
    print(name, flush=True)
    with limited_to("512M"):
        CASES[name]()
        check_no_try_failed()
