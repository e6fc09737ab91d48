#!/usr/bin/env python3
"""Checks that other crews' large flights leave a server's one core free for a drone's uploads.

A clock would also measure whatever else the machine is doing. So this compares the CPU time of the thread
that serves requests with the whole server's, over the same period. slow/shares.py times the same uploads.
"""
import os
import pathlib
import sys

from client import Survey, floats, start_server

SIDE, UPLOADS, BUSY_TILES = 2000, 40, 4
PIXELS = floats([7.5]) * (SIDE * SIDE)


def usable_cpus():
    limit = pathlib.Path("/sys/fs/cgroup/cpu.max")
    quota, period = limit.read_text().split() if limit.exists() else ("max", "")
    cpus = len(os.sched_getaffinity(0))
    return cpus if quota == "max" else min(cpus, int(quota) // int(period))


def user_ticks(task):
    """This leaves out the kernel's time, which depends on the disk."""
    return int(pathlib.Path(f"/proc/{task}/stat").read_text().rpartition(")")[2].split()[11])


if sys.platform != "linux" or usable_cpus() < 2:
    pathlib.Path(os.environ["SKIP_FILE"]).write_text("it needs Linux, and a second CPU for helper threads")
    sys.exit()

server = start_server(STET_CORES="1")
try:
    late, busy = Survey("late"), [Survey("ann"), Survey("bo")]
    for i in range(BUSY_TILES):
        for survey in busy:
            survey.upload(i, SIDE, SIDE, PIXELS, size=3)
    for i in range(UPLOADS):
        late.upload(i, SIDE, SIDE, PIXELS, size=0.01)
    for survey in busy:
        survey.wait_until_done()

    # That thread also hashes every file, which is about a seventh of the work. With the pixels, it's all of it.
    share = user_ticks(f"{server.pid}/task/{server.pid}") / user_ticks(server.pid)
    print(f"the thread that serves requests did {share:.0%} of the work")
    assert share < 0.75, "other crews' pixels are worked out on the core that serves uploads"
finally:
    server.kill()
