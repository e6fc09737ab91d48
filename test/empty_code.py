#!/usr/bin/env python3
"""Starts the built server with an empty JOIN_CODE, which a scene can't tell from none."""
import os
import subprocess

ended = subprocess.run([os.environ["PROGRAM"]], env=os.environ | {"JOIN_CODE": ""}, capture_output=True, timeout=60)
assert ended.returncode == 2 and b"JOIN_CODE" in ended.stderr, ended
assert not os.path.exists("data"), "the data was opened"
