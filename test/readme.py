#!/usr/bin/env python3
"""Runs README.md's example as it's shown, but for the port."""
import os
import pathlib
import shutil
import subprocess
import sys

from client import floats, limited_to

if not shutil.which("curl"):
    pathlib.Path(os.environ["SKIP_FILE"]).write_text("it needs curl")
    sys.exit()

readme = (pathlib.Path(__file__).resolve().parent.parent / "README.md").read_text()
example = readme.split("```sh\n")[1].split("```")[0].replace("http://127.0.0.1:8080", os.environ["URL"])

with limited_to("512M"):
    printed = subprocess.check_output(["sh", "-ec", example], env=os.environ | {"no_proxy": "*"}, text=True, timeout=120)

assert printed.split() == ["10", "15", "20", "40", "nan"], printed
assert pathlib.Path("quarry.tif").read_bytes().endswith(floats([10, 15, 20, 40, float("nan")])), "the map is wrong"
