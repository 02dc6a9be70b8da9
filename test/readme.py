#!/usr/bin/env python3
"""Runs the commands in README.md, in order, and checks that each prints the lines shown below it."""
import os
import re
import shutil
import subprocess
from pathlib import Path

from harness import EXAMPLE

shutil.copytree(EXAMPLE, "example")
Path("tmp").mkdir()
Path("tmp/desks").symlink_to(os.environ["PROGRAM"])

readme = (EXAMPLE.parent / "README.md").read_text("utf-8")
build, *examples = re.findall(r"^    \$ (.+)\n((?:\n*    [^$].*\n)*)", readme, re.MULTILINE)
assert build == ("stet build -o tmp/desks", "")  # The link stands in for this one.
assert len(examples) == readme.count("\n    $ ") - 1

for command, indented in examples:
    result = subprocess.run(command, shell=True, capture_output=True, encoding="utf-8")
    shown = re.sub("^    ", "", indented, flags=re.MULTILINE)
    assert (result.returncode, result.stderr) == (0, ""), result
    assert f"\n{shown}" in f"\n{result.stdout}", (command, shown, result.stdout)
