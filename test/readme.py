#!/usr/bin/env python3
"""Runs the commands in README.md's console blocks, and compares what they print with what it shows."""
import os
import re
import shutil
import subprocess
from pathlib import Path

PROJECT = Path(__file__).resolve().parent.parent

if __name__ == "__main__":
    shutil.copytree(PROJECT / "examples", "examples")
    os.mkdir("tmp")
    os.symlink(os.environ["PROGRAM"], "tmp/poolmerge")

    blocks = re.findall(r"^```console\n(.*?)^```", (PROJECT / "README.md").read_text(), re.M | re.S)
    steps = re.split(r"^\$ ", "".join(blocks), flags=re.M)[1:]
    assert steps, "README.md has no example"
    for step in steps:
        command, shown = step.split("\n", 1)
        result = subprocess.run(command, shell=True, capture_output=True, text=True)
        assert (result.returncode, result.stdout, result.stderr) == (0, shown, ""), result
