#!/usr/bin/env python3
"""Runs the lines under "Running it" in README.md, with $PROGRAM in place of the one that they build."""
import os
import pathlib
import re
import subprocess

top = pathlib.Path(__file__).resolve().parent.parent
section = (top / "README.md").read_text(encoding="utf-8").split("\n## Running it\n")[1].split("\n## ")[0]
build, *commands = re.findall(r"^    (.*)", section, re.M)
assert build == "stet build -o offers"

os.symlink(os.environ["PROGRAM"], "offers")
os.symlink(top / "examples", "examples")
printed = subprocess.run(" && ".join(commands), shell=True, capture_output=True, text=True, check=True).stdout
assert f"prints `{printed.strip()}`." in section, printed
