#!/usr/bin/env python3
"""Gives $PROGRAM files that are easy to get wrong in length, time or memory, and checks all three.

Each kind of file is tried with more and more rows, so one that runs away fails while it's small.
"""
import os
import resource
import subprocess
from concurrent.futures import ProcessPoolExecutor


def run(text, *options, exit_code=0, megabytes=100):
    """These take a few seconds at most. The time limit leaves room for a slow machine."""
    command = [os.environ["PROGRAM"], "-", *options]
    done = subprocess.run(command, input=text, capture_output=True, text=True, timeout=60)
    assert done.returncode == exit_code, done.stderr
    used = resource.getrusage(resource.RUSAGE_CHILDREN).ru_maxrss // 1000
    assert used < megabytes, f"{text.count(' => ')} rows take {used} MB"
    return done


def check_postal_zones():
    """The declared order is the short one, whichever feeding table comes first."""
    for zips, years, lines in [(10_000, 25, 40_409), (40_000, 50, 160_759)]:
        loyalty = ["table loyalty: unique", "tenure", *(f"{12 * y}..{12 * y + 11} => y{y}" for y in range(years))]
        zone = ["table zone: unique", "zip", *(f"{2 * z} => z{z % 6}" for z in range(zips))]
        renewal = ["table renewal: first", "zone | loyalty"]
        renewal += [f"z{z} | y{y} => plan{z}_{y}" for y in range(years) for z in range(6)]
        for feeders in [zone + loyalty, loyalty + zone]:
            text = "\n".join(["input zip: 0..99999", "input tenure: 0..600", *feeders, *renewal])
            length = run(text, megabytes=1_000).stdout.count("\n")
            assert length == lines, f"{zips} postal codes give {length} lines"


CHECKS = [check_postal_zones]

if __name__ == "__main__":
    # Each check has a process of its own, so the memory that's measured is its own too.
    with ProcessPoolExecutor(4, max_tasks_per_child=1) as pool:
        for result in [pool.submit(check) for check in CHECKS]:
            result.result()
