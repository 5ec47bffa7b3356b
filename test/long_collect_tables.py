#!/usr/bin/env python3
"""Draws long collect tables of many kinds, and checks that they stay cheap.

Each kind of file is compiled by $PROGRAM with more and more rows, so a kind that doubles fails
while it's still small. The code has to be short and right, ask no settled question, and take little
time and memory.
"""
import ast
import random
from concurrent.futures import ProcessPoolExecutor

from helpers import perk_files, program
from helpers.code_checks import check_paths, check_sharing


def check(rng, count, kind):
    file = perk_files.draw(rng, count, kind).to_file()
    code = program.code_for(file.text, tables=file.requested, timeout=30)
    lines = code.count("\n")
    assert lines < 50 * count, f"{kind}: {count} rows give {lines} lines"
    assert program.peak_megabytes() < 200, f"{kind} takes over 200 MB"

    check_paths(ast.parse(code), file)
    check_sharing(ast.parse(code))
    module = program.load(code)
    for _ in range(100):
        share = rng.choice([0, 0.05, 0.5, 0.95, 1])
        reader = {
            name: rng.choice(each.values) if each.marks else "yes" if rng.random() < share else "no"
            for name, each in file.inputs.items()
        }
        values = file.read(reader)[1]
        for name in file.printed():
            expected = file.returned(name, values[name])
            assert module[name](**reader) == expected, f"{kind}: {name} is wrong for {reader}"


def check_kind(kind):
    for count in [12, 40]:
        check(random.Random(f"{kind} {count}"), count, kind)


if __name__ == "__main__":
    with ProcessPoolExecutor(4) as pool:
        list(pool.map(check_kind, perk_files.KINDS))
