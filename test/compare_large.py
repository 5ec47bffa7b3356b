#!/usr/bin/env python3
"""Compares large files with $PROGRAM. Each report has to come quickly, and be right."""
import dataclasses
import random
import re

from helpers import perk_files, program
from helpers.model import changes
from helpers.perk_files import KINDS, NO, YES


def compare(new, old):
    """These take a second or two at most. The time limit leaves room for a slow machine."""
    run = program.compare(new, old, timeout=20)
    assert run.returncode in (0, 4), run.stderr
    return run.stdout


def ranges(policy, letter, shift):
    rows = [f"{n * 10 + shift}..{n * 10 + shift + 9} => {letter}{n}" for n in range(5_000)]
    return "\n".join(["input n: 0..59999", f"table t: {policy}", "n", *rows])


def check_ranges(new_policy, old_policy, shift):
    """Every offer changes. With a shift, each old range overlaps two new ones."""
    runs = {}
    for n in range(50_000 + shift):
        was, now = [f"a{n // 10}"] * (n < 50_000), [f"b{(n - shift) // 10}"] * (n >= shift)
        for change in changes(was, now, "collect" in (new_policy, old_policy)):
            runs.setdefault(change, [n, n])[1] = n
    assert compare(ranges(new_policy, "b", shift), ranges(old_policy, "a", 0)) == "".join(
        f"t: {change}\n  all readers with n {low}..{high}\n  such as: n={low}\n"
        for change, (low, high) in sorted(runs.items())
    )


def edited(rng, rows, edit):
    rows = rng.sample(rows, len(rows))
    if edit == "one row":
        return [({**rows[0][0], "f1": NO}, rows[0][1]), *rows[1:]]
    if edit == "every row":
        return [({key: NO if cell is YES else cell for key, cell in cells.items()}, offer) for cells, offer in rows]
    if edit == "other inputs":
        return [({key.replace("g", "h"): cell for key, cell in cells.items()}, offer) for cells, offer in rows]
    assert edit == "other pairs"
    return [
        ({re.sub(r"^g\d+", f"g{n}", key): cell for key, cell in cells.items()}, offer)
        for n, (cells, offer) in enumerate(rows, 1)
    ]


def is_listed(reader, limits):
    for limit in limits.split("; ") if limits else []:
        name, values = limit.split(" ", 1)
        if name == "tenure":
            runs = [[*map(int, run.split(".."))] for run in values.split(", ")]
            if not any(run[0] <= reader[name] <= run[-1] for run in runs):
                return False
        elif f'"{reader[name]}"' not in values:
            return False
    return True


def check_perks(kind, edit):
    """Each version of the 40 rows declares its inputs in an order of its own."""
    rng = random.Random(f"{kind} {edit}")
    draft = perk_files.draw(rng, 40, kind)
    old = draft.to_file()
    new = dataclasses.replace(draft, policy="collect", rows=edited(rng, draft.rows, edit)).to_file()

    def changes_for(reader):
        was, now = old.read(reader)[1], new.read(reader)[1]
        return {
            f"{name}: {change}"
            for name, table in new.tables.items()
            for change in changes(was[name], now[name], table.policy == "collect")
        }

    report = compare(new.text, old.text)
    shown = re.findall(r"(.*)\n  (all|some) readers(?: with (.*))?\n  such as: (.*)\n", report)
    for change, _, _, example in shown:
        assert change in changes_for(eval(f"dict({example})")), f"{change} is invented"
    for _ in range(20):
        share = rng.choice([0, 0.05, 0.5, 0.95, 1])
        reader = {name: "yes" if rng.random() < share else "no" for name in {**new.inputs, **old.inputs}}
        reader["tenure"] = rng.randrange(72)
        listed = {change: amount for change, amount, limits, _ in shown if is_listed(reader, limits)}
        assert {change for change in listed if listed[change] == "all"} <= changes_for(reader) <= {*listed}


for policies in [("first", "first"), ("unique", "unique"), ("collect", "collect"), ("collect", "unique")]:
    for shift in [0, 5]:
        check_ranges(*policies, shift)

PAIRS = [
    ["two inputs", *extra]
    for extra in [["one offer"], ["nothing"], ["was first"], ["one offer", "tiers"], ["one offer", "nothing", "tenure"]]
]

for kind in [*KINDS, ["one offer"], ["two inputs", "one offer", "rivals"], *PAIRS]:
    for edit in ["one row", "every row"]:
        check_perks(kind, edit)

for kind in PAIRS:
    for edit in ["other inputs", "other pairs"]:
        check_perks(kind, edit)
