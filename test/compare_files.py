#!/usr/bin/env python3
"""Compares random pairs of files with $PROGRAM, and checks the whole report against a plain model.

The model lists every compared reader, and reads each file's rows for them.
"""
import collections
import itertools
import math
import random
import re

from helpers import program
from helpers.model import HIGHEST, LOWEST, File, Input, Table, changes, number_input, show
from helpers.random_files import CHOICES, OFFERS, random_cell


def draw_input(rng, like=None):
    """Nearly always, an input that's like another has the same kind, and values near its own."""
    if like is None or rng.random() < 0.03:
        start = rng.choice([None, None, None, -3, 0, LOWEST, HIGHEST - 6])
    else:
        start = like.marks and min(max(like.values[0] - 1, LOWEST), HIGHEST - 6)
    if start is None:
        return Input(rng.sample(CHOICES[:5], rng.randint(2 if like else 1, 4)))
    low = start + rng.randint(0, 2)
    high = low + rng.choice([0, 2, 3, 4, 4])
    return number_input(low, high, range(low - 1, high + 2))


def draw_inputs(rng, earlier):
    inputs = {}
    for name in rng.sample("abcd", 4):
        like = earlier.inputs.get(name)
        if like and rng.random() < 0.7:
            inputs[name] = like if like.marks else Input(rng.sample(like.values, len(like.values)))
        elif rng.random() < 0.7 or not inputs:
            inputs[name] = draw_input(rng, like)
    return inputs


def draw_version(rng, earlier):
    """Keeps most of what the earlier file has, where that's still allowed."""
    file = File()
    file.add_inputs(draw_inputs(rng, earlier))

    def is_allowed(column, text):
        if column in file.tables:
            return {*re.findall(r'"(.*?)"', text)} <= {row.offer for row in file.tables[column].rows}
        return {*file.inputs[column].values} >= {*earlier.inputs[column].values}

    def cell(column, kept):
        if column in kept and is_allowed(column, kept[column][0]) and rng.random() < 0.95:
            return kept[column]
        return random_cell(rng, column, file)

    names = [*earlier.tables] if rng.random() < 0.8 else []
    names += rng.sample([name for name in "tuvw" if name not in names], rng.randint(0, 4 - len(names)))
    for name in names or ["t"]:
        like = earlier.tables.get(name, Table(None, [], []))
        policy = rng.choice(["first", "collect"] * 6 + ["unique"] + [like.policy] * 30 * bool(like.policy))
        known = [*file.inputs, *file.tables]
        columns = [column for column in like.columns if column in known]
        columns = columns or rng.sample(known, rng.randint(1, min(3, len(known))))
        rows = [(dict(zip(like.columns, row.cells)), row.offer) for row in like.rows if rng.random() < 0.9]
        rows += [({}, rng.choice(OFFERS[:4] + ["none"])) for _ in range(rng.randint(0, 1 if rows else 6))]
        if rng.random() < 0.3:
            rng.shuffle(rows)

        rows = [([cell(column, kept) for column in columns], offer) for kept, offer in rows]
        file.add_table(name, policy, columns, rows)
    return file


def show_values(values):
    if isinstance(values[0], str):
        return ", ".join(map(show, values))
    runs = [[*run] for _, run in itertools.groupby(values, lambda value: value - values.index(value))]
    return ", ".join(f"{run[0]}..{run[-1]}" if run[1:] else f"{run[0]}" for run in runs)


def table_lines(name, new, old, compared):
    if name not in new.tables or name not in old.tables:
        return [f"{name}: {'new' if name in new.tables else 'gone'}"]
    collects = "collect" in (new.tables[name].policy, old.tables[name].policy)
    found, lines = collections.defaultdict(list), []
    for values in itertools.product(*compared.values()):
        reader = dict(zip(compared, values))
        for change in changes(old.read(reader)[1][name], new.read(reader)[1][name], collects):
            found[change].append(reader)
    for change in sorted(found, key=str.encode):
        readers = found[change]
        had = {key: [v for v in compared[key] if any(reader[key] == v for reader in readers)] for key in compared}
        limits = "; ".join(f"{key} {show_values(had[key])}" for key in had if had[key] != compared[key])
        share = "all" if len(readers) == math.prod(map(len, had.values())) else "some"
        lines += [f"{name}: {change}", f"  {share} readers" + f" with {limits}" * bool(limits)]
        lines.append("  such as: " + ", ".join(f"{key}={show(value)}" for key, value in readers[0].items()))
    return lines or [f"{name}: no change"]


def has_conflict(file):
    unique = [name for name, table in file.tables.items() if table.policy == "unique"]
    return any(len(file.read(reader)[0][name]) > 1 for name in unique for reader in file.readers())


def doubtful_line(file):
    """The first line with a bare none under a table that gives "none", in a cell that doesn't name both."""
    givers = [name for name, table in file.tables.items() if any(row.offer == "none" for row in table.rows)]
    for table in file.tables.values():
        for row in table.rows:
            for column, (text, _) in zip(table.columns, row.cells):
                parts = text.removeprefix("not ").split(", ")
                if column in givers and "none" in parts and '"none"' not in parts:
                    return row.line
    return None


def model(new, old, requested):
    """Returns the exit code, the report, and part of the error message."""
    for name, file in [("new", new), ("old", old)]:
        if line := doubtful_line(file):
            return 2, "", f"offers: {name}:{line}:"
        if has_conflict(file):
            return 1, "", f"offers: {name}: "
    compared, lines = {}, []
    for name in {**new.inputs, **old.inputs}:
        lists = [file.inputs[name].values for file in (new, old) if name in file.inputs]
        compared[name] = [value for value in lists[0] if value in lists[-1]]
        if not compared[name]:
            return 2, "", f"the input {name} has no value"
        if len(lists) == 1:
            lines.append(f"input {name}: {'new' if name in new.inputs else 'gone'}")
        elif {*lists[0]} != {*lists[1]}:
            lines.append(f"input {name}: values changed")
    for name in {**new.tables, **old.tables}:
        if name in requested or not requested:
            lines += table_lines(name, new, old, compared)
    code = 0 if all(line.endswith(": no change") for line in lines) else 4
    return code, "".join(line + "\n" for line in lines), ""


def check(rng):
    """Returns what the program printed, after its exit code."""
    first = draw_version(rng, File())
    new, old = rng.sample([first, draw_version(rng, first)], 2)
    requested = rng.choices([*new.tables, *old.tables], k=rng.choice([0, 0, 0, 1, 3]))
    run = program.compare(new.text, old.text, requested)
    code, report, error = model(new, old, requested)
    assert (run.returncode, run.stdout, bool(run.stderr)) == (code, report, bool(error)) and error in run.stderr, (
        f"{new.text}\n\n{old.text}\n\nexpected {code}:\n{report}{error}\ngot:\n{run.stdout}{run.stderr}"
    )
    return f"exit {code}\n{report}{run.stderr}"


if __name__ == "__main__":
    printed = "".join(check(random.Random(seed)) for seed in range(2_000))
    for kind in [
        "exit 0", "exit 1", "exit 2", ": new", ": gone", "values changed", "no change", "gains", "loses",
        "none ->", "-> none", '" -> "', "all readers with", "some readers with", "all readers\n", "some readers\n",
        "has no value", "use quotes",
    ]:
        assert printed.count(kind) >= 10, f"too few of the reports have {kind!r}"
