#!/usr/bin/env python3
"""Compiles random files with $PROGRAM, and checks the Python that it prints.

The code is run on every reader, and compared with a direct reading of the tables. Then each of its
paths is followed, to check that every test can go both ways and that no branch is written twice.
"""
import ast
import itertools
import os
import random
import re
import subprocess

DOMAINS = {
    "tenure": list(range(-2, 7)),
    "region": ["city", "up north", "a\\b", "Zürich #1"],
    "days": [1, 2, 3],
    "paper": ["yes", "none"],
}
OFFERS = ["mug", "10% off", "{x}\\n", "not"]
READERS = [dict(zip(DOMAINS, values)) for values in itertools.product(*DOMAINS.values())]


def is_number(name):
    return isinstance(DOMAINS[name][0], int)


def random_part(rng, column, tables):
    """Returns a test's text, and a function that applies it to the column's value."""
    if column in tables:
        offer = rng.choice([None] + [row["offer"] for row in tables[column]["rows"]])
        if offer is None:
            return "none", lambda given: not given
        return f'"{offer}"', lambda given: offer in given
    if not is_number(column):
        choice = rng.choice(DOMAINS[column])
        return f'"{choice}"', lambda value: value == choice
    n = rng.randint(DOMAINS[column][0] - 1, DOMAINS[column][-1] + 1)
    end = n + rng.randint(0, 3)
    return rng.choice([
        (f"{n}", lambda value: value == n),
        (f"< {n}", lambda value: value < n),
        (f"<= {n}", lambda value: value <= n),
        (f"> {n}", lambda value: value > n),
        (f">= {n}", lambda value: value >= n),
        (f"{n}..{end}", lambda value: n <= value <= end),
    ])


def random_cell(rng, column, tables):
    if rng.random() < 0.3:
        return "-", lambda value: True
    parts = [random_part(rng, column, tables) for _ in range(rng.choice([1, 1, 2, 3]))]
    is_negated = rng.random() < 0.2
    text = ("not " if is_negated else "") + ", ".join(text for text, _ in parts)
    return text, lambda value: any(passes(value) for _, passes in parts) != is_negated


def random_file(rng):
    lines, tables = [], {}
    for name, values in DOMAINS.items():
        choices = ", ".join(f'"{value}"' for value in values)
        lines.append(f"input {name}: " + (f"{values[0]}..{values[-1]}" if is_number(name) else choices))
    for number in range(rng.randint(1, 4)):
        policy = rng.choice(["first", "first", "collect", "collect", "unique"])
        columns = rng.choices([*DOMAINS, *tables], k=rng.randint(1, 4))
        lines += [f"table t{number}: {policy}", " | ".join(columns)]
        rows = []
        for _ in range(rng.randint(0, 4 if policy == "unique" else 8)):
            cells = [random_cell(rng, column, tables) for column in columns]
            offer = rng.choice(OFFERS)
            lines.append(" | ".join(text for text, _ in cells) + f' => "{offer}"')
            rows.append({"line": len(lines), "cells": [test for _, test in cells], "offer": offer})
        tables[f"t{number}"] = {"policy": policy, "columns": columns, "rows": rows}
    return "\n".join(lines), tables


def read_tables(tables, reader):
    """Returns the lines of each table's matching rows, and what each table gives."""
    lines, values = {}, dict(reader)
    for name, table in tables.items():
        rows = [
            row for row in table["rows"]
            if all(passes(values[column]) for column, passes in zip(table["columns"], row["cells"]))
        ]
        lines[name] = [row["line"] for row in rows]
        values[name] = [row["offer"] for row in (rows if table["policy"] == "collect" else rows[:1])]
    return lines, values


def matching_lines(tables, name, arguments):
    reader = eval(f"dict({arguments})")
    assert reader in READERS, f"{reader} is out of range"
    return read_tables(tables, reader)[0][name]


def check_refusal(run, tables, name):
    assert run.returncode == 1 and run.stdout == "" and f": {name} is declared unique" in run.stderr
    examples = re.findall(r"^  lines (\d+) and (\d+): (.*)$", run.stderr, re.M)
    assert examples
    for first, second, arguments in examples:
        assert matching_lines(tables, name, arguments)[:2] == [int(first), int(second)]


def check_gaps(code, tables, readings):
    for name in tables:
        has_gap = any(not lines[name] for lines, _ in readings)
        shown = re.search(rf"no row of {name}, such as:\n((?:#   .*\n)+)", code)
        assert bool(shown) == has_gap
        assert (f"Every reader matches a row of {name}." in code) != has_gap
        for line in shown[1].splitlines() if shown else []:
            assert matching_lines(tables, name, line[4:]) == []


def check_offers(code, tables, readings):
    module = {}
    exec(code, module)
    for name, table in tables.items():
        for reader, (_, values) in zip(READERS, readings):
            expected = values[name] if table["policy"] == "collect" else (values[name] + [None])[0]
            assert module[name](**reader) == expected, f"{name} is wrong for {reader}"
    for wrong in [{"tenure": -3}, {"tenure": 7}, {"days": 1.5}, {"days": "1"}, {"region": "City"}]:
        try:
            module["t0"](**{**READERS[0], **wrong})
        except ValueError:
            continue
        raise AssertionError(f"{wrong} was accepted")


def check_paths(code, tables):
    bodies = {function.name: function.body for function in ast.parse(code).body}
    branches = {}  # the line on which each branch is written

    def follow(body, possible, previous):
        """`possible` has the values that each input can still have."""
        first = body[0]
        if isinstance(first, ast.Return):
            if isinstance(first.value, ast.Call):
                follow(bodies[first.value.func.id], possible, previous)
            return
        (name,) = {node.id for node in ast.walk(first.test) if isinstance(node, ast.Name)}
        if name != previous:
            text = "".join(ast.dump(statement) for statement in body)
            assert branches.setdefault(text, first.lineno) == first.lineno, "a branch is repeated"
        test = ast.unparse(first.test)
        passed = [value for value in possible[name] if eval(test, {name: value})]
        failed = [value for value in possible[name] if value not in passed]
        assert passed and failed, f"line {first.lineno} asks a settled question"
        if len(first.test.ops) == 2:
            assert min(failed) < min(passed) and max(passed) < max(failed), "an end is settled"
        follow(first.body, {**possible, name: passed}, name)
        follow(body[1:], {**possible, name: failed}, name)

    for name in tables:
        follow(bodies[name][2:], DOMAINS, None)  # This skips the docstring and the input check.


def check(text, tables):
    """Returns whether the file compiled."""
    command = [os.environ["PROGRAM"], "-"]
    run = subprocess.run(command, input=text, capture_output=True, encoding="utf-8")
    readings = [read_tables(tables, reader) for reader in READERS]
    for name, table in tables.items():
        if table["policy"] == "unique" and any(len(lines[name]) > 1 for lines, _ in readings):
            check_refusal(run, tables, name)
            return False
    assert run.returncode == 0 and run.stderr == "", run.stderr
    check_gaps(run.stdout, tables, readings)
    check_offers(run.stdout, tables, readings)
    check_paths(run.stdout, tables)
    return True


outcomes = []
for seed in range(500):
    text, tables = random_file(random.Random(seed))
    try:
        outcomes.append(check(text, tables))
    except Exception:
        print(f"seed {seed}:\n{text}")
        raise
assert outcomes.count(True) > 250 and outcomes.count(False) > 25
