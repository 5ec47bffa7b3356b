#!/usr/bin/env python3
"""Compiles long, wide and deeply linked files with $PROGRAM, and runs the code that it prints."""
import random

from helpers import program

rng = random.Random(1)


def compile_lines(lines, *options):
    code = program.code_for("\n".join(lines), *options)
    return program.load(code), code


def many_ranges():
    rows = [f"{n * 10}..{n * 10 + 8} => o{n}" for n in range(50_000)]
    module, _ = compile_lines(["input n: 0..499999", "table t: unique", "n", *rows])
    for n in [0, 49_999, *rng.sample(range(50_000), 50)]:
        assert [module["t"](n=n * 10 + step) for step in (0, 8, 9)] == [f"o{n}", f"o{n}", None]


def many_overlapping_rows():
    regions = [f"r{n}" for n in range(50)]
    rows = []
    for n in range(5_000):
        low, days = rng.randrange(600), rng.randint(1, 7)
        rows.append((low, low + rng.randrange(100), rng.sample(regions, 5), days, f"o{n % 20}"))
    lines = ["input tenure: 0..600", f"input region: {', '.join(regions)}", "input days: 1..7"]
    for name, policy in [("one", "first"), ("every", "collect")]:
        lines += [f"table {name}: {policy}", "tenure | region | days"]
        lines += [f"{a}..{b} | {', '.join(where)} | {d} => {offer}" for a, b, where, d, offer in rows]
    module, _ = compile_lines(lines)
    for low, high, where, days, _ in rng.sample(rows, 100):
        for tenure in [n for n in (low - 1, low, high, high + 1) if 0 <= n <= 600]:
            offers = [
                offer for a, b, places, d, offer in rows
                if a <= tenure <= b and where[0] in places and d == days
            ]
            reader = {"tenure": tenure, "region": where[0], "days": days}
            assert module["every"](**reader) == offers
            assert module["one"](**reader) == (offers + [None])[0]


def many_unrelated_rows():
    names = [f"n{n}" for n in range(1_000)]
    rows = ["|".join("1" if other == name else "-" for other in names) + f" => {name}" for name in names]
    lines = [f"input {name}: 0..1" for name in names]
    module, code = compile_lines([*lines, "table t: collect", "|".join(names), *rows])
    assert code.count("\n") < 4_100
    reader = {name: rng.randrange(2) for name in names}
    assert module["t"](**reader) == [name for name in names if reader[name]]


def longer_chain_than_python_can_nest():
    """In a split table this chain is made of elifs, and then of more helpers than can call each other."""
    rows = [f"{n} | - | - => o{n}" for n in range(55_000)] + ["- | 1 | - => mug", "- | - | 1 => tote"]
    lines = ["input n: 0..54999", "input a: 0..1", "input b: 0..1", "table t: collect", "n | a | b", *rows]
    module, code = compile_lines([*lines, "table short: first", "t | a", "tote | - => yes"])
    assert "def _run(" in code
    for n in [0, 100, 101, 102, 54_999, *rng.sample(range(55_000), 50)]:
        assert module["t"](n=n, a=n % 2, b=1) == [f"o{n}", *["mug"] * (n % 2), "tote"]
        assert module["short"](n=n, a=0, b=n % 2) == [None, "yes"][n % 2]


def long_chain_of_tables():
    """The last table says whether an odd number of inputs are 1. It has 2^200 paths."""
    lines = [f"input n{n}: 0..1" for n in range(200)] + ["table t0: unique", "n0", "0 => even", "1 => odd"]
    for n in range(1, 200):
        lines += [f"table t{n}: unique", f"t{n - 1} | n{n}"]
        lines += ["even | 0 => even", "even | 1 => odd", "odd | 0 => odd", "odd | 1 => even"]
    module, code = compile_lines(lines, "--table", "t199")
    assert code.count("    if n") - code.count("    if not") == 2 * 200 - 1
    for _ in range(50):
        reader = {f"n{n}": rng.randrange(2) for n in range(200)}
        assert module["t199"](**reader) == ["even", "odd"][sum(reader.values()) % 2]


def more_calls_than_python_can_nest():
    """Each input has two ways through to the next, so a path calls a helper for every one."""
    names = [f"n{n}" for n in range(1_100)]
    lines = [f"input {name}: 0..4" for name in names]
    lines += ["table callable: collect", "|".join(names), "|".join(["1, 3"] * 1_100) + " => mug"]
    module, _ = compile_lines([*lines, "table short: first", "n1", "1 => tote"])
    reader = {name: rng.choice([1, 3]) for name in names} | {"n1": 1}
    assert module["callable"](**reader) == ["mug"] and module["short"](**reader) == "tote"
    for name in ["n0", "n600", "n1099"]:
        assert module["callable"](**{**reader, name: 2}) == []


def chains_that_end_alike():
    """The chain for each value of one input is the rest of the chain for the value before."""
    rows = [f"<= {n} | <= {n} => o{n}" for n in range(1_100)]
    module, code = compile_lines(["input a: 0..1099", "input b: 0..1099", "table t: first", "a | b", *rows])
    assert code.count("    if a") == code.count("    if b") == 1_099
    for a, b in [(0, 0), (0, 1_099), (1_099, 0), *(rng.sample(range(1_100), 2) for _ in range(50))]:
        assert module["t"](a=a, b=b) == f"o{max(a, b)}"


def many_columns():
    names = [f"n{n}" for n in range(1_000)]
    lines = [f"input {name}: 0..1" for name in names]
    module, _ = compile_lines([*lines, "table t: first", "|".join(names), "|".join("0" * 1_000) + " => a"])
    reader = dict.fromkeys(names, 0)
    assert module["t"](**reader) == "a" and module["t"](**{**reader, "n999": 1}) is None


many_ranges()
many_overlapping_rows()
many_unrelated_rows()
longer_chain_than_python_can_nest()
long_chain_of_tables()
more_calls_than_python_can_nest()
chains_that_end_alike()
many_columns()
