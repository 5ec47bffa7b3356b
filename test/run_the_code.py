#!/usr/bin/env python3
"""Compiles random files with $PROGRAM, and checks the Python that it prints.

The code is run on every reader, and compared with a direct reading of the tables. Then each of its
paths is followed, to check that every test can go both ways and that no branch is written twice.
"""
import ast
import re

from helpers import program
from helpers.code_checks import check_paths, check_sharing
from helpers.model import HIGHEST, LOWEST
from helpers.random_files import check_each, deep_file, sparse_file, varied_file


def matching_lines(file, name, arguments):
    reader = eval(f"dict({arguments})")
    assert list(reader) == list(file.inputs), f"{reader} doesn't have each input"
    assert all(each.has(reader[key]) for key, each in file.inputs.items()), f"{reader} is out of range"
    return file.read(reader)[0][name]


def check_refusal(run, file, name):
    assert run.returncode == 1 and run.stdout == "" and f": {name} is declared unique" in run.stderr
    examples = re.findall(r"^  lines (\d+) and (\d+): (.*)$", run.stderr, re.M)
    assert 1 <= len(examples) == run.stderr.count("\n") - 1 <= 5
    for first, second, arguments in examples:
        assert matching_lines(file, name, arguments)[:2] == [int(first), int(second)]


def check_gaps(code, file, readings):
    for name in file.tables:
        has_gap = any(not lines[name] for _, lines, _ in readings)
        shown = re.search(rf"no row of {name}, such as:\n((?:#   .*\n)+)", code)
        assert bool(shown) == has_gap
        assert (f"Every reader matches a row of {name}." in code) != has_gap
        for line in shown[1].splitlines() if shown else []:
            assert matching_lines(file, name, line[4:]) == []


def check_offers(module, file, readings):
    assert [name for name in module if name[0].islower()] == file.printed()
    for name in file.printed():
        for reader, _, values in readings:
            assert module[name](**reader) == file.returned(name, values[name]), f"{name} is wrong for {reader}"


def check_wrong_inputs(module, file, reader):
    for key, each in file.inputs.items():
        low, high = each.values[0], each.values[-1]
        for wrong in [low - 1, high + 1, low + 0.5, str(low), None] if each.marks else ["City", 0, None]:
            for name in file.printed():
                try:
                    module[name](**{**reader, key: wrong})
                except ValueError:
                    continue
                raise AssertionError(f"{name} accepted {key}={wrong!r}")


def features(code, file):
    """Names the cases that a file has reached, so that a change can't leave one untried."""
    columns = {column for name in file.printed() for column in file.tables[name].columns}
    helpers = re.findall(r"_branch_\d+", code)
    split = set(re.findall(r"^def (\w+)\(.*\n.*\n.*\n    _found = ", code, re.M))
    found = {
        "compiled": True,
        "a table left out": len(file.printed()) < len(file.tables),
        "an input with one value": any(len(file.inputs[key].values) == 1 for key in columns & {*file.inputs}),
        "a test at the lowest number": f" < {LOWEST + 1}:" in code,
        "a test at the highest number": f" < {HIGHEST}:" in code,
        "a shared helper": any(helpers.count(helper) > 2 for helper in helpers),
        "a helper for deep tests": any(helpers.count(helper) == 2 for helper in helpers),
        "a split table that's read": split & columns,
        "a split table with gaps": any(f"no row of {name}," in code for name in split),
        "a split table with no gaps": any(f"a row of {name}." in code for name in split),
        "a helper in a split table": "(_found, " in code,
        "an elif": "elif" in code,
        "a range that's turned around": re.search(r"if not -?\d", code),
        "a list that's turned around": re.search(r"not in .*\n *(_|if)", code),
    }
    return [feature for feature, is_found in found.items() if is_found]


def check(file):
    run = program.compile_text(file.text, tables=file.requested)
    readings = [(reader, *file.read(reader)) for reader in file.readers()]
    for name, table in file.tables.items():
        if table.policy == "unique" and any(len(lines[name]) > 1 for _, lines, _ in readings):
            check_refusal(run, file, name)
            return ["refused"]
    assert run.returncode == 0 and run.stderr == "", run.stderr
    code, module = run.stdout, program.load(run.stdout)
    assert program.code_for(file.text, tables=file.requested) == code, "a second run gives other code"
    check_gaps(code, file, readings)
    check_offers(module, file, readings)
    check_wrong_inputs(module, file, readings[0][0])
    check_paths(ast.parse(code), file)
    check_sharing(ast.parse(code))
    assert "    " * 11 + "if " not in code, "tests are more than ten deep"
    return features(code, file)


if __name__ == "__main__":
    counts = check_each(check, [(varied_file, 1000), (deep_file, 40), (sparse_file, 300)])
    assert len(counts) == 15 and min(counts.values()) >= 15
    assert counts["compiled"] > 500 and counts["refused"] > 50
