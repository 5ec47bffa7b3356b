#!/usr/bin/env python3
"""Compiles random files with $PROGRAM, and checks the Python that it prints.

The code is run on every reader, and compared with a direct reading of the tables. Then each of its
paths is followed, to check that every test can go both ways and that no branch is written twice.
"""
import ast
import collections
import functools
import random
import re

from helpers import program
from random_files import HIGHEST, LOWEST, deep_file, sparse_file, varied_file


def matching_lines(file, name, arguments):
    reader = eval(f"dict({arguments})")
    assert list(reader) == list(file.inputs), f"{reader} doesn't have each input"
    assert all(each.has(reader[key]) for key, each in file.inputs.items()), f"{reader} is out of range"
    return file.read(reader)[0][name]


def check_refusal(run, file, name):
    assert run.returncode == 1 and run.stdout == "" and f": {name} is declared unique" in run.stderr
    examples = re.findall(r"^  lines (\d+) and (\d+): (.*)$", run.stderr, re.M)
    assert 1 <= len(examples) == run.stderr.count("\n") - 1 <= 5
    for first, second, arguments in examples:
        assert matching_lines(file, name, arguments)[:2] == [int(first), int(second)]


def check_gaps(code, file, readings):
    for name in file.tables:
        has_gap = any(not lines[name] for _, lines, _ in readings)
        shown = re.search(rf"no row of {name}, such as:\n((?:#   .*\n)+)", code)
        assert bool(shown) == has_gap
        assert (f"Every reader matches a row of {name}." in code) != has_gap
        for line in shown[1].splitlines() if shown else []:
            assert matching_lines(file, name, line[4:]) == []


def check_offers(module, file, readings):
    assert [name for name in module if name[0].islower()] == file.printed()
    for name in file.printed():
        is_list = file.tables[name]["policy"] == "collect"
        for reader, _, values in readings:
            expected = values[name] if is_list else (values[name] + [None])[0]
            assert module[name](**reader) == expected, f"{name} is wrong for {reader}"


def check_wrong_inputs(module, file, reader):
    for key, each in file.inputs.items():
        low, high = each.values[0], each.values[-1]
        for wrong in [low - 1, high + 1, low + 0.5, str(low), None] if each.marks else ["City", 0, None]:
            for name in file.printed():
                try:
                    module[name](**{**reader, key: wrong})
                except ValueError:
                    continue
                raise AssertionError(f"{name} accepted {key}={wrong!r}")


def is_split(body):
    """The statements of a split table's functions run one after another, and don't return."""
    return any(isinstance(node, ast.Name) and node.id == "_found" for each in body for node in ast.walk(each))


def helper_called(statement):
    call = getattr(statement, "value", None)
    return call.func.id if isinstance(call, ast.Call) and getattr(call.func, "id", "").startswith("_branch_") else None


def check_test(test, possible, file):
    """Returns the input that's tested, and the possible values that pass and that fail."""
    if isinstance(test, ast.UnaryOp):
        name, failed, passed = check_test(test.operand, possible, file)
        return name, passed, failed
    (name,) = {node.id for node in ast.walk(test) if isinstance(node, ast.Name)}
    code = compile(ast.Expression(test), "test", "eval")
    passed = tuple(value for value in possible[name] if eval(code, {name: value}))
    failed = tuple(value for value in possible[name] if value not in passed)
    assert passed and failed, f"line {test.lineno} asks a settled question"
    if len(test.ops) == 2:
        assert min(failed) < min(passed) and max(passed) < max(failed), "an end is settled"
    if isinstance(test.ops[0], (ast.In, ast.NotIn)):
        listed = passed if isinstance(test.ops[0], ast.In) else failed
        assert len(test.comparators[0].elts) == len(listed), "a choice is settled"
    if file.inputs[name].marks:
        check_untried_values(test, name, file.inputs[name].values)
    return name, passed, failed


def check_paths(tree, file):
    bodies = {function.name: function.body for function in tree.body}
    followed = {}

    def follow_call(statement, possible):
        """A helper is followed once for each thing that can be known about its arguments."""
        name = helper_called(statement)
        known = {each.id: possible[each.id] for each in statement.value.args if each.id != "_found"}
        key = (name, *known.values())
        if key not in followed:
            followed[key] = (follow_split if is_split(bodies[name]) else follow)(bodies[name], known)
        return followed[key]

    def follow(body, possible):
        """`possible` has the values that each input can still have."""
        first = body[0]
        if isinstance(first, ast.Return):
            if helper_called(first):
                follow_call(first, possible)
            return
        name, passed, failed = check_test(first.test, possible, file)
        follow(first.body, {**possible, name: passed})
        follow(body[1:], {**possible, name: failed})

    def follow_split(block, possible):
        """Returns the inputs that are asked about. No two statements share one, so neither settles the other."""
        asked = set()
        for statement in block:
            own = follow_call(statement, possible) if helper_called(statement) else set()
            if isinstance(statement, ast.If):
                name, passed, failed = check_test(statement.test, possible, file)
                own = {name} | follow_split(statement.body, {**possible, name: passed})
                own |= follow_split(statement.orelse, {**possible, name: failed})
            assert not own & asked, f"line {statement.lineno} asks about {own & asked} again"
            asked |= own
        return asked

    for name in file.printed():
        body = bodies[name][2:]  # This skips the docstring and the input check.
        possible = {key: tuple(each.values) for key, each in file.inputs.items()}
        (follow_split if is_split(body) else follow)(body, possible)
    for name in bodies:
        assert any(key[0] == name for key in followed) or not name.startswith("_branch_"), f"{name} is never called"


def check_sharing(tree):
    """A branch runs from any `if` to the end of its block. Calls are followed, so none hides a copy."""
    bodies = {function.name: function.body for function in tree.body}
    numbers = {}  # Identical branches get the same number.
    lines = {}

    def number_of_if(statement, yes, no):
        assert yes != no, f"line {statement.lineno} makes no difference"
        number = numbers.setdefault((ast.dump(statement.test), yes, no), len(numbers))
        assert lines.setdefault(number, statement.lineno) == statement.lineno, f"line {statement.lineno} is a copy"
        return number

    @functools.cache
    def number_of_function(name):
        return (numbers_in_split if is_split(bodies[name]) else number_of)(bodies[name])

    def number_of(body):
        first = body[0]
        if isinstance(first, ast.Expr):
            return number_of(body[1:])
        if helper_called(first):
            return number_of_function(helper_called(first))
        if isinstance(first, ast.Return):
            return numbers.setdefault(ast.dump(first), len(numbers))
        return number_of_if(first, number_of(first.body), number_of(body[1:]))

    def numbers_in_split(block):
        """Here no `if` statement is written twice, whatever comes after it."""
        found = ()
        for each in block:
            if helper_called(each):
                found += number_of_function(helper_called(each))
            elif isinstance(each, ast.If):
                found += (number_of_if(each, numbers_in_split(each.body), numbers_in_split(each.orelse)),)
            else:
                found += (numbers.setdefault(ast.dump(each), len(numbers)),)
        return found

    for name in bodies:
        if name not in ["_check", "_in_order"]:
            number_of_function(name)


def check_untried_values(test, name, tried):
    """Checks that a wide range's other values pass the test just when their tried neighbors do."""
    text = ast.unparse(test)
    assert all(int(number) in tried for number in re.findall(r"(?<!\w)-?\d+", text))
    for value, following in zip(tried, tried[1:]):
        assert following == value + 1 or eval(text, {name: value}) == eval(text, {name: following})


def features(code, file):
    """Names the cases that a file has reached, so that a change can't leave one untried."""
    columns = {column for name in file.printed() for column in file.tables[name]["columns"]}
    helpers = re.findall(r"_branch_\d+", code)
    split = set(re.findall(r"^def (\w+)\(.*\n.*\n.*\n    _found = ", code, re.M))
    found = {
        "compiled": True,
        "a table left out": len(file.printed()) < len(file.tables),
        "an input with one value": any(len(file.inputs[key].values) == 1 for key in columns & {*file.inputs}),
        "a test at the lowest number": f" < {LOWEST + 1}:" in code,
        "a test at the highest number": f" < {HIGHEST}:" in code,
        "a shared helper": any(helpers.count(helper) > 2 for helper in helpers),
        "a helper for deep tests": any(helpers.count(helper) == 2 for helper in helpers),
        "a split table that's read": split & columns,
        "a split table with gaps": any(f"no row of {name}," in code for name in split),
        "a split table with no gaps": any(f"a row of {name}." in code for name in split),
        "a helper in a split table": "(_found, " in code,
        "an elif": "elif" in code,
        "a range that's turned around": re.search(r"if not -?\d", code),
        "a list that's turned around": re.search(r"not in .*\n *(_|if)", code),
    }
    return [feature for feature, is_found in found.items() if is_found]


def check(file):
    run = program.compile_text(file.text, tables=file.requested)
    readings = [(reader, *file.read(reader)) for reader in file.readers()]
    for name, table in file.tables.items():
        if table["policy"] == "unique" and any(len(lines[name]) > 1 for _, lines, _ in readings):
            check_refusal(run, file, name)
            return ["refused"]
    assert run.returncode == 0 and run.stderr == "", run.stderr
    code, module = run.stdout, program.load(run.stdout)
    assert program.code_for(file.text, tables=file.requested) == code, "a second run gives other code"
    check_gaps(code, file, readings)
    check_offers(module, file, readings)
    check_wrong_inputs(module, file, readings[0][0])
    check_paths(ast.parse(code), file)
    check_sharing(ast.parse(code))
    assert "    " * 11 + "if " not in code, "tests are more than ten deep"
    return features(code, file)


if __name__ == "__main__":
    counts = collections.Counter()
    for make_file, count in [(varied_file, 1000), (deep_file, 40), (sparse_file, 300)]:
        for seed in range(count):
            file = make_file(random.Random(seed))
            try:
                counts.update(check(file))
            except Exception:
                print(f"{make_file.__name__}, seed {seed}, --table {file.requested}:\n{file.text}")
                raise
    print(counts)
    assert len(counts) == 15 and min(counts.values()) >= 15
    assert counts["compiled"] > 500 and counts["refused"] > 50
