#!/usr/bin/env python3
"""Checks the comments that $PROGRAM prints with --rows, on random files and on large ones.

The code is run, and each line keeps count of the rows whose offers it gives. Those come from a direct
reading of the tables. Once every reader has been tried, they have to be just the rows that it names.
"""
import collections
import random
import re
from concurrent.futures import ProcessPoolExecutor

from helpers import perk_files, program
from helpers.random_files import check_each, deep_file, sparse_file, twin_file, varied_file

COMMENT = re.compile(r"  # lines? (\d+(?:, \d+)*)$", re.M)


def compile_both_ways(text, requested=()):
    """Returns the code with comments, or nothing if it's refused. All else has to be as without --rows."""
    plain = program.compile_text(text, tables=requested, timeout=30)
    named = program.compile_text(text, "--rows", tables=requested, timeout=30)
    assert plain.returncode in (0, 1) and not COMMENT.search(plain.stdout)
    assert (named.returncode, named.stderr) == (plain.returncode, plain.stderr)
    assert COMMENT.sub("", named.stdout) == plain.stdout
    return named.stdout


def comment_for(rows):
    return f"  # line{'s' * (len(rows) > 1)} {', '.join(map(str, sorted(rows)))}" if rows else ""


def rows_by_line(code, file, readers):
    """For each line of the code, the rows whose offers it gives to any of the readers."""
    lines, ran, found = COMMENT.sub("", code).split("\n"), [], collections.defaultdict(set)
    for at, line in enumerate(lines):
        if statement := re.fullmatch(r'( +)((?:return ["\[](?!offer for)|_found[\[.]).*)', line):
            numbers = re.findall(r'(\d+)(?:\] =|:) "', line) if statement[2].startswith("_found") else None
            lines[at] = f"{statement[1]}_ran.append(({at}, {numbers})); {statement[2]}"
    module = program.load("\n".join(lines), _ran=ran)
    for reader in readers:
        matched, offers = file.read(reader)
        for name in file.printed():
            ran.clear()
            module[name](**reader)
            giving, seen = matched[name][:len(offers[name])], []
            for at, numbers in ran:
                rows = [file.tables[name].rows[int(n) - 1].line for n in numbers] if numbers else giving
                found[at].update(rows)
                seen += rows
            assert sorted(seen) == giving, f"{name} is wrong for {reader}"
    return found


def check_random(file):
    """Returns the cases that the file has reached, so that a change can't leave one untried."""
    code = compile_both_ways(file.text, file.requested)
    if not code:
        return ["refused"]
    found, reached = rows_by_line(code, file, file.readers()), set()
    table_of = {row.line: name for name, table in file.tables.items() for row in table.rows}
    for at, line in enumerate(code.split("\n")):
        assert line == COMMENT.sub("", line) + comment_for(found[at]), f"{line} comes from {found[at]}"
        if len({table_of[row] for row in found[at]}) > 1:
            reached.add("a line that two tables share")
        elif len(found[at]) > 1 and 'return "' in line:
            reached.add("one offer from several rows")
        if found[at] and "_found" in line:
            reached.add("a split table")
    return reached


def check_long_collect_table(kind):
    """There are too many readers to try them all, so this only looks for rows that aren't named."""
    rng = random.Random(str(kind))
    file = perk_files.draw(rng, 40, kind).to_file()
    code = compile_both_ways(file.text, file.requested)
    readers = [{name: rng.choice(each.values) for name, each in file.inputs.items()} for _ in range(20)]
    lines = code.split("\n")
    for at, rows in rows_by_line(code, file, readers).items():
        assert not rows or rows <= {*map(int, COMMENT.search(lines[at])[1].split(", "))}, lines[at]


def check_many_ranges(policy):
    """Each two neighbors give the same offer, so they share a line."""
    rows = [f"{n * 10}..{n * 10 + 9} => o{n // 2 % 7}" for n in range(50_000)]
    code = compile_both_ways("\n".join(["input n: 0..499999", f"table t: {policy}", "n", *rows]))
    assert COMMENT.findall(code) == [f"{n + 4}, {n + 5}" for n in range(0, 50_000, 2)]


def check_two_long_lists():
    """The readers of each later row come by way of every gap between the earlier ones."""
    rows = [f"{n * 2} | - => a{n % 7}" for n in range(20_000)] + [f"- | {n * 2} => b{n % 7}" for n in range(20_000)]
    code = compile_both_ways("\n".join(["input a: 0..39999", "input b: 0..39999", "table t: first", "a | b", *rows]))
    comments = re.findall(r'return "(\w+)"  # lines? (.*)', code)
    named = sorted((int(row), offer) for offer, listed in comments for row in listed.split(", "))
    assert named == [(line, row.split()[-1]) for line, row in enumerate(rows, 5)]


if __name__ == "__main__":
    counts = check_each(check_random, [(varied_file, 1000), (deep_file, 20), (sparse_file, 300), (twin_file, 300)])
    assert len(counts) == 4 and min(counts.values()) >= 50

    with ProcessPoolExecutor(4) as pool:
        list(pool.map(check_long_collect_table, perk_files.KINDS))
    for policy in ["first", "unique", "collect"]:
        check_many_ranges(policy)
    check_two_long_lists()
