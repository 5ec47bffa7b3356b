"""Makes random files of tables, and reads them a row at a time, for run_the_code.py."""
import itertools
from dataclasses import dataclass

LOWEST, HIGHEST = -(2**63), 2**63 - 1
CHOICES = ["city", "up north", "a\\b", "Zürich #1", "none", "", "it's", "7"]
OFFERS = ["mug", "10% off", "{x}\\n", "not", "", "None"]

# Some of these hide one of Python's own names, or are words of the file's format.
NAMES = "tenure region days paper list len type callable match result input table none e".split()


@dataclass
class Input:
    values: list  # all of them or, in a wide range, its ends and those at or next to a mark
    marks: list = None  # the numbers that a cell may name, if the input is a number

    def declaration(self):
        if self.marks:
            return f"{self.values[0]}..{self.values[-1]}"
        return ", ".join(f'"{value}"' for value in self.values)

    def has(self, value):
        return self.values[0] <= value <= self.values[-1] if self.marks else value in self.values


@dataclass
class File:
    text: str
    inputs: dict
    tables: dict
    requested: list  # the names that are given to --table

    def readers(self):
        choices = [each.values for each in self.inputs.values()]
        return [dict(zip(self.inputs, values)) for values in itertools.product(*choices)]

    def printed(self):
        return list(dict.fromkeys(self.requested or self.tables))

    def read(self, reader):
        """Returns the lines of each table's matching rows, and what each table gives."""
        lines, values = {}, dict(reader)
        for name, table in self.tables.items():
            rows = [
                row for row in table["rows"]
                if all(passes(values[column]) for column, passes in zip(table["columns"], row["cells"]))
            ]
            lines[name] = [row["line"] for row in rows]
            values[name] = [row["offer"] for row in (rows if table["policy"] == "collect" else rows[:1])]
        return lines, values


def number_input(low, high, marks):
    marks = [mark for mark in marks if LOWEST <= mark <= HIGHEST]
    values = {low, high} | {mark + step for mark in marks for step in (-1, 0, 1)}
    return Input(sorted(value for value in values if low <= value <= high), marks)


def random_input(rng):
    kind = rng.choice(["choices", "choices", "narrow", "narrow", "wide"])
    if kind == "choices":
        return Input(rng.sample(CHOICES, rng.randint(1, 5)))
    if kind == "narrow":
        span = rng.choice([0, 1, 2, 5, 8])
        low = rng.choice([-2, 0, 1, LOWEST, HIGHEST - span])
        return number_input(low, low + span, range(low - 1, low + span + 2))
    low, high = rng.choice([(LOWEST, HIGHEST), (LOWEST, 0), (0, HIGHEST), (0, 600)])
    return number_input(low, high, [LOWEST, low, rng.randint(low, high), 12, high, HIGHEST])


def random_part(rng, column, inputs, tables):
    """Returns a test's text, and a function that applies it to the column's value."""
    if column in tables:
        offer = rng.choice([None] + [row["offer"] for row in tables[column]["rows"]])
        if offer is None:
            return "none", lambda given: not given
        return f'"{offer}"', lambda given: offer in given
    marks = inputs[column].marks
    if not marks:
        choice = rng.choice(inputs[column].values)
        return f'"{choice}"', lambda value: value == choice
    n = rng.choice(marks)
    end = rng.choice([mark for mark in marks if mark >= n])
    text, passes = rng.choice([
        (f"{n}", lambda value: value == n),
        (f"< {n}", lambda value: value < n),
        (f"<= {n}", lambda value: value <= n),
        (f"> {n}", lambda value: value > n),
        (f">= {n}", lambda value: value >= n),
        (f"{n}..{end}", lambda value: n <= value <= end),
    ])
    if not any(map(passes, inputs[column].values)):  # That's a mistake in a file.
        return random_part(rng, column, inputs, tables)
    return text, passes


def bounds_overlap(parts):
    """Whether some number passes both a lower and an upper bound, which is a mistake in a cell."""
    lower = [(int(text.split()[1]), passes) for text, passes in parts if text.startswith(">")]
    upper = [passes for text, passes in parts if text.startswith("<")]
    return any(above(n) and below(n) for end, above in lower for below in upper for n in (end, end + 1))


def random_cell(rng, column, inputs, tables, share_of_dashes=0.3):
    if rng.random() < share_of_dashes:
        return "-", lambda value: True
    parts = [random_part(rng, column, inputs, tables) for _ in range(rng.choice([1, 1, 2, 3]))]
    if bounds_overlap(parts):
        return random_cell(rng, column, inputs, tables, share_of_dashes)
    is_negated = rng.random() < 0.2
    text = ("not " if is_negated else "") + ", ".join(text for text, _ in parts)
    return text, lambda value: any(passes(value) for _, passes in parts) != is_negated


def add_table(rng, lines, tables, name, policy, columns, rows):
    lines += [f"table {name}: {policy}", " | ".join(columns)]
    tables[name] = {"policy": policy, "columns": columns, "rows": []}
    for cells in rows:
        offer = rng.choice(OFFERS)
        lines.append(" | ".join(text for text, _ in cells) + f' => "{offer}"')
        tests = [test for _, test in cells]
        tables[name]["rows"].append({"line": len(lines), "cells": tests, "offer": offer})


def finish(rng, lines, inputs, tables):
    requested = rng.choices(list(tables), k=rng.choice([0, 0, 1, 3]))
    return File("\n".join(lines), inputs, tables, requested)


def varied_file(rng):
    """Has up to four inputs and four tables, of every kind."""
    names = rng.sample(NAMES, 8)
    inputs = {name: random_input(rng) for name in names[:rng.choice([1, 2, 3, 3, 4, 4])]}
    lines, tables = [f"input {name}: {each.declaration()}" for name, each in inputs.items()], {}
    for name in names[4:rng.randint(5, 8)]:
        policy = rng.choice(["first", "first", "collect", "collect", "unique"])
        columns = rng.choices([*inputs, *tables], k=rng.randint(1, 4))
        rows = [
            [random_cell(rng, column, inputs, tables) for column in columns]
            for _ in range(rng.randint(0, 4 if policy == "unique" else 8))
        ]
        add_table(rng, lines, tables, name, policy, columns, rows)
    return finish(rng, lines, inputs, tables)


def deep_file(rng):
    """Has twelve inputs, and rows that want most of them at their first value, so the tests nest."""
    inputs = {f"n{n}": rng.choice([number_input(0, 1, [0, 1]), Input(["a", "b"])]) for n in range(12)}
    lines, tables = [f"input {name}: {each.declaration()}" for name, each in inputs.items()], {}

    def cell(column):
        if column in tables or rng.random() < 0.1:
            return random_cell(rng, column, inputs, tables)
        first = inputs[column].values[0]
        return str(first), lambda value: value == first

    for number in range(rng.randint(1, 2)):
        columns = [*rng.sample(list(inputs), len(inputs)), *tables]
        rows = [[cell(column) for column in columns] for _ in range(rng.randint(1, 3))]
        add_table(rng, lines, tables, f"t{number}", rng.choice(["first", "collect"]), columns, rows)
    return finish(rng, lines, inputs, tables)


def sparse_file(rng):
    """Has five inputs, and rows that test only one or two columns, so collect tables get split."""
    inputs = {
        name: rng.choice([Input(rng.sample(CHOICES, rng.choice([2, 2, 4]))), number_input(1, 4, range(6))])
        for name in rng.sample(NAMES + ["sorted", "offer", "found"], 5)
    }
    lines, tables = [f"input {name}: {each.declaration()}" for name, each in inputs.items()], {}

    def cell(column, tested):
        if column not in tested:
            return "-", lambda value: True
        if column in inputs and inputs[column].marks and rng.random() < 0.2:
            return "not 2..3", lambda value: not 2 <= value <= 3
        return random_cell(rng, column, inputs, tables, share_of_dashes=0)

    for number in range(rng.randint(1, 3)):
        columns, rows = [*inputs, *tables], []
        for _ in range(rng.randint(3, 8)):
            tested = rng.sample(columns, rng.choice([1, 1, 2]))
            rows.append([cell(column, tested) for column in columns])
        policy = rng.choice(["first", "collect", "collect", "collect"])
        add_table(rng, lines, tables, f"t{number}", policy, columns, rows)
    return finish(rng, lines, inputs, tables)
