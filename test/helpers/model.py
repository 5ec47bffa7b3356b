"""A file of tables, and what it means when it's read a row at a time. This calls none of the program."""
import itertools
from dataclasses import dataclass, field

LOWEST, HIGHEST = -(2**63), 2**63 - 1

# A cell is its text, and a function that applies it to the column's value.
ANYTHING = ("-", lambda value: True)


@dataclass
class Input:
    values: list  # all of them or, in a wide range, its ends and those at or next to a mark
    marks: list = None  # the numbers that a cell may name, if the input is a number

    def declaration(self):
        if self.marks:
            return f"{self.values[0]}..{self.values[-1]}"
        return ", ".join(f'"{value}"' for value in self.values)

    def has(self, value):
        return self.values[0] <= value <= self.values[-1] if self.marks else value in self.values


def number_input(low, high, marks):
    marks = [mark for mark in marks if LOWEST <= mark <= HIGHEST]
    values = {low, high} | {mark + step for mark in marks for step in (-1, 0, 1)}
    return Input(sorted(value for value in values if low <= value <= high), marks)


@dataclass
class Row:
    line: int
    cells: list
    offer: str


@dataclass
class Table:
    policy: str
    columns: list
    rows: list


@dataclass
class File:
    lines: list = field(default_factory=list)
    inputs: dict = field(default_factory=dict)
    tables: dict = field(default_factory=dict)
    requested: list = field(default_factory=list)  # the names that are given to --table

    @property
    def text(self):
        return "\n".join(self.lines)

    def add_inputs(self, inputs):
        self.inputs.update(inputs)
        self.lines += [f"input {name}: {each.declaration()}" for name, each in inputs.items()]

    def add_table(self, name, policy, columns, rows):
        """Each row is a cell for every column, and an offer."""
        self.lines += [f"table {name}: {policy}", " | ".join(columns)]
        self.tables[name] = Table(policy, columns, [])
        for cells, offer in rows:
            self.lines.append(" | ".join(text for text, _ in cells) + f' => "{offer}"')
            self.tables[name].rows.append(Row(len(self.lines), cells, offer))

    def add_sparse_table(self, name, policy, columns, rows):
        """Each row is the cells that it tests, by column, and an offer."""
        filled = [([cells.get(column, ANYTHING) for column in columns], offer) for cells, offer in rows]
        self.add_table(name, policy, columns, filled)

    def readers(self):
        choices = [each.values for each in self.inputs.values()]
        return [dict(zip(self.inputs, values)) for values in itertools.product(*choices)]

    def printed(self):
        return list(dict.fromkeys(self.requested or self.tables))

    def read(self, reader):
        """Returns the lines of each table's matching rows, and what each table gives."""
        lines, values = {}, dict(reader)
        for name, table in self.tables.items():
            rows = [
                row for row in table.rows
                if all(passes(values[column]) for column, (_, passes) in zip(table.columns, row.cells))
            ]
            lines[name] = [row.line for row in rows]
            values[name] = [row.offer for row in (rows if table.policy == "collect" else rows[:1])]
        return lines, values

    def returned(self, name, offers):
        """What the table's function has to return, where the table gives these offers."""
        return offers if self.tables[name].policy == "collect" else (offers + [None])[0]


def show(value):
    """Writes a value or an offer as --against does."""
    if value is None:
        return "none"
    return str(value) if isinstance(value, int) else '"' + value.replace("\\", "\\\\") + '"'


def changes(was, now, collects):
    """The changes that --against has to show for a reader, given their old and new offers."""
    if not collects:
        return [f"{show((was + [None])[0])} -> {show((now + [None])[0])}"] if was != now else []
    more = {offer: now.count(offer) - was.count(offer) for offer in was + now}
    return [f"{'gains' if count > 0 else 'loses'} {show(offer)}" for offer, count in more.items() if count]
