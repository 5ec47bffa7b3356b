"""Draws small random files, of several kinds."""
import collections
import random

from helpers.model import ANYTHING, HIGHEST, LOWEST, File, Input, number_input

CHOICES = ["city", "up north", "a\\b", "Zürich #1", "none", "", "it's", "7"]
OFFERS = ["mug", "10% off", "{x}\\n", "not", "", "None"]

# Some of these hide one of Python's own names, or are words of the file's format.
NAMES = "tenure region days paper list len type callable match result input table none e".split()


def random_input(rng):
    kind = rng.choice(["choices", "choices", "narrow", "narrow", "wide"])
    if kind == "choices":
        return Input(rng.sample(CHOICES, rng.randint(1, 5)))
    if kind == "narrow":
        span = rng.choice([0, 1, 2, 5, 8])
        low = rng.choice([-2, 0, 1, LOWEST, HIGHEST - span])
        return number_input(low, low + span, range(low - 1, low + span + 2))
    low, high = rng.choice([(LOWEST, HIGHEST), (LOWEST, 0), (0, HIGHEST), (0, 600)])
    return number_input(low, high, [LOWEST, low, rng.randint(low, high), 12, high, HIGHEST])


def random_part(rng, column, file):
    """Returns a test's text, and a function that applies it to the column's value."""
    if column in file.tables:
        offer = rng.choice([None] + [row.offer for row in file.tables[column].rows])
        if offer is None:
            return "none", lambda given: not given
        return f'"{offer}"', lambda given: offer in given
    marks = file.inputs[column].marks
    if not marks:
        choice = rng.choice(file.inputs[column].values)
        return f'"{choice}"', lambda value: value == choice
    n = rng.choice(marks)
    end = rng.choice([mark for mark in marks if mark >= n])
    text, passes = rng.choice([
        (f"{n}", lambda value: value == n),
        (f"< {n}", lambda value: value < n),
        (f"<= {n}", lambda value: value <= n),
        (f"> {n}", lambda value: value > n),
        (f">= {n}", lambda value: value >= n),
        (f"{n}..{end}", lambda value: n <= value <= end),
    ])
    if not any(map(passes, file.inputs[column].values)):  # That's a mistake in a file.
        return random_part(rng, column, file)
    return text, passes


def bounds_overlap(parts):
    """Whether some number passes both a lower and an upper bound, which is a mistake in a cell."""
    lower = [(int(text.split()[1]), passes) for text, passes in parts if text.startswith(">")]
    upper = [passes for text, passes in parts if text.startswith("<")]
    return any(above(n) and below(n) for end, above in lower for below in upper for n in (end, end + 1))


def random_cell(rng, column, file, share_of_dashes=0.3):
    if rng.random() < share_of_dashes:
        return ANYTHING
    parts = [random_part(rng, column, file) for _ in range(rng.choice([1, 1, 2, 3]))]
    if bounds_overlap(parts):
        return random_cell(rng, column, file, share_of_dashes)
    is_negated = rng.random() < 0.2
    text = ("not " if is_negated else "") + ", ".join(text for text, _ in parts)
    return text, lambda value: any(passes(value) for _, passes in parts) != is_negated


def add_table(rng, file, name, policy, columns, rows):
    file.add_table(name, policy, columns, [(cells, rng.choice(OFFERS)) for cells in rows])


def finish(rng, file):
    file.requested = rng.choices(list(file.tables), k=rng.choice([0, 0, 1, 3]))
    return file


def varied_file(rng):
    """Has up to four inputs and four tables, of every kind."""
    names = rng.sample(NAMES, 8)
    inputs = {name: random_input(rng) for name in names[:rng.choice([1, 2, 3, 3, 4, 4])]}
    file = File()
    file.add_inputs(inputs)
    for name in names[4:rng.randint(5, 8)]:
        policy = rng.choice(["first", "first", "collect", "collect", "unique"])
        columns = rng.choices([*inputs, *file.tables], k=rng.randint(1, 4))
        rows = [
            [random_cell(rng, column, file) for column in columns]
            for _ in range(rng.randint(0, 4 if policy == "unique" else 8))
        ]
        add_table(rng, file, name, policy, columns, rows)
    return finish(rng, file)


def deep_file(rng):
    """Has twelve inputs, and rows that want most of them at their first value, so the tests nest."""
    inputs = {f"n{n}": rng.choice([number_input(0, 1, [0, 1]), Input(["a", "b"])]) for n in range(12)}
    file = File()
    file.add_inputs(inputs)

    def cell(column):
        if column in file.tables or rng.random() < 0.1:
            return random_cell(rng, column, file)
        first = inputs[column].values[0]
        return str(first), lambda value: value == first

    for number in range(rng.randint(1, 2)):
        columns = [*rng.sample(list(inputs), len(inputs)), *file.tables]
        rows = [[cell(column) for column in columns] for _ in range(rng.randint(1, 3))]
        add_table(rng, file, f"t{number}", rng.choice(["first", "collect"]), columns, rows)
    return finish(rng, file)


def sparse_file(rng):
    """Has five inputs, and rows that test only one or two columns, so collect tables get split."""
    inputs = {
        name: rng.choice([Input(rng.sample(CHOICES, rng.choice([2, 2, 4]))), number_input(1, 4, range(6))])
        for name in rng.sample(NAMES + ["sorted", "offer", "found"], 5)
    }
    file = File()
    file.add_inputs(inputs)

    def cell(column, tested):
        if column not in tested:
            return ANYTHING
        if column in inputs and inputs[column].marks and rng.random() < 0.2:
            return "not 2..3", lambda value: not 2 <= value <= 3
        return random_cell(rng, column, file, share_of_dashes=0)

    for number in range(rng.randint(1, 3)):
        columns, rows = [*inputs, *file.tables], []
        for _ in range(rng.randint(3, 8)):
            tested = rng.sample(columns, rng.choice([1, 1, 2]))
            rows.append([cell(column, tested) for column in columns])
        policy = rng.choice(["first", "collect", "collect", "collect"])
        add_table(rng, file, f"t{number}", policy, columns, rows)
    return finish(rng, file)


def twin_file(rng):
    """Ends with a copy of one of its tables, perhaps short of a row, so the two share helpers."""
    file = rng.choice([varied_file, sparse_file])(rng)
    table = rng.choice([*file.tables.values()])
    rows = [(row.cells, row.offer) for row in table.rows if rng.random() < 0.9]
    file.add_table("twin", table.policy, table.columns, rows)
    return finish(rng, file)


def check_each(check, kinds):
    """`kinds` has the functions that draw a file, and how many files to draw with each.

    `check` returns the cases that its file has reached, and this returns how many files reached each.
    """
    reached = collections.Counter()
    for draw, count in kinds:
        for seed in range(count):
            file = draw(random.Random(seed))
            try:
                reached.update(check(file))
            except Exception:
                print(f"{draw.__name__}, seed {seed}, --table {file.requested}:\n{file.text}")
                raise
    print(reached)
    return reached
