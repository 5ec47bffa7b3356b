"""Draws files around a long collect table of perks, which has a row for each of many flags."""
from helpers.model import File, Input, number_input

TIERS = ["new", "bronze", "silver", "gold", "platinum"]
YES = ("yes", lambda value: value == "yes")
NO = ("no", lambda value: value == "no")
LOYAL = (">= 12", lambda value: value >= 12)


def gives(*offers):
    return ", ".join(offers), lambda given: any(offer in given for offer in offers)


def below(end):
    return f"< {end}", lambda value: value < end


TIER_ROWS = [({"tenure": below(n * 12 + 12)}, tier) for n, tier in enumerate(TIERS)]


def draw_tables(rng, count, kind):
    """Returns each table's policy and rows. A row is its cells by column, and its offer."""
    tables, numbers = {}, range(1, count + 1)
    rows = [({f"f{n}": YES}, f"p{n}") for n in numbers]
    if "decoy" in kind:  # This mentions the rows' own inputs first, and more often than the shared one.
        tables["decoy"] = "first", [({f"f{n}": YES, f"f{n + 1}": NO}, "d") for n in numbers[::2]] * 6
    for n, (cells, _) in enumerate(rows, 1):
        if "two inputs" in kind:
            cells[f"g{n}"] = NO
        if "own table" in kind:
            tables[f"own{n}"] = "first", [({f"g{n}": YES}, "member")]
            cells[f"own{n}"] = gives("member")
        if "neighbors" in kind:
            cells[f"f{n + 1}"] = YES
        if "tenure" in kind:
            cells["tenure"] = LOYAL
        if "tiers" in kind:
            tables["tier"] = "first", TIER_ROWS
            cells["tier"] = gives(*rng.sample(TIERS, rng.randint(1, 4)))
    if "cross-sell" in kind:  # Through this table, every row depends on all the other rows' inputs.
        flags = {key: cell for cells, _ in rows for key, cell in cells.items() if cell in (YES, NO)}
        opposites = [({key: NO if cell is YES else YES}, key) for key, cell in flags.items()]
        tables["lacks"] = ("first" if "fed by first" in kind else "collect"), opposites
        for cells, _ in rows:
            cells["lacks"] = "not none", bool
    if "everybody" in kind:
        rows.append(({}, "newsletter"))
    if "bundle" in kind:
        rows.insert(rng.choice([0, count // 2, count]), ({"f1": YES, f"f{count}": YES}, "bundle"))
    if "many bundles" in kind:
        rows += [({f"f{n}": YES for n in rng.sample(numbers, 2)}, "bundle") for _ in range(count // 5)]
    if "second rows" in kind:
        rows += [({f"f{n}": NO}, f"p{n}") for n in rng.sample(numbers, count)]
    tables["perks"] = "collect", rows

    if "rivals" in kind:  # These pair the inputs in other ways, so no one order suits every table.
        for name in ["rival1", "rival2", "rival3"]:
            pairs = zip(rng.sample(numbers, count), rng.sample(numbers, count))
            tables[name] = "collect", [({f"f{a}": YES, f"g{b}": YES}, f"r{a}") for a, b in pairs]
    if "letter" in kind:
        cells = [gives("p7"), gives("p1", f"p{count}"), ("none", lambda given: not given)]
        tables["letter"] = "first", [({"perks": cell}, f"l{n}") for n, cell in enumerate(cells)]
    if "letter for pairs" in kind:  # This reads a second table like perks, so it can name two perks in a row.
        tables["again"] = "collect", rows
        pairs = [{"perks": gives(f"p{n}"), "again": gives(f"p{n + count // 2}")} for n in numbers[:count // 2]]
        tables["letter"] = "first", [(cells, "thanks") for cells in pairs]
    if "inserts by tier" in kind:
        tables["tier"] = "first", [({"staff": YES, "city": YES}, "gold"), *TIER_ROWS[:2]]
        tables["inserts"] = "collect", [({"perks": gives(f"p{n}"), "tier": gives("bronze")}, f"i{n}") for n in numbers]
    if "inserts" in kind:
        shuffled = rng.sample(numbers, count)
        tables["inserts"] = "collect", [({"perks": gives(f"p{n}"), "tenure": LOYAL}, f"i{n}") for n in shuffled]
    return tables


def draw_file(rng, drawn, kind):
    """The inputs and the columns come in any order."""
    names = sorted({column for _, rows in drawn.values() for cells, _ in rows for column in cells} - {*drawn})
    rng.shuffle(names)
    if "tenure last" in kind:
        names.sort(key=lambda name: name == "tenure")
    tenure = number_input(0, 600, range(12, 72, 12))
    inputs = {name: tenure if name == "tenure" else Input(rng.sample(["yes", "no"], 2)) for name in names}
    file = File(requested=list(drawn)[-1:] if "only the last" in kind else [])
    file.add_inputs(inputs)
    for name, (policy, rows) in drawn.items():
        columns = sorted({column for cells, _ in rows for column in cells})
        rng.shuffle(columns)
        file.add_sparse_table(name, policy, columns, rows)
    return file


KINDS = [
    [],
    *([each] for each in ["two inputs", "own table", "neighbors", "tenure", "tiers", "bundle", "many bundles"]),
    *([each] for each in ["second rows", "letter", "inserts"]),
    ["letter", "only the last"],
    ["two inputs", "rivals"],
    ["two inputs", "tiers", "letter"],
    ["tenure", "bundle", "inserts", "only the last"],
    ["tiers", "bundle", "letter"],
    ["letter for pairs"],
    ["tiers", "decoy", "tenure last"],
    ["inserts by tier", "tenure last"],
    ["cross-sell"],
    *(["cross-sell", each] for each in ["fed by first", "everybody", "two inputs", "tiers", "letter"]),
    ["cross-sell", "tenure", "tenure last"],
]
