"""Draws files around a long collect table of perks, which has a row for each of many flags.

A kind of file is a list of the names in TRAITS, each of which adds something to the plain table.
A row is the cells that it tests, by column, and its offer. A table is its policy and its rows.
"""
import random
from dataclasses import dataclass, field

from helpers.model import File, Input, number_input

YES = ("yes", lambda value: value == "yes")
NO = ("no", lambda value: value == "no")
LOYAL = (">= 12", lambda value: value >= 12)
NOTHING = ("none", lambda given: not given)
SOMETHING = ("not none", bool)


def gives(*offers):
    return ", ".join(offers), lambda given: any(offer in given for offer in offers)


def below(end):
    return f"< {end}", lambda value: value < end


def tie_for_cross_sell(rows, feeder):
    """Has each row also ask whether a table gives anything, and returns that table's rows.

    Those test the opposite of each flag, so every row comes to depend on all the others' inputs.
    """
    flags = {key: cell for cells, _ in rows for key, cell in cells.items() if cell in (YES, NO)}
    for cells, _ in rows:
        cells[feeder] = SOMETHING
    return [({key: NO if cell is YES else YES}, key) for key, cell in flags.items()]


TIERS = ["new", "bronze", "silver", "gold", "platinum"]
TIER_ROWS = [({"tenure": below(n * 12 + 12)}, tier) for n, tier in enumerate(TIERS)]


@dataclass
class Draft:
    rng: random.Random
    numbers: range  # The plain table's nth row gives pn if fn is yes.
    rows: list
    policy: str = "collect"
    earlier: dict = field(default_factory=dict)  # the tables before perks
    later: dict = field(default_factory=dict)
    declares_tenure_last: bool = False
    prints_only_the_last: bool = False

    @property
    def count(self):
        return len(self.numbers)

    def shuffled_numbers(self):
        return self.rng.sample(self.numbers, self.count)

    def add_cells(self, cells_for):
        for n, (cells, _) in enumerate(self.rows, 1):
            cells.update(cells_for(n))

    def to_file(self):
        """The inputs and the columns come in any order."""
        rng, tables = self.rng, {**self.earlier, "perks": (self.policy, self.rows), **self.later}
        names = sorted({column for _, rows in tables.values() for cells, _ in rows for column in cells} - {*tables})
        rng.shuffle(names)
        if self.declares_tenure_last:
            names.sort(key=lambda name: name == "tenure")
        tenure = number_input(0, 600, range(12, 72, 12))
        file = File(requested=list(tables)[-1:] if self.prints_only_the_last else [])
        file.add_inputs({name: tenure if name == "tenure" else Input(rng.sample(["yes", "no"], 2)) for name in names})
        for name, (policy, rows) in tables.items():
            columns = sorted({column for cells, _ in rows for column in cells})
            rng.shuffle(columns)
            file.add_sparse_table(name, policy, columns, rows)
        return file


TRAITS = {}  # They're applied in the order that they're defined here.


def trait(name):
    return lambda apply: TRAITS.setdefault(name, apply)


def draw(rng, count, kind):
    unknown = {*kind} - {*TRAITS}
    assert not unknown, f"no such traits: {unknown}"
    numbers = range(1, count + 1)
    draft = Draft(rng, numbers, [({f"f{n}": YES}, f"p{n}") for n in numbers])
    for name, apply in TRAITS.items():
        if name in kind:
            apply(draft)
    return draft


@trait("decoy")
def add_decoy(draft):
    """This mentions the rows' own inputs first, and more often than the shared one."""
    draft.earlier["decoy"] = "first", [({f"f{n}": YES, f"f{n + 1}": NO}, "d") for n in draft.numbers[::2]] * 6


@trait("two inputs")
def test_a_second_flag(draft):
    draft.add_cells(lambda n: {f"g{n}": NO})


@trait("own table")
def read_a_table_each(draft):
    draft.earlier.update({f"own{n}": ("first", [({f"g{n}": YES}, "member")]) for n in draft.numbers})
    draft.add_cells(lambda n: {f"own{n}": gives("member")})


@trait("neighbors")
def test_the_next_flag(draft):
    draft.add_cells(lambda n: {f"f{n + 1}": YES})


@trait("tenure")
def test_tenure(draft):
    draft.add_cells(lambda n: {"tenure": LOYAL})


@trait("tiers")
def read_tiers(draft):
    draft.earlier["tier"] = "first", TIER_ROWS
    draft.add_cells(lambda n: {"tier": gives(*draft.rng.sample(TIERS, draft.rng.randint(1, 4)))})


@trait("cross-sell")
def add_cross_sell(draft):
    draft.earlier["lacks"] = "collect", tie_for_cross_sell(draft.rows, "lacks")


@trait("fed by first")
def feed_cross_sell_by_first(draft):
    draft.earlier["lacks"] = "first", draft.earlier["lacks"][1]


@trait("everybody")
def add_row_for_everybody(draft):
    draft.rows.append(({}, "newsletter"))


@trait("bundle")
def add_bundle(draft):
    at = draft.rng.choice([0, draft.count // 2, draft.count])
    draft.rows.insert(at, ({"f1": YES, f"f{draft.count}": YES}, "bundle"))


@trait("many bundles")
def add_many_bundles(draft):
    for _ in range(draft.count // 5):
        draft.rows.append(({f"f{n}": YES for n in draft.rng.sample(draft.numbers, 2)}, "bundle"))


@trait("second rows")
def add_second_rows(draft):
    draft.rows += [({f"f{n}": NO}, f"p{n}") for n in draft.shuffled_numbers()]


@trait("one offer")
def give_one_offer(draft):
    draft.rows = [(cells, "mug") for cells, _ in draft.rows]


@trait("was first")
def take_the_first_row(draft):
    """This is for the older of two versions."""
    draft.policy = "first"


@trait("rivals")
def add_rivals(draft):
    """These pair the inputs in other ways, so no one order suits every table."""
    for name in ["rival1", "rival2", "rival3"]:
        pairs = zip(draft.shuffled_numbers(), draft.shuffled_numbers())
        draft.later[name] = "collect", [({f"f{a}": YES, f"g{b}": YES}, f"r{a}") for a, b in pairs]


@trait("letter")
def add_letter(draft):
    cells = [gives("p7"), gives("p1", f"p{draft.count}"), NOTHING]
    draft.later["letter"] = "first", [({"perks": cell}, f"l{n}") for n, cell in enumerate(cells)]


@trait("nothing")
def add_letter_for_nothing(draft):
    draft.later["letter"] = "first", [({"perks": NOTHING}, "sorry")]


@trait("letter for pairs")
def add_letter_for_pairs(draft):
    """This reads a second table like perks, so it can name two perks in a row."""
    half = draft.count // 2
    pairs = [{"perks": gives(f"p{n}"), "again": gives(f"p{n + half}")} for n in draft.numbers[:half]]
    draft.later["again"] = "collect", draft.rows
    draft.later["letter"] = "first", [(cells, "thanks") for cells in pairs]


@trait("inserts by tier")
def add_inserts_by_tier(draft):
    rows = [({"perks": gives(f"p{n}"), "tier": gives("bronze")}, f"i{n}") for n in draft.numbers]
    draft.later["tier"] = "first", [({"staff": YES, "city": YES}, "gold"), *TIER_ROWS[:2]]
    draft.later["inserts"] = "collect", rows


@trait("inserts")
def add_inserts(draft):
    rows = [({"perks": gives(f"p{n}"), "tenure": LOYAL}, f"i{n}") for n in draft.shuffled_numbers()]
    draft.later["inserts"] = "collect", rows


@trait("tenure last")
def declare_tenure_last(draft):
    draft.declares_tenure_last = True


@trait("only the last")
def print_only_the_last(draft):
    draft.prints_only_the_last = True


KINDS = [
    [],
    *([each] for each in ["two inputs", "own table", "neighbors", "tenure", "tiers", "bundle", "many bundles"]),
    *([each] for each in ["second rows", "letter", "inserts"]),
    ["letter", "only the last"],
    ["two inputs", "rivals"],
    ["two inputs", "tiers", "letter"],
    ["tenure", "bundle", "inserts", "only the last"],
    ["tiers", "bundle", "letter"],
    ["letter for pairs"],
    ["tiers", "decoy", "tenure last"],
    ["inserts by tier", "tenure last"],
    ["cross-sell"],
    *(["cross-sell", each] for each in ["fed by first", "everybody", "two inputs", "tiers", "letter"]),
    ["cross-sell", "tenure", "tenure last"],
]
