#!/usr/bin/env python3
"""Gives $PROGRAM files that are easy to get wrong in length, time or memory, and checks all three.

Each kind of file is tried with more and more rows, so one that runs away fails while it's small.
"""
import itertools
import random
import re
from concurrent.futures import ProcessPoolExecutor

from helpers import program
from helpers.model import File, Input, number_input
from helpers.perk_files import LOYAL, NO, gives, tie_for_cross_sell


def run(text, *options, exit_code=0, megabytes=100):
    """These take a few seconds at most. The time limit leaves room for a slow machine."""
    done = program.compile_text(text, *options, timeout=60)
    assert done.returncode == exit_code, done.stderr
    used = program.peak_megabytes()
    assert used < megabytes, f"{text.count(' => ')} rows take {used} MB"
    return done


def cells(count, tested):
    return " | ".join(tested.get(at, "-") for at in range(count))


def check_postal_zones():
    """The declared order is the short one, whichever feeding table comes first."""
    for zips, years, lines in [(10_000, 25, 40_409), (40_000, 50, 160_759)]:
        loyalty = ["table loyalty: unique", "tenure", *(f"{12 * y}..{12 * y + 11} => y{y}" for y in range(years))]
        zone = ["table zone: unique", "zip", *(f"{2 * z} => z{z % 6}" for z in range(zips))]
        renewal = ["table renewal: first", "zone | loyalty"]
        renewal += [f"z{z} | y{y} => plan{z}_{y}" for y in range(years) for z in range(6)]
        for feeders in [zone + loyalty, loyalty + zone]:
            text = "\n".join(["input zip: 0..99999", "input tenure: 0..600", *feeders, *renewal])
            length = run(text, megabytes=1_000).stdout.count("\n")
            assert length == lines, f"{zips} postal codes give {length} lines"


def cross_sell(order, has_row_for_everybody=False, is_by_tier=False):
    """A reader who has any add-on is offered a trial of each one that they lack. `order` declares them."""
    names = [f"a{n}" for n in range(len(order))]
    trials = [({name: NO}, f"try{n}") for n, name in enumerate(names)]
    file = File()
    file.add_inputs({names[n]: Input(["yes", "no"]) for n in order})
    file.add_sparse_table("owned", "collect", names, tie_for_cross_sell(trials, "owned"))
    if is_by_tier:
        file.add_inputs({"tenure": number_input(0, 600, [12])})
        file.add_sparse_table("tier", "first", ["tenure"], [({"tenure": LOYAL}, "gold")])
        trials = [({**cells, "tier": gives("gold")}, offer) for cells, offer in trials]
    if has_row_for_everybody:
        trials.append(({}, "newsletter"))
    file.add_sparse_table("trials", "collect", [*file.tables, *names], trials)
    return file.text


def check_cross_sell():
    for count in [12, 40]:
        shuffled = random.Random(count).sample(range(count), count)
        for text in [cross_sell(range(count)), cross_sell(shuffled, has_row_for_everybody=True)]:
            for options in [[], ["--rows"], ["--table=owned"], ["--table=trials"]]:
                length = run(text, *options).stdout.count("\n")
                assert length < 50 * count, f"{count} add-ons give {length} lines"

    letter = "\ntable letter: first\na7\nyes => thanks\n- => plain"
    code = run(cross_sell(range(40), has_row_for_everybody=True) + letter, "--table=letter").stdout
    assert "# Every reader matches a row of trials.\n" in code
    assert '    if a7 == "yes":\n        return "thanks"\n    return "plain"\n' in code

    with open("cross_sell", "w") as old:
        old.write(cross_sell(shuffled))
    report = run(cross_sell(range(40)).replace("try7", "mug"), "--against=cross_sell", exit_code=4).stdout
    reader = ", ".join(f'a{n}="{"no" if n == 7 else "yes"}"' for n in range(40))
    readers = f'  some readers with a7 "no"\n  such as: {reader}\n'
    assert report == f'owned: no change\ntrials: gains "mug"\n{readers}trials: loses "try7"\n{readers}'


def check_cross_sell_by_tier():
    """Tenure has to be asked first, though it's declared and mentioned after every add-on."""
    for count in [20, 40]:
        length = run(cross_sell(range(count), is_by_tier=True), megabytes=200).stdout.count("\n")
        assert length < 50 * count, f"{count} add-ons give {length} lines"


def check_bundles():
    """Each row wants three of 40 add-ons, so any two rows conflict."""
    names = [f"a{n}" for n in range(40)]
    for count in [40, 80]:
        rng = random.Random(1)
        rows = [rng.sample(range(40), 3) for _ in range(count)]
        lines = [f"input {name}: yes, no" for name in names] + ["table bundles: unique", " | ".join(names)]
        text = "\n".join(lines + [f"{cells(40, dict.fromkeys(row, 'yes'))} => discount" for row in rows])
        refusal = run(text, exit_code=1)
        assert refusal.stdout == "" and "bundles is declared unique" in refusal.stderr
        pairs = re.findall(r"lines (\d+) and (\d+): (.*)", refusal.stderr)
        assert len({pair[:2] for pair in pairs}) == len(pairs) == 5
        for *both, reader in pairs:
            assert all(f'a{n}="yes"' in reader for line in both for n in rows[int(line) - len(lines) - 1])


def check_pairs_of_flags():
    """Each row wants two flags of its own, and the last gives the same offer without them."""
    for count, has_defaults in itertools.product([18, 22, 24, 26, 27, 40], [False, True]):
        fs, gs = ([f"{letter}{n}" for n in range(count)] for letter in "fg")
        own = [cells(count, {n: "yes"}) for n in range(count)]
        inputs = [*(f"input {name}: yes, no" for name in fs + gs), "input tenure: 0..600"]
        member = ["table member: first", " | ".join(fs), *(f"{row} => member" for row in own)]
        renewal = ["table renewal: first", " | ".join([*fs, *gs, "tenure"])]
        renewal += [f"{row} | {row} | >= 12 => discount" for row in [*own, cells(count, {})]]
        if has_defaults:
            member.append(f"{cells(count, {})} => guest")
            renewal.append(f"{cells(2 * count + 1, {})} => standard")
        for lines in [inputs + member + renewal, inputs + renewal + member]:
            code = run("\n".join(lines), "--rows", *["--table=renewal"] * has_defaults).stdout
            named = ", ".join(str(at) for at, line in enumerate(lines, 1) if line.endswith("discount"))
            other = f'"standard"  # line {lines.index(renewal[-1]) + 1}' if has_defaults else "None"
            assert f'< 12:\n        return {other}\n    return "discount"  # lines {named}\n' in code


CHECKS = [check_postal_zones, check_cross_sell, check_cross_sell_by_tier, check_bundles, check_pairs_of_flags]

if __name__ == "__main__":
    # Each check has a process of its own, so the memory that's measured is its own too.
    with ProcessPoolExecutor(4, max_tasks_per_child=1) as pool:
        for result in [pool.submit(check) for check in CHECKS]:
            result.result()
