# Reviews

## 2027-01-09, of bd88e5a
Two bugs, both in size and time. I found no wrong offer, comment or example reader, and no panic.

### Bug 1: a cross-sell table doubles with every row, though short code exists
"A reader who has any add-on is offered a trial of each one that they lack." This prints that file
for N add-ons, as in `python3 cross.py 20 > cross.tables`:
```python
import sys
n = int(sys.argv[1]); names = [f"a{i}" for i in range(n)]
only = lambda i, cell: " | ".join(cell if j == i else "-" for j in range(n))
for a in names: print(f"input {a}: yes, no")
print("table owned: collect\n" + " | ".join(names))
for i in range(n): print(only(i, "yes"), f"=> has{i}")
print("table trials: collect\nowned | " + " | ".join(names))
for i in range(n): print("not none |", only(i, "no"), f"=> try{i}")
```
**Right answer:** a few hundred lines in about a second. SPEC.md asks for compact code, and README.md
says that a collect table is split where that's shorter, and that a table that many rows share is
asked about first. Its exception, for rows whose short code would ask a settled question, doesn't
apply. The program itself gives short code for the same rows once one more is added to `trials`:
`- | yes | - | … | - => thanks`. For N = 40, that code was right for 5,000 random readers.

**What `offers cross.tables` did:**

| N | As printed above | With the extra row |
|-|-|-|
| 10 | 2,117 lines | 150 lines |
| 16 | 143,177 lines, 4 s | 228 lines, 0.3 s |
| 20 | 2,466,773 lines (175 MB of Python), 10 s, 1.8 GB of memory | 280 lines, 0.4 s |
| 22 | 9,799,673 lines, 21 s, 6.4 GB | 306 lines, 0.4 s |
| 40 | No output. I stopped it at 15 GB, after 47 s | 540 lines, 0.5 s |

At N = 20, `--table owned` still takes 820 MB, and `--against` 590 MB.

### Bug 2: `--rows` takes gigabytes for a `first` table of 25 rows that compiles in 0.2 s
N rows each give a discount for their own two flags, and a last, broader row gives it to everybody
with a year's tenure. An earlier table reads one flag of each pair. This is a rarer file than bug
1's, as the last row has to cover the others and give the same offer.
```python
import sys
n = int(sys.argv[1]); fs, gs = ([f"{c}{i}" for i in range(n)] for c in "fg")
only = lambda i: " | ".join("yes" if j == i else "-" for j in range(n))
for name in fs + gs: print(f"input {name}: yes, no")
print("input tenure: 0..600\ntable member: first\n" + " | ".join(fs))
for i in range(n): print(only(i), "=> member")
print("table renewal: first\n" + " | ".join(fs + gs) + " | tenure")
for i in range(n): print(only(i), "|", only(i), "| >= 12 => discount")
print("- | " * 2 * n + ">= 12 => discount")
```
**Right answer:** the same short code with comments, in under a second. That's what the program gives
if the two tables swap places in the file, or if N is 27 or 40. README.md warns only of rows that tie
many inputs to each other, and here no two rows share a flag.

**What `offers pairs.tables --rows` did,** where each file takes 0.2 s and 14 MB without `--rows`:

| N | With `--rows` |
|-|-|
| 20 | 5 s, 1 GB |
| 22 | 22 s, 3.9 GB |
| 24 | 75 s, 14.8 GB, for 170 lines |
| 26 | No output. I stopped it at 15 GB, after 41 s |

### For the owner to decide
Each of these was seen, and could hurt a user. All but the last follow README.md or NOTES.md.
- **A quoted `"none"` and a bare `none` differ, with no warning.** The program tells you to write an
  offer as `- => "none"`. If a later table then has `none => trial`, that row matches nobody, and the
  file compiles. Should a `none` that no reader can pass be refused, as `8` is for `days: 1..7`?
- **Two slips still change offers silently.** `< 9,99` is read as `< 9` or 99, and `=> plan #2` gives
  `"plan"`.
- **`--against` can say `no change`, with exit code 0, when the function returns something else.** It
  does so if collect rows swap places, which matters to a page that shows only the first offer. It
  also does so if `first` becomes `collect`, so that `"a"` and `None` become `["a"]` and `[]`.
- **`--against` doesn't list readers whose values only one file allows.** If `0..2` is widened to
  `0..9`, all that it says about 3..9 is `values changed`.
- **There's no limit on memory,** so the files above grow until they're stopped, with no message.
  The tied rows that README.md warns of for `--rows` grow too: 100 such rows took 7 s and 1 GB.
- **`--against a --against b` ignores `a`** without a word.

### What I tried
- About 80 small files with odd cells, numbers, labels, comments, line endings and names, and a file
  that's empty, UTF-16 or pasted twice. Also wrong options, closed input and output, pipes as files,
  and the program's output as its input. Each was read as documented, or refused.
- 900 random files of up to 25 inputs, four linked tables and 200 rows a table, with deep nesting,
  split tables and over 100 `elif`s. On 150 readers each, the offers matched a separate model, and
  `--rows` named the reader's rows on the lines that ran and changed nothing else.
- About 45 large or awkward files, alone, with `--rows` and with `--against`: 40,000 postal codes, a
  cell of 100,000 numbers, 8,000 columns, a chain of 5,000 tables, and collect tables with shared
  feeders and fallback rows. Apart from the two bugs, the slowest run took 20 s. I timed these
  `--against` runs, but checked the reports only for small files, by hand.

## 2027-01-09, second review, of a074284
Two more bugs, again in size and time. I found no wrong offer, report or example reader, and no
panic. The code hasn't changed since the review above, so its bugs are still open.

### Bug 3: with a long table, the code is up to 25 times as long as the declared order gives
The spec's own kind of file: a table of postal zones and a table of loyalty years feed a renewal
table. There are just two inputs, so two orders, and the better one is the declared one. This prints
the file, as in `python3 zones.py 10000 25 > zones.tables`. Adding `swap` only makes the two feeding
tables change places.
```python
import sys
zips, years = map(int, sys.argv[1:3])
loyalty = "table loyalty: unique\ntenure\n" + "".join(f"{12*y}..{12*y+11} => y{y}\n" for y in range(years))
zone = "table zone: unique\nzip\n" + "".join(f"{2*z} => z{z % 6}\n" for z in range(zips))
print("input zip: 0..99999\ninput tenure: 0..600")
print(zone + loyalty if "swap" in sys.argv else loyalty + zone)
print("table renewal: first\nzone | loyalty")
for y in range(years):
    for z in range(6): print(f"z{z} | y{y} => plan{z}_{y}")
```
**Right answer:** code that asks about `zip` first, as the program gives with `swap`. SPEC.md asks for
compact code. README.md says "The declared order is always tried", and offers that as the cure for
long code. Its warning is about "30 or so inputs".

**What `offers zones.tables` did:** it asked about `tenure` first, and tested every postal code again
for each year, with no warning. The offers were right for the readers that I tried.

| Postal codes | Years | As printed above | With `swap` |
|-|-|-|-|
| 5,000 | 25 | 20,409 lines | 20,409 lines |
| 5,000 | 50 | 510,239 lines | 20,759 lines |
| 10,000 | 25 | 520,139 lines | 40,409 lines |
| 20,000 | 10 | 440,079 lines | 80,199 lines |
| 40,000 | 50 | 4,080,239 lines (112 MB) | 160,759 lines (4 MB) |

Compiling takes 3 s at most, so the cost falls on whoever uses the code. For 10,000 and 25, Python
took 3 s and 1.4 GB to load it, against 0.2 s and 118 MB. `--table renewal` doesn't help.

### Bug 4: refusing a unique table takes minutes and gigabytes, though its first two rows conflict
Each row gives a discount for three of 40 add-ons, and the table is declared `unique` by mistake. This
is a rarer file than bug 3's. Run it as `python3 bundles.py 80 unique > bundles.tables`:
```python
import random, sys
rows, policy = int(sys.argv[1]), sys.argv[2]; random.seed(1)
names = [f"a{i}" for i in range(40)]
for a in names: print(f"input {a}: yes, no")
print(f"table bundles: {policy}\n" + " | ".join(names))
for _ in range(rows):
    three = random.sample(names, 3)
    print(" | ".join("yes" if a in three else "-" for a in names), "=> discount")
```
**Right answer:** exit code 1 and a few pairs of rows, within a second or so. Any two rows conflict,
no code has to be made, and the file cut to its first two rows is refused in 1 ms. README.md warns
of tied rows for `collect`, `--rows` and `--against`, but not for finding a conflict.

**What `offers bundles.tables` did:** it gave the right refusal, but long after it would have compiled
the same rows as `first`.

| Rows | Refused as `unique` | Compiled as `first` |
|-|-|-|
| 40 | 1.2 s, 240 MB | 0.6 s, 50 MB |
| 60 | 33 s, 2.9 GB | 1.5 s, 250 MB |
| 80 | 160 s, 9.8 GB | 2.4 s, 400 MB |

### For the owner to decide
Each of these was seen. The first two are near gaps that README.md's "Size" names, but it doesn't
lead a user to expect them.
- **One table is enough for a bad order.** README.md blames inputs that "different tables pair up in
  different ways". Take one `first` table, with 20 rows `hasN = yes, tenure < 12`, then 20 rows
  `hasN = yes, printN = yes, tenure >= 12`, each with its own offer. If every `has` is declared before
  every `print`, it gives 6.8 million lines (384 MB) in 13 s. Declared in pairs, it gives 2,157.
- **Tied rows make a `first` table long too,** where README.md says so only of `collect`. 60 rows that
  each test a random pair of 40 inputs gave 331,591 lines as `first`, and 4,198 as `collect`. Should
  the program warn when its code is far too long to read?
- **A file that's cut short inside its last offer compiles.** `=> save_10_percent` became
  `"save_10_"`, with exit code 0. A quoted offer that's cut short is refused.

### What I tried
I looked where the review above didn't: the search for an order, conflicts in large tables, whole
`--against` reports, and damaged files.
- About 120 runs on large files: a long table beside short ones, in both orders, `unique` tables with
  many conflicts, 40,000 choices beside 30 other inputs, and `--against` after shuffling rows or
  moving every threshold. Apart from the above, the slowest took 8 s.
- 300 random pairs of files, with seven inputs and up to four linked tables of about 45 rows, whose
  ranges, choices, order of inputs and policies differed. Each `--against` report matched, byte for
  byte, one that a separate model made from every reader.
- 10,000 copies of the example files with random damage, half with `--rows`, and renewals.tables cut
  at every byte. Each was refused with a message and no output, or gave Python that loads.
- Every Unicode character from U+00A0 up, in a quoted choice and offer. Each came through unchanged,
  apart from direction marks, line separators and 128 private-use characters, which are refused.
- Good, looping and dangling links, a folder, names that aren't UTF-8, and a full disk.
