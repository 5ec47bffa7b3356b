# Reviews

## 2027-01-09, of bd88e5a
Two bugs, both in size and time. I found no wrong offer, comment or example reader, and no panic.

### Bug 1: a cross-sell table doubles with every row, though short code exists
"A reader who has any add-on is offered a trial of each one that they lack." This prints that file
for N add-ons, as in `python3 cross.py 20 > cross.tables`:
```python
import sys
n = int(sys.argv[1]); names = [f"a{i}" for i in range(n)]
only = lambda i, cell: " | ".join(cell if j == i else "-" for j in range(n))
for a in names: print(f"input {a}: yes, no")
print("table owned: collect\n" + " | ".join(names))
for i in range(n): print(only(i, "yes"), f"=> has{i}")
print("table trials: collect\nowned | " + " | ".join(names))
for i in range(n): print("not none |", only(i, "no"), f"=> try{i}")
```
**Right answer:** a few hundred lines in about a second. SPEC.md asks for compact code, and README.md
says that a collect table is split where that's shorter, and that a table that many rows share is
asked about first. Its exception, for rows whose short code would ask a settled question, doesn't
apply. The program itself gives short code for the same rows once one more is added to `trials`:
`- | yes | - | … | - => thanks`. For N = 40, that code was right for 5,000 random readers.

**What `offers cross.tables` did:**

| N | As printed above | With the extra row |
|-|-|-|
| 10 | 2,117 lines | 150 lines |
| 16 | 143,177 lines, 4 s | 228 lines, 0.3 s |
| 20 | 2,466,773 lines (175 MB of Python), 10 s, 1.8 GB of memory | 280 lines, 0.4 s |
| 22 | 9,799,673 lines, 21 s, 6.4 GB | 306 lines, 0.4 s |
| 40 | No output. I stopped it at 15 GB, after 47 s | 540 lines, 0.5 s |

At N = 20, `--table owned` still takes 820 MB, and `--against` 590 MB.

### Bug 2: `--rows` takes gigabytes for a `first` table of 25 rows that compiles in 0.2 s
N rows each give a discount for their own two flags, and a last, broader row gives it to everybody
with a year's tenure. An earlier table reads one flag of each pair. This is a rarer file than bug
1's, as the last row has to cover the others and give the same offer.
```python
import sys
n = int(sys.argv[1]); fs, gs = ([f"{c}{i}" for i in range(n)] for c in "fg")
only = lambda i: " | ".join("yes" if j == i else "-" for j in range(n))
for name in fs + gs: print(f"input {name}: yes, no")
print("input tenure: 0..600\ntable member: first\n" + " | ".join(fs))
for i in range(n): print(only(i), "=> member")
print("table renewal: first\n" + " | ".join(fs + gs) + " | tenure")
for i in range(n): print(only(i), "|", only(i), "| >= 12 => discount")
print("- | " * 2 * n + ">= 12 => discount")
```
**Right answer:** the same short code with comments, in under a second. That's what the program gives
if the two tables swap places in the file, or if N is 27 or 40. README.md warns only of rows that tie
many inputs to each other, and here no two rows share a flag.

**What `offers pairs.tables --rows` did,** where each file takes 0.2 s and 14 MB without `--rows`:

| N | With `--rows` |
|-|-|
| 20 | 5 s, 1 GB |
| 22 | 22 s, 3.9 GB |
| 24 | 75 s, 14.8 GB, for 170 lines |
| 26 | No output. I stopped it at 15 GB, after 41 s |

### For the owner to decide
Each of these was seen, and could hurt a user. All but the last follow README.md or NOTES.md.
- **A quoted `"none"` and a bare `none` differ, with no warning.** The program tells you to write an
  offer as `- => "none"`. If a later table then has `none => trial`, that row matches nobody, and the
  file compiles. Should a `none` that no reader can pass be refused, as `8` is for `days: 1..7`?
- **Two slips still change offers silently.** `< 9,99` is read as `< 9` or 99, and `=> plan #2` gives
  `"plan"`.
- **`--against` can say `no change`, with exit code 0, when the function returns something else.** It
  does so if collect rows swap places, which matters to a page that shows only the first offer. It
  also does so if `first` becomes `collect`, so that `"a"` and `None` become `["a"]` and `[]`.
- **`--against` doesn't list readers whose values only one file allows.** If `0..2` is widened to
  `0..9`, all that it says about 3..9 is `values changed`.
- **There's no limit on memory,** so the files above grow until they're stopped, with no message.
  The tied rows that README.md warns of for `--rows` grow too: 100 such rows took 7 s and 1 GB.
- **`--against a --against b` ignores `a`** without a word.

### What I tried
- About 80 small files with odd cells, numbers, labels, comments, line endings and names, and a file
  that's empty, UTF-16 or pasted twice. Also wrong options, closed input and output, pipes as files,
  and the program's output as its input. Each was read as documented, or refused.
- 900 random files of up to 25 inputs, four linked tables and 200 rows a table, with deep nesting,
  split tables and over 100 `elif`s. On 150 readers each, the offers matched a separate model, and
  `--rows` named the reader's rows on the lines that ran and changed nothing else.
- About 45 large or awkward files, alone, with `--rows` and with `--against`: 40,000 postal codes, a
  cell of 100,000 numbers, 8,000 columns, a chain of 5,000 tables, and collect tables with shared
  feeders and fallback rows. Apart from the two bugs, the slowest run took 20 s. I timed these
  `--against` runs, but checked the reports only for small files, by hand.
