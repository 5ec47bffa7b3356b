# offers

Compiles linked decision tables into nested tests in Python. It divides number ranges where the
rows do, searches for a short order of questions, and writes identical branches once. It also shows
readers who match no row, and refuses a unique table if two of its rows can both apply.
With `--rows`, it says which row gave each offer. With `--against OLD`, it shows whose offers an
edit changes.

    stet build -o offers
    ./offers examples/renewals.tables > renewals.py
    python3 -c 'import renewals; print(renewals.renewal(tenure=12, region="city", days=7))'

That prints `15% off`. Every table becomes a function, or only those that you name with
`--table NAME`. Each takes every input by name, and raises `ValueError` if one is out of range.
A file called `-` is standard input. The exit code is 1 for a conflict, 2 for a
mistake in the file or the command line, 3 if the output couldn't be written, and 4 if `--against`
finds a change.

## An example
```
input tenure: 0..600                # months as a subscriber
input region: city, suburbs, rural
input days: 1..7                    # deliveries a week

table loyalty: unique
  tenure
  < 12   => new
  12..59 => regular
  >= 60  => veteran

table renewal: first
  loyalty | region    | days
  veteran | -         | -    => "25% off"
  -       | not rural | >= 6 => "15% off"
  regular | -         | -    => "10% off"

table gifts: collect
  renewal | tenure | region
  -       | >= 120 | -      => "anniversary mug"
  none    | -      | -      => "digital trial"
  -       | >= 60  | city   => "museum pass"
```
Here is part of what `./offers examples/renewals.tables --table renewal` prints. `loyalty` has been
merged into `renewal`, so no path asks about tenure for one and then again for the other. The order
of questions is chosen to suit the tables that are printed, so it differs without `--table`.
```python
# Some readers match no row of renewal, such as:
#   tenure=0, region="city", days=1
#   tenure=0, region="rural", days=1
```
```python
def renewal(*, tenure, region, days):
    """Returns what the first matching row gives, or None."""
    _check(tenure, region, days)
    if region == "rural":
        return _branch_1(tenure)
    if days < 6:
        return _branch_1(tenure)
    if tenure < 60:
        return "15% off"
    return "25% off"


def _branch_1(tenure):
    if tenure < 12:
        return None
    if tenure < 60:
        return "10% off"
    return "25% off"
```
Change `12..59` to `12..60`, and there's no code:

    offers: examples/renewals.tables: loyalty is declared unique, but some readers match two of its rows, such as:
      lines 8 and 9: tenure=60, region="city", days=1

## Writing tables
An `input` is a range of whole numbers or a list of choices. It can't hold a fraction or a set, so
count in months or cents, and use a yes-or-no input for each delivery day that matters.

After a `table` line come its columns,
which name inputs or tables from further up, and then its rows. Choices and offers are words of
ASCII letters, digits and `_`, or any text in double quotes. Numbers have no thousands separators.
Indentation doesn't matter. Outside quotes, `#` begins a comment at the start of a line or after a
space or tab. Anywhere else it's a mistake, so write `"plan#2"` in quotes.
**Two slips give another offer with no warning:** `=> plan #2` gives `"plan"`, and a file that's cut
short inside its last offer compiles with what's left of it, unless that offer is in quotes.

| Policy | When rows overlap | When no row matches |
|-|-|-|
| `first` | The first one wins | `None` |
| `collect` | All their offers are listed, in the rows' order | `[]` |
| `unique` | The file is refused | `None` |

| Cell | Matches |
|-|-|
| `-` | Anything |
| `12`, `< 12`, `<= 12`, `> 12`, `>= 12` | Those numbers |
| `12..59` | That range, including both ends |
| `city` | That choice |
| `veteran`, under a table's name | A reader who gets that from the table, alone or in a list |
| `none`, under a table's name | A reader who gets nothing from it |
| `city, rural` or `< 3, 7` | Any of them |
| `not city, rural` | None of them |

A comma always means "or". So `>= 12, < 60` is refused, since every number would match: write
`12..59`. Bounds that don't overlap, such as `< 12, >= 60`, are fine. **Beware of a comma inside a
number:** `6,7` is 6 or 7, and `< 9,99` is `< 9` or 99, with no warning.

Some value in the input's range has to pass each part of a cell. With `days: 1..7`, `8` and `> 7`
are refused, even after `not`, while `5..9` is fine.

Under a table that has an offer called `"none"`, a bare `none` could mean either thing, so it's
refused, even among other parts or after `not`. Use quotes for the offer, or rename it. A cell that
names both, as in `none, "none"`, is fine. **A bare `-` always means anything,** with no warning,
even under a table that has an offer called `"-"`. Write `"-"` in quotes to ask for that offer.

A reader who matches no row isn't an error, and the table passes nothing on. In a table that it
feeds, `-`, `none` and `not gold` all match that reader, and `gold` doesn't.

## Long collect tables
A short `collect` table has a `return` for each different list. That would double with every
unrelated row, so where it's shorter, the table is split into groups of rows that have no input in
common. Each group is asked about once, and the function still returns a plain list in the rows'
order. examples/perks.tables has this table:
```
table perks: collect
  student | autopay | tenure | days
  yes     | -       | -      | -    => "campus edition"
  -       | yes     | -      | -    => "free month"
  -       | -       | >= 12  | -    => archive
  -       | -       | -      | 7    => crossword
  yes     | -       | -      | 7    => "book token"
```
Its first and last rows share an input, so they're asked about together:
```python
def perks(*, student, autopay, tenure, days):
    """Returns a list of what the matching rows give, in their order."""
    _check(student, autopay, tenure, days)
    _found = {}  # each matching row's offer, by the row's number
    if student == "yes":
        _found[1] = "campus edition"
        if days >= 7:
            _found.update({4: "crossword", 5: "book token"})
    elif days >= 7:
        _found[4] = "crossword"
    if autopay == "yes":
        _found[2] = "free month"
    if tenure >= 12:
        _found[3] = "archive"
    return _in_order(_found)
```
An input that many rows share, such as tenure or a table of tiers, is asked about first, and the
rows are split under each answer. Rows that all depend on the same inputs, as when each asks whether
another table gives anything, are split if that about halves the code. "Size" below says when the
code still has to be long.

## Which row gave an offer
With `--rows`, each line of the code that gives an offer ends with a comment that names its row, by
the row's line in the file. Lines count from 1, including blank lines and comments. Here is part of
what `./offers examples/renewals.tables --table renewal --rows` prints:
```python
    if days < 6:
        return _branch_1(tenure)
    if tenure < 60:
        return "15% off"  # line 14
    return "25% off"  # line 13
```
- It names the row that gives the offer, and not the rows of the tables that feed its table. In a
  `first` table, that's the row that wins.
- A line that comes from several rows names each once, in rising order: `# lines 4, 5, 6`.
- In a long collect table, the comments go on the lines that note the offers.
- A line that gives no offer, or only calls a helper, has no comment.

The comments are all that `--rows` changes. So **a line can name several rows even in a `first` or
`unique` table,** where rows that give the same offer share it. Each of them gives some reader the
offer there, and a reader's own row is one of them. Likewise, a helper that two printed tables call
names the rows of both. `--against` prints no code, so the two options are refused together.

## Whose offers an edit changes
`offers FILE --against OLD` prints a report in place of the code. In a copy of the example above,
make readers veterans after 48 months and not 60. This is what
`./offers edited.tables --against examples/renewals.tables` prints:
```
loyalty: "regular" -> "veteran"
  all readers with tenure 48..59
  such as: tenure=48, region="city", days=1
renewal: "10% off" -> "25% off"
  some readers with tenure 48..59
  such as: tenure=48, region="city", days=1
renewal: "15% off" -> "25% off"
  all readers with tenure 48..59; region "city", "suburbs"; days 6..7
  such as: tenure=48, region="city", days=6
gifts: no change
```
Either file may be `-`, but not both. Each is first checked as if it were alone. The exit code is 0
if every line of the report says `no change`, and otherwise 4. If `--against` is given twice, only
the last counts, with no warning.

Inputs, choices, tables and offers are matched by name, and only what readers get counts. An input
that's in both files takes the values that both allow, and is refused if there are none. So
**readers whose values only one file allows aren't compared,** or listed. An input that's in one
file takes all of its values. The report opens with a line for each input that differs, such as
`input days: new`, `gone` or `values changed`. A table that's in one file is just `new` or `gone`.
`--table` limits the tables that are reported, and may name one from either file.

Every change is shown, in three lines:
1. The old result and the new one, where a bare `none` is no offer. If the table collects in either
   file, the line says that readers gain or lose an offer, which means that they get it more or
   fewer times than before. **A list's order isn't compared.**
2. For each input, the values that some reader with the change has, unless that's all of them. It
   says `all readers` if everybody with those values has the change, and otherwise `some readers`.
3. The earliest reader with the change, who has the lowest number or the earliest choice for the
   first input, then for the second, and so on. FILE sets the order.

So **`no change` doesn't mean that a function returns the same value.** It's also said if collect
rows swap places, or if `first` becomes `collect`, so that `"a"` and `None` become `["a"]` and `[]`.

## What's proved, and what's tested
The tables are first compiled to *steps*, which are then written out as Python. A step is one `if`
test, one result, or one group of a split table's rows followed by another. **The proofs are about
the tables as they were read and the steps, and not about the text that's read or printed.** They
hold for every set of tables, whenever the program finishes.

These are proved of the code:
- Each printed table gives every reader the same offers as its rows, including at the ends of ranges.
  A list is in the rows' order. For a split table, it's proved that the right offers are noted under
  the right row numbers, and sorting them is only tested.
- No test is settled by the answers before it. On every path, even from one group of a split table
  to the next, some reader passes the next test and some reader fails it.
- Identical branches are one step, even in different tables.
- A file is refused for a conflict if some reader matches two rows of a unique table, and only then.
  Each example is a possible reader, who matches both rows.
- If any reader matches no row of a table, an example is found. Each example is a possible reader
  who matches no row.

One thing is proved of reading a file. If it's accepted, and a cell is read as asking for no offer
from a table that has an offer called `"none"`, then the cell asks for that offer too. That a bare
`none` is read that way, and that no other `none` is refused, is only tested.

These are proved of `--rows`, for each place in the steps that gives an offer:
- Every row that gives a reader an offer there is named. In a `first` table, that's the row that wins.
- Every row that's named gives some reader an offer there.
- The rows are listed once each, in rising order.

These are proved of `--against`, for the readers who are compared. A list's order isn't a change.
- Putting the two files side by side alters nobody's offers: each table gives a reader what it gives
  them in its own file, going by the names of inputs and choices.
- No change is hidden. In each pair of tables that's compared, every reader who has a change is
  within the values that are listed for it.
- No change is invented. Each example is a possible reader who has that change. Where it says
  `all readers`, every reader with those values has it.

The exact terms are in src/meaning.stet for a table, src/layout_meaning.stet for the steps,
src/places.stet for a place, and src/change_meaning.stet for a change.

These are only tested:
- The rest of reading the file and the options, which includes refusing other mistakes, the
  messages and the exit code.
- Writing the steps as Python, which includes spelling each test, making helpers so that a shared
  step is written once, and the check on the inputs.
- Writing out the example readers and their rows' line numbers.
- For `--rows`: counting the file's lines, that each line of Python is a place of its own and gets
  that place's comment, and that the code is otherwise the same, so every reader gets the same offers.
- For `--against`: choosing the readers to compare, who have the values that both files allow,
  pairing the tables by name, and writing out and sorting the report. Also that each change is shown
  once, that its example is the earliest, that it lists no needless value, and that `some readers`
  is never said where `all` would be true.
- That no part of a test is settled, such as one end of `2 <= days <= 5` or one choice in a list.
- Choosing a short order of questions and whether to split a table, so all that's said about length,
  time and memory, and that the compiler finishes without a panic.

A script compiles about 1,300 random files, and compares the printed Python with a direct reading of
their rows. It tries every reader, or for a wide range, the values at and next to each number that a
row can name. It also follows every path, to check that each test can go both ways and that no
branch is written twice. The files include inputs with one value, the 64-bit ends, deep nesting,
split tables and `--table`. Other scripts try very large files, Python's own names, and the cost of
26 kinds of 40-row collect table. One compares 2,000 random pairs of files, and checks each whole
report against a list of every reader. Another compares large files, with a limit on the time. For
`--rows`, one runs the code of about 1,600 random files on every reader, and checks that each line
names just the rows whose offers it gave. It tries large files too. Another limits the length and
the memory for postal zones, cross-sell tables, a long conflict and `--rows` on pairs of flags. Tests
compare this page's examples with the real output.

The proofs take each input to be within its range, which the printed functions check on every call.

## Size
A table of 50,000 ranges takes about 2 seconds. A `collect` table of 40 unrelated rows gives under
200 lines in under a second, and one of 1,000 gives 4,000 lines. Rows that share an input are listed
once under each answer to it that matters, so 40 rows that read five tiers give about 450 lines.
Offering a trial of each of 40 add-ons to readers who have any other gives 540 lines in about a
second. 40,000 postal codes and 50 loyalty years give 160,000 lines in about 5 seconds.

There's no limit on time, memory or the code's length, and no warning when it's far too long. These
kinds of file can take a lot of both, and may grow until they're stopped:
- A `collect` table is long when its rows tie many inputs to each other, so that they only fall into
  groups after many answers. Short code would ask about those inputs again in each row, which is a
  settled question, so the code has a branch for each combination of answers. Adding rows that each
  test a random pair of 40 yes-or-no inputs, 40 such rows give about 700 lines, 60 give 5,000 and 80
  give 75,000, and 120 take gigabytes. The work is done even if `--table` leaves that table out.
- A `first` table with such tied rows is long too, and is never split. 60 rows on random pairs, each
  with its own offer, have given from 50,000 to 330,000 lines.
- A `unique` table is refused as soon as a conflict is found, so 80 tied rows that all conflict take
  no time. But the tables above it are compiled first, and a long run of tied rows with no conflict
  among them can cost as much as a `first` table in which each has its own offer.
- The order of questions is the best that a short search finds. With 30 or so inputs that different
  tables pair up in different ways, it can give 400,000 lines where a few hundred would do. One table
  can be enough: 20 rows that each test one flag, and then 20 that pair each with a second flag, gave
  6.8 million lines with the second flags declared last. A file that takes about a second to compile
  once gets hardly any search, so with `tenure` declared before `zip`, the postal codes above can
  give 4 million lines. The declared order is tried in files of every size, so declare inputs next
  to those that they're tested with, and those with long tables first. A cell that asks a split
  table for `none` depends on all its rows, so it needs a good order too.
- **The declared order is given up** if compiling the file in it takes over four times the work of
  the best order so far, and more than a few hundredths of a second. Its code would usually be long
  too. It could have been short if the work goes into a table that `--table` leaves out, or into
  rows that other rows hide or that give the same offer.
- Each cell that reads a table goes through all of that table, unless it's split. 10,000 rows that
  read a table of 10,000 take about 7 seconds, and twice as many take four times as long.

`--rows` adds a few tenths of a second for 50,000 ranges, and next to nothing for 40 unrelated rows.
It compiles the printed tables' rows once more, so cells that read a long table cost twice as much.
It also has to find out which rows of a `first` table can win, even if they all give the same offer
and the code is short. For that it tries the code's order of questions, and one that keeps each row's
inputs together. Neither helps when the rows tie many inputs to each other: 60 rows that each test
three of 40 inputs at random took 3 seconds and 270 MB, against 0.3 seconds without it, and 80 took
12 seconds and 540 MB.

With `--against`, two versions of 40 unrelated collect rows take under a second, in any order of
inputs, and so do two tables of 5,000 ranges in which every offer has changed. 50,000 take about 4
seconds. Both files are compiled, alone and then together, so the limits above apply, even to tables
that `--table` leaves out. There are two more:
- One order of questions has to suit both files. There may be none if an edit regroups many inputs,
  in a table that doesn't collect, among collect rows that give the same offer, or among rows that a
  `none` cell reads. 40 rows that all give one offer are quick with two inputs each, however they're
  paired again. They take gigabytes if each gets three other inputs at random, or if they're paired
  again while several other tables pair the same inputs in their own ways.
- Every change is shown. If a `first` table's 5,000 ranges of one input become 5,000 ranges of
  another, that's 25 million changes.
