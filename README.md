# offers

`offers` is a command for a newspaper's subscription team, or anyone else who keeps their rules in
decision tables. The team writes down which readers get which renewal offer, in a text file of
tables that test things such as tenure, region and delivery days. The command turns that file into
short, readable Python that gives every reader the same offers, so nobody has to write the nested
`if`s by hand. It also shows readers whom the tables miss, and refuses rows that shouldn't overlap
but do.

The heart of that is proved for every set of tables: the compiled tests give the same offers as the
rows, and never ask a question that's already settled. Reading the file and writing out the Python
are only tested. "What's proved, and what's tested" below gives the details.

## Running it
You need Stet to build the command, and Python 3 to run its code. From the top of this folder, these
lines build it, compile the example tables, and ask what one reader is offered:

    stet build -o offers
    ./offers examples/renewals.tables > renewals.py
    python3 -c 'import renewals; print(renewals.renewal(tenure=12, region="city", days=7))'

The last one prints `15% off`. Every table becomes a function, which takes every input by name and
raises `ValueError` if one is out of range. A file called `-` is standard input.

| Option | What it does |
|-|-|
| `--table NAME` | Prints only that table's function. You can give it more than once. |
| `--rows` | Adds comments that say which row gave each offer. |
| `--against OLD` | Shows whose offers differ from an older file's, in place of the code. |

The exit code is 1 for a conflict between rows, 2 for a mistake in the file or the command line, 3
if the output couldn't be written, and 4 if `--against` finds a change.

## An example
examples/renewals.tables declares three inputs and three tables. `loyalty` feeds `renewal`, which
feeds `gifts`:
```
input tenure: 0..600                # months as a subscriber
input region: city, suburbs, rural
input days: 1..7                    # deliveries a week

table loyalty: unique
  tenure
  < 12   => new
  12..59 => regular
  >= 60  => veteran

table renewal: first
  loyalty | region    | days
  veteran | -         | -    => "25% off"
  -       | not rural | >= 6 => "15% off"
  regular | -         | -    => "10% off"

table gifts: collect
  renewal | tenure | region
  -       | >= 120 | -      => "anniversary mug"
  none    | -      | -      => "digital trial"
  -       | >= 60  | city   => "museum pass"
```
Here is part of what `./offers examples/renewals.tables --table renewal` prints. `loyalty` has been
merged into `renewal`, so no path asks about tenure for one and then again for the other. The order
of questions is chosen to suit the tables that are printed, so it differs without `--table`.
```python
# Some readers match no row of renewal, such as:
#   tenure=0, region="city", days=1
#   tenure=0, region="rural", days=1
```
```python
def renewal(*, tenure, region, days):
    """Returns what the first matching row gives, or None."""
    _check(tenure, region, days)
    if region == "rural":
        return _branch_1(tenure)
    if days < 6:
        return _branch_1(tenure)
    if tenure < 60:
        return "15% off"
    return "25% off"


def _branch_1(tenure):
    if tenure < 12:
        return None
    if tenure < 60:
        return "10% off"
    return "25% off"
```
Change `12..59` to `12..60`, and there's no code:

    offers: examples/renewals.tables: loyalty is declared unique, but some readers match two of its rows, such as:
      lines 8 and 9: tenure=60, region="city", days=1

## Writing tables
An `input` is a range of whole numbers or a list of choices. It can't hold a fraction or a set, so
count in months or cents, and use a yes-or-no input for each delivery day that matters.

After a `table` line come its columns, which name inputs or tables from further up, and then its
rows. Choices and offers are words of ASCII letters, digits and `_`, or any text in double quotes.
Numbers have no thousands separators. Indentation doesn't matter. Outside quotes, `#` begins a
comment at the start of a line or after a space or tab. Anywhere else it's a mistake, so write
`"plan#2"` in quotes.

**Two slips give another offer with no warning:** `=> plan #2` gives `"plan"`, and a file that's cut
short inside its last offer compiles with what's left of it, unless that offer is in quotes.

| Policy | When rows overlap | When no row matches |
|-|-|-|
| `first` | The first one wins | `None` |
| `collect` | All their offers are listed, in the rows' order | `[]` |
| `unique` | The file is refused | `None` |

| Cell | Matches |
|-|-|
| `-` | Anything |
| `12`, `< 12`, `<= 12`, `> 12`, `>= 12` | Those numbers |
| `12..59` | That range, including both ends |
| `city` | That choice |
| `veteran`, under a table's name | A reader who gets that from the table, alone or in a list |
| `none`, under a table's name | A reader who gets nothing from it |
| `city, rural` or `< 3, 7` | Any of them |
| `not city, rural` | None of them |

A comma always means "or". So `>= 12, < 60` is refused, since every number would match: write
`12..59`. Bounds that don't overlap, such as `< 12, >= 60`, are fine. **Beware of a comma inside a
number:** `6,7` is 6 or 7, and `< 9,99` is `< 9` or 99, with no warning.

Some value in the input's range has to pass each part of a cell. With `days: 1..7`, `8` and `> 7`
are refused, even after `not`, while `5..9` is fine.

Under a table that has an offer called `"none"`, a bare `none` could mean either thing, so it's
refused, even among other parts or after `not`. Use quotes for the offer, or rename it. A cell that
names both, as in `none, "none"`, is fine. **A bare `-` always means anything,** with no warning,
even under a table that has an offer called `"-"`. Write `"-"` in quotes to ask for that offer.

A reader who matches no row isn't an error, and the table passes nothing on. In a table that it
feeds, `-`, `none` and `not gold` all match that reader, and `gold` doesn't.

## Long collect tables
A short `collect` table has a `return` for each different list. That would double with every
unrelated row, so where it's shorter, the table is split into groups of rows that have no input in
common. Each group is asked about once, and the function still returns a plain list in the rows'
order. examples/perks.tables has this table:
```
table perks: collect
  student | autopay | tenure | days
  yes     | -       | -      | -    => "campus edition"
  -       | yes     | -      | -    => "free month"
  -       | -       | >= 12  | -    => archive
  -       | -       | -      | 7    => crossword
  yes     | -       | -      | 7    => "book token"
```
Its first and last rows share an input, so they're asked about together:
```python
def perks(*, student, autopay, tenure, days):
    """Returns a list of what the matching rows give, in their order."""
    _check(student, autopay, tenure, days)
    _found = {}  # each matching row's offer, by the row's number
    if student == "yes":
        _found[1] = "campus edition"
        if days >= 7:
            _found.update({4: "crossword", 5: "book token"})
    elif days >= 7:
        _found[4] = "crossword"
    if autopay == "yes":
        _found[2] = "free month"
    if tenure >= 12:
        _found[3] = "archive"
    return _in_order(_found)
```
An input that many rows share, such as tenure or a table of tiers, is asked about first, and the
rows are split under each answer. Rows that all depend on the same inputs, as when each asks whether
another table gives anything, are split if that about halves the code. "Large files" below says
when the code still has to be long.

## Which row gave an offer
With `--rows`, each line of the code that gives an offer ends with a comment that names its row, by
the row's line in the file. Lines count from 1, including blank lines and comments. Here is part of
what `./offers examples/renewals.tables --table renewal --rows` prints:
```python
    if days < 6:
        return _branch_1(tenure)
    if tenure < 60:
        return "15% off"  # line 14
    return "25% off"  # line 13
```
- It names the row that gives the offer, and not the rows of the tables that feed its table. In a
  `first` table, that's the row that wins.
- A line that comes from several rows names each once, in rising order: `# lines 4, 5, 6`.
- In a long collect table, the comments go on the lines that note the offers.
- A line that gives no offer, or only calls a helper, has no comment.

The comments are all that `--rows` changes. So **a line can name several rows even in a `first` or
`unique` table,** where rows that give the same offer share it. Each of them gives some reader the
offer there, and a reader's own row is one of them. Likewise, a helper that two printed tables call
names the rows of both. `--against` prints no code, so the two options are refused together.

## Whose offers an edit changes
`offers FILE --against OLD` prints a report in place of the code. In a copy of the example above,
make readers veterans after 48 months and not 60. This is what
`./offers edited.tables --against examples/renewals.tables` prints:
```
loyalty: "regular" -> "veteran"
  all readers with tenure 48..59
  such as: tenure=48, region="city", days=1
renewal: "10% off" -> "25% off"
  some readers with tenure 48..59
  such as: tenure=48, region="city", days=1
renewal: "15% off" -> "25% off"
  all readers with tenure 48..59; region "city", "suburbs"; days 6..7
  such as: tenure=48, region="city", days=6
gifts: no change
```
Either file may be `-`, but not both. Each is first checked as if it were alone. The exit code is 0
if every line of the report says `no change`, and otherwise 4. If `--against` is given twice, only
the last counts, with no warning.

Inputs, choices, tables and offers are matched by name, and only what readers get counts. An input
that's in both files takes the values that both allow, and is refused if there are none. So
**readers whose values only one file allows aren't compared,** or listed. An input that's in one
file takes all of its values. The report opens with a line for each input that differs, such as
`input days: new`, `gone` or `values changed`. A table that's in one file is just `new` or `gone`.
`--table` limits the tables that are reported, and may name one from either file.

Every change is shown, in three lines:
1. The old result and the new one, where a bare `none` is no offer. If the table collects in either
   file, the line says that readers gain or lose an offer, which means that they get it more or
   fewer times than before. **A list's order isn't compared.**
2. For each input, the values that some reader with the change has, unless that's all of them. It
   says `all readers` if everybody with those values has the change, and otherwise `some readers`.
3. The earliest reader with the change, who has the lowest number or the earliest choice for the
   first input, then for the second, and so on. FILE sets the order.

So **`no change` doesn't mean that a function returns the same value.** It's also said if collect
rows swap places, or if `first` becomes `collect`, so that `"a"` and `None` become `["a"]` and `[]`.

## Large files
Most large files are no trouble. A table of 50,000 ranges compiles in about 2 seconds, and a
`collect` table takes about four lines of code for each unrelated row. But **there's no limit on
time, memory or the code's length, and no warning.** The files below can grow until they're stopped.

### If the code is far too long
**The order of questions may be poor.** It's the best that a short search finds, and a file that
takes about a second to compile once gets hardly any search. A poor order can give millions of lines
where a few hundred would do. The order in which you declare the inputs is tried in files of every
size, so that's the cure:
- Declare inputs next to those that they're tested with. This matters with 30 or so inputs that
  different tables pair up in different ways, and one table can be enough: 20 rows that each test a
  flag, and 20 more that pair it with a second, gave 6.8 million lines with the second flags last.
- Declare first the inputs that have long tables. 40,000 postal codes and 50 loyalty years give
  160,000 lines with `zip` declared before `tenure`, and can give 4 million the other way around.
- A cell that asks a split table for `none` depends on all its rows, so it needs a good order too.

**The declared order is given up** if compiling the file in it takes over four times the work of the
best order so far, and more than a few hundredths of a second. Its code would usually be long too.
It could have been short if the work goes into a table that `--table` leaves out, or into rows that
other rows hide or that give the same offer, so try the file without those.

**The rows may tie many inputs to each other,** as when each tests a random pair of 40 yes-or-no
inputs. Short code would ask about those inputs again in each row, which is a settled question, so
the code has a branch for each combination of answers. The cure is to have fewer such rows.
- In a `collect` table, 40 such rows give about 700 lines, 80 give 75,000, and 120 take gigabytes.
  Rows that just share an input are fine, and are listed under each answer to it that matters.
- A `first` table is never split, so 60 such rows with their own offers can give 330,000 lines.

### If compiling is slow, or takes too much memory
Whatever makes the code long also makes it slow to compile. There are three more causes:
- Every table is compiled, even if `--table` leaves it out. To skip one, take it out of the file.
- Each cell that reads a table goes through all of that table, unless it's split. 10,000 rows that
  read a table of 10,000 take about 7 seconds, and twice as many take four times as long.
- A `unique` table is refused as soon as a conflict is found, but the tables above it are compiled
  first. A long run of tied rows with no conflict among them can cost as much as a `first` table in
  which each has its own offer.

### If it's only slow with `--rows`
`--rows` usually adds little. Both of these costs go away if you leave the table out with `--table`:
- The printed tables' rows are compiled again, so cells that read a long table cost twice as much.
- It has to find out which rows of a `first` table can win, even if they all give the same offer and
  the code is short. That's costly when the rows tie many inputs to each other: 80 rows that each
  test three of 40 inputs at random took 12 seconds and 540 MB.

### If it's only slow with `--against`
Two tables of 50,000 ranges are compared in about 4 seconds. Both files are compiled, alone and then
together, so the limits above apply, even to tables that `--table` leaves out. There are two more:
- One order of questions has to suit both files. There may be none if an edit regroups many inputs,
  in a table that doesn't collect, among collect rows that give the same offer, or among rows that a
  `none` cell reads. 40 rows that all give one offer are quick with two inputs each, however they're
  paired again. They take gigabytes if each gets three other inputs at random, or if they're paired
  again while several other tables pair the same inputs in their own ways. It may help to make
  such an edit a few rows at a time.
- Every change is shown. If a `first` table's 5,000 ranges of one input become 5,000 ranges of
  another, that's 25 million changes. Use `--table` to report only on the other tables.

## What's proved, and what's tested
The tables are first compiled to *steps*, which are then written out as Python. A step is one `if`
test, one result, or one group of a split table's rows followed by another. **The proofs are about
the tables as they were read and the steps, and not about the text that's read or printed.** They
hold for every set of tables, whenever the program finishes. They take each input to be within its
range, which the printed functions check on every call.

These are proved of the code:
- Each printed table gives every reader the same offers as its rows, including at the ends of
  ranges. A list is in the rows' order. For a split table, it's proved that the right offers are
  noted under the right row numbers, and sorting them is only tested.
- No test is settled by the answers before it. On every path, even from one group of a split table
  to the next, some reader passes the next test and some reader fails it.
- Identical branches are one step, even in different tables.
- A file is refused for a conflict if some reader matches two rows of a unique table, and only then.
  Each example is a possible reader, who matches both rows.
- If any reader matches no row of a table, an example is found. Each example is a possible reader
  who matches no row.

One thing is proved of reading a file. If it's accepted, and a cell is read as asking for no offer
from a table that has an offer called `"none"`, then the cell asks for that offer too. That a bare
`none` is read that way, and that no other `none` is refused, is only tested.

These are proved of `--rows`, for each place in the steps that gives an offer:
- Every row that gives a reader an offer there is named. In a `first` table, that's the winner.
- Every row that's named gives some reader an offer there.
- The rows are listed once each, in rising order.

These are proved of `--against`, for the readers who are compared. A list's order isn't a change.
- Putting the two files side by side alters nobody's offers: each table gives a reader what it gives
  them in its own file, going by the names of inputs and choices.
- No change is hidden. In each pair of tables that's compared, every reader who has a change is
  within the values that are listed for it.
- No change is invented. Each example is a possible reader who has that change. Where it says
  `all readers`, every reader with those values has it.

The exact terms are in src/meaning.stet for a table, src/layout_meaning.stet for the steps,
src/places.stet for a place, and src/change_meaning.stet for a change.

These are only tested:
- The rest of reading the file and the options, which includes refusing other mistakes, the
  messages and the exit code.
- Writing the steps as Python, which includes spelling each test, making helpers so that a shared
  step is written once, and the check on the inputs.
- Writing out the example readers and their rows' line numbers.
- For `--rows`: counting the file's lines, that each line of Python is a place of its own and gets
  that place's comment, and that the code is otherwise the same, so that it gives the same offers.
- For `--against`: choosing the readers to compare, who have the values that both files allow,
  pairing the tables by name, and writing out and sorting the report. Also that each change is shown
  once, that its example is the earliest, that it lists no needless value, and that `some readers`
  is never said where `all` would be true.
- That no part of a test is settled, such as one end of `2 <= days <= 5` or one choice in a list.
- Choosing a short order of questions and whether to split a table, so all that's said about length,
  time and memory, and that the compiler finishes without a panic.

Besides the tests in src/, these scripts in test/ try the built command:

| Script | What it checks |
|-|-|
| run_the_code.py | The Python for about 1,300 random files agrees with a direct reading of their rows, for every reader or, in a wide range, at and next to each number that a row can name. Every test can go both ways, and no branch is written twice. |
| row_comments.py | With `--rows`, each line names just the rows whose offers it gave, in about 1,600 random files. It tries large files too. |
| compare_files.py | The reports for 2,000 random pairs of files agree with a list of every reader. |
| compare_large.py | Large files are compared correctly, within a time limit. |
| long_collect_tables.py | 26 kinds of 40-row collect table give short, correct code in little time and memory. |
| costs.py | Postal zones, cross-sell tables, a long conflict and `--rows` on pairs of flags stay within limits on length and memory. |
| large.py | Very long, wide and deeply linked files give code that runs. |
| python_names.py | Python's own names, and odd characters in quotes, either work or are refused. |
| readme_example.py | The lines under "Running it" do what's shown. Tests in src/ check this page's other examples. |
| run.sh | A missing file and a full disk give the right exit codes. |

## Working on it
NOTES.md has the rules that a change has to keep. `stet prove` checks the proofs, and
`stet test --scripts` runs the tests and the scripts.

| To change | Look in src/ at |
|-|-|
| The command line | main |
| Reading a file | parse, which makes a book |
| Compiling in one order of questions | compile, which uses scope for rows, conflicts for unique tables and form_choice to put rows together, as a diagram or a split |
| Choosing the order | guesses, which uses reach, and ordering, which tries them within a budget |
| Writing the code | layout and branching for the steps, and python for the text |
| `--rows` | origins and places |
| `--against` | pairing, compare, audience and report |

A module's tests are beside it, and its lemmas are in src/proofs/. The tests of the whole command
are in src/end_to_end/, and what the scripts share is in test/helpers/.
