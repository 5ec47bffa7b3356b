# Notes

## Rules that must always hold
1. The code gives every reader the same offers as the tables, including at the ends of every range.
2. No path through the code asks a question that earlier answers have settled.
3. A unique table is refused if two of its rows can both apply, and only then.
4. Every example reader really does match no row, or both of the rows that are named.
5. If any reader matches no row of a table, I'm shown one.
6. Identical branches are written once. A branch runs from any `if` to the end of its block.
7. Collect rows that have no input in common never double the code, the time or the memory. Where
   short code would break rule 2, the code is longer.
8. A file never gives code if it has overlapping bounds in one cell, a misplaced `#`, a part of a
   cell that no value passes, or a `none` that could mean either no offer or one called `"none"`.
9. `--against` hides no change. Every compared reader whose result differs, apart from a list's
   order, falls under a change that's shown, within its listed values.
10. `--against` invents no change. Each example reader really has that change, and `all readers` is
    true whenever it's said.
11. Every reader gets the same offers with `--rows` as without it.
12. The comments of `--rows` are true. The row that gave a reader an offer is named on the line that
    gave it, and every row named on a line gives some reader an offer there.

## Other rules
- The code is in Python, and no file is refused for the size of its code.
- An input is a whole number or one of its choices. It can't hold a fraction or a set, so count in
  months or cents, and use a yes-or-no input for each delivery day that matters.
- A reader who matches no row isn't an error, and the table passes nothing on. In a table that it
  feeds, `-`, `none` and `not gold` all match that reader, and `gold` doesn't.
- Two rows can both apply if some reader within the inputs' ranges matches both, given what the
  earlier tables give that reader. It counts even if the rows give the same offer.
- The rest of a chain of tests is a branch, so two chains that end alike call one helper.
- The generated functions take every input by name, and raise `ValueError` if one is out of range.
- A name begins with a lower-case letter, and can't be a Python keyword, `int` or `isinstance`.
- Numbers have to fit in 64 bits. A part of a cell may reach past its input's range, but it's a
  mistake if it runs backward or no value in the range passes it, even after `not`.
- A number followed at once by a comma and just three digits, as in `12,500`, is a mistake, since it
  could be one number or two. Write `12500` or `12, 500`.
- A cell is a mistake if some whole number passes both a `>` or `>=` part of it and a `<` or `<=`
  part, even after `not`. The message points at the later of the two.
- A cell that names an unknown choice, or an offer that its table never lists, is a mistake.
- A choice or an offer called `not` or `none` needs quotes, and so does an input's first choice if
  it's only digits. Quotes can't hold a quote or a control character.
- Lines end with LF or CR LF. Any other line break in a comment, such as a lone CR, is a mistake.
- `collect` lists an offer twice if two matching rows give it.
- A table may name a column twice, as when a row needs two offers from one list.
- Every table is checked for gaps and conflicts, even if `--table` leaves it out.
- Up to three readers are shown for a table's gaps, and up to five pairs of rows for a conflict.
  There may be more than are shown, and a pair needn't be its reader's first two matching rows.
- Only the first mistake, or the first table with a conflict, is reported. A misplaced `#` comes
  before any other mistake on its line, and a doubtful `none` after any other in its cell.
- A branch that's only a `return`, or only notes offers, is repeated. Tests more than ten deep, or
  after more than 100 `elif`s, move to a helper.
- In a split collect table, rows are numbered from 1, and an `if` that's needed twice is a helper
  even if different groups come after it. Two rows are told apart even if they give the same offer.
- If helpers would call each other more than 500 deep, they hand their calls to `_finish` or `_run`
  to make, since Python stops at 1,000.
- The same file and options always give the same code.
- `--rows` adds comments and never a test, so that identical branches are still written once. Where
  rows that give the same offer share a line, it names them all, even in a `first` table.
- A helper that several printed tables call names the rows of each, and none from a table that
  `--table` leaves out.
- With `--against`, the first of these is reported: `--rows`, `-` for both files, anything wrong
  with FILE, anything wrong with OLD, a `--table` that's in neither, and an input with no value in
  common.
- An input with no value in common is refused even if no reported table reads it. A number is never
  the same value as a choice, even one such as `"7"`.
- A name that's an input in one file and a table in the other is one that's gone and one that's new.
- A change of policy isn't reported by itself, so `"mug"` becoming `["mug"]` is no change.
