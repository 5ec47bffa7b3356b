# Notes

## Rules that must always hold
1. The code gives every reader the same offers as the tables, including at the ends of every range,
   and with or without `--rows`.
2. No path through the code asks a question that earlier answers have settled.
3. A unique table is refused if two of its rows can both apply, and only then. They can if some
   reader within the inputs' ranges matches both, given what the earlier tables give that reader,
   even if the rows give the same offer.
4. Every example reader really does match no row, or both of the rows that are named.
5. If any reader matches no row of a table, I'm shown one.
6. Identical branches are written once. A branch runs from any `if` to the end of its block, so two
   chains of tests that end alike call one helper. In a split collect table, an `if` that's needed
   twice is a helper even if different groups come after it. A lone `return`, or a line that only
   notes offers, is repeated.
7. Collect rows that have no input in common never double the code, the time or the memory. Where
   short code would break rule 2, the code is longer.
8. A file never gives code if it has a misplaced `#`, or any of these, even after `not`:
   - a cell in which some whole number passes both a `>` or `>=` part and a `<` or `<=` part
   - a part of a cell that runs backward, or that no value in its input's range passes
   - a number that doesn't fit in 64 bits, or is followed at once by a comma and just three digits,
     since `12,500` could be `12500` or `12, 500`
   - an unknown choice, or an offer that its table never lists
   - a `none` that could mean either no offer or one called `"none"`
9. `--against` hides no change. Every compared reader whose result differs, apart from a list's
   order, falls under a change that's shown, within its listed values.
10. `--against` invents no change. Each example reader really has that change, and `all readers` is
    true whenever it's said.
11. The comments of `--rows` are true. The row that gave a reader an offer is named on the line that
    gave it, and every row named on a line gives some reader an offer there, in a printed table.

## Other rules
Reading a file:
- A name begins with a lower-case letter, and can't be a Python keyword, `int` or `isinstance`.
- A choice or an offer called `not` or `none` needs quotes, and so does an input's first choice if
  it's only digits. Quotes can't hold a quote or a control character.
- Lines end with LF or CR LF. Any other line break in a comment, such as a lone CR, is a mistake.
- A table may name a column twice, as when a row needs two offers from one list.

What's reported:
- Every table is checked for gaps and conflicts, even if `--table` leaves it out.
- Up to three readers are shown for a table's gaps, and up to five pairs of rows for a conflict.
  There may be more than are shown, and a pair needn't be its reader's first two matching rows.
- Only the first mistake, or the first table with a conflict, is reported. A misplaced `#` comes
  before any other mistake on its line, and a doubtful `none` after any other in its cell. For
  bounds that overlap, the message points at the later of the two.

The code:
- The same file and options always give the same code.
- `collect` lists an offer twice if two matching rows give it. A split table tells such rows apart,
  by numbering its rows from 1.
- Tests more than ten deep, or after more than 100 `elif`s, move to a helper.
- If helpers would call each other more than 500 deep, they hand their calls to `_finish` or `_run`
  to make, since Python stops at 1,000.

With `--against`:
- The first of these is reported: `--rows`, `-` for both files, anything wrong with FILE, anything
  wrong with OLD, a `--table` that's in neither, and an input with no value in common.
- An input with no value in common is refused even if no reported table reads it. A number is never
  the same value as a choice, even one such as `"7"`.
- A name that's an input in one file and a table in the other is one that's gone and one that's new.
