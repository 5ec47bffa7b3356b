# Notes

## Open questions
SPEC.md is a short brief, so these were decided here. The owner may want them otherwise.

- **Which language is the code in?** Python, since it reads well and its numbers are exact.
- **What are "delivery days"?** A count, such as `1..7`, or a named plan, such as `weekend`. An
  input can't hold a set of days, so use a yes-or-no input for each day that matters.
- **Can a number have a fraction?** No. Count in months or cents.
- **Is a reader who matches no row an error?** No. The code is printed, with examples of them.
- **What does a table pass on for such a reader?** Nothing. In a table that it feeds, `-`, `none`
  and `not gold` all match that reader, and `gold` doesn't.
- **When "can" two rows both apply?** When some reader within the inputs' ranges matches both,
  given what the earlier tables give that reader. It counts even if the rows give the same offer.

## Rules that must always hold
1. The code gives every reader the same offers as the tables, including at the ends of every range.
2. No path through the code asks a question that earlier answers have settled.
3. A unique table is refused if two of its rows can both apply, and only then.
4. Every example reader really does match no row, or both of the rows that are named.
5. If any reader matches no row of a table, I'm shown one.
6. Identical branches are written once.
