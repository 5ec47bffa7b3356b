import ./pairing
import ./parse

// Compares two files' last tables. Both files have one input, and each finding has its values.
fn changes(newer: Str, older: Str) -> List<(Change, List<(Int, Int)>)> {
  heading = "input n: 0..9\n"
  (new_book, old_book) = (parse.parse(heading + newer), parse.parse(heading + older))
  book = pairing.joint_book(new_book, old_book)
  versions = Versions { older: book.tables.size - 1, newer: new_book.tables.size - 1 }
  compare(book, [versions], [[0]])[0]
    .map(found => (found.change, found.readers.values[0].map(run => (run.low, run.high))))
}

test "a change is an old result and a different new one, by name" {
  older = "table t: first\nn\n0..2 => mug\n3..5 => tote"
  expect changes("table t: unique\nn\n3..5 => tote\n0, 1, 2 => mug", older).is_empty()
  expect changes("table t: first\nn\n2..3, 7, 9 => tote\n0 => mug", older) == [
    (:becomes("mug", none), [(1, 1)]),
    (:becomes("mug", "tote"), [(2, 2)]),
    (:becomes("tote", none), [(4, 5)]),
    (:becomes(none, "tote"), [(7, 7), (9, 9)]),
  ]
}

test "a table changes with those that feed it" {
  offer = "table offer: first\ntier\ngold => mug\n"
  (newer, older) = ("table tier: first\nn\n>= 4 => gold\n", "table tier: first\nn\n>= 6 => gold\n")
  expect changes(newer + offer, older + offer) == [(:becomes(none, "mug"), [(4, 5)])]
}
