import ./pairing
import ./parse

// Compares two files' last tables. Both files have one input, and each finding has its values.
fn changes(newer: Str, older: Str) -> List<(Change, List<(Int, Int)>)> {
  heading = "input n: 0..9\n"
  (new_book, old_book) = (parse.parse(heading + newer), parse.parse(heading + older))
  book = pairing.joint_book(new_book, old_book)
  versions = Versions { older: book.tables.size - 1, newer: new_book.tables.size - 1 }
  compare(book, [versions], [[0]])[0]
    .map(found => (found.change, found.readers.values[0].map(run => (run.low, run.high))))
}

test "a change is an old result and a different new one, by name" {
  older = "table t: first\nn\n0..2 => mug\n3..5 => tote"
  expect changes("table t: unique\nn\n3..5 => tote\n0, 1, 2 => mug", older).is_empty()
  expect changes("table t: first\nn\n2..3, 7, 9 => tote\n0 => mug", older) == [
    (:becomes("mug", none), [(1, 1)]),
    (:becomes("mug", "tote"), [(2, 2)]),
    (:becomes("tote", none), [(4, 5)]),
    (:becomes(none, "tote"), [(7, 7), (9, 9)]),
  ]
}

test "a table changes with those that feed it" {
  offer = "table offer: first\ntier\ngold => mug\n"
  (newer, older) = ("table tier: first\nn\n>= 4 => gold\n", "table tier: first\nn\n>= 6 => gold\n")
  expect changes(newer + offer, older + offer) == [(:becomes(none, "mug"), [(4, 5)])]
}

test "a collect table is compared by how many times it gives each offer, in any order" {
  older = "table t: collect\nn\n0..5 => mug\n3..7 => mug\n- => tote"
  expect changes("table t: collect\nn\n- => tote\n3..5 => mug\n0..7 => mug", older).is_empty()
  expect changes("table t: collect\nn\n0..5 => mug\n7..8 => mug\n9 => pen\n9 => pen", older) == [
    (:gains("mug"), [(8, 8)]),
    (:loses("mug"), [(3, 6)]),
    (:loses("tote"), [(0, 9)]),
    (:gains("pen"), [(9, 9)]),
  ]
}

test "a row that's repeated gives its offer again" {
  once = "table t: collect\nn\n4 => mug"
  expect changes("{once}\n4 => mug", once) == [(:gains("mug"), [(4, 4)])]
  expect changes(once, "{once}\n4 => mug") == [(:loses("mug"), [(4, 4)])]
}

test "a table that collects in one version is compared offer by offer" {
  rows = "n\n0..5 => mug\n4..7 => tote"
  (first, collect) = ("table t: first\n{rows}", "table t: collect\n{rows}")
  expect changes(collect, first) == [(:gains("tote"), [(4, 5)])]
  expect changes(first, collect) == [(:loses("tote"), [(4, 5)])]
  expect changes("table t: collect\nn\n0..5 => mug\n6..7 => tote", first).is_empty()
}
