// The terms and lemmas that the proofs about compiling use.
part of compile

spec fn Scope.matches(self, row: Row, reader: [Int]) -> Bool {
  meaning.row_matches(@tables, @built.size, row, reader)
}

spec fn Scope.passes(self, condition: Test, reader: [Int]) -> Bool {
  meaning.passes(@tables, @built.size, condition, reader)
}

// The label of each matching row among the first `count`, in order.
spec fn Scope.matching_labels(
  self,
  rows: [Row],
  labels: [Int],
  count: Int,
  reader: [Int],
) -> [Int] {
  decreases count

  if not 0 < count <= min(rows.size, labels.size) { return [] }
  @matching_labels(rows, labels, count - 1, reader)
    + if @matches(rows[count - 1], reader) { [labels[count - 1]] } else { [] }
}

spec fn Scope.is_real(self, overlap: Overlap) -> Bool {
  is_in_range(@axes, overlap.reader)
    and meaning.matches_both(@tables, @built.size, overlap.first, overlap.second, overlap.reader)
}

spec fn Overlap.is_answer_of(self, axes: [Axis], tree: Diagram) -> Bool {
  is_in_range(axes, @reader) and tree.answer(@reader) == [@first, @second]
}

// The two rows come one after the other, among those that the reader matches.
spec fn Overlap.is_among(self, axes: [Axis], rows: [Diagram]) -> Bool {
  matched = diagram.all_answers(rows, @reader)
  is_in_range(axes, @reader)
    and any at in 1..matched.size { matched[at - 1] == @first and matched[at] == @second }
}

// `found` has just the current table's matching rows among the first `count`, in rising order.
spec fn Scope.lists_rows(self, count: Int, reader: [Int], found: [Int]) -> Bool {
  rows = @tables[@built.size].rows
  found.size <= count <= rows.size
    and found.size == meaning.all_offers(@tables, @built.size, rows[..count], reader).size
    and (every row: Int {
      found.has(row) == (row < count and meaning.matches_row(@tables, @built.size, row, reader))
    })
    and every j in 0..found.size {
      every i in 0..j { found[i] < found[j] }
    }
}

proof fn labels_list_rows(scope: Scope, labels: [Int], count: Int, reader: [Int]) {
  require 0 <= count <= scope.tables[scope.built.size].rows.size == labels.size
    and every at, label in labels { label == at }
  claim scope.lists_rows(
    count,
    reader,
    scope.matching_labels(scope.tables[scope.built.size].rows, labels, count, reader),
  )
  decreases count

  if count > 0 { labels_list_rows(scope, labels, count - 1, reader) }
}

proof fn labels_are_offers(scope: Scope, rows: [Row], labels: [Int], count: Int, reader: [Int]) {
  require 0 <= count <= rows.size == labels.size
    and every at, row in rows { labels[at] == row.offer }
  claim scope.matching_labels(rows, labels, count, reader)
    == meaning.all_offers(scope.tables, scope.built.size, rows[..count], reader)
  claim scope.matching_labels(rows, labels, count, reader).size <= count
  decreases count

  if count > 0 { labels_are_offers(scope, rows, labels, count - 1, reader) }
}

// There's a diagram for each of the current table's rows, which says whether it matches.
spec fn Scope.are_rows(self, rows: [Diagram]) -> Bool {
  rows.size == @tables[@built.size].rows.size
    and (every row in rows { row.is_orderly(@axes) })
    and every reader: List<Int> {
      every at, row in @tables[@built.size].rows {
        if is_in_range(@axes, reader) {
          (rows[at].answer(reader).size > 0) == @matches(row, reader)
        }
      }
    }
}

// The diagram says who passes a test that reads a table.
spec fn Scope.is_test(self, condition: Test, tree: Diagram) -> Bool {
  tree.is_orderly(@axes) and every reader: List<Int> {
    if is_in_range(@axes, reader) {
      (tree.answer(reader).size > 0)
        == meaning.passes(@tables, Size(@tables.size), condition, reader)
    }
  }
}

// The current table's first `count` rows give the reader this offer or, without one, anything.
spec fn Scope.has_offer(self, count: Int, offer: Int?, reader: [Int]) -> Bool {
  rows = @tables[@built.size].rows
  if not 0 <= count <= rows.size { return false }
  given = meaning.all_offers(@tables, @built.size, rows[..count], reader)
  if offer is some(wanted) { given.has(wanted) } else { given.size > 0 }
}

proof fn no_offers_is_no_match(tables: [Table], at: Size, rows: [Row], reader: [Int]) {
  claim meaning.all_offers(tables, at, rows, reader).is_empty()
    == every row in rows { not meaning.row_matches(tables, at, row, reader) }
  decreases rows.size

  if rows.size > 0 {
    no_offers_is_no_match(tables, at, rows[..rows.size - 1], reader)
  }
}

proof fn nothing_found_is_no_match(book: Book, at: Size, groups: Split, reader: [Int]) {
  require at < book.tables.size and every row: Int {
    groups.finds(reader, row) == meaning.matches_row(book.tables, at, row, reader)
  }

  claim split.finds_nothing(groups.nodes, groups.root, reader)
    == (meaning.match_count(book, at, reader) == 0)

  no_offers_is_no_match(book.tables, at, book.tables[at].rows, reader)
}
