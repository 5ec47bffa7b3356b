// The terms and lemmas that the proofs about compiling rows use.
part of scope

pub spec fn Scope.matches(self, row: Row, reader: [Int]) -> Bool {
  meaning.row_matches(@tables, @built.size, row, reader)
}

spec fn Scope.passes(self, condition: Test, reader: [Int]) -> Bool {
  meaning.passes(@tables, @built.size, condition, reader)
}

// The label of each matching row among the first `count`, in order.
spec fn Scope.matching_labels(
  self,
  rows: [Row],
  labels: [Int],
  count: Int,
  reader: [Int],
) -> [Int] {
  decreases count

  if not 0 < count <= min(rows.size, labels.size) { return [] }
  @matching_labels(rows, labels, count - 1, reader)
    + if @matches(rows[count - 1], reader) { [labels[count - 1]] } else { [] }
}

// `found` has just the current table's matching rows among the first `count`, in rising order.
pub spec fn Scope.lists_rows(self, count: Int, reader: [Int], found: [Int]) -> Bool {
  rows = @current().rows
  found.size <= count <= rows.size
    and found.size == meaning.all_offers(@tables, @built.size, rows[..count], reader).size
    and (every row in found { meaning.matches_row(@tables, @built.size, row, reader) })
    and (every row: Int {
      found.has(row) == (row < count and meaning.matches_row(@tables, @built.size, row, reader))
    })
    and every j in 0..found.size {
      every i in 0..j { found[i] < found[j] }
    }
}

proof fn labels_list_rows(scope: Scope, labels: [Int], count: Int, reader: [Int]) {
  require 0 <= count <= scope.current().rows.size == labels.size
    and every at, label in labels { label == at }
  claim scope.lists_rows(
    count,
    reader,
    scope.matching_labels(scope.current().rows, labels, count, reader),
  )
  decreases count

  if count > 0 { labels_list_rows(scope, labels, count - 1, reader) }
}

proof fn labels_are_offers(scope: Scope, rows: [Row], labels: [Int], count: Int, reader: [Int]) {
  require 0 <= count <= rows.size == labels.size
    and every at, row in rows { labels[at] == row.offer }
  claim scope.matching_labels(rows, labels, count, reader)
    == meaning.all_offers(scope.tables, scope.built.size, rows[..count], reader)
  claim scope.matching_labels(rows, labels, count, reader).size <= count
  decreases count

  if count > 0 { labels_are_offers(scope, rows, labels, count - 1, reader) }
}

// There's a diagram for each of the current table's rows, which says whether it matches.
pub spec fn Scope.are_rows(self, rows: [Diagram]) -> Bool {
  rows.size == @current().rows.size
    and (every row in rows { row.is_orderly(@axes) })
    and every reader: List<Int> {
      every at, row in @current().rows {
        if is_in_range(@axes, reader) {
          (rows[at].answer(reader).size > 0) == @matches(row, reader)
        }
      }
    }
}
