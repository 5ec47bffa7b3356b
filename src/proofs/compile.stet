// The terms and lemmas that the proofs about compiling use.
part of compile

spec fn Scope.matches(self, row: Row, reader: [Int]) -> Bool {
  meaning.row_matches(@tables, @built.size, row, reader)
}

spec fn Scope.passes(self, condition: Test, reader: [Int]) -> Bool {
  meaning.passes(@tables, @built.size, condition, reader)
}

// The label of each matching row among the first `count`, in order.
spec fn Scope.matching_labels(
  self,
  rows: [Row],
  labels: [Int],
  count: Int,
  reader: [Int],
) -> [Int] {
  decreases count

  if not 0 < count <= min(rows.size, labels.size) { return [] }
  @matching_labels(rows, labels, count - 1, reader)
    + if @matches(rows[count - 1], reader) { [labels[count - 1]] } else { [] }
}

spec fn Scope.is_real(self, overlap: Overlap) -> Bool {
  is_in_range(@axes, overlap.reader)
    and meaning.matches_both(@tables, @built.size, overlap.first, overlap.second, overlap.reader)
}

// `found` has the position of each matching row among the first `count`, in order.
spec fn Scope.lists_matches(self, rows: [Row], count: Int, reader: [Int], found: [Int]) -> Bool {
  0 <= count <= rows.size
    and found.size == meaning.all_offers(@tables, @built.size, rows[..count], reader).size
    and (every at in found { 0 <= at < count and @matches(rows[at], reader) })
    and every k in 1..found.size { found[k - 1] < found[k] }
}

proof fn labels_are_positions(scope: Scope, rows: [Row], labels: [Int], count: Int, reader: [Int]) {
  require 0 <= count <= rows.size == labels.size and every at, label in labels { label == at }
  claim scope.lists_matches(rows, count, reader, scope.matching_labels(rows, labels, count, reader))
  decreases count

  if count > 0 { labels_are_positions(scope, rows, labels, count - 1, reader) }
}

proof fn labels_are_offers(scope: Scope, rows: [Row], labels: [Int], count: Int, reader: [Int]) {
  require 0 <= count <= rows.size == labels.size
    and every at, row in rows { labels[at] == row.offer }
  claim scope.matching_labels(rows, labels, count, reader)
    == meaning.all_offers(scope.tables, scope.built.size, rows[..count], reader)
  claim scope.matching_labels(rows, labels, count, reader).size <= count
  decreases count

  if count > 0 { labels_are_offers(scope, rows, labels, count - 1, reader) }
}
