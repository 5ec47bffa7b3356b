// The terms that the proofs about choosing a form use.
part of form_choice

// The diagram says who passes a test that reads a table.
spec fn is_test(scope: Scope, condition: Test, tree: Diagram) -> Bool {
  tree.is_orderly(scope.axes) and every reader: List<Int> {
    if is_in_range(scope.axes, reader) {
      (tree.answer(reader).size > 0)
        == meaning.passes(scope.tables, Size(scope.tables.size), condition, reader)
    }
  }
}

// The current table's first `count` rows give the reader this offer or, without one, anything.
spec fn has_offer(scope: Scope, count: Int, offer: Int?, reader: [Int]) -> Bool {
  rows = scope.current().rows
  if not 0 <= count <= rows.size { return false }
  given = meaning.all_offers(scope.tables, scope.built.size, rows[..count], reader)
  if offer is some(wanted) { given.has(wanted) } else { given.size > 0 }
}
