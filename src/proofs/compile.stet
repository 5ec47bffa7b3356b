// The lemmas that the proofs about readers who match no row use.
part of compile

proof fn no_offers_is_no_match(tables: [Table], at: Size, rows: [Row], reader: [Int]) {
  claim meaning.all_offers(tables, at, rows, reader).is_empty()
    == every row in rows { not meaning.row_matches(tables, at, row, reader) }
  decreases rows.size

  if rows.size > 0 {
    no_offers_is_no_match(tables, at, rows[..rows.size - 1], reader)
  }
}

proof fn nothing_found_is_no_match(book: Book, at: Size, groups: Split, reader: [Int]) {
  require at < book.tables.size and every row: Int {
    groups.finds(reader, row) == meaning.matches_row(book.tables, at, row, reader)
  }

  claim split.finds_nothing(groups.nodes, groups.root, reader)
    == (meaning.match_count(book, at, reader) == 0)

  no_offers_is_no_match(book.tables, at, book.tables[at].rows, reader)
}
