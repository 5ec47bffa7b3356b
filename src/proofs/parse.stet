// The terms that the proofs about reading a file use.
part of parse

// A table reads only earlier ones, which have all their offers by then.
spec fn reads_earlier(book: Book, column: Column) -> Bool {
  if column is :link(source) { source < book.tables.size - 1 } else { true }
}

spec fn is_sound(book: Book, section: Section) -> Bool {
  has_no_doubtful_none(book.tables)
    and if section is :rows(columns) {
      every column in columns { reads_earlier(book, column) }
    } else {
      true
    }
}
