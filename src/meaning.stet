// What a book means for one reader, read a row at a time. Only claims use this, and it shares no
// code with the compiler. `at` is the position of the table that's being read.
import ./book { Book, Cell, Row, Span, Table, Test }

// A reader has a value for each input, within its range.
pub spec fn is_reader(book: Book, reader: [Int]) -> Bool {
  reader.size == book.inputs.size
    and every at in 0..reader.size { book.inputs[at].low <= reader[at] <= book.inputs[at].high }
}

// No reader matches two rows of any unique table before this position.
pub spec fn is_unambiguous(book: Book, end: Int) -> Bool {
  every reader: List<Int> {
    every at, source in book.tables {
      if at < end and source.policy is :unique and is_reader(book, reader) {
        match_count(book, at, reader) <= 1
      }
    }
  }
}

// The reader matches both of two different rows.
pub spec fn matches_both(
  tables: [Table],
  at: Size,
  first: Int,
  second: Int,
  reader: [Int],
) -> Bool {
  at < tables.size
    and 0 <= first < second < tables[at].rows.size
    and row_matches(tables, at, tables[at].rows[first], reader)
    and row_matches(tables, at, tables[at].rows[second], reader)
}

// The table has a row at this position, and the reader matches it.
pub spec fn matches_row(tables: [Table], at: Size, row: Int, reader: [Int]) -> Bool {
  at < tables.size
    and 0 <= row < tables[at].rows.size
    and row_matches(tables, at, tables[at].rows[row], reader)
}

// The reader gets this row's offer: it matches, and the table collects or no earlier row matches.
pub spec fn gets_row(tables: [Table], at: Size, row: Int, reader: [Int]) -> Bool {
  matches_row(tables, at, row, reader)
    and (tables[at].policy is :collect
      or every earlier in 0..row { not matches_row(tables, at, earlier, reader) })
}

// `rows` has the position of each row that the reader matches, in rising order.
pub spec fn are_matching_rows(tables: [Table], at: Size, reader: [Int], rows: [Int]) -> Bool {
  (every row: Int { rows.has(row) == matches_row(tables, at, row, reader) })
    and every j in 0..rows.size {
      every i in 0..j { rows[i] < rows[j] }
    }
}

// How many of a table's rows match the reader.
pub spec fn match_count(book: Book, at: Size, reader: [Int]) -> Int {
  if at < book.tables.size {
    all_offers(book.tables, at, book.tables[at].rows, reader).size
  } else {
    0
  }
}

// What a table gives the reader.
pub spec fn offers(tables: [Table], at: Size, reader: [Int]) -> [Int] {
  decreases (at, 5, 0)

  if at >= tables.size { return [] }
  given = all_offers(tables, at, tables[at].rows, reader)
  if tables[at].policy is :collect or given.is_empty() { given } else { given[..1] }
}

// The offer of each row that matches, in the rows' order.
pub spec fn all_offers(tables: [Table], at: Size, rows: [Row], reader: [Int]) -> [Int] {
  decreases (at, 4, rows.size)

  last = rows.last() else return []
  earlier = all_offers(tables, at, rows[..rows.size - 1], reader)
  if row_matches(tables, at, last, reader) { earlier + [last.offer] } else { earlier }
}

pub spec fn row_matches(tables: [Table], at: Size, row: Row, reader: [Int]) -> Bool {
  decreases (at, 3, 0)

  every cell in row.cells { cell_matches(tables, at, cell, reader) }
}

pub spec fn cell_matches(tables: [Table], at: Size, cell: Cell, reader: [Int]) -> Bool {
  decreases (at, 2, 0)

  cell.is_negated != any each in cell.tests { passes(tables, at, each, reader) }
}

pub spec fn passes(tables: [Table], at: Size, condition: Test, reader: [Int]) -> Bool {
  decreases (at, 1, 0)

  match condition {
    :within(input, span) => input < reader.size and is_within(reader[input], span)
    :gives(source, offer) => source < at and offers(tables, source, reader).has(offer)
    :gives_nothing(source) => source < at and offers(tables, source, reader).is_empty()
  }
}

pub spec fn is_within(value: Int, span: Span) -> Bool {
  match span {
    :below(end) => value < end
    :at_most(end) => value <= end
    :above(end) => value > end
    :at_least(end) => value >= end
    :between(low, high) => low <= value <= high
  }
}
