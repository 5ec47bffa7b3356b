// Works out which inputs each of a book's tables depends on, even through other tables.
import ./book { Book, Cell }

// A table's inputs: in all, by row and by offer.
pub data Reach { all: List<Size>, by_row: List<List<Size>>, by_offer: List<Set<Size>> }

pub fn of_tables(book: Book) -> List<Reach> { through_cells(book, _ => true) }

// Each table's reach, as if it only had the cells that count.
pub fn through_cells(book: Book, counts: fn(Cell) -> Bool) -> List<Reach> {
  var reaches = List<Reach>()
  for source in book.tables {
    var by_row = List<List<Size>>(), by_offer = List.filled(source.offers.size, Set<Size>())
    for row in source.rows {
      var inputs = Set<Size>()
      for cell in row.cells {
        if counts(cell) { add_inputs(edit inputs, book, cell, reaches) }
      }

      by_offer[row.offer].add_all(inputs)
      by_row.push(inputs.keys())
    }

    reaches.push(Reach { all: narrowest_first(by_row), by_row, by_offer })
  }

  reaches
}

// How many inputs the cell depends on.
pub fn width_of(book: Book, cell: Cell, reaches: [Reach]) -> Size {
  var inputs = Set<Size>()
  add_inputs(edit inputs, book, cell, reaches)
  inputs.size
}

fn add_inputs(edit inputs: Set<Size>, book: Book, cell: Cell, reaches: [Reach]) {
  for part in cell.tests {
    match part {
      :within(input, _) => _ = inputs.add(input)

      // Whether a collect table gives an offer depends only on the rows that give it.
      :gives(source, offer) if book.tables[source].policy is :collect =>
        inputs.add_all(reaches[source].by_offer[offer])
      :gives(source, _) | :gives_nothing(source) => inputs.extend(reaches[source].all)
    }
  }
}

// The fewer inputs a row has, the more closely it ties them together, unless it has only one.
pub fn narrowest_first(rows: [List<Size>]) -> List<Size> {
  var inputs = Set<Size>()
  for row in rows.sorted_by(each => (each.size == 1, each.size)) { inputs.extend(row) }
  inputs.keys()
}

// The tables that another one reads.
pub fn feeders(book: Book) -> Set<Size> {
  var found = Set<Size>()
  for source in book.tables {
    for row in source.rows {
      for cell in row.cells {
        for part in cell.tests {
          if part is :gives(at, _) | :gives_nothing(at) { found.add(at) }
        }
      }
    }
  }

  found
}
