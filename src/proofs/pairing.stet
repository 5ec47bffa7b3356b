// The terms and lemmas that the proofs about pairing use.
part of pairing

spec fn MovedInput.is_for(self, own: Input, inputs: [Input]) -> Bool {
  inputs.find_where(each => each.name == own.name) == @position
    and @position < inputs.size
    and every value: Int {
      every own_value: Int {
        if is_same_value(inputs[@position], value, own, own_value) { @stands_for(value, own_value) }
      }
    }
}

// A value in the joint book is this one in the version.
spec fn MovedInput.stands_for(self, value: Int, own: Int) -> Bool {
  if @own_choices.is_empty() {
    value == own
  } else {
    0 <= value < @own_choices.size and @own_choices[value] == own
  }
}

spec fn accepts(tests: [Test], value: Int) -> Bool {
  any each in tests { each is :within(_, span) and meaning.is_within(value, span) }
}

// A reader who has come to a table in some book.
spec data Reading { tables: List<Table>, at: Size, reader: List<Int> }

spec fn Move.fits(self, reader: [Int], own: [Int]) -> Bool {
  own.size == @inputs.size and every at, moved in @inputs {
    moved.position < reader.size and moved.stands_for(reader[moved.position], own[at])
  }
}

// It's the same reader at the same table, and the tables before it have given them the same offers.
spec fn Move.agree(self, own: Reading, joint: Reading) -> Bool {
  joint.at == @first_table + own.at
    and @fits(joint.reader, own.reader)
    and every source in 0..own.at {
      meaning.offers(joint.tables, Size(@first_table + source), joint.reader)
        == meaning.offers(own.tables, Size(source), own.reader)
    }
}

spec fn Reading.passes_any(self, tests: [Test]) -> Bool {
  any each in tests { meaning.passes(@tables, @at, each, @reader) }
}

spec fn Move.keeps_tests(self, tests: [Test], moved: [Test]) -> Bool {
  every own: Reading {
    every joint: Reading {
      if @agree(own, joint) { joint.passes_any(moved) == own.passes_any(tests) }
    }
  }
}

spec fn Move.keeps_cell(self, cell: Cell, moved: Cell) -> Bool {
  moved.is_negated == cell.is_negated and @keeps_tests(cell.tests, moved.tests)
}

spec fn Move.keeps_row(self, row: Row, moved: Row) -> Bool {
  moved.offer == row.offer
    and moved.cells.size == row.cells.size
    and every at, cell in row.cells { @keeps_cell(cell, moved.cells[at]) }
}

spec fn Move.keeps_rows(self, rows: [Row], moved: [Row]) -> Bool {
  moved.size == rows.size and every at, row in rows { @keeps_row(row, moved[at]) }
}

spec fn Move.keeps_table(self, source: Table, moved: Table) -> Bool {
  is_alike(source, moved) and @keeps_rows(source.rows, moved.rows)
}

// The move takes each input to the one of the same name.
spec fn Move.is_for(self, own_inputs: [Input], inputs: [Input]) -> Bool {
  @inputs.size == own_inputs.size
    and every at, moved in @inputs { moved.is_for(own_inputs[at], inputs) }
}

// The joint book's tables are these ones, from the move's first table on.
spec fn Move.keeps_tables(self, tables: [Table], joint: [Table]) -> Bool {
  @first_table + tables.size <= joint.size
    and every at, source in tables { @keeps_table(source, joint[@first_table + at]) }
}

proof fn rows_give_alike(move: Move, own: Reading, joint: Reading, rows: [Row], moved: [Row]) {
  require move.agree(own, joint) and move.keeps_rows(rows, moved)
  claim meaning.all_offers(joint.tables, joint.at, moved, joint.reader)
    == meaning.all_offers(own.tables, own.at, rows, own.reader)
  decreases rows.size

  last = rows.size - 1
  if last >= 0 {
    rows_give_alike(move, own, joint, rows[..last], moved[..last])
  }
}

proof fn tables_give_alike(
  move: Move,
  version: Book,
  joint: Book,
  at: Size,
  own: [Int],
  reader: [Int],
) {
  require move.keeps_tables(version.tables, joint.tables)
    and move.fits(reader, own)
    and at < version.tables.size
  claim meaning.offers(joint.tables, Size(move.first_table + at), reader)
    == meaning.offers(version.tables, at, own)
  decreases at

  joint_at = Size(move.first_table + at)
  prove every source in 0..at {
    meaning.offers(joint.tables, Size(move.first_table + source), reader)
      == meaning.offers(version.tables, Size(source), own)
  } by {
    tables_give_alike(move, version, joint, Size(source), own, reader)
  }

  rows_give_alike(
    move,
    Reading { tables: version.tables, at, reader: own },
    Reading { tables: joint.tables, at: joint_at, reader },
    version.tables[at].rows,
    joint.tables[joint_at].rows,
  )
}

proof fn moving_keeps_offers(move: Move, version: Book, joint: Book) {
  require move.is_for(version.inputs, joint.inputs)
    and move.keeps_tables(version.tables, joint.tables)
  claim has_version(joint, version, move.first_table)

  prove every at in 0..version.tables.size {
    every reader: List<Int> {
      every own: List<Int> {
        if is_same_reader(joint.inputs, reader, version.inputs, own) {
          meaning.offers(joint.tables, Size(move.first_table + at), reader)
            == meaning.offers(version.tables, Size(at), own)
        }
      }
    }
  } by {
    tables_give_alike(move, version, joint, Size(at), own, reader)
  }
}
