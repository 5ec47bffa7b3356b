// Compiles a table's rows, each to a diagram that asks only about the inputs. Where a row reads an
// earlier table, that table's questions are merged in, so none is asked a second time.
part proofs/scope

import ./book { Row, Table, Test }
import ./budget { Budget }
import ./diagram { Axis, Diagram, Operation, is_in_range }
import ./form { Form, gives_offers }
import ./meaning

// A book partway through being compiled. The current table is the first that has no form yet.
pub type Scope {
  pub readonly axes: [Axis],
  pub readonly tables: [Table],
  pub readonly built: [Form],
}
  claim @built.size < @tables.size
  claim every reader: List<Int> {
    if is_in_range(@axes, reader) { gives_offers(@built, @tables, reader) }
  }
  claim every form in @built { form.is_orderly(@axes) }

pub fn Scope.new(axes: [Axis], tables: [Table], built: [Form]) -> Scope {
  proved require built.size < tables.size and every form in built { form.is_orderly(axes) }
  proved require every reader: List<Int> {
    if is_in_range(axes, reader) { gives_offers(built, tables, reader) }
  }

  Scope { axes, tables, built }
}

pub fn Scope.current(self) -> read Table { @tables[@built.size] }

// A diagram for each of the table's rows, which gives the row's offer to the readers who match it.
pub fn Scope.rows_by_offer(self, edit budget: Budget) -> List<Diagram> {
  claim if succeeds { @are_rows(result) }
  claim every reader: List<Int> {
    if succeeds and is_in_range(@axes, reader) {
      diagram.all_answers(result, reader)
          == meaning.all_offers(@tables, @built.size, @current().rows, reader)
        and diagram.all_answers(result, reader).size <= result.size
    }
  }

  rows = @current().rows
  offers = rows.map(row => row.offer)
  prove every reader: List<Int> {
    @matching_labels(rows, offers, rows.size, reader)
        == meaning.all_offers(@tables, @built.size, rows, reader)
      and @matching_labels(rows, offers, rows.size, reader).size <= rows.size
  } by {
    labels_are_offers(self, rows, offers, rows.size, reader)
  }

  @compile_rows(rows, offers, edit budget)
}

// The same, but each gives its row's position.
pub fn Scope.rows_by_position(self, edit budget: Budget) -> List<Diagram> {
  claim if succeeds {
    result.size == @current().rows.size and every row in result { row.is_orderly(@axes) }
  }

  claim every reader: List<Int> {
    if succeeds and is_in_range(@axes, reader) {
      meaning.are_matching_rows(@tables, @built.size, reader, diagram.all_answers(result, reader))
        and @lists_rows(result.size, reader, diagram.all_answers(result, reader))
    }
  }

  rows = @current().rows
  positions: List<Int> = List.filled_by(rows.size, at => at)
  prove every reader: List<Int> {
    @lists_rows(rows.size, reader, @matching_labels(rows, positions, rows.size, reader))
  } by {
    labels_list_rows(self, positions, rows.size, reader)
  }

  @compile_rows(rows, positions, edit budget)
}

// Each row's diagram gives its label to the readers who match it.
fn Scope.compile_rows(self, rows: [Row], labels: [Int], edit budget: Budget) -> List<Diagram> {
  claim if succeeds {
    result.size == rows.size and every part in result { part.is_orderly(@axes) }
  }

  claim every reader: List<Int> {
    if succeeds and is_in_range(@axes, reader) {
      diagram.all_answers(result, reader) == @matching_labels(rows, labels, rows.size, reader)
        and every at, row in rows {
          (result[at].answer(reader).size > 0) == @matches(row, reader)
        }
    }
  }

  var parts = List<Diagram>()
  for at, row in rows {
    invariant every reader: List<Int> {
      if is_in_range(@axes, reader) {
        diagram.all_answers(parts, reader) == @matching_labels(rows, labels, at, reader)
      }
    }

    parts.push(@compile_row(row, labels[at], edit budget))
  }

  parts
}

pub fn Scope.compile_row(self, row: Row, label: Int, edit budget: Budget) -> Diagram {
  claim if succeeds { result.is_orderly(@axes) }
  claim every reader: List<Int> {
    if succeeds and is_in_range(@axes, reader) {
      result.answer(reader) == if @matches(row, reader) { [label] } else { [] }
    }
  }

  var matched = diagram.constant([label])
  for at, cell in row.cells {
    invariant every reader: List<Int> {
      if is_in_range(@axes, reader) {
        matched.answer(reader)
          == if every done in row.cells[..at] {
            meaning.cell_matches(@tables, @built.size, done, reader)
          } {
            [label]
          } else {
            []
          }
      }
    }

    operation: Operation = if cell.is_negated { :unless } else { :when }
    condition = @any_test(cell.tests, edit budget)
    matched = diagram.combine(@axes, operation, condition, matched, edit budget)
  }

  matched
}

fn Scope.any_test(self, tests: [Test], edit budget: Budget) -> Diagram {
  claim if succeeds { result.is_orderly(@axes) }
  claim every reader: List<Int> {
    if succeeds and is_in_range(@axes, reader) {
      (result.answer(reader).size > 0) == any each in tests { @passes(each, reader) }
    }
  }

  var parts = List<Diagram>()
  for at, each in tests {
    invariant every reader: List<Int> {
      if is_in_range(@axes, reader) {
        (diagram.all_answers(parts, reader).size > 0)
          == any done in tests[..at] { @passes(done, reader) }
      }
    }

    parts.push(@compile_test(each, edit budget))
  }

  diagram.join_all(@axes, parts, 1, edit budget)
}

fn Scope.compile_test(self, source: Test, edit budget: Budget) -> Diagram {
  claim if succeeds { result.is_orderly(@axes) }
  claim every reader: List<Int> {
    if succeeds and is_in_range(@axes, reader) {
      (result.answer(reader).size > 0) == @passes(source, reader)
    }
  }

  match source {
    :within(input, span) => {
      (low, high) = span.ends() else return diagram.constant([])
      diagram.between(@axes, input, low, high)
    }
    :gives(at, offer) => @read_table(at, source, :when_has(offer), edit budget)
    :gives_nothing(at) => @read_table(at, source, :unless, edit budget)
  }
}

// `operation` makes the test on the table's answer.
fn Scope.read_table(
  self,
  at: Size,
  source: Test,
  operation: Operation,
  edit budget: Budget,
) -> Diagram {
  proved require match source {
    :gives(linked, offer) => linked == at and operation is :when_has(item) and item == offer
    :gives_nothing(linked) => linked == at and operation is :unless
    :within(_, _) => false
  }

  claim if succeeds { result.is_orderly(@axes) }
  claim every reader: List<Int> {
    if succeeds and is_in_range(@axes, reader) {
      (result.answer(reader).size > 0) == @passes(source, reader)
    }
  }

  match @built[at] {
    :whole(tree) => diagram.combine(@axes, operation, tree, diagram.always_true(), edit budget)
    :split(_, tests) => tests.get(source) else panic("a split table has every test that reads it")
  }
}
