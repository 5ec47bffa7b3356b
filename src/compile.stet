// Turns each of a book's tables into a diagram that asks only about the inputs. Where a row
// reads an earlier table, that table's questions are merged in, so none is asked a second time.
part proofs/compile

import ./book { Book, Row, Table, Test }
import ./diagram { Axis, Budget, Diagram, is_in_range }
import ./meaning

const max_unmatched_examples = 3
const max_overlap_examples = 5

// A unique table has rows that can both apply.
pub data Conflict { source: Size, overlaps: List<Overlap> }

// A reader who matches two rows, and those rows' positions.
pub data Overlap { reader: List<Int>, first: Int, second: Int }

// The table is a unique one, and each of the examples is a possible reader who matches both rows.
pub spec fn Conflict.is_real(self, book: Book) -> Bool {
  @source < book.tables.size
    and book.tables[@source].policy is :unique
    and @overlaps.size > 0
    and every overlap in @overlaps {
      meaning.is_reader(book, overlap.reader)
        and meaning.matches_both(
          book.tables, @source, overlap.first, overlap.second, overlap.reader,
        )
    }
}

// There's a diagram for each table, whose answers are positions in the table's offers.
pub type Compiled { pub readonly axes: List<Axis>, pub readonly diagrams: List<Diagram> }
  // No path asks about an input twice, and every branch can be taken.
  claim every tree in @diagrams { tree.is_orderly(@axes) }

// Every table gives every reader just what its rows say.
pub spec fn Compiled.is_right_for(self, book: Book) -> Bool {
  @diagrams.size == book.tables.size and has_ranges_of(@axes, book) and every reader: List<Int> {
    if meaning.is_reader(book, reader) { gives_offers(@diagrams, book.tables, reader) }
  }
}

spec fn has_ranges_of(axes: [Axis], book: Book) -> Bool {
  axes.size == book.inputs.size
    and every at, input in book.inputs { axes[at].low == input.low and axes[at].high == input.high }
}

spec fn gives_offers(diagrams: [Diagram], tables: [Table], reader: [Int]) -> Bool {
  every at, tree in diagrams { tree.answer(reader) == meaning.offers(tables, at, reader) }
}

// `ranks` has each input's place in the order of questions. This stops at the first conflict, since
// the tables after it may depend on how that's mended.
pub fn compile(book: Book, ranks: [Int], edit budget: Budget) -> Compiled {
  claim if succeeds {
    result.is_right_for(book) and meaning.is_unambiguous(book, book.tables.size)
  }

  claim if fails Conflict(conflict) { conflict.is_real(book) }

  axes = axes_of(book, ranks)
  var built = List<Diagram>()
  for at, source in book.tables {
    // A conflict in an earlier table would have ended the loop.
    invariant built.size == at and meaning.is_unambiguous(book, at)

    // The earlier tables' diagrams are right, so a row can read those in place of the tables.
    invariant every reader: List<Int> {
      if is_in_range(axes, reader) { gives_offers(built, book.tables, reader) }
    }

    scope = Scope { axes, tables: book.tables, built }
    if source.policy is :unique {
      overlaps = scope.find_overlaps(edit budget)
      if not overlaps.is_empty() { fail Conflict { source: at, overlaps } }
    }

    tree = scope.compile_table(edit budget)
    built.push(tree)
  }

  Compiled { axes, diagrams: built }
}

// A few of the readers who match none of a table's rows.
pub fn Compiled.unmatched(self, at: Size) -> List<List<Int>> {
  // Each of them is a possible reader, and matches no row.
  claim every book: Book {
    if @is_right_for(book) {
      every reader in result {
        meaning.is_reader(book, reader) and meaning.match_count(book, at, reader) == 0
      }
    }
  }

  // If none is shown, there's none.
  claim every book: Book {
    every reader: List<Int> {
      if @is_right_for(book) and result.is_empty() and meaning.is_reader(book, reader) {
        meaning.match_count(book, at, reader) > 0
      }
    }
  }

  diagram.readers_given(@axes, @diagrams[at], [], max_unmatched_examples)
}

fn axes_of(book: Book, ranks: [Int]) -> List<Axis> {
  claim has_ranges_of(result, book)

  var axes = List<Axis>()
  for at, input in book.inputs {
    axes.push(Axis { low: input.low, high: input.high, rank: ranks[at] })
  }

  axes
}

// A book partway through being compiled. The current table is the first that has no diagram yet.
type Scope { axes: [Axis], tables: [Table], built: [Diagram] }
  claim @built.size < @tables.size
  claim every reader: List<Int> {
    if is_in_range(@axes, reader) { gives_offers(@built, @tables, reader) }
  }
  claim every tree in @built { tree.is_orderly(@axes) }

fn Scope.compile_table(self, edit budget: Budget) -> Diagram {
  claim if succeeds { result.is_orderly(@axes) }
  claim every reader: List<Int> {
    if succeeds and is_in_range(@axes, reader) {
      result.answer(reader) == meaning.offers(@tables, @built.size, reader)
    }
  }

  source = @tables[@built.size]
  limit: Size = match source.policy {
    :first | :unique => 1
    :collect => source.rows.size
  }

  labels = source.rows.map(row => row.offer)
  prove every reader: List<Int> {
    @matching_labels(source.rows, labels, labels.size, reader)
        == meaning.all_offers(@tables, @built.size, source.rows, reader)
      and @matching_labels(source.rows, labels, labels.size, reader).size <= labels.size
  } by {
    labels_are_offers(self, source.rows, labels, labels.size, reader)
  }

  @join_rows(source.rows, labels, limit, edit budget)
}

// Works out each reader's first two matching rows, and looks for answers that have both.
fn Scope.find_overlaps(self, edit budget: Budget) -> List<Overlap> {
  claim if succeeds {
    every overlap in result { @is_real(overlap) }
  }

  claim every reader: List<Int> {
    if succeeds and result.is_empty() and is_in_range(@axes, reader) {
      meaning.all_offers(@tables, @built.size, @tables[@built.size].rows, reader).size <= 1
    }
  }

  rows = @tables[@built.size].rows
  positions: List<Int> = List.filled_by(rows.size, at => at)
  first_two = @join_rows(rows, positions, 2, edit budget)
  prove every reader: List<Int> {
    @lists_matches(rows, rows.size, reader, @matching_labels(rows, positions, rows.size, reader))
  } by {
    labels_are_positions(self, rows, positions, rows.size, reader)
  }

  prove every reader: List<Int> {
    first_two.answer(reader).is_empty() or any node in first_two.nodes {
      node is :answer(answer) and answer == first_two.answer(reader)
    }
  } by {
    diagram.answer_is_a_node(first_two.nodes, first_two.root, reader)
  }

  var overlaps = List<Overlap>()
  for at, node in first_two.nodes {
    invariant every overlap in overlaps { @is_real(overlap) }
    invariant every reader: List<Int> {
      every seen in first_two.nodes[..at] {
        if overlaps.is_empty()
            and is_in_range(@axes, reader)
            and seen is :answer(pair)
            and pair.size == 2 {
          first_two.answer(reader) != pair
        }
      }
    }

    :answer([first, second]) = node else continue
    for reader in diagram.readers_given(@axes, first_two, [first, second], 1) {
      overlaps.push(Overlap { reader, first, second })
    }

    if overlaps.size >= max_overlap_examples { break }
  }

  overlaps.sorted_by(overlap => (overlap.first, overlap.second))
}

// Gives each reader the labels of the rows that they match, up to a limit.
fn Scope.join_rows(self, rows: [Row], labels: [Int], limit: Size, edit budget: Budget) -> Diagram {
  claim if succeeds { result.is_orderly(@axes) }
  claim every reader: List<Int> {
    if succeeds and is_in_range(@axes, reader) {
      result.answer(reader)
        == diagram.cut_off(@matching_labels(rows, labels, rows.size, reader), limit)
    }
  }

  var parts = List<Diagram>()
  for at, row in rows {
    invariant every reader: List<Int> {
      if is_in_range(@axes, reader) {
        diagram.all_answers(parts, reader) == @matching_labels(rows, labels, at, reader)
      }
    }

    parts.push(@compile_row(row, labels[at], edit budget))
  }

  diagram.join_all(@axes, parts, limit, edit budget)
}

fn Scope.compile_row(self, row: Row, label: Int, edit budget: Budget) -> Diagram {
  claim if succeeds { result.is_orderly(@axes) }
  claim every reader: List<Int> {
    if succeeds and is_in_range(@axes, reader) {
      result.answer(reader) == if @matches(row, reader) { [label] } else { [] }
    }
  }

  var matched = diagram.constant([label])
  for at, cell in row.cells {
    invariant every reader: List<Int> {
      if is_in_range(@axes, reader) {
        matched.answer(reader)
          == if every done in row.cells[..at] {
            meaning.cell_matches(@tables, @built.size, done, reader)
          } {
            [label]
          } else {
            []
          }
      }
    }

    operation: diagram.Operation = if cell.is_negated { :unless } else { :when }
    condition = @any_test(cell.tests, edit budget)
    matched = diagram.combine(@axes, operation, condition, matched, edit budget)
  }

  matched
}

fn Scope.any_test(self, tests: [Test], edit budget: Budget) -> Diagram {
  claim if succeeds { result.is_orderly(@axes) }
  claim every reader: List<Int> {
    if succeeds and is_in_range(@axes, reader) {
      (result.answer(reader).size > 0) == any each in tests { @passes(each, reader) }
    }
  }

  var parts = List<Diagram>()
  for at, each in tests {
    invariant every reader: List<Int> {
      if is_in_range(@axes, reader) {
        (diagram.all_answers(parts, reader).size > 0)
          == any done in tests[..at] { @passes(done, reader) }
      }
    }

    parts.push(@compile_test(each, edit budget))
  }

  diagram.join_all(@axes, parts, 1, edit budget)
}

fn Scope.compile_test(self, source: Test, edit budget: Budget) -> Diagram {
  claim if succeeds { result.is_orderly(@axes) }
  claim every reader: List<Int> {
    if succeeds and is_in_range(@axes, reader) {
      (result.answer(reader).size > 0) == @passes(source, reader)
    }
  }

  yes = diagram.constant([0])
  match source {
    :within(input, span) => {
      (low, high) = span.ends() else return diagram.constant([])
      diagram.between(@axes, input, low, high)
    }
    :gives(at, offer) => diagram.combine(@axes, :when_has(offer), @built[at], yes, edit budget)
    :gives_nothing(at) => diagram.combine(@axes, :unless, @built[at], yes, edit budget)
  }
}
