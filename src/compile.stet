// Turns each of a book's tables into a diagram that asks only about the inputs. Where a row
// reads an earlier table, that table's questions are merged in, so none is asked a second time.
import ./book { Book, Cell, Row, Span, Table, Test }
import ./diagram { Axis, Diagram }

const max_unmatched_examples = 3
const max_overlap_examples = 5

// A unique table has rows that can both apply.
pub data Conflict { source: Size, overlaps: List<Overlap> }

// A reader who matches two rows, and those rows' positions.
pub data Overlap { reader: List<Int>, first: Int, second: Int }

// There's a diagram for each table, whose answers are positions in the table's offers.
pub type Compiled { axes: List<Axis>, pub readonly diagrams: List<Diagram> }

// `ranks` has each input's place in the order of questions. This stops at the first conflict, since
// the tables after it may depend on how that's mended.
pub fn compile(book: Book, ranks: [Int]) -> Compiled {
  axes = axes_of(book, ranks)
  var built = List<Diagram>()
  for at, source in book.tables {
    if source.policy is :unique {
      overlaps = find_overlaps(axes, built, source)
      if not overlaps.is_empty() { fail Conflict { source: at, overlaps } }
    }

    built.push(compile_table(axes, built, source))
  }

  Compiled { axes, diagrams: built }
}

// A few of the readers who match none of a table's rows.
pub fn Compiled.unmatched(self, at: Size) -> List<List<Int>> {
  diagram.readers_given(@axes, @diagrams[at], [], max_unmatched_examples)
}

fn axes_of(book: Book, ranks: [Int]) -> List<Axis> {
  var axes = List<Axis>()
  for at, input in book.inputs {
    axes.push(Axis { low: input.low, high: input.high, rank: ranks[at] })
  }

  axes
}

fn compile_table(axes: [Axis], built: [Diagram], source: Table) -> Diagram {
  limit: Size = match source.policy {
    :first | :unique => 1
    :collect => source.rows.size
  }

  diagram.join_all(axes, source.rows.map(row => compile_row(axes, built, row, row.offer)), limit)
}

// Works out each reader's first two matching rows, and looks for answers that have both.
fn find_overlaps(axes: [Axis], built: [Diagram], source: Table) -> List<Overlap> {
  var rows = List<Diagram>()
  for at, row in source.rows { rows.push(compile_row(axes, built, row, at)) }
  first_two = diagram.join_all(axes, rows, 2)

  var overlaps = List<Overlap>()
  for node in first_two.nodes {
    :answer([first, second]) = node else continue
    for reader in diagram.readers_given(axes, first_two, [first, second], 1) {
      overlaps.push(Overlap { reader, first, second })
    }

    if overlaps.size >= max_overlap_examples { break }
  }

  overlaps.sorted_by(overlap => (overlap.first, overlap.second))
}

// Gives the label to the readers who match the row, and nothing to the rest.
fn compile_row(axes: [Axis], built: [Diagram], row: Row, label: Int) -> Diagram {
  var matched = diagram.constant([label])
  for cell in row.cells {
    operation: diagram.Operation = if cell.is_negated { :unless } else { :when }
    matched = diagram.combine(axes, operation, any_test(axes, built, cell), matched)
  }

  matched
}

fn any_test(axes: [Axis], built: [Diagram], cell: Cell) -> Diagram {
  diagram.join_all(axes, cell.tests.map(each => compile_test(axes, built, each)), 1)
}

fn compile_test(axes: [Axis], built: [Diagram], source: Test) -> Diagram {
  match source {
    :within(input, span) => {
      (low, high) = ends_of(span) else return diagram.constant([])
      diagram.between(axes, input, low, high)
    }
    :gives(at, offer) => diagram.combine(axes, :when_has(offer), built[at], diagram.constant([0]))
    :gives_nothing(at) => diagram.combine(axes, :unless, built[at], diagram.constant([0]))
  }
}

// Returns the lowest and highest numbers in a span, or none if it lies beyond all numbers.
fn ends_of(span: Span) -> (Int, Int)? {
  match span {
    :below(end) => (Int.min_value(), try end.checked_sub(1))
    :at_most(high) => (Int.min_value(), high)
    :above(end) => (try end.checked_add(1), Int.max_value())
    :at_least(low) => (low, Int.max_value())
    :between(low, high) => (low, high)
  }
}
