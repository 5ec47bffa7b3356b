// Turns each of a book's tables into a diagram that asks only about the inputs. Where a row
// reads an earlier table, that table's questions are merged in, so none is asked a second time.
import ./book { Book, Row, Span, Table, Test }
import ./diagram { Axis, Budget, Diagram }

const max_unmatched_examples = 3
const max_overlap_examples = 5

// A unique table has rows that can both apply.
pub data Conflict { source: Size, overlaps: List<Overlap> }

// A reader who matches two rows, and those rows' positions.
pub data Overlap { reader: List<Int>, first: Int, second: Int }

// There's a diagram for each table, whose answers are positions in the table's offers.
pub type Compiled { axes: List<Axis>, pub readonly diagrams: List<Diagram> }
  // No path asks about an input twice, and every branch can be taken.
  claim every tree in @diagrams { tree.is_orderly(@axes) }

// `ranks` has each input's place in the order of questions. This stops at the first conflict, since
// the tables after it may depend on how that's mended.
pub fn compile(book: Book, ranks: [Int], edit budget: Budget) -> Compiled {
  axes = axes_of(book, ranks)
  var built = List<Diagram>()
  for at, source in book.tables {
    invariant every tree in built { tree.is_orderly(axes) }

    scope = Scope { axes, built }
    if source.policy is :unique {
      overlaps = scope.find_overlaps(source, edit budget)
      if not overlaps.is_empty() { fail Conflict { source: at, overlaps } }
    }

    tree = scope.compile_table(source, edit budget)
    built.push(tree)
  }

  Compiled { axes, diagrams: built }
}

// A few of the readers who match none of a table's rows.
pub fn Compiled.unmatched(self, at: Size) -> List<List<Int>> {
  diagram.readers_given(@axes, @diagrams[at], [], max_unmatched_examples)
}

fn axes_of(book: Book, ranks: [Int]) -> List<Axis> {
  var axes = List<Axis>()
  for at, input in book.inputs {
    axes.push(Axis { low: input.low, high: input.high, rank: ranks[at] })
  }

  axes
}

// What a table is compiled against: the inputs, and the diagrams of the tables before it.
type Scope { axes: [Axis], built: [Diagram] }
  claim every tree in @built { tree.is_orderly(@axes) }

fn Scope.compile_table(self, source: Table, edit budget: Budget) -> Diagram {
  claim if succeeds { result.is_orderly(@axes) }

  limit: Size = match source.policy {
    :first | :unique => 1
    :collect => source.rows.size
  }

  @join_rows(source.rows, source.rows.map(row => row.offer), limit, edit budget)
}

// Works out each reader's first two matching rows, and looks for answers that have both.
fn Scope.find_overlaps(self, source: Table, edit budget: Budget) -> List<Overlap> {
  first_two = @join_rows(source.rows, List.filled_by(source.rows.size, at => at), 2, edit budget)
  var overlaps = List<Overlap>()
  for node in first_two.nodes {
    :answer([first, second]) = node else continue
    for reader in diagram.readers_given(@axes, first_two, [first, second], 1) {
      overlaps.push(Overlap { reader, first, second })
    }

    if overlaps.size >= max_overlap_examples { break }
  }

  overlaps.sorted_by(overlap => (overlap.first, overlap.second))
}

// Gives each reader the labels of the rows that they match, up to a limit.
fn Scope.join_rows(self, rows: [Row], labels: [Int], limit: Size, edit budget: Budget) -> Diagram {
  claim if succeeds { result.is_orderly(@axes) }

  var parts = List<Diagram>()
  for at, row in rows { parts.push(@compile_row(row, labels[at], edit budget)) }
  diagram.join_all(@axes, parts, limit, edit budget)
}

fn Scope.compile_row(self, row: Row, label: Int, edit budget: Budget) -> Diagram {
  claim if succeeds { result.is_orderly(@axes) }

  var matched = diagram.constant([label])
  for cell in row.cells {
    operation: diagram.Operation = if cell.is_negated { :unless } else { :when }
    condition = @any_test(cell.tests, edit budget)
    matched = diagram.combine(@axes, operation, condition, matched, edit budget)
  }

  matched
}

fn Scope.any_test(self, tests: [Test], edit budget: Budget) -> Diagram {
  claim if succeeds { result.is_orderly(@axes) }

  var parts = List<Diagram>()
  for each in tests { parts.push(@compile_test(each, edit budget)) }
  diagram.join_all(@axes, parts, 1, edit budget)
}

fn Scope.compile_test(self, source: Test, edit budget: Budget) -> Diagram {
  claim if succeeds { result.is_orderly(@axes) }

  yes = diagram.constant([0])
  match source {
    :within(input, span) => {
      (low, high) = ends_of(span) else return diagram.constant([])
      diagram.between(@axes, input, low, high)
    }
    :gives(at, offer) => diagram.combine(@axes, :when_has(offer), @built[at], yes, edit budget)
    :gives_nothing(at) => diagram.combine(@axes, :unless, @built[at], yes, edit budget)
  }
}

// Returns the lowest and highest numbers in a span, or none if it lies beyond all numbers.
fn ends_of(span: Span) -> (Int, Int)? {
  match span {
    :below(end) => (Int.min_value(), try end.checked_sub(1))
    :at_most(high) => (Int.min_value(), high)
    :above(end) => (try end.checked_add(1), Int.max_value())
    :at_least(low) => (low, Int.max_value())
    :between(low, high) => (low, high)
  }
}
