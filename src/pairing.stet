// Puts two versions of a book into one, whose readers are those that can be compared.
import ./book { Book, Cell, Input, Row, Span, Table, Test }

// The input is in both versions, but no value is.
pub data NothingInCommon { input: Text }

// The newer version's inputs and tables come first. Every table of the older one follows, even if
// its name is taken, and reads only its own version's tables.
pub fn joint_book(newer: Book, older: Book) -> Book {
  inputs = compared_inputs(newer.inputs, older.inputs)
  tables = moved_tables(newer, inputs, 0) + moved_tables(older, inputs, newer.tables.size)
  Book { inputs, tables }
}

fn compared_inputs(newer: [Input], older: [Input]) -> List<Input> {
  var inputs = List<Input>()
  for input in newer {
    if named(older, input.name) is some(other) {
      inputs.push(in_common(input, other) else fail NothingInCommon { input: input.name })
    } else {
      inputs.push(input)
    }
  }

  inputs + older.filter(input => named(newer, input.name) is none)
}

pub fn named(inputs: [Input], name: Str) -> read Input? {
  inputs.first_where(input => input.name == name)
}

// The values that both allow, in the first one's order.
fn in_common(input: Input, other: Input) -> Input? {
  if input.is_number() and other.is_number() {
    (low, high) = (max(input.low, other.low), min(input.high, other.high))
    return if low <= high { Input { name: input.name, low, high } } else { none }
  }

  choices = input.choices.filter(choice => other.choices.has(choice))
  if choices.is_empty() { return none }
  Input { name: input.name, low: 0, high: choices.size - 1, choices }
}

// Where one of a version's inputs is in the joint book. For each choice that it has there,
// `own_choices` has that choice's position in the version.
data Place { input: Size, own_choices: List<Int> }

// What it takes to move a version's tables into the joint book, where they begin at `first_table`.
type Move { places: List<Place>, first_table: Size }

fn moved_tables(version: Book, inputs: [Input], first_table: Size) -> List<Table> {
  move = Move { places: version.inputs.map(own => place_of(own, inputs)), first_table }
  version.tables.map(source => Table { ..source, rows: source.rows.map(row => move.row(row)) })
}

// Where one of a version's inputs is among the joint book's.
pub fn position_of(own: Input, inputs: [Input]) -> Size {
  inputs.find_where(each => each.name == own.name) else panic("every input is compared")
}

fn place_of(own: Input, inputs: [Input]) -> Place {
  input = position_of(own, inputs)
  own_choices = inputs[input].choices.map(choice => {
    Int(own.choices.find(choice) else panic("a compared choice is in both versions"))
  })

  Place { input, own_choices }
}

fn Move.row(self, row: Row) -> Row {
  cells = row.cells.map(cell => Cell { ..cell, tests: cell.tests.flat_map(each => @tests(each)) })
  Row { ..row, cells }
}

// A test for a choice that isn't compared leaves no test at all, since no reader passes it.
fn Move.tests(self, condition: Test) -> List<Test> {
  match condition {
    :within(input, span) => @places[input].tests(span)
    :gives(source, offer) => [:gives(@first_table + source, offer)]
    :gives_nothing(source) => [:gives_nothing(@first_table + source)]
  }
}

fn Place.tests(self, span: Span) -> List<Test> {
  if @own_choices.is_empty() { return [:within(@input, span)] }
  (low, high) = span.ends() else return []
  var tests = List<Test>()
  for choice, own in @own_choices {
    if low <= own <= high { tests.push(:within(@input, :between(choice, choice))) }
  }

  tests
}
