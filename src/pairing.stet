// Puts two versions of a book into one, whose readers are those that can be compared.
part proofs/pairing

import ./book { Book, Cell, Input, Row, Span, Table, Test }
import ./meaning

// The input is in both versions, but no value is.
pub data NothingInCommon { input: Text }

// From the position `first` on, the joint book has the version's tables, and each gives every
// reader what it gives the same reader in the version.
pub spec fn has_version(joint: Book, version: Book, first: Size) -> Bool {
  first + version.tables.size <= joint.tables.size and every at, source in version.tables {
    is_alike(source, joint.tables[first + at]) and every reader: List<Int> {
      every own: List<Int> {
        if is_same_reader(joint.inputs, reader, version.inputs, own) {
          meaning.offers(joint.tables, Size(first + at), reader)
            == meaning.offers(version.tables, at, own)
        }
      }
    }
  }
}

pub spec fn is_alike(source: Table, moved: Table) -> Bool {
  moved.name == source.name and moved.policy == source.policy and moved.offers == source.offers
}

// For each of a version's inputs, `own` has the number or the choice that `reader` has for the
// input of that name.
pub spec fn is_same_reader(
  inputs: [Input],
  reader: [Int],
  own_inputs: [Input],
  own: [Int],
) -> Bool {
  reader.size == inputs.size and own.size == own_inputs.size and every own_at, input in own_inputs {
    inputs.find_where(each => each.name == input.name) is some(at)
      and is_same_value(inputs[at], reader[at], input, own[own_at])
  }
}

pub spec fn is_same_value(input: Input, value: Int, own_input: Input, own: Int) -> Bool {
  if input.choices.is_empty() { return value == own }
  0 <= value < input.choices.size
    and own_input.choices.find(input.choices[value]) is some(at)
    and at == own
}

// The newer version's inputs and tables come first. Every table of the older one follows, even if
// its name is taken, and reads only its own version's tables.
pub fn joint_book(newer: Book, older: Book) -> Book {
  claim if succeeds {
    has_version(result, newer, 0) and has_version(result, older, newer.tables.size)
  }

  inputs = compared_inputs(newer.inputs, older.inputs)
  new_move = Move(newer.inputs, inputs, 0)
  old_move = Move(older.inputs, inputs, newer.tables.size)
  joint = Book {
    inputs,
    tables: new_move.of_tables(newer.tables) + old_move.of_tables(older.tables),
  }

  proof moving_keeps_offers(new_move, newer, joint)
  proof moving_keeps_offers(old_move, older, joint)
  joint
}

fn compared_inputs(newer: [Input], older: [Input]) -> List<Input> {
  var inputs = List<Input>()
  for input in newer {
    if named(older, input.name) is some(other) {
      inputs.push(in_common(input, other) else fail NothingInCommon { input: input.name })
    } else {
      inputs.push(input)
    }
  }

  inputs + older.filter(input => named(newer, input.name) is none)
}

pub fn named(inputs: [Input], name: Str) -> read Input? {
  inputs.first_where(input => input.name == name)
}

// The values that both allow, in the first one's order.
fn in_common(input: Input, other: Input) -> Input? {
  if input.is_number() and other.is_number() {
    (low, high) = (max(input.low, other.low), min(input.high, other.high))
    return if low <= high { Input { name: input.name, low, high } } else { none }
  }

  choices = input.choices.filter(choice => other.choices.has(choice))
  if choices.is_empty() { return none }
  Input { name: input.name, low: 0, high: choices.size - 1, choices }
}

// Where one of a version's inputs is in the joint book. For each choice that it has there,
// `own_choices` has that choice's position in the version.
data MovedInput { position: Size, own_choices: List<Int> }

// What it takes to move a version's tables into the joint book, where they begin at `first_table`.
type Move { inputs: List<MovedInput>, first_table: Size }

fn Move.new(own_inputs: [Input], inputs: [Input], first_table: Size) -> Move {
  claim result.is_for(own_inputs, inputs) and result.first_table == first_table

  Move { inputs: own_inputs.map(own => MovedInput(own, inputs)), first_table }
}

// Where one of a version's inputs is among the joint book's.
pub fn position_of(own: Input, inputs: [Input]) -> Size {
  inputs.find_where(each => each.name == own.name) else panic("every input is compared")
}

fn MovedInput.new(own: Input, inputs: [Input]) -> MovedInput {
  claim result.is_for(own, inputs)

  position = position_of(own, inputs)
  own_choices = inputs[position].choices.map(choice => {
    Int(own.choices.find(choice) else panic("a compared choice is in both versions"))
  })

  MovedInput { position, own_choices }
}

fn Move.of_tables(self, tables: [Table]) -> List<Table> {
  claim result.size == tables.size
    and every at, source in tables { @keeps_table(source, result[at]) }

  tables.map(source => @of_table(source))
}

fn Move.of_table(self, source: Table) -> Table {
  claim @keeps_table(source, result)

  Table { ..source, rows: source.rows.map(row => @of_row(row)) }
}

fn Move.of_row(self, row: Row) -> Row {
  claim @keeps_row(row, result)

  Row { ..row, cells: row.cells.map(cell => @of_cell(cell)) }
}

fn Move.of_cell(self, cell: Cell) -> Cell {
  claim @keeps_cell(cell, result)

  var tests = List<Test>()
  for each in cell.tests { tests.extend(@of_test(each)) }

  Cell { ..cell, tests }
}

// A test for a choice that isn't compared leaves no test at all, since no reader passes it.
fn Move.of_test(self, condition: Test) -> List<Test> {
  claim @keeps_tests([condition], result)

  match condition {
    :within(input, span) => @inputs[input].tests(span)
    :gives(source, offer) => [:gives(@first_table + source, offer)]
    :gives_nothing(source) => [:gives_nothing(@first_table + source)]
  }
}

fn MovedInput.tests(self, span: Span) -> List<Test> {
  claim every each in result { each is :within(input, _) and input == @position }
  claim every value: Int {
    every own: Int {
      if @stands_for(value, own) { accepts(result, value) == meaning.is_within(own, span) }
    }
  }

  if @own_choices.is_empty() { return [:within(@position, span)] }
  (low, high) = span.ends() else return []
  var tests = List<Test>()
  for choice, own in @own_choices {
    invariant every value: Int {
      accepts(tests, value) == (0 <= value < choice and low <= @own_choices[value] <= high)
    }

    if low <= own <= high { tests.push(:within(@position, :between(choice, choice))) }
  }

  tests
}
