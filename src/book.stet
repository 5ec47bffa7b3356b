// A book is what one file declares: the inputs that describe a reader, and the tables.

pub data Book { inputs: List<Input> = [], tables: List<Table> = [] }

// Every input's value is a whole number from low to high. If the input has choices, its value is a
// position in that list.
pub data Input { name: Text, low: Int, high: Int, choices: List<Text> = [] } where low <= high

// `offers` lists each thing that the rows give once, and the rows refer to them by position.
pub data Table { name: Text, policy: Policy, offers: List<Text> = [], rows: List<Row> = [] }

// What a table does when several of its rows match a reader. A unique table is refused if they can.
pub type Policy = first | collect | unique

// A row matches when all of its cells do. A cell that accepts anything isn't stored.
pub data Row { line: Int, cells: List<Cell>, offer: Int }

// A cell matches when any of its tests passes or, if it's negated, when none does.
pub data Cell { is_negated: Bool, tests: List<Test> }

// A test can only read a table that comes before its own, so tables never form a loop.
pub type Test =
  | within(input: Size, span: Span)
  | gives(source: Size, offer: Int)
  | gives_nothing(source: Size)

// The numbers that a test accepts, as they were written. `between` includes both of its ends.
pub type Span = below(Int) | at_most(Int) | above(Int) | at_least(Int) | between(Int, Int)

pub fn Book.table_at(self, name: Str) -> Size? { @tables.find_where(each => each.name == name) }

pub fn Input.is_number(self) -> Bool { @choices.is_empty() }

// Returns the lowest and highest numbers in a span, or none if it lies beyond all numbers.
pub fn Span.ends(self) -> (Int, Int)? {
  match self {
    :below(end) => (Int.min_value(), try end.checked_sub(1))
    :at_most(high) => (Int.min_value(), high)
    :above(end) => (try end.checked_add(1), Int.max_value())
    :at_least(low) => (low, Int.max_value())
    :between(low, high) => (low, high)
  }
}
