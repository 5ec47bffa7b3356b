// Reads a book from its text, a line at a time. README.md describes the format.
part proofs/parse

import scan { ParseError, Scanner }
import ./book { Book, Cell, Input, Policy, Row, Span, Table, Test }

const digits = ascii_set("0123456789")
const word_bytes = ascii_set_where(c => c is 'a'..='z' | 'A'..='Z' | '0'..='9' | '_')

// Names go into the generated Python, so they can't be its keywords or hide what that code calls.
const python_names: List<Text> = """
  and as assert async await break class continue def del elif else except finally for from global
  if import in int is isinstance lambda nonlocal not or pass raise return try while with yield
  """.words()
  .map(word => Text(word))

// What a table's column tests.
type Column = input(Size) | link(Size)

// What the next line may be, apart from a declaration.
type Section = declarations | columns | rows(List<Column>)

spec fn has_no_doubtful_none(tables: [Table]) -> Bool {
  every at, source in tables {
    every row in source.rows {
      every cell in row.cells { is_beyond_doubt(tables, at, cell) }
    }
  }
}

// If the cell asks for nothing from a table that has an offer called "none", it asks for that offer
// too. So it matches the same readers, whichever its author meant.
spec fn is_beyond_doubt(tables: [Table], at: Int, cell: Cell) -> Bool {
  every part in cell.tests {
    if part is :gives_nothing(source) {
      source < at < tables.size and match tables[source].offers.find("none") {
        some(offer) => cell.tests.has(:gives(source, offer))
        none => true
      }
    }
  }
}

pub fn parse(text: Str) -> Book fails ParseError {
  claim if succeeds { has_no_doubtful_none(result.tables) }

  var book = Book {}, section = Section.declarations
  for index, source in text.trim_prefix("\u{feff}").lines() {
    var line = scan.new(source, scan.Comments { line: "#" })
    {
      check_comment_start(source)
      if line.skip_to_token() is not none {
        read_line(edit book, edit section, edit line, index + 1)
      }

      check_comment_end(source)
    } catch e {
      fail ParseError { ..e, line: index + 1 }
    }
  }

  end = scan.new(text)
  if section is :columns { fail end.error_at(text.size, "expected the table's columns") }
  if book.tables.is_empty() { fail end.error_at(text.size, "expected a table") }
  book
}

fn read_line(edit book: Book, edit section: Section, edit line: Scanner, number: Int) {
  proved require is_sound(book, section)
  claim if succeeds { is_sound(book, section) }

  if section is :columns {
    section = :rows(read_columns(book, edit line))
  } else if eat_declaration(edit line, "input") {
    book.inputs.push(read_input(book, edit line))
    section = :declarations
  } else if eat_declaration(edit line, "table") {
    book.tables.push(read_heading(book, edit line))
    section = :columns
  } else if section is :rows(columns) {
    read_row(edit book, columns, edit line, number)
  } else {
    fail line.error("expected `input NAME: …` or `table NAME: …`")
  }

  line.expect_end()
}

// If any # could begin a comment, `plan#1` and `plan#2` would both be `plan`.
fn check_comment_start(source: Str) {
  var is_quoted = false
  for at, byte in source.bytes {
    if byte == '"' { is_quoted = not is_quoted }
    if byte != '#' or is_quoted { continue }
    if at == 0 or source[at - 1] is ' ' | '\t' { return }

    advice = "put text that has a # in quotes, or put a space before a comment"
    fail scan.new(source).error_at(at, advice)
  }
}

// An editor may start a new line at any of these characters, so a comment could hide a row.
fn check_comment_end(source: Str) {
  var line = scan.new(source.trim_end())
  _ = line.eat_until('#')
  _ = line.eat_chars_while(c => c is not '\u{b}'..='\r' | '\u{85}' | '\u{2028}' | '\u{2029}')
  if not line.is_at_end() {
    fail line.error_at(line.offset(), "a line has to end with LF or CR LF")
  }
}

// A row may begin with a choice that's called input or table, but no other word can follow that.
fn eat_declaration(edit line: Scanner, keyword: Str) -> Bool {
  var ahead = copy line
  ahead.eat_keyword(keyword, word_bytes)
    and not ahead.eat_word(word_bytes).is_empty()
    and line.eat_keyword(keyword, word_bytes)
}

fn read_input(book: Book, edit line: Scanner) -> Input {
  name = read_new_name(book, edit line)
  start = token_start(edit line)
  if begins_with_number(line.rest) {
    low = read_number(edit line)
    line.expect_token("..")
    return Input { name, low, high: read_range_end(edit line, start, low) }
  }

  var choices = List<Text>()
  loop {
    at = token_start(edit line)
    choice = read_label(edit line, "a choice")
    if choices.has(choice) { fail line.error_at(at, "\"{choice}\" is listed twice") }
    choices.push(choice)
    if not line.eat_token(",") {
      return Input { name, low: 0, high: choices.size - 1, choices }
    }
  }
}

// A word such as 7day isn't one.
fn begins_with_number(text: Str) -> Bool {
  text.starts_with("-") or 0 < text.skip(0, digits) == text.skip(0, word_bytes)
}

fn read_heading(book: Book, edit line: Scanner) -> Table {
  name = read_new_name(book, edit line)
  start = token_start(edit line)
  policy = Policy.from_name(line.eat_word(word_bytes)) else {
    names = Policy.all.map(known => known.name).join(", ")
    fail line.error_at(start, "expected one of these policies: {names}")
  }

  Table { name, policy }
}

// Reads the name that a line declares, and the colon after it.
fn read_new_name(book: Book, edit line: Scanner) -> Text {
  start = token_start(edit line)
  name = line.eat_word(word_bytes)
  if name.get(0) is not some('a'..='z') {
    fail line.error_at(start, "a name has to begin with a lower-case letter")
  }

  if python_names.any(taken => taken == name) {
    fail line.error_at(start, "`{name}` means something in Python, so choose another name")
  }

  if book.inputs.any(input => input.name == name) or book.tables.any(each => each.name == name) {
    fail line.error_at(start, "`{name}` is already declared")
  }

  line.expect_token(":")
  name
}

fn read_columns(book: Book, edit line: Scanner) -> List<Column> {
  claim if succeeds {
    every column in result { reads_earlier(book, column) }
  }

  var columns: List<Column> = [read_column(book, edit line)]
  while line.eat_token("|") { columns.push(read_column(book, edit line)) }
  columns
}

fn read_column(book: Book, edit line: Scanner) -> Column {
  start = token_start(edit line)
  name = line.eat_word(word_bytes)
  if book.inputs.find_where(input => input.name == name) is some(input) { return :input(input) }

  source = book.tables[..book.tables.size - 1].find_where(earlier => earlier.name == name)
    else fail line.error_at(start, "expected the name of an input or a table from above this table")

  :link(source)
}

// Adds a row to the book's last table.
fn read_row(edit book: Book, columns: [Column], edit line: Scanner, number: Int) {
  proved require has_no_doubtful_none(book.tables)
  proved require every column in columns { reads_earlier(book, column) }
  claim if succeeds {
    has_no_doubtful_none(book.tables) and book.tables.size == old book.tables.size
  }

  var cells = List<Cell>()
  for index, column in columns {
    if read_cell(book, column, edit line) is some(cell) { cells.push(cell) }
    separator = if index + 1 < columns.size { "|" } else { "=>" }
    if not line.eat_token(separator) {
      count = columns.size.with_noun("column", "columns")
      fail line.error("expected `{separator}`, as the table has {count}")
    }
  }

  label = read_label(edit line, "an offer")
  edit current = book.tables[book.tables.size - 1]
  offer = current.offers.find(label) else current.offers.size
  if offer == current.offers.size { current.offers.push(label) }
  current.rows.push(Row { line: number, cells, offer })
}

// Returns none for a dash, which accepts anything.
fn read_cell(book: Book, column: Column, edit line: Scanner) -> Cell? {
  proved require reads_earlier(book, column)
  claim if succeeds and result is some(cell) {
    is_beyond_doubt(book.tables, book.tables.size - 1, cell)
  }

  is_negative_number = line.skip_to_token() is some('-') and line.rest.get(1) is some('0'..='9')
  if not is_negative_number and line.eat("-") { return none }

  is_negated = line.eat_keyword("not", word_bytes)
  var tests = List<Test>(), bounds = Bounds {}, bare_none_at: Size? = none
  loop {
    invariant every each in tests {
      if each is :gives_nothing(source) { column == :link(source) and bare_none_at is not none }
    }

    start = token_start(edit line)
    part = read_test(book, column, edit line)
    if part is :gives_nothing(_) and bare_none_at is none { bare_none_at = start }
    if part is :within(_, span) { bounds.add(span) }
    if bounds is Bounds { low: some(low), high: some(high) } and low <= high {
      advice = "a comma means \"or\", so to ask for both tests, write the range {low}..{high}"
      fail line.error_at(start, advice)
    }

    tests.push(part)
    if not line.eat_token(",") { break }
  }

  if column is :link(source)
      and bare_none_at is some(start)
      and book.tables[source].offers.find("none") is some(offer)
      and not tests.has(:gives(source, offer)) {
    advice = "has an offer called \"none\", so use quotes for that offer, or rename it"
    fail line.error_at(start, "{book.tables[source].name} {advice}")
  }

  Cell { is_negated, tests }
}

// The lowest number that passes a cell's `>` or `>=`, and the highest that passes its `<` or `<=`.
type Bounds { low: Int? = none, high: Int? = none }

fn Bounds.add(edit self, span: Span) {
  (low, high) = span.ends() else return
  match span {
    :above(_) | :at_least(_) => @low = min(low, @low else low)
    :below(_) | :at_most(_) => @high = max(high, @high else high)
    :between(_, _) => {}
  }
}

fn read_test(book: Book, column: Column, edit line: Scanner) -> Test {
  match column {
    :input(at) if book.inputs[at].is_number() =>
      :within(at, read_span_of(book.inputs[at], edit line))
    :input(at) => {
      input = book.inputs[at]
      choice = read_one_of(edit line, input.choices, "a choice of {input.name}")
      :within(at, :between(choice, choice))
    }
    :link(at) => {
      if line.eat_keyword("none", word_bytes) { return :gives_nothing(at) }
      source = book.tables[at]
      :gives(at, read_one_of(edit line, source.offers, "something that {source.name} gives"))
    }
  }
}

// A span may reach past the input's range, but some value has to pass it.
fn read_span_of(input: Input, edit line: Scanner) -> Span {
  start = token_start(edit line)
  span = read_span(edit line)
  if span.ends() is some((low, high)) and low <= input.high and input.low <= high { return span }

  (part, range) = (line.text_since(start).trim_end(), "{input.low}..{input.high}")
  fail line.error_at(start, "`{part}` is outside the range of {input.name}, which is {range}")
}

fn read_span(edit line: Scanner) -> Span {
  if line.eat_token("<=") { return :at_most(read_number(edit line)) }
  if line.eat_token("<") { return :below(read_number(edit line)) }
  if line.eat_token(">=") { return :at_least(read_number(edit line)) }
  if line.eat_token(">") { return :above(read_number(edit line)) }

  start = token_start(edit line)
  low = read_number(edit line)
  :between(low, if line.eat_token("..") { read_range_end(edit line, start, low) } else { low })
}

fn read_range_end(edit line: Scanner, start: Size, low: Int) -> Int {
  high = read_number(edit line)
  if high < low {
    fail line.error_at(start, "the range {low}..{high} is backward")
  }

  high
}

fn read_number(edit line: Scanner) -> Int {
  start = token_start(edit line)
  _ = line.eat("-")
  is_missing = line.eat_while(digits).is_empty()
  has_fraction = line.rest.starts_with(".") and line.rest.get(1) is some('0'..='9')
  if is_missing or has_fraction { fail line.error_at(start, "expected a whole number") }

  // 12,500 could be one number or a list of two.
  if line.rest.starts_with(",") and line.rest.skip(1, digits) == ",000".size {
    advice = "write a number without commas, or put a space after the comma in a list"
    fail line.error_at(start, advice)
  }

  line.text_since(start).to_int() else fail line.error_at(start, "a number has to fit in 64 bits")
}

// Reads one of the labels, and returns its position.
fn read_one_of(edit line: Scanner, labels: [Text], kind: Str) -> Int {
  start = token_start(edit line)
  label = read_label(edit line, kind)
  labels.find(label) else fail line.error_at(start, "\"{label}\" isn't {kind}")
}

// Reads a choice or an offer, which is a word or any text in quotes.
fn read_label(edit line: Scanner, kind: Str) -> Text {
  start = token_start(edit line)
  if line.eat("\"") {
    label = line.eat_chars_while(c => c != '"' and not c.is_unsafe_to_print())
    if line.is_at_end() { fail line.error_at(start, "this quote isn't closed") }
    if not line.eat("\"") { fail line.error("quotes can't hold a control character") }
    return label
  }

  word = line.eat_word(word_bytes)
  if word.is_empty() { fail line.error_at(start, "expected {kind}") }
  if word is "not" | "none" {
    fail line.error_at(start, "put \"{word}\" in quotes if it's {kind}")
  }

  word
}

// Skips to the next token, and returns where it is, for an error to point at.
fn token_start(edit line: Scanner) -> Size {
  _ = line.skip_to_token()
  line.offset()
}
