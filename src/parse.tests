const inputs = "input tenure: -5..600\ninput region: city, \"up north\", table\n"

fn problem(text: Str) -> Text {
  _ = parse(text) catch e { return "{e.line}:{e.column}: {e.message}" }
  "accepted"
}

fn with_row(row: Str) -> Text { "{inputs}table offer: first\ntenure | region\n{row}\n" }

// Here tenure can be any number.
fn cells_of(row: Str) -> List<Cell> {
  text = with_row(row).replace("-5..600", "{Int.min_value()}..{Int.max_value()}")
  parse(text).tables[0].rows[0].cells
}

test "reads inputs, tables and rows, among comments and blank lines" {
  text = "\u{feff}# Offers\r\n{inputs}\ntable gifts: collect # all\r\n region\n- => mug\n"
    + "- => \"#1 | fan\" # quoted\n- => \"mug\""
  book = parse(text)
  expect book.inputs[0] == Input { name: "tenure", low: -5, high: 600 }
  expect book.inputs[1].choices == ["city", "up north", "table"] and book.inputs[1].high == 2
  expect book.tables[0].policy == :collect and book.tables[0].offers == ["mug", "#1 | fan"]
  expect book.tables[0].rows.map(row => (row.line, row.offer)) == [(7, 0), (8, 1), (9, 0)]
}

test "reads every kind of test" {
  spans: List<Span> = [
    :between(-2, -2),
    :between(-1, 3),
    :below(4),
    :at_most(5),
    :above(6),
    :at_least(7),
  ]
  expect cells_of("-2, -1..3, <4, <= 5, > 6, >=7 | - => a")
    == [Cell { is_negated: false, tests: spans.map(span => Test.within(0, span)) }]
  expect cells_of(">=-7 | - => a")[0].tests == [:within(0, :at_least(-7))]
  expect cells_of("-|not \"up north\"=>a")
    == [Cell { is_negated: true, tests: [:within(1, :between(1, 1))] }]
}

test "a row can begin with a choice that's spelled like a declaration" {
  expect parse("{inputs}table t: first\nregion\ntable => a").tables[0].rows.size == 1
}

test "says where a declaration is wrong" {
  expect problem("") == "1:1: expected a table"
  expect problem("tenure") == "1:1: expected `input NAME: …` or `table NAME: …`"
  expect problem("input Age: 1..2") == "1:7: a name has to begin with a lower-case letter"
  expect problem("input class: a")
    == "1:7: `class` means something in Python, so choose another name"
  expect problem("input a: 2..1") == "1:10: the range 2..1 is backward"
  expect problem("input a: x, \"x\"") == "1:13: \"x\" is listed twice"
  expect problem("{inputs}table tenure: first") == "3:7: `tenure` is already declared"
  expect problem("{with_row("")}table offer: first") == "6:7: `offer` is already declared"
  expect problem("{with_row("")}input offer: a") == "6:7: `offer` is already declared"
  expect problem("table t: last").starts_with("1:10: expected one of these policies: first, ")
  expect problem("table t: first") == "1:15: expected the table's columns"
  expect problem("table t: first\nage").starts_with("2:1: expected the name of an input")
}

test "says where a row is wrong" {
  expect problem(with_row("1 => a")) == "5:3: expected `|`, as the table has 2 columns"
  expect problem(with_row("1 | - | - => a")) == "5:7: expected `=>`, as the table has 2 columns"
  expect problem(with_row("| - => a")) == "5:1: expected a whole number"
  expect problem(with_row("< 1.5 | - => a")) == "5:3: expected a whole number"
  expect problem(with_row("9223372036854775808 | - => a")) == "5:1: a number has to fit in 64 bits"
  expect problem(with_row("9..3 | - => a")) == "5:1: the range 9..3 is backward"
  expect problem(with_row("1 | town => a")) == "5:5: \"town\" isn't a choice of region"
  expect problem(with_row("1 | - =>")) == "5:9: expected an offer"
  expect problem(with_row("1 | - => none")) == "5:10: put \"none\" in quotes if it's an offer"
  expect problem(with_row("1 | - => not")) == "5:10: put \"not\" in quotes if it's an offer"
  expect problem(with_row("1 | - => \"a")) == "5:10: this quote isn't closed"
  expect problem(with_row("1 | - => \"a\rb\"")) == "5:12: quotes can't hold a control character"
  expect problem(with_row("1 | - => free mug")).starts_with("5:15: ")
}

test "a column can only read an earlier table, and only for what that gives" {
  tier = "{inputs}table tier: first\ntenure\n> 5 => gold\ntable offer: first\n"
  expect parse("{tier}tier\nnone, gold => a").tables[1].rows[0].cells[0].tests
    == [:gives_nothing(0), :gives(0, 0)]
  expect problem("{tier}tier\nsilver => a") == "8:1: \"silver\" isn't something that tier gives"
  expect problem("{tier}offer")
    == "7:1: expected the name of an input or a table from above this table"
}

test "an input can be declared between tables, and ends the one above it" {
  text = "{with_row("1 | - => a")}input days: 1..7\n"
  expect parse("{text}table t: first\ndays\n7 => a").tables[1].rows[0].cells[0].tests
    == [:within(2, :between(7, 7))]
  expect problem("{text}2 | - => b") == "7:1: expected `input NAME: …` or `table NAME: …`"
}

test "a thousands separator isn't read as the comma of a list" {
  advice = "write a number without commas, or put a space after the comma in a list"
  expect problem(with_row(">= 10,000 | - => a")) == "5:4: {advice}"
  expect problem(with_row("1..1,500 | - => a")) == "5:4: {advice}"
  expect problem("input cents: 0..1,000") == "1:17: {advice}"
  expect cells_of("1,7,12,2024, 500 | - => a")[0].tests.size == 5
}

test "however a number's digits are grouped, it's read as that number or refused" (number: Int) {
  mark = each(",", ".", " ", "'", "_", "\u{a0}")
  cell = each("N", "< N", ">= N", "not 1, N", "N..N", "N, 7")
  if cell == "< N" and number == Int.min_value() { return }  // No value passes that.
  plain = cells_of("{cell.replace("N", "{number}")} | - => a")
  grouped = cell.replace("N", number.with_commas().replace(",", mark))
  read = cells_of("{grouped} | - => a") catch _ {
    expect not -1000 < number < 1000
    return
  }

  expect read == plain
}

test "any numbers can be listed, with a space after each comma" (first: Int, rest: List<Int>) {
  numbers = [first] + rest
  expect cells_of("{numbers.map(n => "{n}").join(", ")} | - => a")[0].tests
    == numbers.map(n => Test.within(0, :between(n, n)))
}

test "a comment can't hide the row after a carriage return" {
  expect problem(with_row("1 | - => a # new\r2 | - => b"))
    == "5:17: a line has to end with LF or CR LF"
  expect problem(with_row("1 | - => a # new\r\r")) == "accepted"
}

// Everything that Unicode counts as the end of a line.
table LineEnd         | characters: Str {
  line_feed           | "\n"
  windows             | "\r\n"
  carriage_return     | "\r"
  vertical_tab        | "\u{b}"
  form_feed           | "\u{c}"
  next_line           | "\u{85}"
  line_separator      | "\u{2028}"
  paragraph_separator | "\u{2029}"
}

test "however lines end, every row is read or the file is refused" (ends: List<LineEnd>) {
  line = each("1 | - => a", "1 | - => \"#1\" # new", "# old\n1 | - => a")
  rows = ends.map(end => "{line.replace("\n", end.characters)}{end.characters}").join("")
  book = parse(with_row(rows)) catch _ {
    expect ends.any(end => end is not :line_feed | :windows)
    return
  }

  expect book.tables[0].rows.size == ends.size
}

test "the first choice can begin with a digit, but a bare number begins a range" {
  expect parse("input plan: 7day, weekend\ntable t: first\nplan").inputs[0].choices
    == ["7day", "weekend"]
  expect problem("input days: 5, 7") == "1:14: expected `..`"
}

test "any word but a bare number means the same with or without quotes" (picks: List<u8>) {
  characters = ["7", "0", "a", "Z", "_"]
  word = each(characters) + picks.map(pick => characters[Int(pick) % 5]).join("")
  if word.bytes.all(byte => byte.is_digit()) { return }
  text = "input p: W, x\ninput q: x, W\ntable t: first\np | q\nW | not x, W => W\n"
    + "table u: first\nt\nW => x"
  expect parse(text.replace("W", word)) == parse(text.replace("W", "\"{word}\""))
}

// One part of a cell. Its numbers are small, so a test can try every value near them.
data Part { kind: PartKind, number: Small }
type PartKind = exactly | three_from | below | at_most | above | at_least
type Small = Int where -4 <= it <= 4

fn Part.text(self) -> Text {
  match @kind {
    :exactly => "{@number}"
    :three_from => "{@number}..{@number + 2}"
    :below => "< {@number}"
    :at_most => "<= {@number}"
    :above => "> {@number}"
    :at_least => ">= {@number}"
  }
}

fn Part.accepts(self, value: Int) -> Bool {
  match @kind {
    :exactly => value == @number
    :three_from => @number <= value <= @number + 2
    :below => value < @number
    :at_most => value <= @number
    :above => value > @number
    :at_least => value >= @number
  }
}

fn problem_with_cell(low: Int, high: Int, prefix: Str, parts: [Part]) -> Text {
  cell = parts.map(part => part.text()).join(", ")
  problem("input n: {low}..{high}\ntable t: first\nn\n{prefix}{cell} => a")
}

test "a cell is refused just when some number passes both a lower and an upper bound in it" (
  drawn: [Part; 5],
) {
  parts = drawn[..each(2..=5)]
  has_slip = any value in -9..=9 {
    parts.any(part => part.accepts(value) and part.kind is :above | :at_least)
      and parts.any(part => part.accepts(value) and part.kind is :below | :at_most)
  }

  found = problem_with_cell(-9, 9, each("", "not "), parts)
  expect if has_slip { found.contains("a comma means \"or\"") } else { found == "accepted" }
}

test "wherever a # is put, it's in quotes, it follows a blank or it's refused there" {
  lines: List<Text> = [
    "input n: -1..9",
    "input c: a, \"b c\"",
    "table t: first",
    "\tn|c",
    "not < 1,\t3..4 | \"b c\", a => \"x y\"",
    "- | - => plan2",
  ]
  number = each(0..lines.size)
  line = lines[number]
  at = each(0..=line.size)
  (before, after) = (line[..at], line[at..])
  file_with =
    lines[..number].map(done => "{done}\n").join("") + "LINE\n" + lines[number + 1..].join("\n")
  text = file_with.replace("LINE", "{before}#{after}")
  is_quoted = before.count("\"") % 2 == 1
  if not is_quoted and before.bytes.last() is not none | some(' ' | '\t') {
    expect problem(text).starts_with("{number + 1}:{at + 1}: put text that has a # in quotes")
    return
  }

  // It then acts as any other character in quotes does, or as the end of the line.
  same = file_with.replace("LINE", if is_quoted { "{before}%{after}" } else { before })
  book = parse(same) catch e {
    expect parse(text) fails ParseError { line: e.line, .. }
    return
  }

  expect "{parse(text)}" == "{book}".replace("%", "#")
}

test "a part of a cell is refused just when no value in its input's range passes it" (part: Part) {
  (low, high) = each((-2, 2), (0, 0))
  inside = Part { kind: :exactly, number: 0 }
  parts: List<Part> = each([part], [inside, part], [part, inside])
  found = problem_with_cell(low, high, each("", "not "), parts)
  if any value in low..=high { part.accepts(value) } {
    expect found == "accepted"
  } else {
    expect found.ends_with(": `{part.text()}` is outside the range of n, which is {low}..{high}")
  }
}

test "nothing lies beyond the 64-bit ends" {
  (low, high) = (Int.min_value(), Int.max_value())
  heading = "input n: {low}..{high}\ntable t: first\nn\n"
  expect problem("{heading}{each("< {low}", "> {high}")} => a").contains("is outside the range")
  expect problem("{heading}<= {low}, >= {high} => a") == "accepted"
}

table Spelling | text: Str {
  bare         | "none"
  quoted       | "\"none\""
  capital      | "None"
  other        | "mug"
}

test "a bare none is refused just when its table has that offer and its cell doesn't name it" (
  drawn: [Spelling; 4],
) {
  (parts, prefix, has_offer) = (drawn[..each(1..=4)], each("", "not "), each(true, false))
  if parts.has(:quoted) and not has_offer { return }

  // Neither the other table nor the cell before makes any difference.
  text = "input n: 0..9\ntable other: first\nn\n- => \"none\"\n"
    + "table tier: {each(Policy.all).name}\nn\n1 => mug\n2 => None\n"
    + "{if has_offer { "3 => \"none\"" } else { "" }}\ntable t: first\nother | tier\n"
  start = "\"none\" | {prefix}"
  found = problem("{text}{start}{parts.map(part => part.text).join(", ")} => a")
  if has_offer and not parts.has(:quoted) and parts.find(:bare) is some(at) {
    column = start.size + parts[..at].sum(part => part.text.size + 2) + 1
    expect found.starts_with("12:{column}: tier has an offer called \"none\"")
  } else {
    expect found == "accepted"
  }
}
