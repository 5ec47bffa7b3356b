import random
import ./helpers { flag_table }
import ./parse
import ./samples

// For the file's last table.
fn tests_needed(text: Str, effort: Int = improvement_work) -> Int {
  book = parse.parse(text)
  printed: List<Size> = [book.tables.size - 1]
  layout.lay_out(book, compile_compactly(book, printed, effort), printed).length()
}

test "the input that picks which other one matters is asked first, though it's declared last" {
  text = "input a: 0..1\ninput b: 0..1\ninput pick: 0..1\ntable t: first\na | b | pick\n"
    + "1 | 1 | - => yes\n1 | - | 0 => yes\n- | 1 | 1 => yes"
  expect starting_orders(parse.parse(text)).all == [[0, 1, 2]]
  expect tests_needed(text) == 3
}

test "pairs are kept together, where the declared order would need 2^30 tests" {
  set_time_limit(120s)
  expect tests_needed(flag_table(60, List.filled_by(30, at => [(at, 1), (at + 30, 1)]))) == 60
}

test "a hopeless order of first use doesn't hold up the others" {
  set_time_limit(120s)

  // The first row mentions the even inputs before any row mentions an odd one.
  var rows: List<List<(Int, Int)>> = [List.filled_by(30, at => (at * 2, 1))]
  for at in 0..30 { rows.push([(at * 2, 1), (at * 2 + 1, 1)]) }

  // Each input is tested once where the first row can still match and once where it can't, apart
  // from three at the ends.
  expect tests_needed(flag_table(60, rows)) == 2 * 60 - 3
}

test "the chosen order is never worse than the declared one" (seed: u64) {
  text = samples.valid_sample(seed).text
  book = parse.parse(text)
  var budget = Budget { left: 1_000_000 }
  declared = attempt(book, [book.tables.size - 1], [0, 1, 2], edit budget)

  // A small effort is to a small file what the usual one is to a large file.
  expect tests_needed(text, each(improvement_work, 1000, 100, 0)) <= declared.length
}

test "an input that's read through a table is kept with those that it's tested with" {
  set_time_limit(120s)
  var text = "", columns = List<Text>(), rows = ""
  for title in 0..14 {
    text += "input tenure{title}: 0..600\ntable tier{title}: first\ntenure{title}\n>= 60 => gold\n"
    columns.push("tier{title} | days{title}")
    cells = List.filled_by(14, at => if at == title { "gold | 7" } else { "- | -" })
    rows += "{cells.join("|")} => mug\n"
  }

  for title in 0..14 { text += "input days{title}: 0..7\n" }
  expect tests_needed("{text}table offer: first\n{columns.join("|")}\n{rows}") == 2 * 14
}

// How a file mentions each title's tenure, before the last table tests it with that title's days.
type Mention = linked | linked_twice | linked_with_region | unrelated_tables | one_wide_row

// Returns the tables that mention a title's tenure, and the last table's column and cell for it.
fn mention_tenure(mention: Mention, title: Int) -> (Text, Text, Text) {
  (tenure, tier) = ("tenure{title}", "tier{title}")
  plain = "table {tier}: first\n{tenure}\n>= 60 => gold\n"
  match mention {
    :linked => (plain, tier, "gold")
    :linked_twice => ("{plain}table new{title}: first\n{tier}\nnone => yes\n", "new{title}", "none")
    :linked_with_region => {
      ("table {tier}: first\n{tenure} | region\n>= 60 | city => gold\n", tier, "gold")
    }
    :unrelated_tables => (plain, tenure, ">= 60")
    :one_wide_row => ("", tenure, ">= 60")
  }
}

type Shuffle = u64 where it < 10  // Each run is a whole search, so there are only a few.

test "rows about separate inputs need few tests, whatever mentions those first" (seed: Shuffle) {
  set_time_limit(120s)
  mention = each(Mention.all)
  var rng = random.new(seed), titles = List.filled_by(14, at => at)
  var text = "input region: city, rural\n", columns = List<Text>(), rows = ""
  for name in ["tenure", "days"] {
    rng.shuffle(edit titles)
    for title in titles { text += "input {name}{title}: 0..600\n" }
  }

  if mention is :one_wide_row {
    text += "table wide: first\n{titles.map(title => "tenure{title}").join("|")}\n"
    text += "{titles.map(_ => "0").join("|")} => new\n"
  }

  rng.shuffle(edit titles)
  for title in titles {
    (tables, column, cell) = mention_tenure(mention, title)
    text += tables
    columns.push("{column} | days{title}")
    rows += "{titles.map(other => if other == title { "{cell} | 0" } else { "- | -" }).join("|")}"
    rows += " => mug\n"
  }

  // Each input is tested once, which is the least that could do.
  expect tests_needed("{text}table offer: first\n{columns.join("|")}\n{rows}")
    == 2 * 14 + if mention is :linked_with_region { 1 } else { 0 }
}

test "the order that each version compiles in is tried, by its inputs' names" {
  newer = check(parse.parse("input a: 0..1\ninput b: 0..1\ntable t: first\na | b\n1 | 1 => x"))
  older = check(parse.parse("input c: 0..1\ninput b: 0..1\ntable t: first\nc | b\n1 | 1 => x"))
  joint = pairing.joint_book(newer.book, older.book)
  expect guesses.joint_orders(joint, [newer.order_in(joint), older.order_in(joint)]).has([2, 1, 0])
}
