// Makes random files of tables, and works out what they mean for every reader as it writes them.
// It calls none of the program's code.
import random { Rng }

pub data Sample { text: Text, readers: List<List<Int>>, tables: List<SampleTable> }

pub data SampleTable {
  name: Text,
  policy: Text,
  given: List<Text>,         // for each row, what it gives
  matches: List<List<Int>>,  // for each reader, the positions of the rows that match
  offers: List<List<Text>>,  // for each reader, what the table gives
}

// Part of a row, and whether each reader passes it. A comparison has the last number that passes.
data Piece { text: Text, passes: List<Bool>, down_to: Int? = none, up_to: Int? = none }

const input_names: List<Text> = ["tenure", "region", "days"]
const regions: List<Text> = ["city", "suburbs", "rural"]
const offer_names: List<Text> = ["mug", "tote", "discount"]

// Like `sample`, but tries the following seeds until no table has a conflict.
pub fn valid_sample(seed: u64) -> Sample {
  var made = sample(seed), next = seed
  while made.refused_table() is not none {
    next = next +% 1
    made = sample(next)
  }

  made
}

pub fn sample(seed: u64) -> Sample {
  var rng = random.new(seed), readers = List<List<Int>>()
  for tenure in -2..=4 {
    for region in 0..3 {
      for days in 1..=3 { readers.push([tenure, region, days]) }
    }
  }

  text = "input tenure: -2..4\ninput region: city, suburbs, rural\ninput days: 1..3\n"
  var made = Sample { text, readers, tables: [] }
  for _ in 0..=rng.below(4) { made.add_table(edit rng) }
  made
}

// The first unique table that has two rows for some reader.
pub fn Sample.refused_table(self) -> Size? {
  @tables.find_where(each => each.policy == "unique" and each.matches.any(rows => rows.size > 1))
}

pub fn Sample.position_of(self, reader: [Int]) -> Size {
  @readers.find_where(each => each == reader) else panic("{reader} is out of range")
}

fn Sample.add_table(edit self, edit rng: Rng) {
  name = "t{@tables.size}"
  policy = ["first", "collect", "first", "collect", "unique"][rng.below(5)]
  names = input_names + @tables.map(earlier => earlier.name)
  var columns = List<Int>()
  for _ in 0..=rng.below(4) { columns.push(rng.below(names.size)) }
  @text += "table {name}: {policy}\n{columns.map(column => names[column]).join(" | ")}\n"

  var matches = List.filled(@readers.size, List<Int>()), given = List<Text>()
  for row in 0..rng.below(7) {
    var cells = List<Piece>()
    for column in columns { cells.push(@cell(edit rng, column)) }
    given.push(offer_names[rng.below(3)])
    @text += "{cells.map(cell => cell.text).join(" | ")} => {given[row]}\n"
    for reader in 0..@readers.size {
      if cells.all(cell => cell.passes[reader]) { matches[reader].push(row) }
    }
  }

  offers = matches.map(rows => {
    kept = if policy == "collect" { rows[..] } else { rows.first_items(1) }
    kept.map(row => given[row])
  })

  @tables.push(SampleTable { name, policy, given, matches, offers })
}

fn Sample.cell(self, edit rng: Rng, column: Int) -> Piece {
  if rng.below(4) == 0 { return Piece { text: "-", passes: @readers.map(_ => true) } }
  var cell = @part(edit rng, column)
  if rng.below(4) == 0 {
    var other = @part(edit rng, column)
    while bounds_overlap(cell, other) or bounds_overlap(other, cell) {
      other = @part(edit rng, column)
    }

    cell.text += ", {other.text}"
    for reader, passes in other.passes { cell.passes[reader] = cell.passes[reader] or passes }
  }

  if rng.below(5) > 0 { return cell }
  Piece { text: "not {cell.text}", passes: cell.passes.map(passes => not passes) }
}

// A cell that has two such parts is a mistake.
fn bounds_overlap(lower: Piece, upper: Piece) -> Bool {
  lower.down_to is some(low) and upper.up_to is some(high) and low <= high
}

fn Sample.part(self, edit rng: Rng, column: Int) -> Piece {
  if column >= input_names.size {
    return link_part(edit rng, @tables[column - input_names.size])
  }

  values = @readers.map(reader => reader[column])
  if column == 1 {
    region = rng.below(3)
    return Piece { text: regions[region], passes: values.map(value => value == region) }
  }

  // These reach one past each end of the input's range, but one that nobody passes is a mistake.
  loop {
    n = if column == 0 { rng.below(9) - 3 } else { rng.below(5) }
    piece = number_part(edit rng, n, values)
    if piece.passes.has(true) { return piece }
  }
}

fn number_part(edit rng: Rng, n: Int, values: [Int]) -> Piece {
  end = n + rng.below(3)
  match rng.below(6) {
    0 => Piece { text: "{n}", passes: values.map(value => value == n) }
    1 => Piece { text: "< {n}", passes: values.map(value => value < n), up_to: n - 1 }
    2 => Piece { text: "<= {n}", passes: values.map(value => value <= n), up_to: n }
    3 => Piece { text: "> {n}", passes: values.map(value => value > n), down_to: n + 1 }
    4 => Piece { text: ">= {n}", passes: values.map(value => value >= n), down_to: n }
    else => Piece { text: "{n}..{end}", passes: values.map(value => n <= value <= end) }
  }
}

fn link_part(edit rng: Rng, source: SampleTable) -> Piece {
  offer = source.given.get(rng.below(source.given.size + 1))
    else return Piece { text: "none", passes: source.offers.map(offers => offers.is_empty()) }

  Piece { text: offer, passes: source.offers.map(offers => offers.has(offer)) }
}
