import random
import ./budget { Budget }
import ./helpers { answer_for, compile_fully, declared_ranks, rows_found }
import ./parse
import ./samples

fn offers_from(source: Table, form: Form, reader: [Int]) -> List<Text> {
  positions = match form {
    :whole(tree) => answer_for(tree, reader)
    :split(groups, _) => {
      rows_found(groups.nodes, groups.root, reader).sorted().map(row => source.rows[row].offer)
    }
  }

  positions.map(offer => source.offers[offer])
}

// What the file's last table gives each of the readers.
fn offers_for(text: Str, readers: [List<Int>]) -> List<Text> {
  book = parse.parse(text)
  last = book.tables.size - 1
  form = compile_fully(book, declared_ranks(book)).forms[last]
  readers.map(reader => offers_from(book.tables[last], form, reader).join("+"))
}

test "random tables give every reader the right offers, in any order of questions" (
  seed: u64,
  ranks: [Int; 3],
) {
  sample = samples.valid_sample(seed)
  book = parse.parse(sample.text)
  for at, form in compile_fully(book, ranks).forms {
    offers = sample.readers.map(reader => offers_from(book.tables[at], form, reader))
    expect offers == sample.tables[at].offers
  }
}

test "overlapping rows follow the table's policy, at the ends of each range" {
  rows = "tenure\n12..23 => mug\n> 22 => tote\n<= 12 => mug"
  readers: List<List<Int>> = [[0], [11], [12], [13], [22], [23], [24], [600]]
  expect offers_for("input tenure: 0..600\ntable t: first\n{rows}", readers)
    == ["mug", "mug", "mug", "mug", "mug", "mug", "tote", "tote"]
  expect offers_for("input tenure: 0..600\ntable t: collect\n{rows}", readers)
    == ["mug", "mug", "mug+mug", "mug", "mug", "mug+tote", "tote", "tote"]
}

test "the largest and smallest numbers are compared exactly" {
  (low, high) = (Int.min_value(), Int.max_value())
  text = "input n: {low}..{high}\ntable t: collect\nn\n"
    + "<= {low} => lowest\n>= {high} => highest\n> {low} => rest"
  expect offers_for(text, [[low], [low + 1], [high - 1], [high]])
    == ["lowest", "rest", "rest", "highest+rest"]
}

test "a row can test for one of the things that an earlier table gave, or for nothing" {
  text = "input n: 0..3\ntable gifts: collect\nn\n1..2 => mug\n2..3 => tote\ntable t: collect\n"
    + "gifts\nmug => has_mug\nnot mug => no_mug\nnone => nothing\nnot none => something"
  expect offers_for(text, [[0], [1], [2], [3]])
    == ["no_mug+nothing", "has_mug+something", "has_mug+something", "no_mug+something"]
}

test "readers who match no row are shown if there are any, and only those" (
  seed: u64,
  ranks: [Int; 3],
) {
  sample = samples.valid_sample(seed)
  compiled = compile_fully(parse.parse(sample.text), ranks)
  for at, expected in sample.tables {
    shown = compiled.unmatched(at)
    expect shown.is_empty() == expected.matches.all(rows => not rows.is_empty())
    expect Set.of(shown).size == shown.size <= 3
    for reader in shown {
      expect expected.matches[sample.position_of(reader)].is_empty()
    }
  }
}

test "a unique table is refused just when two rows can apply, with readers who show it" (
  seed: u64,
  ranks: [Int; 3],
) {
  sample = samples.sample(seed)
  _ = compile_fully(parse.parse(sample.text), ranks) catch Conflict(conflict) {
    expect sample.refused_table() == conflict.source and 1 <= conflict.overlaps.size <= 5
    for overlap in conflict.overlaps {
      rows = sample.tables[conflict.source].matches[sample.position_of(overlap.reader)]
      expect rows.first_items(2) == [overlap.first, overlap.second]
    }

    return
  }

  expect sample.refused_table() is none
}

test "rows don't conflict if only a reader who can't exist would match both" {
  tier = "input n: 0..99\ntable tier: first\nn\n>= 60 => gold\ntable t: unique\ntier | n\n"
  expect offers_for("{tier}gold | - => a\n- | < 60 => b", [[59], [60]]) == ["b", "a"]
  expect offers_for("{tier}gold | - => a\n- | <= 60 => b", []) fails Conflict { source: 1, .. }
  expect offers_for("{tier}- | >= 99 => a\n- | not <= 99 => b", [[99]]) == ["a"]
}

// A unique table, whose rows each want three of 40 flags, and have these cells for a last input.
fn bundles(seed: u64, codes: [Text]) -> Book {
  var rng = random.new(seed), flags = List.filled_by(40, at => at)
  var rows = List<List<(Int, Text)>>()
  for code in codes {
    rng.shuffle(edit flags)
    rows.push(flags[..3].map(flag => (flag, Text("1"))) + [(40, code)])
  }

  inputs = helpers.numbered_inputs(List.filled(40, 1) + [79])
  parse.parse(inputs + helpers.numbered_table("t", "unique", 41, rows))
}

type Shuffle = u64 where it < 10

test "a conflict is found without working out the rest of the table" (seed: Shuffle) {
  // Each row has a code of its own, unless it's from `start` up to `end`. The other rows are costly
  // too, unless the code is asked first.
  (start, end, code_rank) =
    each((0, 80, 1), (0, 2, 1), (3, 4, 1), (40, 80, -1), (20, 60, -1), (70, 80, -1))
  book = bundles(seed, List.filled_by(80, row => if start <= row < end { "-" } else { "{row}" }))
  var budget = Budget { left: 100_000 }
  expect compile(book, List.filled(40, 0) + [code_rank], edit budget) fails Conflict {
    source: 0,
    ..,
  }
}

test "if more overlaps are costly to find, those that came with the first are all shown" {
  // The first five rows are searched as two and then three, and those halves share two codes.
  codes = List.filled_by(80, row => if row is 2 | 3 { "{row - 2}" } else { "{row}" })
  _ = compile_fully(bundles(0, codes), List.filled(40, 0) + [1]) catch Conflict(conflict) {
    expect conflict.overlaps.map(overlap => (overlap.first, overlap.second)) == [(0, 2), (1, 3)]
    return
  }

  panic("expected a conflict")
}
