import random
import ./branching { Condition }
import ./budget { Budget }
import ./helpers { declared_ranks, flag_table, lay_out_all }
import ./parse
import ./samples { Sample }

fn passes(condition: Condition, value: Int) -> Bool {
  match condition {
    :below(end) => value < end
    :between(low, high) => low <= value <= high
    :one_of(choices) => choices.has(value)
  }
}

// Follows one reader through the steps. `rows` are those that give them an offer.
fn walk(steps: [Step], id: Size, place: Place, reader: [Int], rows: [Int]) -> List<Giving> {
  match steps[id] {
    :ask(question) if passes(question.condition, reader[question.input]) =>
      walk(steps, question.yes, places.first_of(id), reader, rows)
    :ask(question) => walk(steps, question.no, places.second_of(id), reader, rows)
    :both(first, second) => walk(steps, first, places.first_of(id), reader, rows)
      + walk(steps, second, places.second_of(id), reader, rows)
    :found(noted) => noted.map(found => Giving { row: found.row, place })
    :give_one(_) | :give_all(_) => rows.map(row => Giving { row, place })
  }
}

fn givings_of_each_reader(sample: Sample, steps: [Step], entry: Entry) -> Set<Giving> {
  source = sample.tables[entry.source]
  var givings = Set<Giving>()
  for at, reader in sample.readers {
    rows = source.matches[at][..source.offers[at].size]
    givings.extend(walk(steps, entry.step, places.top_of(entry.source), reader, rows))
  }

  givings
}

test "each place has just the rows whose readers come to it" (seed: u64, ranks: [Int; 3]) {
  sample = samples.valid_sample(seed)
  book = parse.parse(sample.text)
  (compiled, laid_out) = lay_out_all(book, ranks)
  var lines = Map<Place, Set<Int>>()
  for entry in laid_out.entries {
    for giving in givings_of_each_reader(sample, laid_out.steps, entry) {
      lines.get_or_insert(giving.place, Set()).add(book.tables[entry.source].rows[giving.row].line)
    }
  }

  origins = find(book, compiled, laid_out)
  expect origins.lines == lines
  for place, expected in lines { expect origins.lines_at(place) == expected.keys().sorted() }
}

test "the same is found when the rows have to be taken half at a time, or reordered" (
  seed: u64,
  ranks: [Int; 3],
) {
  sample = samples.valid_sample(seed)
  book = parse.parse(sample.text)
  (compiled, laid_out) = lay_out_all(book, ranks)
  var budget = Budget.unlimited()
  for entry in laid_out.entries.filter(entry => compiled.forms[entry.source] is :whole(_)) {
    rows = compiled.scope_at(book, entry.source).rows_by_position(edit budget)
    limit: Size = if sample.tables[entry.source].policy == "collect" { rows.size } else { 1 }
    search = GivingSearch { axes: compiled.axes, limit, work_per_branch: each(0, 2) }
    endings = places.endings(compiled.axes, laid_out.steps, entry, edit budget)
    expected = givings_of_each_reader(sample, laid_out.steps, entry)
    expect Set.of(search.givings(rows, endings, edit budget)) == expected
    expect Set.of(search.reordered_givings(book, rows, endings, edit budget)) == expected
  }
}

test "rows that make no difference to the code don't double the work, in the worst order" {
  set_time_limit(120s)

  // Each of the first 40 inputs only decides which of two rows gives a mug.
  policy = each("first", "collect")
  var rows = List<List<(Int, Int)>>()
  for at in 0..80 {
    rows.push([(at / 2, at % 2)])
    if policy == "first" { rows[at].push((40 + at / 2, 1)) }
  }

  book = parse.parse(flag_table(80, rows, policy))
  (compiled, laid_out) = lay_out_all(book, declared_ranks(book))
  expect compiled.forms[0] is :whole(_)
  named = Set.of(find(book, compiled, laid_out).lines.values().flat_map(lines => lines.keys()))
  expect named == Set.of(book.tables[0].rows.map(row => row.line))
}

type Shuffle = u64 where it < 5

// The flags that each row wants.
type Ties = pairs | triples | neighbors

test "rows that an order makes costly to tell apart are named, though the code is short" (
  seed: Shuffle,
) {
  set_time_limit(120s)
  (ties, count) = (each(Ties.all), 24)
  var rng = random.new(seed), numbers = List.filled_by(count, at => at)
  rng.shuffle(edit numbers)
  var rows = List<List<(Int, Int)>>()
  for n in numbers {
    wanted: List<Int> = match ties {
      :pairs => [n, count + n]
      :triples => [n, count + n, 2 * count + n]
      :neighbors => [n, count + n, count + (n + 1) % count]
    }

    rows.push(wanted.map(flag => (flag, 1)))
  }

  // These two match everybody. The first makes the code short, and hides the second.
  rows.grow_by(2, [])
  book = parse.parse(flag_table(3 * count, rows))
  (compiled, laid_out) = lay_out_all(book, declared_ranks(book))
  expect find(book, compiled, laid_out).lines_at(places.top_of(0))
    == book.tables[0].rows[..count + 1].map(row => row.line)
}
