// Finds the rows that each line of the code comes from.
//
// Compiling forgets which row gave an offer, so that rows with the same offer can share their
// tests. This leaves the code as it is, and works out which rows' readers come to each place in it.
part proofs/origins

import ./book { Book, Row }
import ./budget { Budget, take_turns }
import ./compile { Compiled }
import ./diagram { Axis, Diagram, all_answers, cut_off, is_in_range }
import ./guesses
import ./layout { Entry, Layout, Step, code_at }
import ./meaning
import ./places { Giving, Place }

// Rows that take more work than this for each branch are taken half at a time.
const at_once_work_per_branch = 32

// The first turn also gets this many times that work, which is enough for a table that's only long.
const first_turn_multiple = 4

// For each place that gives an offer, its rows' lines in the file.
pub type Origins { lines: Map<Place, Set<Int>> }

pub fn Origins.empty() -> Origins { Origins { lines: Map() } }

pub spec fn Origins.names(self, place: Place, line: Int) -> Bool {
  @lines.get(place) is some(lines) and lines.has(line)
}

pub fn Origins.lines_at(self, place: Place) -> List<Int> {
  claim every line: Int { result.has(line) == @names(place, line) }

  // Each line is listed once, in rising order.
  claim every at in 1..result.size { result[at - 1] < result[at] }

  lines = @lines.get(place) else return []
  lines.keys().sorted()
}

// Some reader gets the row's offer from the entry's table, and gets it at that place.
pub spec fn is_true(book: Book, steps: [Step], entry: Entry, giving: Giving) -> Bool {
  any reader: List<Int> {
    meaning.is_reader(book, reader)
      and meaning.gets_row(book.tables, entry.source, giving.row, reader)
      and places.comes_to(steps, entry.step, places.top_of(entry.source), reader, giving)
  }
}

// The entry's table has a row on this line of the file, which gives some reader an offer there.
pub spec fn gives_there(book: Book, steps: [Step], entry: Entry, place: Place, line: Int) -> Bool {
  any giving: Giving {
    is_true(book, steps, entry, giving)
      and giving.place == place
      and book.tables[entry.source].rows[giving.row].line == line
  }
}

pub fn find(book: Book, compiled: Compiled, laid_out: Layout) -> Origins {
  proved require compiled.is_right_for(book)
  proved require every entry in laid_out.entries {
    is_laid_out(book, compiled, laid_out.steps, entry)
  }

  // Every row that gives a reader an offer at a place is named there, and no other row is.
  claim every place: Place {
    every line: Int {
      result.names(place, line)
        == any entry in laid_out.entries { gives_there(book, laid_out.steps, entry, place, line) }
    }
  }

  var origins = Origins.empty()
  for entry in laid_out.entries {
    origins.add(book.tables[entry.source].rows, givings_of(book, compiled, laid_out.steps, entry))
  }

  origins
}

fn Origins.add(edit self, rows: [Row], givings: [Giving]) {
  claim every place: Place {
    every line: Int {
      @names(place, line) == ((old self).names(place, line) or is_among(rows, givings, place, line))
    }
  }

  for at, giving in givings {
    invariant every place: Place {
      every line: Int {
        @names(place, line)
          == ((old self).names(place, line) or is_among(rows, givings[..at], place, line))
      }
    }

    @lines.get_or_insert(giving.place, Set()).add(rows[giving.row].line)
  }
}

fn givings_of(book: Book, compiled: Compiled, steps: [Step], entry: Entry) -> List<Giving> {
  proved require compiled.is_right_for(book) and is_laid_out(book, compiled, steps, entry)
  claim every giving: Giving { result.has(giving) == is_true(book, steps, entry, giving) }

  if compiled.forms[entry.source] is :split(_, _) {
    prove every giving: Giving {
      places.can_note(steps, entry.step, places.top_of(entry.source), giving)
        == is_true(book, steps, entry, giving)
    } by {
      noted_rows_are_true(book, steps, entry, giving)
    }

    return places.noted(steps, entry)
  }

  var budget = Budget.unlimited()
  {
    rows = compiled.scope_at(book, entry.source).rows_by_position(edit budget)
    limit: Size = if book.tables[entry.source].policy is :collect { rows.size } else { 1 }
    prove every reader: List<Int> {
      every row: Int {
        if is_in_range(compiled.axes, reader) {
          cut_off(all_answers(rows, reader), limit).has(row)
            == meaning.gets_row(book.tables, entry.source, row, reader)
        }
      }
    } by {
      if is_in_range(compiled.axes, reader) {
        first_rows_win(book, entry.source, reader, all_answers(rows, reader), limit, row)
      }
    }

    endings = places.endings(compiled.axes, steps, entry, edit budget)
    search = GivingSearch { axes: compiled.axes, limit, work_per_branch: at_once_work_per_branch }
    search.givings_in_either_order(book, rows, endings)
  } catch _ {
    panic("the budget has no limit")
  }
}

// Finds the givings of a table that isn't split. A reader gets the offers of their first matching
// rows, up to `limit`, which is one or all of them.
type GivingSearch { axes: [Axis], limit: Size, work_per_branch: Int }

// The code's order of questions was chosen for its length. Rows that make no difference to the code
// had no say in that, so it takes turns with an order that suits the rows.
type OrderChoice = code_order | row_order

fn GivingSearch.givings_in_either_order(
  self,
  book: Book,
  rows: [Diagram],
  endings: Diagram,
) -> List<Giving> {
  proved require @accepts(rows, endings) and compile.has_ranges_of(@axes, book)
  claim every giving: Giving { result.has(giving) == @is_given(rows, endings, giving) }

  extra_work = first_turn_multiple * @work_at_once(rows, endings)
  take_turns(OrderChoice.all, extra_work, (choice, edit turn) => match choice {
    :code_order => @givings(rows, endings, edit turn)
    :row_order => @reordered_givings(book, rows, endings, edit turn)
  })
}

fn GivingSearch.reordered_givings(
  self,
  book: Book,
  rows: [Diagram],
  endings: Diagram,
  edit budget: Budget,
) -> List<Giving> {
  proved require @accepts(rows, endings) and compile.has_ranges_of(@axes, book)
  claim every giving: Giving {
    if succeeds { result.has(giving) == @is_given(rows, endings, giving) }
  }

  order = guesses.order_for_rows(rows.map(row => row.inputs().keys()))
  axes = compile.axes_of(book, guesses.ranks_of(book, order))
  var reordered = List<Diagram>()
  for at, row in rows {
    invariant every done in reordered { done.is_orderly(axes) }
    invariant every reader: List<Int> {
      if is_in_range(axes, reader) {
        all_answers(reordered, reader) == all_answers(rows[..at], reader)
      }
    }

    reordered.push(row.reordered(@axes, axes, edit budget))
  }

  search = GivingSearch { axes, limit: @limit, work_per_branch: @work_per_branch }
  search.givings(reordered, endings.reordered(@axes, axes, edit budget), edit budget)
}

fn GivingSearch.work_at_once(self, rows: [Diagram], endings: Diagram) -> Int {
  @work_per_branch * (endings.branch_count() + rows.sum(row => row.branch_count()))
}

// `endings` gives each reader their place, or nothing if an earlier row has won.
//
// Telling all the rows apart at once can take exponentially long, even where the code is short.
// Taking one at a time would go through all of the code for each.
fn GivingSearch.givings(
  self,
  rows: [Diagram],
  endings: Diagram,
  edit budget: Budget,
) -> List<Giving> {
  proved require @accepts(rows, endings)
  claim every giving: Giving {
    if succeeds { result.has(giving) == @is_given(rows, endings, giving) }
  }

  if rows.size <= 1 { return @givings_at_once(rows, endings, edit budget) }

  work = @work_at_once(rows, endings)
  at_once = budget.with_share(work, (edit share) => @givings_at_once(rows, endings, edit share))
  if at_once is some(givings) { return givings }

  (earlier, later) = (rows[..rows.size / 2], rows[rows.size / 2..])
  givings = @givings(earlier, endings, edit budget)
  if @limit > 1 { return givings + @givings(later, endings, edit budget) }

  others = diagram.combine(@axes, :unless, @any_of(earlier, edit budget), endings, edit budget)
  givings + @givings(later, others, edit budget)
}

// The condition that some row matches. It doesn't say which, as that's what takes so long.
fn GivingSearch.any_of(self, rows: [Diagram], edit budget: Budget) -> Diagram {
  proved require every row in rows { row.is_orderly(@axes) }
  claim if succeeds { result.is_orderly(@axes) }
  claim every reader: List<Int> {
    if succeeds and is_in_range(@axes, reader) {
      (result.answer(reader).size > 0) == (all_answers(rows, reader).size > 0)
    }
  }

  var conditions = List<Diagram>()
  for at, row in rows {
    invariant every reader: List<Int> {
      if is_in_range(@axes, reader) {
        (all_answers(conditions, reader).size > 0) == (all_answers(rows[..at], reader).size > 0)
      }
    }

    conditions.push(diagram.combine(@axes, :when, row, diagram.always_true(), edit budget))
  }

  diagram.join_all(@axes, conditions, 1, edit budget)
}

fn GivingSearch.givings_at_once(
  self,
  rows: [Diagram],
  endings: Diagram,
  edit budget: Budget,
) -> List<Giving> {
  proved require @accepts(rows, endings)
  claim every giving: Giving {
    if succeeds { result.has(giving) == @is_given(rows, endings, giving) }
  }

  matched = diagram.join_all(@axes, rows, @limit, edit budget)
  given = diagram.combine(@axes, :when, endings, matched, edit budget)
  both = diagram.combine(@axes, :join(@limit + 1), endings, given, edit budget)
  givings_in(both.given_answers(@axes))
}

// Each answer is a place and then the rows, or else empty.
fn givings_in(answers: [List<Int>]) -> List<Giving> {
  claim every giving: Giving {
    result.has(giving) == any answer in answers { is_in_answer(answer, giving) }
  }

  var givings = List<Giving>()
  for answer in answers {
    place = answer.first() else continue
    givings += answer[1..].map(row => Giving { row, place })
  }

  givings
}
