// Finds the rows that each line of the code comes from.
//
// Compiling forgets which row gave an offer, so that rows with the same offer can share their
// tests. This leaves the code as it is, and works out which rows' readers come to each place in it.
import ./book { Book }
import ./compile { Compiled }
import ./diagram { Axis, Budget, Diagram }
import ./layout { Entry, Layout, Step }
import ./places { Giving, Place }

// Rows that take more steps than this for each branch are taken half at a time.
const steps_per_branch = 32

// For each place that gives an offer, its rows' lines in the file.
pub type Origins { lines: Map<Place, Set<Int>> }

pub fn Origins.empty() -> Origins { Origins { lines: Map() } }

// Lists each line once, in rising order.
pub fn Origins.lines_at(self, place: Place) -> List<Int> {
  lines = @lines.get(place) else return []
  lines.keys().sorted()
}

pub fn find(book: Book, compiled: Compiled, laid_out: Layout) -> Origins {
  proved require layout.leads_downward(laid_out.steps)

  var origins = Origins.empty()
  for entry in laid_out.entries {
    rows = book.tables[entry.source].rows
    for giving in givings_of(book, compiled, laid_out.steps, entry) {
      origins.lines.get_or_insert(giving.place, Set()).add(rows[giving.row].line)
    }
  }

  origins
}

fn givings_of(book: Book, compiled: Compiled, steps: [Step], entry: Entry) -> List<Giving> {
  proved require layout.leads_downward(steps)

  if compiled.forms[entry.source] is :split(_, _) { return places.noted(steps, entry) }

  var budget = Budget { steps: Int.max_value() }
  {
    rows = compiled.rows(book, entry.source, edit budget)
    limit: Size = if book.tables[entry.source].policy is :collect { rows.size } else { 1 }
    returns = places.returns(compiled.axes, steps, entry, edit budget)
    Job { axes: compiled.axes, limit, steps_per_branch }.givings(rows, returns, edit budget)
  } catch _ {
    panic("the budget has no limit")
  }
}

// A reader gets the offers of their first matching rows, up to `limit`, which is one or all of
// them.
type Job { axes: [Axis], limit: Size, steps_per_branch: Int }

// `returns` gives each reader their place, or nothing if an earlier row has won.
//
// Telling all the rows apart at once can take exponentially long, even where the code is short.
// Taking one at a time would go through all of the code for each.
fn Job.givings(self, rows: [Diagram], returns: Diagram, edit budget: Budget) -> List<Giving> {
  if rows.size <= 1 { return @givings_at_once(rows, returns, edit budget) }

  steps = @steps_per_branch * (returns.branch_count() + rows.sum(row => row.branch_count()))
  at_once = budget.with_share(steps, (edit share) => @givings_at_once(rows, returns, edit share))
  if at_once is some(givings) { return givings }

  (earlier, later) = (rows[..rows.size / 2], rows[rows.size / 2..])
  givings = @givings(earlier, returns, edit budget)
  if @limit > 1 { return givings + @givings(later, returns, edit budget) }

  others = diagram.combine(@axes, :unless, @any_of(earlier, edit budget), returns, edit budget)
  givings + @givings(later, others, edit budget)
}

// The condition that some row matches. It doesn't say which, as that's what takes so long.
fn Job.any_of(self, rows: [Diagram], edit budget: Budget) -> Diagram {
  var conditions = List<Diagram>()
  for row in rows {
    conditions.push(diagram.combine(@axes, :when, row, diagram.constant([0]), edit budget))
  }

  diagram.join_all(@axes, conditions, 1, edit budget)
}

fn Job.givings_at_once(
  self,
  rows: [Diagram],
  returns: Diagram,
  edit budget: Budget,
) -> List<Giving> {
  matched = diagram.join_all(@axes, rows, @limit, edit budget)
  given = diagram.combine(@axes, :when, returns, matched, edit budget)
  both = diagram.combine(@axes, :join(@limit + 1), returns, given, edit budget)

  // Each answer is a place and then the rows, or else empty.
  var givings = List<Giving>()
  for answer in both.given_answers(@axes) {
    place = answer.first() else continue
    givings += answer[1..].map(row => Giving { row, place })
  }

  givings
}
