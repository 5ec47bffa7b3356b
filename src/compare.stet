// Finds whose results differ between two versions of a table. Both are in one book, so their
// diagrams ask the same questions in the same order, and can be combined.
import ./audience { Audience }
import ./book { Book, Table }
import ./compile { Compiled, Conflict }
import ./diagram { Budget, Diagram, OverBudget }
import ./ordering { Order }

// The positions of a table's two versions.
pub data Versions { older: Size, newer: Size }

// A reader gains an offer if they get it more times than before, and loses it if fewer.
pub type Change = becomes(was: Text?, now: Text?) | gains(Text) | loses(Text)

// A change, and the readers who have it.
pub data Finding { change: Change, readers: Audience }

// This stands for an empty answer, where two are joined and have to be told apart.
const no_offer = -1

// Returns the findings for each of the tables. The book can't have a conflict.
//
// Every order of questions gives the same findings, but a poor one can take exponentially long. So
// the orders take turns with a growing budget, and each goes on from the table where the last
// stopped.
pub fn compare(book: Book, tables: [Versions], orders: [Order]) -> List<List<Finding>> {
  var found = List<List<Finding>>(), steps = ordering.first_steps
  loop {
    for order in orders {
      var budget = Budget { steps }
      {
        compiled = compile.compile(book, ordering.ranks_of(book, order), edit budget)
        job = Job { book, compiled }
        while found.size < tables.size { found.push(job.findings(tables[found.size], edit budget)) }
        return found
      } catch e {
        match e {
          OverBudget(_) => {}
          Conflict(_) => panic("each version has been checked for conflicts")
        }
      }
    }

    steps *= 4
  }
}

// What stays the same throughout one order's turn.
type Job { book: read Book, compiled: read Compiled }

fn Job.findings(self, versions: Versions, edit budget: Budget) -> List<Finding> {
  (older, newer) = (@book.tables[versions.older], @book.tables[versions.newer])
  if older.policy is :collect or newer.policy is :collect {
    @changed_counts(versions, edit budget)
  } else {
    @changed_results(versions, edit budget)
  }
}

// Gives each reader their two results side by side, and then separates the different pairs.
fn Job.changed_results(self, versions: Versions, edit budget: Budget) -> List<Finding> {
  axes = @compiled.axes
  (older, newer) = (@result(versions.older, edit budget), @result(versions.newer, edit budget))
  pairs = diagram.combine(axes, :join(2), older, newer, edit budget)
  var found = List<Finding>()
  for piece in diagram.separate(axes, pairs, edit budget) {
    was = offer_name(@book.tables[versions.older], piece.answer[0])
    now = offer_name(@book.tables[versions.newer], piece.answer[1])
    if was == now { continue }
    if audience.of(axes, piece.tree, piece.answer) is some(readers) {
      found.push(Finding { change: :becomes(was, now), readers })
    }
  }

  found
}

// A diagram whose answers each have one item, for a table that doesn't collect.
fn Job.result(self, at: Size, edit budget: Budget) -> Diagram {
  :whole(tree) = @compiled.forms[at] else panic("only a collect table is split")
  diagram.combine(@compiled.axes, :join(1), tree, diagram.constant([no_offer]), edit budget)
}

fn offer_name(source: Table, offer: Int) -> Text? {
  if offer == no_offer { none } else { source.offers[offer] }
}

// Compares each offer by itself, so that unrelated rows are never combined.
fn Job.changed_counts(self, versions: Versions, edit budget: Budget) -> List<Finding> {
  axes = @compiled.axes
  older = @conditions_by_offer(versions.older, edit budget)
  newer = @conditions_by_offer(versions.newer, edit budget)
  var found = List<Finding>()
  for offer in Set.of(older.keys() + newer.keys()) {
    (removed, added) = without_common(older.get(offer) else [], newer.get(offer) else [])
    was = diagram.join_all(axes, removed, removed.size, edit budget)
    now = diagram.join_all(axes, added, added.size, edit budget)
    gainers = diagram.combine(axes, :is_longer, now, was, edit budget)
    if audience.of(axes, gainers, [0]) is some(readers) {
      found.push(Finding { change: :gains(offer), readers })
    }

    losers = diagram.combine(axes, :is_longer, was, now, edit budget)
    if audience.of(axes, losers, [0]) is some(readers) {
      found.push(Finding { change: :loses(offer), readers })
    }
  }

  found
}

// A reader gets an offer once for each of its conditions that they meet. The answer for that is
// always [0], so a condition is the same diagram in both versions.
fn Job.conditions_by_offer(self, at: Size, edit budget: Budget) -> Map<Text, List<Diagram>> {
  var conditions = Map<Text, List<Diagram>>()
  for piece in @compiled.pieces(@book, at, edit budget) {
    condition =
      diagram.combine(@compiled.axes, :when, piece.tree, diagram.constant([0]), edit budget)
    conditions.get_or_insert(@book.tables[at].offers[piece.answer[0]], []).push(condition)
  }

  conditions
}

// A condition that's in both versions adds the same to both counts, and an edit leaves most alone.
fn without_common(older: [Diagram], newer: [Diagram]) -> (List<Diagram>, List<Diagram>) {
  var removed = copy older, added = List<Diagram>()
  for condition in newer {
    if removed.find(condition) is some(at) { _ = removed.remove(at) } else { added.push(condition) }
  }

  (removed, added)
}
