// Finds whose results differ between two versions of a table. Both are in one book, so their
// diagrams ask the same questions in the same order, and can be combined.
import ./audience { Audience }
import ./book { Book, Table }
import ./compile { Compiled, Conflict }
import ./diagram { Budget, Diagram, OverBudget }
import ./ordering { Order }

// The positions of a table's two versions.
pub data Versions { older: Size, newer: Size }

pub type Change = becomes(was: Text?, now: Text?)

// A change, and the readers who have it.
pub data Finding { change: Change, readers: Audience }

// This stands for an empty answer, where two are joined and have to be told apart.
const no_offer = -1

// Returns the findings for each of the tables. The book can't have a conflict.
//
// Every order of questions gives the same findings, but a poor one can take exponentially long. So
// the orders take turns with a growing budget, and each goes on from the table where the last
// stopped.
pub fn compare(book: Book, tables: [Versions], orders: [Order]) -> List<List<Finding>> {
  var found = List<List<Finding>>(), steps = ordering.first_steps
  loop {
    for order in orders {
      var budget = Budget { steps }
      {
        compiled = compile.compile(book, ordering.ranks_of(book, order), edit budget)
        job = Job { book, compiled }
        while found.size < tables.size { found.push(job.findings(tables[found.size], edit budget)) }
        return found
      } catch e {
        match e {
          OverBudget(_) => {}
          Conflict(_) => panic("each version has been checked for conflicts")
        }
      }
    }

    steps *= 4
  }
}

// What stays the same throughout one order's turn.
type Job { book: read Book, compiled: read Compiled }

// Gives each reader their two results side by side, and then separates the different pairs.
fn Job.findings(self, versions: Versions, edit budget: Budget) -> List<Finding> {
  axes = @compiled.axes
  (older, newer) = (@result(versions.older, edit budget), @result(versions.newer, edit budget))
  pairs = diagram.combine(axes, :join(2), older, newer, edit budget)
  var found = List<Finding>()
  for piece in diagram.separate(axes, pairs, edit budget) {
    was = offer_name(@book.tables[versions.older], piece.answer[0])
    now = offer_name(@book.tables[versions.newer], piece.answer[1])
    if was == now { continue }
    if audience.of(axes, piece.tree, piece.answer) is some(readers) {
      found.push(Finding { change: :becomes(was, now), readers })
    }
  }

  found
}

// A diagram whose answers each have one item, for a table that doesn't collect.
fn Job.result(self, at: Size, edit budget: Budget) -> Diagram {
  :whole(tree) = @compiled.forms[at] else panic("only a collect table is split")
  diagram.combine(@compiled.axes, :join(1), tree, diagram.constant([no_offer]), edit budget)
}

fn offer_name(source: Table, offer: Int) -> Text? {
  if offer == no_offer { none } else { source.offers[offer] }
}
