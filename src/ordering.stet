// Tries the orders of questions that guesses.stet proposes. `compile_compactly` compiles a book in
// several and keeps the shortest code, and `check` stops at the first that finishes, for a book
// whose code isn't wanted. Every order gives the same offers, so a poor choice only costs length.
import ./book { Book }
import ./budget { Budget, OverBudget, first_turn_work, take_turns }
import ./compile { Compiled }
import ./conflicts { Conflict }
import ./guesses { Order, ranks_of, starting_orders }
import ./layout
import ./meaning
import ./pairing

const improvement_work = 5_000_000

// An order that takes more than this many times the work of the best so far is seldom better.
const max_work_ratio = 4

type Attempt { order: Order, compiled: Compiled, length: Int, work: Int }

// Aims for the fewest tests in the printed tables. `effort` is for improving on the first order.
pub fn compile_compactly(book: Book, printed: [Size], effort: Int = improvement_work) -> Compiled {
  // Every reader gets the same offers from the compiled forms as from the tables.
  claim if succeeds { result.is_right_for(book) }

  // A book is accepted only if no reader matches two rows of a unique table.
  claim if succeeds { meaning.is_unambiguous(book, book.tables.size) }

  // A book is refused only for a real conflict, with readers who show it.
  claim if fails { fails Conflict(conflict) and conflict.is_real(book) }

  starts = starting_orders(book)
  var best = first_to_finish(book, printed, starts.all)
  var allowance = Budget { left: effort }
  for order in starts.all {
    if order == best.order { continue }

    // The declared order is the author's cure for long code, so it doesn't depend on what's left.
    limit = if order == starts.declared {
      max(first_turn_work, best.work * max_work_ratio)
    } else {
      best.trial_work(allowance)
    }

    _ = best.try_order(book, printed, order, limit, edit allowance)
  }

  while best.try_moves(book, printed, edit allowance) {}
  take best.compiled
}

// A book, and an order that it compiles in.
pub type Checked { pub readonly book: Book, order: Order }
  claim meaning.is_unambiguous(@book, @book.tables.size)

// Refuses a book with the same examples as `compile_compactly`, but doesn't look for short code.
pub fn check(book: Book) -> Checked {
  claim if succeeds { result.book == book }
  claim if fails { fails Conflict(conflict) and conflict.is_real(book) }

  Checked { book, order: first_to_finish(book, [], starting_orders(book).all).order }
}

// The order that it compiled in, as positions among the inputs of a book that holds both versions.
pub fn Checked.order_in(self, joint: Book) -> Order {
  @order.map(own => pairing.position_of(@book.inputs[own], joint.inputs))
}

fn first_to_finish(book: Book, printed: [Size], orders: [Order]) -> Attempt {
  claim if fails { fails Conflict(conflict) and conflict.is_real(book) }
  claim if succeeds {
    result.compiled.is_right_for(book) and meaning.is_unambiguous(book, book.tables.size)
  }

  take_turns(orders, (order, edit turn) => attempt(book, printed, order, edit turn))
}

// Tries each input at each other rank, and returns whether any of that helped.
fn Attempt.try_moves(edit self, book: Book, printed: [Size], edit allowance: Budget) -> Bool {
  var has_improved = false
  for input in copy @order {
    for rank in 0..@order.size {
      if allowance.left < @work { return false }
      if @order[rank] == input { continue }
      var moved = @order.filter(other => other != input)
      moved.insert(rank, input)
      if @try_order(book, printed, moved, @trial_work(allowance), edit allowance) {
        has_improved = true
      }
    }
  }

  has_improved
}

fn Attempt.trial_work(self, allowance: Budget) -> Int {
  min(allowance.left, @work * max_work_ratio)
}

// Switches to the order if it compiles within the work, and is better.
fn Attempt.try_order(
  edit self,
  book: Book,
  printed: [Size],
  order: Order,
  work: Int,
  edit allowance: Budget,
) -> Bool {
  var trial = Budget { left: work }
  other = attempt(book, printed, order, edit trial) catch OverBudget(_) {
    allowance.left -= work
    return false
  }

  allowance.left -= other.work
  if other.length >= @length { return false }
  self = other
  true
}

fn attempt(book: Book, printed: [Size], order: Order, edit budget: Budget) -> Attempt {
  claim if fails Conflict(conflict) { conflict.is_real(book) }
  claim if succeeds {
    result.compiled.is_right_for(book) and meaning.is_unambiguous(book, book.tables.size)
  }

  allowed = budget.left
  compiled = compile.compile(book, ranks_of(book, order), edit budget)
  length = layout.lay_out(book, compiled, printed).length()
  Attempt { order, compiled, length, work: allowed - budget.left }
}
