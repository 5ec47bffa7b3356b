// Guesses at good orders of questions, without compiling anything: for a book's code, for comparing
// two versions with --against, and for telling rows apart with --rows.
import ./book { Book }
import ./reach { Reach, narrowest_first }

// An input that fewer collect rows depend on costs little, however late it's asked.
const min_shared_rows = 3

// A row or a cell that depends on more inputs than this says little about which belong together.
const max_followed_inputs = 8

// An order lists each input that some row tests.
pub type Order = List<Size>

// Each input's place in the order.
pub fn ranks_of(book: Book, order: Order) -> List<Int> {
  var ranks = List.filled(book.inputs.size, 0)
  for rank, input in order { ranks[input] = rank }
  ranks
}

// `all` has each guess once, in the order to try them. `declared` is one of them, and the author's.
pub data StartingOrders { all: List<Order>, declared: Order }

pub fn starting_orders(book: Book) -> StartingOrders {
  (uses, reaches) = (count_uses(book), reach.of_tables(book))

  // This keeps together the inputs that are tested together.
  by_first_use = uses.keys()

  // The inputs that are tested most tend to rule out the most rows.
  by_most_use = by_first_use.sorted_by(input => -uses[input])
  declared = by_first_use.sorted()
  plain: List<Order> = [by_first_use, by_most_use, declared, order_through_links(book, reaches)]

  // Collect rows can't be split until the inputs that they share have been asked about.
  shared = shared_inputs(book, reaches)
  for_splitting = plain.map(order => shared_first(order, shared))
    + [shared_first(by_first_use, narrowly_shared_inputs(book, reaches))]

  StartingOrders { all: Set.of(plain + for_splitting).keys(), declared }
}

// The orders to try for a book that holds two versions. An order has to suit both at once.
// `own_orders` has those that suit each version alone.
pub fn joint_orders(joint: Book, own_orders: [Order]) -> List<Order> {
  reaches = reach.of_tables(joint)
  chained =
    order_through_rows(reaches.flat_map(each => each.by_row), reaches.flat_map(each => each.all))
  var orders: List<Order> = [chained, shared_first(chained, shared_inputs(joint, reaches))]
  for own in own_orders {
    var inputs = Set.of(own)
    inputs.extend(chained)
    orders.push(inputs.keys())
  }

  Set.of(orders + starting_orders(joint).all).keys()
}

// An order for telling rows apart, given each one's inputs.
pub fn order_for_rows(by_row: [Order]) -> Order {
  order_through_rows(by_row, narrowest_first(by_row))
}

// How many cells test each input, in the order of first use.
fn count_uses(book: Book) -> Map<Size, Int> {
  var uses = Map<Size, Int>()
  for source in book.tables {
    for row in source.rows {
      for cell in row.cells {
        if cell.tests.first() is some(:within(input, _)) { uses.increment(input) }
      }
    }
  }

  uses
}

// Starts from the rows of the tables that feed no other, and puts each linked table's inputs where
// a row reads it. Those would otherwise come first, far from the ones that they're tested with.
fn order_through_links(book: Book, reaches: [Reach]) -> Order {
  feeders = reach.feeders(book)
  var last_rows = List<Order>()
  for at, each in reaches {
    if not feeders.has(at) { last_rows.extend(each.by_row) }
  }

  // That leaves out the rows of a collect table whose offers no row reads.
  var inputs = Set.of(narrowest_first(last_rows))
  for each in reaches { inputs.extend(each.all) }
  inputs.keys()
}

// Goes from each row to the others that share an input with it. So where two versions group their
// inputs in different ways, both versions' groups stay close together. The rest of `all` come last.
fn order_through_rows(by_row: [Order], all: [Size]) -> Order {
  rows = by_row.filter(row => row.size <= max_followed_inputs)
  var rows_by_input = Map<Size, List<Size>>()
  for at, row in rows {
    for input in row { rows_by_input.get_or_insert(input, []).push(at) }
  }

  var inputs = Set<Size>(), waiting = List.filled_by(rows.size, at => Size(at)).reversed()
  while waiting.pop() is some(at) {
    // An input that many rows share leads anywhere, so its rows wait the longest.
    for input in rows[at].sorted_by(each => -rows_by_input[each].size) {
      if inputs.add(input) { waiting.extend(rows_by_input[input]) }
    }
  }

  inputs.extend(all)
  inputs.keys()
}

fn shared_first(order: Order, shared: Map<Size, Int>) -> Order {
  order.sorted_by(input => -(shared.get(input) else 0))
}

// For each input that several collect rows depend on, how many do.
fn shared_inputs(book: Book, reaches: [Reach]) -> Map<Size, Int> {
  var counts = Map<Size, Int>()
  for at, source in book.tables {
    if source.policy is not :collect { continue }
    for inputs in reaches[at].by_row {
      for input in inputs { counts.increment(input) }
    }
  }

  counts.filter((_, count) => count >= min_shared_rows)
}

// The same, without the cells that depend on very many inputs. Those make all of theirs look as
// shared as the few that matter.
fn narrowly_shared_inputs(book: Book, reaches: [Reach]) -> Map<Size, Int> {
  narrow =
    reach.through_cells(book, cell => reach.width_of(book, cell, reaches) <= max_followed_inputs)
  shared_inputs(book, narrow)
}
