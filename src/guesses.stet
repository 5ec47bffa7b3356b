// Guesses at good orders of questions, without compiling anything: for a book's code, for comparing
// two versions with --against, and for telling rows apart with --rows.
import ./book { Book, Cell }

// An input that fewer collect rows depend on costs little, however late it's asked.
const min_shared_rows = 3

// A row or a cell that depends on more inputs than this says little about which belong together.
const max_followed_inputs = 8

// An order lists each input that some row tests.
pub type Order = List<Size>

// Each input's place in the order.
pub fn ranks_of(book: Book, order: Order) -> List<Int> {
  var ranks = List.filled(book.inputs.size, 0)
  for rank, input in order { ranks[input] = rank }
  ranks
}

// The orders to try for a book that holds two versions. An order has to suit both at once.
// `own_orders` has those that suit each version alone.
pub fn joint_orders(joint: Book, own_orders: [Order]) -> List<Order> {
  reaches = follow_links(joint).0
  chained = order_through_rows(
    reaches.flat_map(reach => reach.by_row),
    reaches.flat_map(reach => reach.all),
  )
  var orders: List<Order> = [chained, shared_first(chained, shared_inputs(joint, reaches))]
  for own in own_orders { orders.push(Set.of(own + chained).keys()) }
  Set.of(orders + starting_orders(joint)).keys()
}

// An order for telling rows apart, given each one's inputs.
pub fn order_for_rows(by_row: [Order]) -> Order {
  order_through_rows(by_row, narrowest_first(by_row))
}

// Goes from each row to the others that share an input with it. So where two versions group their
// inputs in different ways, both versions' groups stay close together. The rest of `all` come last.
fn order_through_rows(by_row: [Order], all: [Size]) -> Order {
  rows = by_row.filter(row => row.size <= max_followed_inputs)
  var rows_by_input = Map<Size, List<Size>>()
  for at, row in rows {
    for input in row { rows_by_input.get_or_insert(input, []).push(at) }
  }

  var inputs = Set<Size>(), waiting = List.filled_by(rows.size, at => Size(at)).reversed()
  while waiting.pop() is some(at) {
    // An input that many rows share leads anywhere, so its rows wait the longest.
    for input in rows[at].sorted_by(each => -rows_by_input[each].size) {
      if inputs.add(input) { waiting.extend(rows_by_input[input]) }
    }
  }

  inputs.extend(all)
  inputs.keys()
}

// The order of first use keeps together the inputs that are tested together. The inputs that are
// tested most tend to rule out the most rows. The declared order is the author's own guess.
pub fn starting_orders(book: Book) -> List<Order> {
  var uses = Map<Size, Int>()
  for source in book.tables {
    for row in source.rows {
      for cell in row.cells {
        if cell.tests.first() is some(:within(input, _)) { uses.increment(input) }
      }
    }
  }

  by_first_use = uses.keys()
  var orders: List<Order> = [by_first_use]
  orders.push_unique(by_first_use.sorted_by(input => -uses[input]))
  orders.push_unique(by_first_use.sorted())
  (reaches, feeders) = follow_links(book)
  orders.push_unique(order_through_links(reaches, feeders))

  // Collect rows can't be split until the inputs that they share have been asked about.
  shared = shared_inputs(book, reaches)
  for order in copy orders { orders.push_unique(shared_first(order, shared)) }

  // A cell that depends on very many inputs makes them all look as shared as the few that matter.
  narrow = without_wide_cells(book, reaches)
  orders.push_unique(shared_first(by_first_use, shared_inputs(narrow, follow_links(narrow).0)))
  orders
}

fn without_wide_cells(book: Book, reaches: [Reach]) -> Book {
  var narrow = copy book, feeders = Set<Size>()
  for edit source in narrow.tables {
    for edit row in source.rows {
      row.cells.retain(
        cell => inputs_of(book, [cell], reaches, edit feeders).size <= max_followed_inputs
      )
    }
  }

  narrow
}

fn shared_first(order: Order, shared: Map<Size, Int>) -> Order {
  order.sorted_by(input => -(shared.get(input) else 0))
}

// The inputs that a table depends on, even through other tables: in all, by row and by offer.
type Reach { all: Order, by_row: List<Order>, by_offer: List<Set<Size>> }

// Returns each table's reach, and the tables that feed another.
fn follow_links(book: Book) -> (List<Reach>, Set<Size>) {
  var reaches = List<Reach>(), feeders = Set<Size>()
  for source in book.tables {
    var by_row = List<Order>(), by_offer = List.filled(source.offers.size, Set<Size>())
    for row in source.rows {
      inputs = inputs_of(book, row.cells, reaches, edit feeders)
      by_offer[row.offer].extend(inputs)
      by_row.push(inputs)
    }

    reaches.push(Reach { all: narrowest_first(by_row), by_row, by_offer })
  }

  (reaches, feeders)
}

// The inputs that the cells depend on. The tables that they read are added to `feeders`.
fn inputs_of(book: Book, cells: [Cell], reaches: [Reach], edit feeders: Set<Size>) -> Order {
  var inputs = Set<Size>()
  for cell in cells {
    for part in cell.tests {
      match part {
        :within(input, _) => _ = inputs.add(input)
        :gives(source, _) | :gives_nothing(source) => {
          // Whether a collect table gives an offer depends only on the rows that give it.
          if part is :gives(_, offer) and book.tables[source].policy is :collect {
            inputs.add_all(reaches[source].by_offer[offer])
          } else {
            inputs.extend(reaches[source].all)
          }

          _ = feeders.add(source)
        }
      }
    }
  }

  inputs.keys()
}

// Starts from the rows of the tables that feed no other, and puts each linked table's inputs where
// a row reads it. Those would otherwise come first, far from the ones that they're tested with.
fn order_through_links(reaches: [Reach], feeders: Set<Size>) -> Order {
  var last_rows = List<Order>()
  for at, reach in reaches {
    if not feeders.has(at) { last_rows.extend(reach.by_row) }
  }

  // That leaves out the rows of a collect table whose offers no row reads.
  var inputs = Set.of(narrowest_first(last_rows))
  for reach in reaches { inputs.extend(reach.all) }
  inputs.keys()
}

// For each input that several collect rows depend on, how many do.
fn shared_inputs(book: Book, reaches: [Reach]) -> Map<Size, Int> {
  var counts = Map<Size, Int>()
  for at, source in book.tables {
    if source.policy is not :collect { continue }
    for inputs in reaches[at].by_row {
      for input in inputs { counts.increment(input) }
    }
  }

  counts.filter((_, count) => count >= min_shared_rows)
}

// The fewer inputs a row has, the more closely it ties them together, unless it has only one.
fn narrowest_first(rows: [Order]) -> Order {
  var inputs = Set<Size>()
  for row in rows.sorted_by(each => (each.size == 1, each.size)) { inputs.extend(row) }
  inputs.keys()
}
