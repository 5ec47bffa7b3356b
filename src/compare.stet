// Finds whose results differ between two versions of a table. Both are in one book, so their
// diagrams ask the same questions in the same order, and can be combined.
part proofs/compare

import ./audience { Audience }
import ./book { Book, Table }
import ./budget { Budget, take_turns }
import ./change_meaning { are_right, is_shown, times_given, times_named }
import ./compile { Compiled }
import ./conflicts { Conflict }
import ./diagram { Axis, Diagram, Piece, is_in_range, true_answer }
import ./guesses { Order }
import ./meaning

// The positions of a table's two versions.
pub data Versions { older: Size, newer: Size }

// A reader gains an offer if they get it more times than before, and loses it if fewer.
pub type Change = becomes(was: Text?, now: Text?) | gains(Text) | loses(Text)

// A change, and the readers who have it.
pub data Finding { change: Change, readers: Audience }

// This stands for an empty answer, where two are joined and have to be told apart.
const no_offer = -1

// Returns the findings for each of the tables. The book can't have a conflict.
//
// Every order of questions gives the same findings, but a poor one can take exponentially long. So
// the orders take turns, and each goes on from the table where the last stopped.
pub fn compare(book: Book, tables: [Versions], orders: [Order]) -> List<List<Finding>> {
  // For each table, no change is hidden and none is invented.
  claim result.size == tables.size
    and every at, findings in result { are_right(book, tables[at], findings) }

  var found = List<List<Finding>>()
  take_turns(orders, (order, edit turn) => {
    // A table's findings are right whichever order found them, so a later turn can keep them.
    invariant found.size <= tables.size
      and every at, findings in found { are_right(book, tables[at], findings) }

    compiled = compile.compile(book, guesses.ranks_of(book, order), edit turn) catch Conflict(_) {
      panic("each version has been checked for conflicts")
    }

    while found.size < tables.size {
      found.push(Comparison { book, compiled, versions: tables[found.size] }.findings(edit turn))
    }
  })

  found
}

// The comparison of one table's two versions.
type Comparison { book: read Book, compiled: read Compiled, versions: Versions }
  claim @compiled.is_right_for(@book)

fn Comparison.findings(self, edit budget: Budget) -> List<Finding> {
  claim if succeeds { are_right(@book, @versions, result) }

  (older, newer) = (@book.tables[@versions.older], @book.tables[@versions.newer])
  if older.policy is :collect or newer.policy is :collect {
    @changed_counts(edit budget)
  } else {
    @changed_results(edit budget)
  }
}

// Adds a finding for the readers who get the piece's answer, if there are any.
fn Comparison.add_finding(self, edit found: List<Finding>, change: Change, piece: Piece) {
  proved require piece.tree.is_orderly(@compiled.axes) and @are_real(found)
  proved require every reader: List<Int> {
    if @is_in(piece, reader) { @has_change(reader, change) }
  }

  claim @are_real(found) and (old found).is_prefix_of(found)
  claim every reader: List<Int> {
    if @is_in(piece, reader) { is_shown(found, reader, change) }
  }

  readers = audience.of(@compiled.axes, piece.tree, piece.answer) else return
  found.push(Finding { change, readers })
}

// Gives each reader their two results side by side, and then separates the different pairs.
fn Comparison.changed_results(self, edit budget: Budget) -> List<Finding> {
  proved require @has_tables() and not @collects()
  claim if succeeds { are_right(@book, @versions, result) }

  (older, newer) = (@result(@versions.older, edit budget), @result(@versions.newer, edit budget))
  pairs = diagram.combine(@compiled.axes, :join(2), older, newer, edit budget)
  pieces = diagram.separate(@compiled.axes, pairs, edit budget)
  prove @are_pairs(pieces)

  var found = List<Finding>()
  for at, piece in pieces {
    invariant @are_real(found) and every done in pieces[..at] { @shows_piece(found, done) }

    was = offer_name(@book.tables[@versions.older], piece.answer[0])
    now = offer_name(@book.tables[@versions.newer], piece.answer[1])
    if was != now { @add_finding(edit found, :becomes(was, now), piece) }
  }

  found
}

// A diagram whose answers each have one item, for a table that doesn't collect.
fn Comparison.result(self, at: Size, edit budget: Budget) -> Diagram {
  proved require at < @book.tables.size and @book.tables[at].policy is not :collect
  claim if succeeds { result.is_orderly(@compiled.axes) }
  claim every reader: List<Int> {
    if succeeds and is_in_range(@compiled.axes, reader) {
      result.answer(reader) == [@first_offer(at, reader)]
    }
  }

  :whole(tree) = @compiled.forms[at] else panic("only a collect table is split")
  diagram.combine(@compiled.axes, :join(1), tree, diagram.constant([no_offer]), edit budget)
}

fn offer_name(source: Table, offer: Int) -> Text? {
  if offer == no_offer { none } else { source.offers[offer] }
}

// Compares each offer by itself, so that unrelated rows are never combined.
fn Comparison.changed_counts(self, edit budget: Budget) -> List<Finding> {
  proved require @has_tables() and @collects()
  claim if succeeds { are_right(@book, @versions, result) }

  older = @conditions_by_offer(@versions.older, edit budget)
  newer = @conditions_by_offer(@versions.newer, edit budget)
  offers = Set.of(older.keys() + newer.keys()).keys()
  var found = List<Finding>()
  for at, offer in offers {
    invariant @are_real(found) and every done in offers[..at] { @shows_offer(found, done) }

    @compare_offer(
      edit found,
      offer,
      older.get(offer) else [],
      newer.get(offer) else [],
      edit budget,
    )
  }

  proof other_offers_stay(self, offers, found)
  found
}

// `older` and `newer` have the offer's conditions in each version.
fn Comparison.compare_offer(
  self,
  edit found: List<Finding>,
  offer: Text,
  older: [Diagram],
  newer: [Diagram],
  edit budget: Budget,
) {
  proved require @has_tables() and @collects() and @are_real(found)
  proved require @are_conditions(older, @versions.older, offer)
  proved require @are_conditions(newer, @versions.newer, offer)
  claim if succeeds {
    @are_real(found) and (old found).is_prefix_of(found) and @shows_offer(found, offer)
  }

  axes = @compiled.axes
  (removed, added) = without_common(older, newer)
  was = diagram.join_all(axes, removed, removed.size, edit budget)
  now = diagram.join_all(axes, added, added.size, edit budget)
  prove every reader: List<Int> {
    if is_in_range(axes, reader) {
      was.answer(reader).size == times_met(removed, reader)
        and now.answer(reader).size == times_met(added, reader)
    }
  } by {
    each_counts_once(removed, reader)
    each_counts_once(added, reader)
  }

  gainers = diagram.combine(axes, :is_longer, now, was, edit budget)
  losers = diagram.combine(axes, :is_longer, was, now, edit budget)
  @add_finding(edit found, :gains(offer), Piece { answer: true_answer, tree: gainers })
  @add_finding(edit found, :loses(offer), Piece { answer: true_answer, tree: losers })
}

// A reader gets an offer once for each of its conditions that they meet. The answer for that is
// always `true_answer`, so a condition is the same diagram in both versions.
fn Comparison.conditions_by_offer(self, at: Size, edit budget: Budget) -> Map<Text, List<Diagram>> {
  proved require at < @book.tables.size
  claim every name: Text {
    if succeeds { @are_conditions(result.get(name) else [], at, name) }
  }

  (axes, names) = (@compiled.axes, @book.tables[at].offers)
  pieces = @pieces(at, edit budget)
  var conditions = Map<Text, List<Diagram>>()
  for done, piece in pieces {
    invariant every name: Text {
      count_pieces(axes, conditions.get(name) else [], pieces[..done], names, name)
    }

    [offer] = piece.answer else panic("a piece of a table has one offer")
    condition = diagram.combine(axes, :when, piece.tree, diagram.always_true(), edit budget)
    conditions.get_or_insert(names[offer], []).push(condition)
  }

  conditions
}

// What a table gives, in pieces that each have one offer: a piece for each row if it collects.
fn Comparison.pieces(self, at: Size, edit budget: Budget) -> List<Piece> {
  proved require at < @book.tables.size
  claim if succeeds {
    every piece in result { piece.is_sound(@compiled.axes) }
  }

  claim every reader: List<Int> {
    if succeeds and is_in_range(@compiled.axes, reader) {
      diagram.all_pieces(result, reader) == meaning.offers(@book.tables, at, reader)
    }
  }

  source = @book.tables[at]
  if source.policy is not :collect and @compiled.forms[at] is :whole(tree) {
    return diagram.separate(@compiled.axes, tree, edit budget)
  }

  scope = @compiled.scope_at(@book, at)
  var pieces = List<Piece>()
  for done, row in source.rows {
    invariant every reader: List<Int> {
      if is_in_range(@compiled.axes, reader) {
        diagram.all_pieces(pieces, reader)
          == meaning.all_offers(@book.tables, at, source.rows[..done], reader)
      }
    }

    pieces.push(Piece { answer: [row.offer], tree: scope.compile_row(row, row.offer, edit budget) })
  }

  pieces
}

// A condition that's in both versions adds the same to both counts, and an edit leaves most alone.
fn without_common(older: [Diagram], newer: [Diagram]) -> (List<Diagram>, List<Diagram>) {
  claim every condition in result.0 { older.has(condition) }
  claim every condition in result.1 { newer.has(condition) }
  claim every reader: List<Int> {
    times_met(result.1, reader) - times_met(result.0, reader)
      == times_met(newer, reader) - times_met(older, reader)
  }

  var removed = copy older, added = List<Diagram>()
  for done, condition in newer {
    invariant every reader: List<Int> {
      times_met(added, reader) - times_met(removed, reader)
        == times_met(newer[..done], reader) - times_met(older, reader)
    }

    if removed.find(condition) is some(at) { _ = removed.remove(at) } else { added.push(condition) }
  }

  (removed, added)
}
