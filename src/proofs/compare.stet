// The terms and lemmas that the proofs about comparing use.
part of compare

spec fn Comparison.has_tables(self) -> Bool {
  @versions.older < @book.tables.size and @versions.newer < @book.tables.size
}

spec fn Comparison.collects(self) -> Bool {
  @has_tables()
    and (@book.tables[@versions.older].policy is :collect
      or @book.tables[@versions.newer].policy is :collect)
}

spec fn Comparison.has_change(self, reader: [Int], change: Change) -> Bool {
  change_meaning.has_change(@book.tables, @versions, reader, change)
}

spec fn Comparison.are_real(self, found: [Finding]) -> Bool {
  every finding in found { change_meaning.is_real(@book, @versions, finding) }
}

spec fn Comparison.is_in(self, piece: Piece, reader: [Int]) -> Bool {
  is_in_range(@compiled.axes, reader) and piece.tree.answer(reader) == piece.answer
}

spec fn Comparison.first_offer(self, at: Size, reader: [Int]) -> Int {
  meaning.offers(@book.tables, at, reader).first() else no_offer
}

spec fn Comparison.pair_for(self, reader: [Int]) -> [Int] {
  [@first_offer(@versions.older, reader), @first_offer(@versions.newer, reader)]
}

// Every reader is in a piece, whose answer is their two results.
spec fn Comparison.are_pairs(self, pieces: [Piece]) -> Bool {
  (every reader: List<Int> {
    if is_in_range(@compiled.axes, reader) {
      any piece in pieces { @is_in(piece, reader) }
    }
  })
    and every reader: List<Int> {
      every piece in pieces {
        if @is_in(piece, reader) { piece.answer == @pair_for(reader) }
      }
    }
}

// Whatever change the piece's readers have is shown.
spec fn Comparison.shows_piece(self, found: [Finding], piece: Piece) -> Bool {
  every reader: List<Int> {
    every change: Change {
      if @is_in(piece, reader) and @has_change(reader, change) { is_shown(found, reader, change) }
    }
  }
}

// Everybody who gains or loses the offer is shown.
spec fn Comparison.shows_offer(self, found: [Finding], offer: Text) -> Bool {
  every reader: List<Int> {
    every change: Change {
      if is_in_range(@compiled.axes, reader)
          and (change == :gains(offer) or change == :loses(offer))
          and @has_change(reader, change) {
        is_shown(found, reader, change)
      }
    }
  }
}

spec fn times_met(conditions: [Diagram], reader: [Int]) -> Int {
  conditions.sum(condition => condition.answer(reader).size)
}

spec fn is_condition(axes: [Axis], tree: Diagram) -> Bool {
  tree.is_orderly(axes) and every reader: List<Int> {
    if is_in_range(axes, reader) { tree.answer(reader).size <= 1 }
  }
}

// Every reader meets as many of the conditions as the times that the table gives them the offer.
spec fn Comparison.are_conditions(self, conditions: [Diagram], at: Size, name: Text) -> Bool {
  (every each in conditions { is_condition(@compiled.axes, each) }) and every reader: List<Int> {
    if is_in_range(@compiled.axes, reader) {
      times_met(conditions, reader) == times_given(@book.tables, at, reader, name)
    }
  }
}

// The same, for just some of a table's pieces.
spec fn count_pieces(
  axes: [Axis],
  conditions: [Diagram],
  pieces: [Piece],
  names: [Text],
  name: Text,
) -> Bool {
  (every each in conditions { is_condition(axes, each) }) and every reader: List<Int> {
    if is_in_range(axes, reader) {
      times_met(conditions, reader) == times_named(names, diagram.all_pieces(pieces, reader), name)
    }
  }
}

proof fn each_counts_once(conditions: [Diagram], reader: [Int]) {
  require every each in conditions { each.answer(reader).size <= 1 }
  claim diagram.all_answers(conditions, reader).size
    == times_met(conditions, reader)
    <= conditions.size
}

spec fn Comparison.never_gives(self, name: Text) -> Bool {
  every reader: List<Int> {
    if is_in_range(@compiled.axes, reader) {
      times_given(@book.tables, @versions.older, reader, name) == 0
        and times_given(@book.tables, @versions.newer, reader, name) == 0
    }
  }
}

// Nobody gains or loses an offer that neither version gives.
proof fn other_offers_stay(comparison: Comparison, offers: [Text], found: [Finding]) {
  require comparison.collects() and every offer in offers { comparison.shows_offer(found, offer) }
  require every name: Text { offers.has(name) or comparison.never_gives(name) }
  claim every reader: List<Int> {
    every change: Change {
      if is_in_range(comparison.compiled.axes, reader) and comparison.has_change(reader, change) {
        is_shown(found, reader, change)
      }
    }
  }
}
