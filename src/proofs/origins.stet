// The terms and lemmas that the proofs about origins use.
part of origins

// What finding a table's rows relies on, of all that `layout.lay_out` claims.
pub spec fn is_laid_out(book: Book, compiled: Compiled, steps: [Step], entry: Entry) -> Bool {
  layout.leads_downward(steps)
    and entry.source < compiled.forms.size
    and code_at(steps, entry.step).has_no_settled_test(book)
    and (compiled.forms[entry.source] is :whole(_)
      or code_at(steps, entry.step).notes_offers(book, entry.source))
}

spec fn is_among(rows: [Row], givings: [Giving], place: Place, line: Int) -> Bool {
  any giving in givings {
    giving.place == place and 0 <= giving.row < rows.size and rows[giving.row].line == line
  }
}

spec fn is_in_answer(answer: [Int], giving: Giving) -> Bool {
  answer.size > 0 and answer[0] == giving.place and answer[1..].has(giving.row)
}

spec fn GivingSearch.accepts(self, rows: [Diagram], endings: Diagram) -> Bool {
  endings.is_orderly(@axes)
    and (every row in rows { row.is_orderly(@axes) })
    and every reader: List<Int> {
      if is_in_range(@axes, reader) {
        endings.answer(reader).size <= 1
          and (@limit == 1 or all_answers(rows, reader).size <= @limit)
      }
    }
}

// The reader returns at the giving's place, and its row is among their first matching ones.
spec fn GivingSearch.gives(
  self,
  rows: [Diagram],
  endings: Diagram,
  reader: [Int],
  giving: Giving,
) -> Bool {
  endings.answer(reader) == [giving.place]
    and cut_off(all_answers(rows, reader), @limit).has(giving.row)
}

spec fn GivingSearch.is_given(self, rows: [Diagram], endings: Diagram, giving: Giving) -> Bool {
  any reader: List<Int> {
    is_in_range(@axes, reader) and @gives(rows, endings, reader, giving)
  }
}

proof fn first_rows_win(
  book: Book,
  at: Size,
  reader: [Int],
  matched: [Int],
  limit: Size,
  row: Int,
) {
  require at < book.tables.size and meaning.are_matching_rows(book.tables, at, reader, matched)
  require if book.tables[at].policy is :collect { matched.size <= limit } else { limit == 1 }
  claim cut_off(matched, limit).has(row) == meaning.gets_row(book.tables, at, row, reader)
}

proof fn noted_rows_are_true(book: Book, steps: [Step], entry: Entry, giving: Giving) {
  require layout.leads_downward(steps)
    and code_at(steps, entry.step).has_no_settled_test(book)
    and code_at(steps, entry.step).notes_offers(book, entry.source)
  claim places.can_note(steps, entry.step, places.top_of(entry.source), giving)
    == is_true(book, steps, entry, giving)

  top = places.top_of(entry.source)
  prove every reader: List<Int> {
    if meaning.is_reader(book, reader) and places.comes_to(steps, entry.step, top, reader, giving) {
      places.can_note(steps, entry.step, top, giving)
        and meaning.gets_row(book.tables, entry.source, giving.row, reader)
    }
  } by {
    places.split_notes_row(steps, entry.step, top, reader, giving)
  }

  if places.can_note(steps, entry.step, top, giving) {
    places.some_reader_comes(book, steps, entry.step, top, giving)
  }
}
