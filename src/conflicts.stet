// Searches a unique table for rows that can both apply, and for readers who show it.
part proofs/conflicts

import ./book { Book }
import ./budget { Budget }
import ./diagram { Axis, Diagram, is_in_range }
import ./meaning
import ./scope { Scope }

const max_overlap_examples = 5

// Once a conflict is known, looking for more examples of it gets about the work of a plain table.
const min_example_work = 20_000
const example_work_per_branch = 32

// A unique table has rows that can both apply.
pub data Conflict { source: Size, overlaps: List<Overlap> }

// A reader who matches two rows, and those rows' positions.
pub data Overlap { reader: List<Int>, first: Int, second: Int }

// The table is a unique one, and each of the examples is a possible reader who matches both rows.
pub spec fn Conflict.is_real(self, book: Book) -> Bool {
  @source < book.tables.size
    and book.tables[@source].policy is :unique
    and @overlaps.size > 0
    and every overlap in @overlaps {
      meaning.is_reader(book, overlap.reader)
        and meaning.matches_both(
          book.tables, @source, overlap.first, overlap.second, overlap.reader,
        )
    }
}

// One overlap is enough to refuse the table, so more are looked for only while that's cheap.
pub fn find_overlaps(scope: Scope, edit budget: Budget) -> List<Overlap> {
  claim if succeeds {
    every overlap in result { overlap.is_real(scope) }
  }

  claim every reader: List<Int> {
    if succeeds and result.is_empty() and is_in_range(scope.axes, reader) {
      meaning.all_offers(scope.tables, scope.built.size, scope.current().rows, reader).size <= 1
    }
  }

  rows = scope.rows_by_position(edit budget)

  // Matching rows are listed by their rising positions, so any two in a row are a real overlap.
  prove every overlap: Overlap {
    if overlap.is_among(scope.axes, rows) { overlap.is_real(scope) }
  }

  found = search(scope.axes, rows, 1, edit budget)
  if found.overlaps.is_empty() { return [] }

  work = min_example_work + example_work_per_branch * rows.sum(row => row.branch_count())
  more = budget.with_share(
    work,
    (edit share) => search(scope.axes, rows, max_overlap_examples, edit share).overlaps,
  )

  // The rows that showed the first overlap may show others, with no more searching.
  overlaps = more else overlaps_in(scope.axes, found.first_two, max_overlap_examples)
  prove not overlaps.is_empty() by {
    prove found.overlaps[0].is_answer_of(scope.axes, found.first_two)
  }

  overlaps.sorted_by(overlap => (overlap.first, overlap.second))
}

// Each reader's first two matches among some rows, and as many of their overlaps as were wanted.
data Searched { first_two: Diagram, overlaps: List<Overlap> }

// Takes the rows half at a time, and stops at the first part of them that has enough overlaps. Rows
// that overlap a lot can take exponentially long to tell apart.
fn search(axes: [Axis], rows: [Diagram], enough: Size, edit budget: Budget) -> Searched {
  proved require enough > 0 and every row in rows { row.is_orderly(axes) }
  claim if succeeds {
    result.first_two.is_orderly(axes)
      and every overlap in result.overlaps { overlap.is_answer_of(axes, result.first_two) }
  }

  claim every overlap: Overlap {
    if succeeds and overlap.is_answer_of(axes, result.first_two) { overlap.is_among(axes, rows) }
  }

  claim every reader: List<Int> {
    if succeeds and result.overlaps.size < enough and is_in_range(axes, reader) {
      result.first_two.answer(reader) == diagram.cut_off(diagram.all_answers(rows, reader), 2)
    }
  }

  claim every reader: List<Int> {
    if succeeds and result.overlaps.is_empty() and is_in_range(axes, reader) {
      diagram.all_answers(rows, reader).size <= 1
    }
  }

  first_two = if rows.size <= 1 {
    diagram.join_all(axes, rows, 2, edit budget)
  } else {
    earlier = search(axes, rows[..rows.size / 2], enough, edit budget)
    if earlier.overlaps.size >= enough { return earlier }
    later = search(axes, rows[rows.size / 2..], enough, edit budget)
    if later.overlaps.size >= enough { return later }
    diagram.combine(axes, :join(2), earlier.first_two, later.first_two, edit budget)
  }

  Searched { overlaps: overlaps_in(axes, first_two, enough), first_two }
}

// Looks for answers that have two rows, until it has enough.
fn overlaps_in(axes: [Axis], first_two: Diagram, enough: Size) -> List<Overlap> {
  proved require enough > 0 and first_two.is_orderly(axes)
  claim every overlap in result { overlap.is_answer_of(axes, first_two) }
  claim every reader: List<Int> {
    if result.is_empty() and is_in_range(axes, reader) { first_two.answer(reader).size != 2 }
  }

  prove every reader: List<Int> {
    first_two.answer(reader).is_empty() or any node in first_two.nodes {
      node is :answer(answer) and answer == first_two.answer(reader)
    }
  } by {
    diagram.answer_is_a_node(first_two.nodes, first_two.root, reader)
  }

  var overlaps = List<Overlap>()
  for at, node in first_two.nodes {
    invariant every overlap in overlaps { overlap.is_answer_of(axes, first_two) }
    invariant every reader: List<Int> {
      every seen in first_two.nodes[..at] {
        if overlaps.is_empty()
            and is_in_range(axes, reader)
            and seen is :answer(pair)
            and pair.size == 2 {
          first_two.answer(reader) != pair
        }
      }
    }

    :answer([first, second]) = node else continue
    for reader in diagram.readers_given(axes, first_two, [first, second], 1) {
      overlaps.push(Overlap { reader, first, second })
    }

    if overlaps.size >= enough { break }
  }

  overlaps
}
