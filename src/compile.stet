// Compiles each of a book's tables in turn, for one order of questions.
part proofs/compile

import ./book { Book, Row, Table }
import ./budget { Budget }
import ./conflicts { Conflict }
import ./diagram { Axis, is_in_range }
import ./form { Form, gives_offers }
import ./form_choice
import ./meaning
import ./scope { Scope }
import ./split { Split }

const max_unmatched_examples = 3

// There's a form for each table.
pub type Compiled { pub readonly axes: List<Axis>, pub readonly forms: List<Form> }
  // No path asks about an input twice, and every branch can be taken.
  claim every form in @forms { form.is_orderly(@axes) }

// Every table gives every reader just what its rows say.
pub spec fn Compiled.is_right_for(self, book: Book) -> Bool {
  @forms.size == book.tables.size and has_ranges_of(@axes, book) and every reader: List<Int> {
    if meaning.is_reader(book, reader) { gives_offers(@forms, book.tables, reader) }
  }
}

pub spec fn has_ranges_of(axes: [Axis], book: Book) -> Bool {
  axes.size == book.inputs.size
    and every at, input in book.inputs { axes[at].low == input.low and axes[at].high == input.high }
}

// `ranks` has each input's place in the order of questions. This stops at the first conflict, since
// the tables after it may depend on how that's mended.
pub fn compile(book: Book, ranks: [Int], edit budget: Budget) -> Compiled {
  claim if succeeds {
    result.is_right_for(book) and meaning.is_unambiguous(book, book.tables.size)
  }

  claim if fails Conflict(conflict) { conflict.is_real(book) }

  axes = axes_of(book, ranks)
  var built = List<Form>()
  for at, source in book.tables {
    // A conflict in an earlier table would have ended the loop.
    invariant built.size == at and meaning.is_unambiguous(book, at)

    // The earlier tables' forms are right, so a row can read those in place of the tables.
    invariant every reader: List<Int> {
      if is_in_range(axes, reader) { gives_offers(built, book.tables, reader) }
    }

    scope = Scope(axes, book.tables, built)
    if source.policy is :unique {
      overlaps = conflicts.find_overlaps(scope, edit budget)
      if not overlaps.is_empty() { fail Conflict { source: at, overlaps } }
    }

    form = form_choice.form_for(scope, edit budget)
    built.push(form)
  }

  Compiled { axes, forms: built }
}

// A few of the readers who match none of a table's rows.
pub fn Compiled.unmatched(self, at: Size) -> List<List<Int>> {
  // Each of them is a possible reader, and matches no row.
  claim every book: Book {
    if @is_right_for(book) {
      every reader in result {
        meaning.is_reader(book, reader) and meaning.match_count(book, at, reader) == 0
      }
    }
  }

  // If none is shown, there's none.
  claim every book: Book {
    every reader: List<Int> {
      if @is_right_for(book) and result.is_empty() and meaning.is_reader(book, reader) {
        meaning.match_count(book, at, reader) > 0
      }
    }
  }

  match @forms[at] {
    :whole(tree) => diagram.readers_given(@axes, tree, [], max_unmatched_examples)
    :split(groups, _) => {
      prove every book: Book {
        every reader: List<Int> {
          if @is_right_for(book) and meaning.is_reader(book, reader) {
            split.finds_nothing(groups.nodes, groups.root, reader)
              == (meaning.match_count(book, at, reader) == 0)
          }
        }
      } by {
        nothing_found_is_no_match(book, at, groups, reader)
      }

      groups.unmatched(@axes, max_unmatched_examples)
    }
  }
}

// Goes back to where a table was about to be compiled, so that its rows can be taken one by one.
pub fn Compiled.scope_at(self, book: Book, at: Size) -> Scope {
  proved require @is_right_for(book) and at < book.tables.size

  Scope(@axes, book.tables, @forms[..at])
}

pub fn axes_of(book: Book, ranks: [Int]) -> List<Axis> {
  claim has_ranges_of(result, book)

  var axes = List<Axis>()
  for at, input in book.inputs {
    axes.push(Axis { low: input.low, high: input.high, rank: ranks[at] })
  }

  axes
}
