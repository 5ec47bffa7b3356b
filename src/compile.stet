// Turns each of a book's tables into a form that asks only about the inputs. Where a row reads an
// earlier table, that table's questions are merged in, so none is asked a second time.
part proofs/compile

import ./book { Book, Row, Table, Test }
import ./budget { Budget }
import ./diagram { Axis, Diagram, Operation, Piece, is_in_range }
import ./meaning
import ./split { Split }

const max_unmatched_examples = 3
const max_overlap_examples = 5

// Once a conflict is known, looking for more examples of it gets about the work of a plain table.
const min_example_work = 20_000
const example_work_per_branch = 32

// How readily a collect table is split. Its whole diagram is given up if it takes more work than
// `work_per_branch` for each of the split's branches, or has over `margin` times as many branches.
// Rows that all depend on the same inputs seldom gain from a split, and take longer to join.
table Splitting | work_per_branch: Int | margin: Int {
  likely        | 8                    | 1
  unlikely      | 32                   | 2
}

// A unique table has rows that can both apply.
pub data Conflict { source: Size, overlaps: List<Overlap> }

// A reader who matches two rows, and those rows' positions.
pub data Overlap { reader: List<Int>, first: Int, second: Int }

// The table is a unique one, and each of the examples is a possible reader who matches both rows.
pub spec fn Conflict.is_real(self, book: Book) -> Bool {
  @source < book.tables.size
    and book.tables[@source].policy is :unique
    and @overlaps.size > 0
    and every overlap in @overlaps {
      meaning.is_reader(book, overlap.reader)
        and meaning.matches_both(
          book.tables, @source, overlap.first, overlap.second, overlap.reader,
        )
    }
}

// A table is one diagram, whose answers are positions in the table's offers, unless it collects and
// is shorter when it's split. It then has a diagram for each test that another table makes of it.
pub type Form = whole(Diagram) | split(Split, tests: Map<Test, Diagram>)

// There's a form for each table.
pub type Compiled { pub readonly axes: List<Axis>, pub readonly forms: List<Form> }
  // No path asks about an input twice, and every branch can be taken.
  claim every form in @forms { form.is_orderly(@axes) }

pub spec fn Form.is_orderly(self, axes: [Axis]) -> Bool {
  match self {
    :whole(tree) => tree.is_orderly(axes)
    :split(groups, tests) => groups.is_orderly(axes)
      and every _, tree in tests { tree.is_orderly(axes) }
  }
}

// Every table gives every reader just what its rows say.
pub spec fn Compiled.is_right_for(self, book: Book) -> Bool {
  @forms.size == book.tables.size and has_ranges_of(@axes, book) and every reader: List<Int> {
    if meaning.is_reader(book, reader) { gives_offers(@forms, book.tables, reader) }
  }
}

pub spec fn has_ranges_of(axes: [Axis], book: Book) -> Bool {
  axes.size == book.inputs.size
    and every at, input in book.inputs { axes[at].low == input.low and axes[at].high == input.high }
}

spec fn gives_offers(forms: [Form], tables: [Table], reader: [Int]) -> Bool {
  every at, form in forms { form.is_right_for(tables, at, reader) }
}

pub spec fn Form.is_right_for(self, tables: [Table], at: Size, reader: [Int]) -> Bool {
  match self {
    :whole(tree) => tree.answer(reader) == meaning.offers(tables, at, reader)
    :split(groups, tests) => at < tables.size
      and tables[at].policy is :collect
      and (every row: Int {
        groups.finds(reader, row) == meaning.matches_row(tables, at, row, reader)
      })
      and every condition, tree in tests {
        (tree.answer(reader).size > 0)
          == meaning.passes(tables, Size(tables.size), condition, reader)
      }
  }
}

// `ranks` has each input's place in the order of questions. This stops at the first conflict, since
// the tables after it may depend on how that's mended.
pub fn compile(book: Book, ranks: [Int], edit budget: Budget) -> Compiled {
  claim if succeeds {
    result.is_right_for(book) and meaning.is_unambiguous(book, book.tables.size)
  }

  claim if fails Conflict(conflict) { conflict.is_real(book) }

  axes = axes_of(book, ranks)
  var built = List<Form>()
  for at, source in book.tables {
    // A conflict in an earlier table would have ended the loop.
    invariant built.size == at and meaning.is_unambiguous(book, at)

    // The earlier tables' forms are right, so a row can read those in place of the tables.
    invariant every reader: List<Int> {
      if is_in_range(axes, reader) { gives_offers(built, book.tables, reader) }
    }

    scope = Scope { axes, tables: book.tables, built }
    if source.policy is :unique {
      overlaps = scope.find_overlaps(edit budget)
      if not overlaps.is_empty() { fail Conflict { source: at, overlaps } }
    }

    form = scope.compile_table(edit budget)
    built.push(form)
  }

  Compiled { axes, forms: built }
}

// A few of the readers who match none of a table's rows.
pub fn Compiled.unmatched(self, at: Size) -> List<List<Int>> {
  // Each of them is a possible reader, and matches no row.
  claim every book: Book {
    if @is_right_for(book) {
      every reader in result {
        meaning.is_reader(book, reader) and meaning.match_count(book, at, reader) == 0
      }
    }
  }

  // If none is shown, there's none.
  claim every book: Book {
    every reader: List<Int> {
      if @is_right_for(book) and result.is_empty() and meaning.is_reader(book, reader) {
        meaning.match_count(book, at, reader) > 0
      }
    }
  }

  match @forms[at] {
    :whole(tree) => diagram.readers_given(@axes, tree, [], max_unmatched_examples)
    :split(groups, _) => {
      prove every book: Book {
        every reader: List<Int> {
          if @is_right_for(book) and meaning.is_reader(book, reader) {
            split.finds_nothing(groups.nodes, groups.root, reader)
              == (meaning.match_count(book, at, reader) == 0)
          }
        }
      } by {
        nothing_found_is_no_match(book, at, groups, reader)
      }

      groups.unmatched(@axes, max_unmatched_examples)
    }
  }
}

// What a table gives, in pieces that each have one offer: a piece for each row if it collects.
pub fn Compiled.pieces(self, book: Book, at: Size, edit budget: Budget) -> List<Piece> {
  proved require @is_right_for(book) and at < book.tables.size
  claim if succeeds {
    every piece in result { piece.is_sound(@axes) }
  }

  claim every reader: List<Int> {
    if succeeds and is_in_range(@axes, reader) {
      diagram.all_pieces(result, reader) == meaning.offers(book.tables, at, reader)
    }
  }

  source = book.tables[at]
  if source.policy is not :collect and @forms[at] is :whole(tree) {
    return diagram.separate(@axes, tree, edit budget)
  }

  scope = Scope { axes: @axes, tables: book.tables, built: @forms[..at] }
  var pieces = List<Piece>()
  for done, row in source.rows {
    invariant every reader: List<Int> {
      if is_in_range(@axes, reader) {
        diagram.all_pieces(pieces, reader)
          == meaning.all_offers(book.tables, at, source.rows[..done], reader)
      }
    }

    pieces.push(Piece { answer: [row.offer], tree: scope.compile_row(row, row.offer, edit budget) })
  }

  pieces
}

// A diagram for each of a table's rows, which gives the row's position to the readers who match it.
pub fn Compiled.rows(self, book: Book, at: Size, edit budget: Budget) -> List<Diagram> {
  proved require @is_right_for(book) and at < book.tables.size
  claim if succeeds {
    every row in result { row.is_orderly(@axes) }
  }

  claim every reader: List<Int> {
    if succeeds and is_in_range(@axes, reader) {
      meaning.are_matching_rows(book.tables, at, reader, diagram.all_answers(result, reader))
        and diagram.all_answers(result, reader).size <= result.size
    }
  }

  Scope { axes: @axes, tables: book.tables, built: @forms[..at] }.rows_by_position(edit budget)
}

pub fn axes_of(book: Book, ranks: [Int]) -> List<Axis> {
  claim has_ranges_of(result, book)

  var axes = List<Axis>()
  for at, input in book.inputs {
    axes.push(Axis { low: input.low, high: input.high, rank: ranks[at] })
  }

  axes
}

// A book partway through being compiled. The current table is the first that has no form yet.
type Scope { axes: [Axis], tables: [Table], built: [Form] }
  claim @built.size < @tables.size
  claim every reader: List<Int> {
    if is_in_range(@axes, reader) { gives_offers(@built, @tables, reader) }
  }
  claim every form in @built { form.is_orderly(@axes) }

fn Scope.compile_table(self, edit budget: Budget) -> Form {
  claim if succeeds { result.is_orderly(@axes) }
  claim every reader: List<Int> {
    if succeeds and is_in_range(@axes, reader) { result.is_right_for(@tables, @built.size, reader) }
  }

  source = @tables[@built.size]
  limit: Size = match source.policy {
    :first | :unique => 1
    :collect => source.rows.size
  }

  labels = source.rows.map(row => row.offer)
  prove every reader: List<Int> {
    @matching_labels(source.rows, labels, labels.size, reader)
        == meaning.all_offers(@tables, @built.size, source.rows, reader)
      and @matching_labels(source.rows, labels, labels.size, reader).size <= labels.size
  } by {
    labels_are_offers(self, source.rows, labels, labels.size, reader)
  }

  rows = @compile_rows(source.rows, labels, edit budget)
  if source.policy is :collect and splitting_of(rows) is some(splitting) {
    return @shorter_form(rows, splitting, edit budget)
  }

  :whole(diagram.join_all(@axes, rows, limit, edit budget))
}

// Returns none if the rows can't come apart. Those that depend on the same inputs stay tied, unless
// an answer can free a row of another input.
fn splitting_of(rows: [Diagram]) -> Splitting? {
  asked = rows.map(row => row.inputs()).filter(inputs => not inputs.is_empty())
  if asked.any(inputs => inputs != asked[0]) { return :likely }
  if rows.any(row => row.can_skip_input()) { :unlikely } else { none }
}

// Either form can be exponentially longer than the other, so each gets only a share of the budget.
fn Scope.shorter_form(self, rows: [Diagram], splitting: Splitting, edit budget: Budget) -> Form {
  proved require @tables[@built.size].policy is :collect and @are_rows(rows)
  proved require every reader: List<Int> {
    if is_in_range(@axes, reader) {
      diagram.cut_off(diagram.all_answers(rows, reader), rows.size)
        == meaning.offers(@tables, @built.size, reader)
    }
  }

  claim if succeeds { result.is_orderly(@axes) }
  claim every reader: List<Int> {
    if succeeds and is_in_range(@axes, reader) { result.is_right_for(@tables, @built.size, reader) }
  }

  groups = budget.with_share(budget.left / 2, (edit share) => split.split(@axes, rows, edit share))
    else return :whole(diagram.join_all(@axes, rows, rows.size, edit budget))

  length = groups.branch_count()
  work = splitting.work_per_branch * (length + rows.sum(row => row.nodes.size))
  whole =
    budget.with_share(work, (edit share) => diagram.join_all(@axes, rows, rows.size, edit share))
  if whole is some(tree) and tree.branch_count() <= splitting.margin * length {
    return :whole(tree)
  }

  :split(groups, @tests_from_rows(rows, edit budget))
}

// Compiles each test that reads the current table, from just the rows that it depends on.
fn Scope.tests_from_rows(self, rows: [Diagram], edit budget: Budget) -> Map<Test, Diagram> {
  proved require @tables[@built.size].policy is :collect and @are_rows(rows)
  claim if succeeds {
    every condition, tree in result { @is_test(condition, tree) }
  }

  var tests = Map<Test, Diagram>()
  for each in link_tests(@tables[@built.size + 1..]) {
    invariant every condition, tree in tests { @is_test(condition, tree) }

    match each {
      :gives(at, offer) if at == @built.size => { tests[each] = @any_row(rows, offer, edit budget) }
      :gives_nothing(at) if at == @built.size => {
        any_row = @any_row(rows, none, edit budget)
        tests[each] = diagram.combine(@axes, :unless, any_row, diagram.constant([0]), edit budget)
      }
      else => {}
    }
  }

  tests
}

// The condition that some row matches. If there's an offer, only the rows that give it count.
fn Scope.any_row(self, rows: [Diagram], offer: Int?, edit budget: Budget) -> Diagram {
  proved require @are_rows(rows)
  claim if succeeds { result.is_orderly(@axes) }
  claim every reader: List<Int> {
    if succeeds and is_in_range(@axes, reader) {
      (result.answer(reader).size > 0) == @has_offer(rows.size, offer, reader)
    }
  }

  var parts = List<Diagram>()
  for at, row in @tables[@built.size].rows {
    invariant every reader: List<Int> {
      if is_in_range(@axes, reader) {
        (diagram.all_answers(parts, reader).size > 0) == @has_offer(at, offer, reader)
      }
    }

    if offer is none or offer == row.offer { parts.push(rows[at]) }
  }

  diagram.join_all(@axes, parts, 1, edit budget)
}

// Each different test in these tables that reads another table.
fn link_tests(tables: [Table]) -> List<Test> {
  var found = Set<Test>()
  for source in tables {
    for row in source.rows {
      for cell in row.cells {
        found.extend(cell.tests.filter(each => each is not :within(_, _)))
      }
    }
  }

  found.keys()
}

// One overlap is enough to refuse the table, so more are looked for only while that's cheap.
fn Scope.find_overlaps(self, edit budget: Budget) -> List<Overlap> {
  claim if succeeds {
    every overlap in result { @is_real(overlap) }
  }

  claim every reader: List<Int> {
    if succeeds and result.is_empty() and is_in_range(@axes, reader) {
      meaning.all_offers(@tables, @built.size, @tables[@built.size].rows, reader).size <= 1
    }
  }

  rows = @rows_by_position(edit budget)
  found = search(@axes, rows, 1, edit budget)
  if found.overlaps.is_empty() { return [] }

  work = min_example_work + example_work_per_branch * rows.sum(row => row.branch_count())
  more = budget.with_share(
    work,
    (edit share) => search(@axes, rows, max_overlap_examples, edit share).overlaps,
  )

  // The rows that showed the first overlap may show others, with no more searching.
  overlaps = more else overlaps_in(@axes, found.first_two, max_overlap_examples)
  overlaps.sorted_by(overlap => (overlap.first, overlap.second))
}

// Each reader's first two matches among some rows, and as many of their overlaps as were wanted.
data Searched { first_two: Diagram, overlaps: List<Overlap> }

// Takes the rows half at a time, and stops at the first part of them that has enough overlaps. Rows
// that overlap a lot can take exponentially long to tell apart.
fn search(axes: [Axis], rows: [Diagram], enough: Size, edit budget: Budget) -> Searched {
  proved require enough > 0 and every row in rows { row.is_orderly(axes) }
  claim if succeeds {
    result.first_two.is_orderly(axes)
      and every overlap in result.overlaps { overlap.is_answer_of(axes, result.first_two) }
  }

  claim every overlap: Overlap {
    if succeeds and overlap.is_answer_of(axes, result.first_two) { overlap.is_among(axes, rows) }
  }

  claim every reader: List<Int> {
    if succeeds and result.overlaps.size < enough and is_in_range(axes, reader) {
      result.first_two.answer(reader) == diagram.cut_off(diagram.all_answers(rows, reader), 2)
    }
  }

  claim every reader: List<Int> {
    if succeeds and result.overlaps.is_empty() and is_in_range(axes, reader) {
      diagram.all_answers(rows, reader).size <= 1
    }
  }

  first_two = if rows.size <= 1 {
    diagram.join_all(axes, rows, 2, edit budget)
  } else {
    earlier = search(axes, rows[..rows.size / 2], enough, edit budget)
    if earlier.overlaps.size >= enough { return earlier }
    later = search(axes, rows[rows.size / 2..], enough, edit budget)
    if later.overlaps.size >= enough { return later }
    diagram.combine(axes, :join(2), earlier.first_two, later.first_two, edit budget)
  }

  Searched { overlaps: overlaps_in(axes, first_two, enough), first_two }
}

// Looks for answers that have two rows, until it has enough.
fn overlaps_in(axes: [Axis], first_two: Diagram, enough: Size) -> List<Overlap> {
  proved require enough > 0 and first_two.is_orderly(axes)
  claim every overlap in result { overlap.is_answer_of(axes, first_two) }
  claim every reader: List<Int> {
    if result.is_empty() and is_in_range(axes, reader) { first_two.answer(reader).size != 2 }
  }

  prove every reader: List<Int> {
    first_two.answer(reader).is_empty() or any node in first_two.nodes {
      node is :answer(answer) and answer == first_two.answer(reader)
    }
  } by {
    diagram.answer_is_a_node(first_two.nodes, first_two.root, reader)
  }

  var overlaps = List<Overlap>()
  for at, node in first_two.nodes {
    invariant every overlap in overlaps { overlap.is_answer_of(axes, first_two) }
    invariant every reader: List<Int> {
      every seen in first_two.nodes[..at] {
        if overlaps.is_empty()
            and is_in_range(axes, reader)
            and seen is :answer(pair)
            and pair.size == 2 {
          first_two.answer(reader) != pair
        }
      }
    }

    :answer([first, second]) = node else continue
    for reader in diagram.readers_given(axes, first_two, [first, second], 1) {
      overlaps.push(Overlap { reader, first, second })
    }

    if overlaps.size >= enough { break }
  }

  overlaps
}

// A diagram for each of the table's rows, which gives the row's position to the readers who match.
fn Scope.rows_by_position(self, edit budget: Budget) -> List<Diagram> {
  claim if succeeds {
    result.size == @tables[@built.size].rows.size and every row in result { row.is_orderly(@axes) }
  }

  claim every reader: List<Int> {
    if succeeds and is_in_range(@axes, reader) {
      @lists_rows(result.size, reader, diagram.all_answers(result, reader))
    }
  }

  rows = @tables[@built.size].rows
  positions: List<Int> = List.filled_by(rows.size, at => at)
  prove every reader: List<Int> {
    @lists_rows(rows.size, reader, @matching_labels(rows, positions, rows.size, reader))
  } by {
    labels_list_rows(self, positions, rows.size, reader)
  }

  @compile_rows(rows, positions, edit budget)
}

// Each row's diagram gives its label to the readers who match it.
fn Scope.compile_rows(self, rows: [Row], labels: [Int], edit budget: Budget) -> List<Diagram> {
  claim if succeeds {
    result.size == rows.size and every part in result { part.is_orderly(@axes) }
  }

  claim every reader: List<Int> {
    if succeeds and is_in_range(@axes, reader) {
      diagram.all_answers(result, reader) == @matching_labels(rows, labels, rows.size, reader)
        and every at, row in rows {
          (result[at].answer(reader).size > 0) == @matches(row, reader)
        }
    }
  }

  var parts = List<Diagram>()
  for at, row in rows {
    invariant every reader: List<Int> {
      if is_in_range(@axes, reader) {
        diagram.all_answers(parts, reader) == @matching_labels(rows, labels, at, reader)
      }
    }

    parts.push(@compile_row(row, labels[at], edit budget))
  }

  parts
}

fn Scope.compile_row(self, row: Row, label: Int, edit budget: Budget) -> Diagram {
  claim if succeeds { result.is_orderly(@axes) }
  claim every reader: List<Int> {
    if succeeds and is_in_range(@axes, reader) {
      result.answer(reader) == if @matches(row, reader) { [label] } else { [] }
    }
  }

  var matched = diagram.constant([label])
  for at, cell in row.cells {
    invariant every reader: List<Int> {
      if is_in_range(@axes, reader) {
        matched.answer(reader)
          == if every done in row.cells[..at] {
            meaning.cell_matches(@tables, @built.size, done, reader)
          } {
            [label]
          } else {
            []
          }
      }
    }

    operation: Operation = if cell.is_negated { :unless } else { :when }
    condition = @any_test(cell.tests, edit budget)
    matched = diagram.combine(@axes, operation, condition, matched, edit budget)
  }

  matched
}

fn Scope.any_test(self, tests: [Test], edit budget: Budget) -> Diagram {
  claim if succeeds { result.is_orderly(@axes) }
  claim every reader: List<Int> {
    if succeeds and is_in_range(@axes, reader) {
      (result.answer(reader).size > 0) == any each in tests { @passes(each, reader) }
    }
  }

  var parts = List<Diagram>()
  for at, each in tests {
    invariant every reader: List<Int> {
      if is_in_range(@axes, reader) {
        (diagram.all_answers(parts, reader).size > 0)
          == any done in tests[..at] { @passes(done, reader) }
      }
    }

    parts.push(@compile_test(each, edit budget))
  }

  diagram.join_all(@axes, parts, 1, edit budget)
}

fn Scope.compile_test(self, source: Test, edit budget: Budget) -> Diagram {
  claim if succeeds { result.is_orderly(@axes) }
  claim every reader: List<Int> {
    if succeeds and is_in_range(@axes, reader) {
      (result.answer(reader).size > 0) == @passes(source, reader)
    }
  }

  match source {
    :within(input, span) => {
      (low, high) = span.ends() else return diagram.constant([])
      diagram.between(@axes, input, low, high)
    }
    :gives(at, offer) => @read_table(at, source, :when_has(offer), edit budget)
    :gives_nothing(at) => @read_table(at, source, :unless, edit budget)
  }
}

// `operation` makes the test on the table's answer.
fn Scope.read_table(
  self,
  at: Size,
  source: Test,
  operation: Operation,
  edit budget: Budget,
) -> Diagram {
  proved require match source {
    :gives(linked, offer) => linked == at and operation is :when_has(item) and item == offer
    :gives_nothing(linked) => linked == at and operation is :unless
    :within(_, _) => false
  }

  claim if succeeds { result.is_orderly(@axes) }
  claim every reader: List<Int> {
    if succeeds and is_in_range(@axes, reader) {
      (result.answer(reader).size > 0) == @passes(source, reader)
    }
  }

  match @built[at] {
    :whole(tree) => diagram.combine(@axes, operation, tree, diagram.constant([0]), edit budget)
    :split(_, tests) => tests.get(source) else panic("a split table has every test that reads it")
  }
}
