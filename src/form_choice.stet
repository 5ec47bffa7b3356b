// Puts a table's rows together, and chooses whether a collect table is shorter whole or split.
part proofs/form_choice

import ./book { Table, Test }
import ./budget { Budget }
import ./diagram { Diagram, is_in_range }
import ./form { Form }
import ./meaning
import ./scope { Scope }
import ./split

// How readily a collect table is split. Its whole diagram is given up if it takes more work than
// `work_per_branch` for each of the split's branches, or has over `margin` times as many branches.
// A split is unlikely to help rows that all depend on the same inputs, which take longer to join.
table Splitting | work_per_branch: Int | margin: Int {
  likely        | 8                    | 1
  unlikely      | 32                   | 2
}

// Compiles the scope's current table.
pub fn form_for(scope: Scope, edit budget: Budget) -> Form {
  claim if succeeds { result.is_orderly(scope.axes) }
  claim every reader: List<Int> {
    if succeeds and is_in_range(scope.axes, reader) {
      result.is_right_for(scope.tables, scope.built.size, reader)
    }
  }

  source = scope.current()
  limit: Size = match source.policy {
    :first | :unique => 1
    :collect => source.rows.size
  }

  rows = scope.rows_by_offer(edit budget)
  if source.policy is :collect and splitting_of(rows) is some(splitting) {
    return shorter_form(scope, rows, splitting, edit budget)
  }

  :whole(diagram.join_all(scope.axes, rows, limit, edit budget))
}

// Returns none if the rows can't come apart. Those that depend on the same inputs stay tied, unless
// an answer can free a row of another input.
fn splitting_of(rows: [Diagram]) -> Splitting? {
  asked = rows.map(row => row.inputs()).filter(inputs => not inputs.is_empty())
  if asked.any(inputs => inputs != asked[0]) { return :likely }
  if rows.any(row => row.can_skip_input()) { :unlikely } else { none }
}

// Either form can be exponentially longer than the other, so each gets only a share of the budget.
fn shorter_form(scope: Scope, rows: [Diagram], splitting: Splitting, edit budget: Budget) -> Form {
  proved require scope.current().policy is :collect and scope.are_rows(rows)
  proved require every reader: List<Int> {
    if is_in_range(scope.axes, reader) {
      diagram.cut_off(diagram.all_answers(rows, reader), rows.size)
        == meaning.offers(scope.tables, scope.built.size, reader)
    }
  }

  claim if succeeds { result.is_orderly(scope.axes) }
  claim every reader: List<Int> {
    if succeeds and is_in_range(scope.axes, reader) {
      result.is_right_for(scope.tables, scope.built.size, reader)
    }
  }

  groups = budget.with_share(
    budget.left / 2,
    (edit share) => split.split(scope.axes, rows, edit share),
  ) else return :whole(diagram.join_all(scope.axes, rows, rows.size, edit budget))

  length = groups.branch_count()
  work = splitting.work_per_branch * (length + rows.sum(row => row.nodes.size))
  whole = budget.with_share(
    work,
    (edit share) => diagram.join_all(scope.axes, rows, rows.size, edit share),
  )
  if whole is some(tree) and tree.branch_count() <= splitting.margin * length {
    return :whole(tree)
  }

  :split(groups, tests_from_rows(scope, rows, edit budget))
}

// Compiles each test that reads the current table, from just the rows that it depends on.
fn tests_from_rows(scope: Scope, rows: [Diagram], edit budget: Budget) -> Map<Test, Diagram> {
  proved require scope.current().policy is :collect and scope.are_rows(rows)
  claim if succeeds {
    every condition, tree in result { is_test(scope, condition, tree) }
  }

  var tests = Map<Test, Diagram>()
  for each in link_tests(scope.tables[scope.built.size + 1..]) {
    invariant every condition, tree in tests { is_test(scope, condition, tree) }

    match each {
      :gives(at, offer) if at == scope.built.size => {
        tests[each] = any_row(scope, rows, offer, edit budget)
      }
      :gives_nothing(at) if at == scope.built.size => {
        has_offers = any_row(scope, rows, none, edit budget)
        tests[each] =
          diagram.combine(scope.axes, :unless, has_offers, diagram.always_true(), edit budget)
      }
      else => {}
    }
  }

  tests
}

// The condition that some row matches. If there's an offer, only the rows that give it count.
fn any_row(scope: Scope, rows: [Diagram], offer: Int?, edit budget: Budget) -> Diagram {
  proved require scope.are_rows(rows)
  claim if succeeds { result.is_orderly(scope.axes) }
  claim every reader: List<Int> {
    if succeeds and is_in_range(scope.axes, reader) {
      (result.answer(reader).size > 0) == has_offer(scope, rows.size, offer, reader)
    }
  }

  var parts = List<Diagram>()
  for at, row in scope.current().rows {
    invariant every reader: List<Int> {
      if is_in_range(scope.axes, reader) {
        (diagram.all_answers(parts, reader).size > 0) == has_offer(scope, at, offer, reader)
      }
    }

    if offer is none or offer == row.offer { parts.push(rows[at]) }
  }

  diagram.join_all(scope.axes, parts, 1, edit budget)
}

// Each different test in these tables that reads another table.
fn link_tests(tables: [Table]) -> List<Test> {
  var found = Set<Test>()
  for source in tables {
    for row in source.rows {
      for cell in row.cells {
        found.extend(cell.tests.filter(each => each is not :within(_, _)))
      }
    }
  }

  found.keys()
}
