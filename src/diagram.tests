import ./budget { Budget, OverBudget }

const axes: List<Axis> = [Axis { low: 0, high: 9, rank: 1 }, Axis { low: -3, high: 3, rank: 0 }]

fn joined(parts: [Diagram], limit: Size) -> Diagram {
  var budget = Budget { left: 1000 }
  join_all(axes, parts, limit, edit budget)
}

fn combined(operation: Operation, left: Diagram, right: Diagram) -> Diagram {
  var budget = Budget { left: 1000 }
  combine(axes, operation, left, right, edit budget)
}

test "a range is divided only at the ends that lie inside the input's own" {
  expect between(axes, 0, 3, 5).nodes[2] == :ask(0, [
    Branch { high: 2, next: 0 },
    Branch { high: 5, next: 1 },
    Branch { high: 9, next: 0 },
  ])
  expect between(axes, 0, -7, 0).nodes[2]
    == :ask(0, [Branch { high: 0, next: 1 }, Branch { high: 9, next: 0 }])
  expect between(axes, 0, Int.min_value(), Int.max_value()) == always_true()
  expect between(axes, 0, 10, 20) == constant([])
}

test "a question whose branches all agree disappears" {
  halves = [between(axes, 0, 0, 4), between(axes, 0, 5, 9)]
  expect joined(halves, 1) == always_true()
  expect combined(:when, halves[0], halves[1]) == constant([])
  expect combined(:unless, halves[0], halves[0]) == constant([])
}

test "the input with the lower rank is asked first, and identical branches are one node" {
  ends = joined([between(axes, 1, -3, -3), between(axes, 1, 3, 3)], 1)
  both = combined(:when, between(axes, 0, 3, 5), ends)
  :ask(input, branches) = both.nodes[both.root] else panic("expected a question")
  expect input == 1 and branches.map(branch => branch.high) == [-3, 2, 3]
  expect branches[0].next == branches[2].next and both.nodes.size == 4
}

test "answers are joined in order, up to the limit" {
  parts = [constant([7]), constant([]), constant([5, 7]), constant([1])]
  expect joined(parts, 9) == constant([7, 5, 7, 1])
  expect joined(parts, 2) == constant([7, 5])
  expect joined(parts[..0], 2) == constant([])
}

test "work stops when the budget runs out" {
  var budget = Budget { left: 3 }
  expect combine(
    axes,
    :when,
    between(axes, 0, 3, 5),
    constant([1]),
    edit budget,
  ) fails OverBudget {}
  expect budget.left == 0
}

test "an input can be skipped if one answer is enough, but not if it only rules a reader out" {
  (one, other) = (between(axes, 0, 3, 5), between(axes, 1, 0, 0))
  expect joined([one, other], 1).can_skip_input()
  expect not combined(:when, one, other).can_skip_input()
  expect not constant([]).can_skip_input() and not always_true().can_skip_input()
}

fn giving(answer: [Int], condition: Diagram) -> Diagram {
  combined(:when, condition, constant(answer))
}

test "a diagram is separated into a piece for each answer, which asks only what it needs to" {
  (low, high) = (giving([7], between(axes, 0, 0, 4)), giving([8], between(axes, 0, 3, 5)))
  var budget = Budget { left: 1000 }
  expect separate(axes, joined([low, high], 2), edit budget) == [
    Piece { answer: [7], tree: giving([7], between(axes, 0, 0, 2)) },
    Piece { answer: [7, 8], tree: giving([7, 8], between(axes, 0, 3, 4)) },
    Piece { answer: [8], tree: giving([8], between(axes, 0, 5, 5)) },
  ]
  expect separate(axes, constant([]), edit budget).is_empty()
}

test "a diagram that's built a node at a time gives only the answers that its root leads to" {
  var tree = constant([7])
  (eight, nine) = (tree.add_answer(axes, [8]), tree.add_answer(axes, [9]))
  router = joined([giving([eight], between(axes, 0, 3, 5)), constant([nine])], 1)
  root = tree.add_question(axes, router)
  expect tree.given_answers(axes) == [[7]]

  tree.start_at(root)
  expect tree.given_answers(axes).sorted() == [[8], [9]]
  expect combined(:when_has(8), tree, always_true())
    == combined(:when, between(axes, 0, 3, 5), always_true())
}
