const axes: List<Axis> = [Axis { low: 0, high: 9, rank: 1 }, Axis { low: -3, high: 3, rank: 0 }]

test "a range is divided only at the ends that lie inside the input's own" {
  expect between(axes, 0, 3, 5).nodes[2] == :ask(0, [
    Branch { high: 2, next: 0 },
    Branch { high: 5, next: 1 },
    Branch { high: 9, next: 0 },
  ])
  expect between(axes, 0, -7, 0).nodes[2]
    == :ask(0, [Branch { high: 0, next: 1 }, Branch { high: 9, next: 0 }])
  expect between(axes, 0, Int.min_value(), Int.max_value()) == constant([0])
  expect between(axes, 0, 10, 20) == constant([])
}

test "a question whose branches all agree disappears" {
  halves = [between(axes, 0, 0, 4), between(axes, 0, 5, 9)]
  expect join_all(axes, halves, 1) == constant([0])
  expect combine(axes, :when, halves[0], halves[1]) == constant([])
  expect combine(axes, :unless, halves[0], halves[0]) == constant([])
}

test "the input with the lower rank is asked first, and identical branches are one node" {
  ends = join_all(axes, [between(axes, 1, -3, -3), between(axes, 1, 3, 3)], 1)
  both = combine(axes, :when, between(axes, 0, 3, 5), ends)
  :ask(input, branches) = both.nodes[both.root] else panic("expected a question")
  expect input == 1 and branches.map(branch => branch.high) == [-3, 2, 3]
  expect branches[0].next == branches[2].next and both.nodes.size == 4
}

test "answers are joined in order, up to the limit" {
  parts = [constant([7]), constant([]), constant([5, 7]), constant([1])]
  expect join_all(axes, parts, 9) == constant([7, 5, 7, 1])
  expect join_all(axes, parts, 2) == constant([7, 5])
  expect join_all(axes, parts[..0], 2) == constant([])
}
