// The terms and lemmas that the proofs about splitting use.
part of split

spec fn Splitter.is_node(self, row: Int, node: Int) -> Bool {
  0 <= row < @rows.size and 0 <= node < @rows[row].nodes.size
}

spec fn Splitter.can_match(self, row: Int, node: Int) -> Bool {
  @is_node(row, node)
    and if @rows[row].nodes[node] is :answer(answer) { answer.size > 0 } else { true }
}

spec fn Splitter.are_open(self, open: [OpenRow]) -> Bool {
  every each in open { @can_match(each.row, each.node) }
}

spec fn Splitter.matches(self, each: OpenRow, reader: [Int]) -> Bool {
  each.row < @rows.size and follow(@rows[each.row].nodes, each.node, reader).size > 0
}

spec fn Splitter.has_match(self, open: [OpenRow], reader: [Int], row: Int) -> Bool {
  any each in open { each.row == row and @matches(each, reader) }
}

spec fn Splitter.depends_on(self, each: OpenRow, input: Int) -> Bool {
  each.row < @rows.size and diagram.ever_asks(@rows[each.row].nodes, each.node, input)
}

spec fn Splitter.depend_on(self, open: [OpenRow], input: Int) -> Bool {
  any each in open { @depends_on(each, input) }
}

// The node finds the open rows that match, and asks only about their inputs.
spec fn Splitter.decides(self, open: [OpenRow], nodes: [Node], id: Int) -> Bool {
  0 <= id < nodes.size
    and (every input: Int {
      if ever_asks(nodes, id, input) { @depend_on(open, input) }
    })
    and every reader: List<Int> {
      every row: Int {
        if is_in_range(@axes, reader) {
          finds(nodes, id, reader, row) == @has_match(open, reader, row)
        }
      }
    }
}

// The same, for a question that has yet to be added.
spec fn Splitter.asks_for(
  self,
  open: [OpenRow],
  nodes: [Node],
  input: Size,
  branches: [Branch],
) -> Bool {
  @depend_on(open, input)
    and (every branch in branches {
      every other: Int {
        if ever_asks(nodes, branch.next, other) { @depend_on(open, other) }
      }
    })
    and every reader: List<Int> {
      every row: Int {
        if is_in_range(@axes, reader) {
          finds(nodes, taken(branches, reader.get(input) else 0), reader, row)
            == @has_match(open, reader, row)
        }
      }
    }
}

// The node could be added next, and would then decide the open rows.
spec fn Splitter.would_decide(self, open: [OpenRow], nodes: [Node], node: Node) -> Bool {
  can_follow(@axes, nodes, nodes.size, node) and match node {
    :found(rows) => every reader: List<Int> {
      every row: Int {
        (any each in rows { each == row }) == @has_match(open, reader, row)
      }
    }
    :ask(input, branches) => @asks_for(open, nodes, input, branches)
    :both(first, second) => @both_ask_for(open, nodes, first, second)
  }
}

spec fn Splitter.both_ask_for(
  self,
  open: [OpenRow],
  nodes: [Node],
  first: Size,
  second: Size,
) -> Bool {
  (every input: Int {
    if ever_asks(nodes, first, input) or ever_asks(nodes, second, input) { @depend_on(open, input) }
  })
    and every reader: List<Int> {
      every row: Int {
        if is_in_range(@axes, reader) {
          (finds(nodes, first, reader, row) or finds(nodes, second, reader, row))
            == @has_match(open, reader, row)
        }
      }
    }
}

proof fn both_decide(
  splitter: Splitter,
  open: [OpenRow],
  group: [OpenRow],
  rest: [OpenRow],
  nodes: [Node],
  first: Size,
  second: Size,
) {
  require is_divided(open, group, rest) and splitter.are_apart(group, rest)
  require splitter.decides(group, nodes, first) and splitter.decides(rest, nodes, second)
  claim splitter.would_decide(open, nodes, :both(first, second))
}

proof fn adding_decides(splitter: Splitter, open: [OpenRow], nodes: [Node], grown: [Node]) {
  require nodes.is_prefix_of(grown) and grown.size == nodes.size + 1
  require all_orderly(splitter.axes, nodes)
    and splitter.would_decide(open, nodes, grown[nodes.size])
  claim all_orderly(splitter.axes, grown)
  claim splitter.decides(open, grown, nodes.size)
}

// Everything that the builder has made or remembered is right.
spec fn Splitter.accepts(self, builder: Builder) -> Bool {
  all_orderly(@axes, builder.nodes)
    and every open, id in builder.done { @decides(open, builder.nodes, id) }
}

// Adding nodes doesn't change what the earlier ones find, or what they ask.
proof fn growing_keeps_finds(nodes: [Node], grown: [Node], id: Int, reader: [Int], row: Int) {
  about nodes.is_prefix_of(grown), finds(grown, id, reader, row)

  require nodes.is_prefix_of(grown) and id < nodes.size

  claim finds(grown, id, reader, row) == finds(nodes, id, reader, row)

  decreases id

  if id >= 0 and nodes[id] is :ask(input, branches) {
    next = taken(branches, reader.get(input) else 0)
    if 0 <= next < id { growing_keeps_finds(nodes, grown, next, reader, row) }
  }

  if id >= 0 and nodes[id] is :both(first, second) and first < id and second < id {
    growing_keeps_finds(nodes, grown, first, reader, row)
    growing_keeps_finds(nodes, grown, second, reader, row)
  }
}

proof fn growing_keeps_asks(nodes: [Node], grown: [Node], id: Int, input: Int) {
  about nodes.is_prefix_of(grown), ever_asks(grown, id, input)

  require nodes.is_prefix_of(grown) and id < nodes.size

  claim ever_asks(grown, id, input) == ever_asks(nodes, id, input)

  decreases id

  if id >= 0 and nodes[id] is :ask(_, branches) {
    prove every branch in branches {
      if branch.next < id {
        ever_asks(grown, branch.next, input) == ever_asks(nodes, branch.next, input)
      }
    } by {
      growing_keeps_asks(nodes, grown, branch.next, input)
    }
  }

  if id >= 0 and nodes[id] is :both(first, second) and first < id and second < id {
    growing_keeps_asks(nodes, grown, first, input)
    growing_keeps_asks(nodes, grown, second, input)
  }
}

spec fn is_divided(open: [OpenRow], group: [OpenRow], rest: [OpenRow]) -> Bool {
  (every each in open { group.has(each) or rest.has(each) })
    and (every each in group { open.has(each) })
    and every each in rest { open.has(each) }
}

spec fn Splitter.are_apart(self, group: [OpenRow], rest: [OpenRow]) -> Bool {
  every input: Int { not (@depend_on(group, input) and @depend_on(rest, input)) }
}

// None of the rows asks about anything before this input.
spec fn Splitter.is_first(self, open: [OpenRow], input: Size) -> Bool {
  input < @axes.size and every each in open {
    each.row < @rows.size and diagram.is_no_earlier(@axes, @rows[each.row].nodes, each.node, input)
  }
}

// The node that a row goes on to, once the input's value is known.
spec fn Splitter.node_after(self, each: OpenRow, input: Size, value: Int) -> Int {
  if @is_node(each.row, each.node)
      and @rows[each.row].nodes[each.node] is :ask(asked, branches)
      and asked == input {
    taken(branches, value)
  } else {
    each.node
  }
}

spec fn rises(highs: [Int]) -> Bool {
  every j in 0..highs.size {
    every i in 0..j { highs[i] < highs[j] }
  }
}

spec fn Splitter.ends_among(self, each: OpenRow, input: Size, highs: [Int]) -> Bool {
  if @is_node(each.row, each.node)
      and @rows[each.row].nodes[each.node] is :ask(asked, branches)
      and asked == input {
    every branch in branches { highs.has(branch.high) }
  } else {
    true
  }
}

spec fn Splitter.are_range_ends(self, open: [OpenRow], input: Size, highs: [Int]) -> Bool {
  input < @axes.size
    and rises(highs)
    and (every high in highs { @axes[input].low <= high <= @axes[input].high })
    and (open.is_empty() or highs.has(@axes[input].high))
    and every each in open { @ends_among(each, input, highs) }
}

spec fn Splitter.leads_to(self, each: OpenRow, input: Size, value: Int, next: OpenRow) -> Bool {
  next.row == each.row
    and next.node == @node_after(each, input, value)
    and @can_match(next.row, next.node)
}

// `after` has what's left of the open rows that can still match, once the input's value is known.
spec fn Splitter.follow_from(
  self,
  open: [OpenRow],
  input: Size,
  value: Int,
  after: [OpenRow],
) -> Bool {
  (every next in after {
    any each in open { @leads_to(each, input, value, next) }
  })
    and every each in open {
      if @can_match(each.row, @node_after(each, input, value)) {
        any next in after { @leads_to(each, input, value, next) }
      }
    }
}

spec fn Splitter.has_passed_on(
  self,
  each: OpenRow,
  input: Size,
  value: Int,
  before: [OpenRow],
  after: [OpenRow],
) -> Bool {
  if @can_match(each.row, @node_after(each, input, value)) {
    after.size == before.size + 1
      and before.is_prefix_of(after)
      and @leads_to(each, input, value, after[before.size])
  } else {
    after == before
  }
}

// What's left of a row depends on fewer inputs, and not on the one that was asked.
proof fn one_input_fewer(
  splitter: Splitter,
  each: OpenRow,
  input: Size,
  value: Int,
  next: OpenRow,
  other: Int,
) {
  require splitter.is_first([each], input)
    and splitter.is_node(each.row, each.node)
    and splitter.leads_to(each, input, value, next)
  claim if splitter.depends_on(next, other) { other != input and splitter.depends_on(each, other) }

  diagram.later_never_asks(splitter.axes, splitter.rows[each.row].nodes, next.node, input)
}

// Each row goes the same way for every value in a range, so its highest can stand for them all.
proof fn range_keeps_matches(
  splitter: Splitter,
  open: [OpenRow],
  input: Size,
  highs: [Int],
  at: Size,
  after: [OpenRow],
  reader: [Int],
  row: Int,
) {
  require splitter.are_open(open)
    and splitter.are_range_ends(open, input, highs)
    and is_in_range(splitter.axes, reader)
  require at < highs.size
    and reader[input] <= highs[at]
    and every before in 0..at { highs[before] < reader[input] }
  require splitter.follow_from(open, input, highs[at], after)
  claim splitter.has_match(after, reader, row) == splitter.has_match(open, reader, row)
}

proof fn range_has_fewer_inputs(
  splitter: Splitter,
  open: [OpenRow],
  input: Size,
  value: Int,
  after: [OpenRow],
  other: Int,
) {
  require splitter.are_open(open)
    and splitter.is_first(open, input)
    and splitter.follow_from(open, input, value, after)
  claim if splitter.depend_on(after, other) { other != input and splitter.depend_on(open, other) }

  prove every each in open {
    every next in after {
      if splitter.leads_to(each, input, value, next) and splitter.depends_on(next, other) {
        other != input and splitter.depends_on(each, other)
      }
    }
  } by {
    one_input_fewer(splitter, each, input, value, next, other)
  }
}

// Branches that decide what's left in each range make a question that decides the open rows.
proof fn branches_decide(
  splitter: Splitter,
  open: [OpenRow],
  input: Size,
  highs: [Int],
  open_after: [List<OpenRow>],
  nodes: [Node],
  branches: [Branch],
) {
  require splitter.are_open(open)
    and splitter.is_first(open, input)
    and splitter.depend_on(open, input)
  require splitter.are_range_ends(open, input, highs)
    and branches.size == highs.size == open_after.size
  require every at, high in highs { splitter.follow_from(open, input, high, open_after[at]) }
  require every at, branch in branches {
    branch.high == highs[at] and splitter.decides(open_after[at], nodes, branch.next)
  }

  claim diagram.covers(splitter.axes[input], branches)
  claim every branch in branches {
    branch.next < nodes.size and not ever_asks(nodes, branch.next, input)
  }

  claim splitter.asks_for(open, nodes, input, branches)

  prove every at, branch in branches {
    every other: Int {
      if ever_asks(nodes, branch.next, other) { other != input and splitter.depend_on(open, other) }
    }
  } by {
    range_has_fewer_inputs(splitter, open, input, highs[at], open_after[at], other)
  }

  prove every reader: List<Int> {
    every row: Int {
      if is_in_range(splitter.axes, reader) {
        finds(nodes, taken(branches, reader.get(input) else 0), reader, row)
          == splitter.has_match(open, reader, row)
      }
    }
  } by {
    if is_in_range(splitter.axes, reader)
        and branches.find_where(branch => reader[input] <= branch.high) is some(at) {
      range_keeps_matches(splitter, open, input, highs, at, open_after[at], reader, row)
    }
  }
}

// Only the inputs that a node asks about matter to it.
proof fn stays_unmatched(nodes: [Node], id: Int, a: [Int], b: [Int]) {
  require finds_nothing(nodes, id, a)
  require a.size == b.size
    and every input in 0..a.size { a[input] == b[input] or not ever_asks(nodes, id, input) }
  claim finds_nothing(nodes, id, b)
}

// Examples for each of a question's branches give examples for the question.
proof fn unmatched_lead_back(
  axes: [Axis],
  nodes: [Node],
  id: Int,
  found: [List<List<Int>>],
  readers: [List<Int>],
) {
  require all_orderly(axes, nodes) and id == found.size < nodes.size
  require every done in 0..id { are_unmatched(axes, nodes, done, found[done]) }
  require nodes[id] is :ask(input, branches)
    and (every reader in readers {
      diagram.comes_through(input, axes[input].low, branches, found, reader)
    })
    and if readers.is_empty() {
      every branch in branches { found[branch.next].is_empty() }
    } else {
      true
    }

  claim are_unmatched(axes, nodes, id, readers)

  if nodes[id] is :ask(input, branches) {
    prove every reader in readers {
      every branch in branches {
        every below in found[branch.next] {
          if diagram.differs_only_at(input, below, reader) {
            finds_nothing(nodes, branch.next, reader)
          }
        }
      }
    } by {
      stays_unmatched(nodes, branch.next, below, reader)
    }
  }
}

spec fn has_higher_values(a: [Int], b: [Int], reader: [Int]) -> Bool {
  reader.size == a.size <= b.size and every at in 0..a.size { reader[at] == max(a[at], b[at]) }
}

// Examples for both sides give examples for the two together.
proof fn unmatched_combine(
  axes: [Axis],
  nodes: [Node],
  id: Int,
  found: [List<List<Int>>],
  readers: [List<Int>],
) {
  require all_orderly(axes, nodes) and id == found.size < nodes.size
  require every done in 0..id { are_unmatched(axes, nodes, done, found[done]) }
  require nodes[id] is :both(first, second)
    and (every reader in readers {
      any a in found[first] {
        any b in found[second] { has_higher_values(a, b, reader) }
      }
    })
    and if readers.is_empty() { found[first].is_empty() or found[second].is_empty() } else { true }
  claim are_unmatched(axes, nodes, id, readers)

  if nodes[id] is :both(first, second) {
    prove every reader in readers {
      every a in found[first] {
        every b in found[second] {
          if has_higher_values(a, b, reader) {
            finds_nothing(nodes, first, reader) and finds_nothing(nodes, second, reader)
          }
        }
      }
    } by {
      stays_unmatched(nodes, first, a, reader)
      stays_unmatched(nodes, second, b, reader)
    }
  }
}
