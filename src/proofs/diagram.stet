// The terms and lemmas that the proofs about diagrams use.
part of diagram

spec fn Job.has_pair(self, left: Int, right: Int) -> Bool {
  0 <= left < @left.size
    and 0 <= right < @right.size
    and all_orderly(@axes, @left)
    and all_orderly(@axes, @right)
}

// Everything that the builder has made or remembered is right.
spec fn Job.accepts(self, builder: Builder) -> Bool {
  all_orderly(@axes, builder.nodes)
    and (every node, id in builder.ids { id < builder.nodes.size and builder.nodes[id] == node })
    and every pair, id in builder.done { @is_combined(pair.0, pair.1, builder.nodes, id) }
}

// The node `id` is the pair's combination, and asks nothing earlier than they do.
spec fn Job.is_combined(self, left: Int, right: Int, nodes: [Node], id: Int) -> Bool {
  0 <= id < nodes.size
    and (every input in 0..@axes.size {
      if is_later(@axes, @left, left, input) and is_later(@axes, @right, right, input) {
        is_later(@axes, nodes, id, input)
      }
    })
    and every reader: List<Int> {
      if is_in_range(@axes, reader) { follow(nodes, id, reader) == @expected(left, right, reader) }
    }
}

spec fn Job.expected(self, left: Int, right: Int, reader: [Int]) -> [Int] {
  applied(@operation, follow(@left, left, reader), follow(@right, right, reader))
}

// The branches that have been made are right for the readers who take them.
spec fn Job.is_combined_so_far(
  self,
  left: Int,
  right: Int,
  nodes: [Node],
  input: Int,
  branches: [Branch],
) -> Bool {
  every reader: List<Int> {
    if is_in_range(@axes, reader)
        and 0 <= input < reader.size
        and branches.last() is some(last)
        and reader[input] <= last.high {
      follow(nodes, taken(branches, reader[input]), reader) == @expected(left, right, reader)
    }
  }
}

// Adding nodes doesn't change what the earlier ones answer.
proof fn growing_keeps_answers(nodes: [Node], grown: [Node], id: Int, reader: [Int]) {
  about nodes.is_prefix_of(grown), follow(grown, id, reader)

  require nodes.is_prefix_of(grown) and id < nodes.size

  claim follow(grown, id, reader) == follow(nodes, id, reader)

  decreases id

  if id >= 0 and nodes[id] is :ask(input, branches) {
    next = taken(branches, reader.get(input) else 0)
    if 0 <= next < id { growing_keeps_answers(nodes, grown, next, reader) }
  }
}

// Whether any path from a node asks about the input.
spec fn ever_asks(nodes: [Node], id: Int, input: Int) -> Bool {
  decreases id

  if not 0 <= id < nodes.size { return false }
  :ask(asked, branches) = nodes[id] else return false
  asked == input
    or any branch in branches { branch.next < id and ever_asks(nodes, branch.next, input) }
}

proof fn later_never_asks(axes: [Axis], nodes: [Node], id: Int, input: Int) {
  require all_orderly(axes, nodes) and is_later(axes, nodes, id, input)
  claim not ever_asks(nodes, id, input)
  decreases id

  if nodes[id] is :ask(_, branches) {
    prove every branch in branches { not ever_asks(nodes, branch.next, input) } by {
      later_never_asks(axes, nodes, branch.next, input)
    }
  }
}

// Once an input has been asked about, no path asks about it again.
pub proof fn nothing_is_asked_twice(axes: [Axis], tree: Diagram, id: Size, branch: Branch) {
  require tree.is_orderly(axes) and id < tree.nodes.size
  claim if tree.nodes[id] is :ask(input, branches) and branches.has(branch) {
    not ever_asks(tree.nodes, branch.next, input)
  }

  if tree.nodes[id] is :ask(input, branches) and branches.has(branch) {
    later_never_asks(axes, tree.nodes, branch.next, input)
  }
}
