// The terms and lemmas that the proofs about diagrams use.
part of diagram

spec fn Combination.has_pair(self, left: Int, right: Int) -> Bool {
  0 <= left < @left.size
    and 0 <= right < @right.size
    and all_orderly(@axes, @left)
    and all_orderly(@axes, @right)
}

// Everything that the builder has made or remembered is right.
spec fn Combination.accepts(self, builder: Builder) -> Bool {
  all_orderly(@axes, builder.nodes)
    and (every node, id in builder.ids { id < builder.nodes.size and builder.nodes[id] == node })
    and every pair, id in builder.done { @is_combined(pair.0, pair.1, builder.nodes, id) }
}

// The node `id` is the pair's combination, and asks nothing earlier than they do.
spec fn Combination.is_combined(self, left: Int, right: Int, nodes: [Node], id: Int) -> Bool {
  0 <= id < nodes.size
    and (every input in 0..@axes.size {
      if is_later(@axes, @left, left, input) and is_later(@axes, @right, right, input) {
        is_later(@axes, nodes, id, input)
      }
    })
    and every reader: List<Int> {
      if is_in_range(@axes, reader) { follow(nodes, id, reader) == @expected(left, right, reader) }
    }
}

spec fn Combination.expected(self, left: Int, right: Int, reader: [Int]) -> [Int] {
  applied(@operation, follow(@left, left, reader), follow(@right, right, reader))
}

// The branches that have been made are right for the readers who take them.
spec fn Combination.is_combined_so_far(
  self,
  left: Int,
  right: Int,
  nodes: [Node],
  input: Int,
  branches: [Branch],
) -> Bool {
  every reader: List<Int> {
    if is_in_range(@axes, reader)
        and 0 <= input < reader.size
        and branches.last() is some(last)
        and reader[input] <= last.high {
      follow(nodes, taken(branches, reader[input]), reader) == @expected(left, right, reader)
    }
  }
}

// Adding nodes doesn't change what the earlier ones answer.
proof fn growing_keeps_answers(nodes: [Node], grown: [Node], id: Int, reader: [Int]) {
  about nodes.is_prefix_of(grown), follow(grown, id, reader)

  require nodes.is_prefix_of(grown) and id < nodes.size

  claim follow(grown, id, reader) == follow(nodes, id, reader)

  decreases id

  if id >= 0 and nodes[id] is :ask(input, branches) {
    next = taken(branches, reader.get(input) else 0)
    if 0 <= next < id { growing_keeps_answers(nodes, grown, next, reader) }
  }
}

pub proof fn later_never_asks(axes: [Axis], nodes: [Node], id: Int, input: Int) {
  require all_orderly(axes, nodes) and is_later(axes, nodes, id, input)
  claim not ever_asks(nodes, id, input)
  decreases id

  if nodes[id] is :ask(_, branches) {
    prove every branch in branches { not ever_asks(nodes, branch.next, input) } by {
      later_never_asks(axes, nodes, branch.next, input)
    }
  }
}

// Once an input has been asked about, no path asks about it again.
pub proof fn nothing_is_asked_twice(axes: [Axis], tree: Diagram, id: Size, branch: Branch) {
  require tree.is_orderly(axes) and id < tree.nodes.size
  claim if tree.nodes[id] is :ask(input, branches) and branches.has(branch) {
    not ever_asks(tree.nodes, branch.next, input)
  }

  if tree.nodes[id] is :ask(input, branches) and branches.has(branch) {
    later_never_asks(axes, tree.nodes, branch.next, input)
  }
}

// The reader is one from below a branch, with the input set to that branch's lowest value.
pub spec fn comes_through(
  input: Int,
  lowest: Int,
  branches: [Branch],
  found: [List<List<Int>>],
  reader: [Int],
) -> Bool {
  any at in 0..branches.size {
    branches[at].next < found.size and any below in found[branches[at].next] {
      differs_only_at(input, below, reader)
        and reader[input] == if at == 0 { lowest } else { branches[at - 1].high + 1 }
    }
  }
}

pub spec fn differs_only_at(input: Int, a: [Int], b: [Int]) -> Bool {
  0 <= input < a.size == b.size and every at in 0..a.size { at == input or a[at] == b[at] }
}

proof fn later_ignores_input(axes: [Axis], nodes: [Node], id: Int, input: Int, a: [Int], b: [Int]) {
  about is_later(axes, nodes, id, input), differs_only_at(input, a, b)

  require all_orderly(axes, nodes)
    and is_later(axes, nodes, id, input)
    and differs_only_at(input, a, b)

  claim follow(nodes, id, a) == follow(nodes, id, b)

  decreases id

  if nodes[id] is :ask(asked, branches) {
    next = taken(branches, a.get(asked) else 0)
    if 0 <= next < id { later_ignores_input(axes, nodes, next, input, a, b) }
  }
}

// Examples for each of a question's branches give examples for the question.
pub proof fn examples_lead_back(
  axes: [Axis],
  nodes: [Node],
  id: Int,
  wanted: [Int],
  found: [List<List<Int>>],
  readers: [List<Int>],
) {
  require all_orderly(axes, nodes) and id == found.size < nodes.size
  require every done in 0..id { are_examples(axes, nodes, done, wanted, found[done]) }
  require nodes[id] is :ask(input, branches)
    and (every reader in readers {
      comes_through(input, axes[input].low, branches, found, reader)
    })
    and if readers.is_empty() {
      every branch in branches { found[branch.next].is_empty() }
    } else {
      true
    }

  claim are_examples(axes, nodes, id, wanted, readers)
}

// Any answer that isn't empty comes from one of the nodes.
pub proof fn answer_is_a_node(nodes: [Node], id: Int, reader: [Int]) {
  claim follow(nodes, id, reader).is_empty() or any node in nodes {
    node is :answer(answer) and answer == follow(nodes, id, reader)
  }

  decreases id

  if 0 <= id < nodes.size and nodes[id] is :ask(input, branches) {
    next = taken(branches, reader.get(input) else 0)
    if 0 <= next < id { answer_is_a_node(nodes, next, reader) }
  }
}

// Whatever some reader gets from the node `id`, some reader gets from the node `from`.
spec fn gives_no_more(axes: [Axis], nodes: [Node], id: Int, from: Int) -> Bool {
  every reader: List<Int> {
    if is_in_range(axes, reader) { is_given(axes, nodes, from, follow(nodes, id, reader)) }
  }
}

// Nothing after a branch asks about its input, so any reader can be given a value that takes it.
proof fn branch_gives_no_more(axes: [Axis], nodes: [Node], id: Int, at: Int) {
  require all_orderly(axes, nodes) and 0 <= id < nodes.size
  require nodes[id] is :ask(_, branches) and 0 <= at < branches.size
  claim nodes[id] is :ask(_, branches) and gives_no_more(axes, nodes, branches[at].next, id)

  :ask(input, branches) = nodes[id] else return
  prove every reader: List<Int> {
    if is_in_range(axes, reader) {
      is_given(axes, nodes, id, follow(nodes, branches[at].next, reader))
    }
  } by {
    moved = reader.with_item_at(input, branches[at].high)
    later_ignores_input(axes, nodes, branches[at].next, input, reader, moved)
  }
}
