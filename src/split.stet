// Finds the rows of a collect table that a reader matches, without listing every combination.
//
// A diagram has an answer for each set of rows that can match, so it doubles with every unrelated
// row. Here the rows are split into groups that have no input in common, and each group is asked
// about by itself. An answer can untie rows, so they're split again after every question.
part proofs/split

import ./budget { Budget }
import ./diagram { Axis, Branch, Diagram, follow, is_in_range, taken }

// Looking at a row is far less work than combining two nodes of diagrams.
const rows_per_unit_of_work = 16

// `both` goes through one node and then the other. Those two never ask about the same input.
pub type Node =
  | found(rows: List<Size>)
  | ask(input: Size, branches: List<Branch>)
  | both(Size, Size)

// Nodes refer to each other by position, and always lead to earlier ones.
pub type Split { pub readonly nodes: List<Node>, pub readonly root: Size }

// Whether a reader comes to the row, on their way through the nodes.
pub spec fn Split.finds(self, reader: [Int], row: Int) -> Bool { finds(@nodes, @root, reader, row) }

pub spec fn finds(nodes: [Node], id: Int, reader: [Int], row: Int) -> Bool {
  decreases id

  if not 0 <= id < nodes.size { return false }
  match nodes[id] {
    :found(rows) => any each in rows { each == row }
    :ask(input, branches) => {
      next = taken(branches, reader.get(input) else 0)
      0 <= next < id and finds(nodes, next, reader, row)
    }
    :both(first, second) => first < id
      and second < id
      and (finds(nodes, first, reader, row) or finds(nodes, second, reader, row))
  }
}

// Whether any path from a node asks about the input.
pub spec fn ever_asks(nodes: [Node], id: Int, input: Int) -> Bool {
  decreases id

  if not 0 <= id < nodes.size { return false }
  match nodes[id] {
    :found(_) => false
    :ask(asked, branches) => asked == input
      or any branch in branches { branch.next < id and ever_asks(nodes, branch.next, input) }
    :both(first, second) => first < id
      and second < id
      and (ever_asks(nodes, first, input) or ever_asks(nodes, second, input))
  }
}

// Every branch can be taken, and no path asks about an input twice.
pub spec fn Split.is_orderly(self, axes: [Axis]) -> Bool {
  @root < @nodes.size and all_orderly(axes, @nodes)
}

spec fn all_orderly(axes: [Axis], nodes: [Node]) -> Bool {
  every id, node in nodes { can_follow(axes, nodes, id, node) }
}

// The node leads only to those before `end`, and asks nothing twice.
spec fn can_follow(axes: [Axis], nodes: [Node], end: Int, node: Node) -> Bool {
  match node {
    :found(_) => true
    :ask(input, branches) => input < axes.size
      and diagram.covers(axes[input], branches)
      and every branch in branches {
        branch.next < end and not ever_asks(nodes, branch.next, input)
      }
    :both(first, second) => first < end and second < end and every input: Int {
      not (ever_asks(nodes, first, input) and ever_asks(nodes, second, input))
    }
  }
}

// There's such a row, and the reader meets its condition.
pub spec fn holds(rows: [Diagram], row: Int, reader: [Int]) -> Bool {
  0 <= row < rows.size and rows[row].answer(reader).size > 0
}

// `rows` has the condition for each row. Within a group, inputs are asked in the axes' order.
pub fn split(axes: [Axis], rows: [Diagram], edit budget: Budget) -> Split {
  proved require every row in rows { row.is_orderly(axes) }
  claim if succeeds { result.is_orderly(axes) }
  claim every reader: List<Int> {
    every row: Int {
      if succeeds and is_in_range(axes, reader) {
        result.finds(reader, row) == holds(rows, row, reader)
      }
    }
  }

  var inputs = List<List<List<Size>>>(), open = List<OpenRow>()
  for row, condition in rows {
    invariant inputs.size == row and open.size == row
    invariant every done in 0..row { diagram.lists_inputs(rows[done].nodes, inputs[done]) }
    invariant every done, each in open { each.row == done and each.node == rows[done].root }

    inputs.push(diagram.inputs_by_node(condition, edit budget))
    open.push(OpenRow { row, node: condition.root })
  }

  splitter = Splitter { axes, rows, inputs }
  var builder = Builder {}
  root = splitter.add(open.filter(each => not splitter.has_failed(each)), edit builder, edit budget)
  Split { nodes: take builder.nodes, root }
}

// A row, and the node of its condition that the answers so far lead to.
data OpenRow { row: Size, node: Size }

type Builder { nodes: List<Node> = [], done: Map<List<OpenRow>, Size> = Map() }

// The rows that are being split, and the inputs that each depends on, by row and then by node.
type Splitter { axes: [Axis], rows: [Diagram], inputs: [List<List<Size>>] }
  claim @inputs.size == @rows.size
  claim every at, row in @rows {
    row.is_orderly(@axes) and diagram.lists_inputs(row.nodes, @inputs[at])
  }

// Adds a node that finds which of the open rows match.
fn Splitter.add(self, open: [OpenRow], edit builder: Builder, edit budget: Budget) -> Size {
  proved require @are_open(open) and @accepts(builder)
  claim if succeeds {
    @accepts(builder) and (old builder.nodes).is_prefix_of(builder.nodes)
  }

  claim if succeeds { @decides(open, builder.nodes, result) }

  budget.spend(1 + open.size / rows_per_unit_of_work)
  if builder.done.get(open) is some(known) { return known }

  node = @node_for(open, edit builder, edit budget)
  spec before = builder.nodes
  id = builder.nodes.size
  builder.nodes.push(node)
  proof adding_decides(self, open, before, builder.nodes)
  builder.done[copy open] = id
  id
}

fn Splitter.node_for(self, open: [OpenRow], edit builder: Builder, edit budget: Budget) -> Node {
  proved require @are_open(open) and @accepts(builder)
  claim if succeeds {
    @accepts(builder) and (old builder.nodes).is_prefix_of(builder.nodes)
  }

  claim if succeeds { @would_decide(open, builder.nodes, result) }

  if open.all(each => @is_decided(each)) { return :found(open.map(each => each.row)) }
  (group, rest) = @separate(open, edit budget)
  if rest.is_empty() { return @ask_first(open, edit builder, edit budget) }

  first = @add(group, edit builder, edit budget)
  second = @add(rest, edit builder, edit budget)
  proof both_decide(self, open, group, rest, builder.nodes, first, second)
  :both(first, second)
}

// Returns a group of the rows, and the rest, which have no input in common with it. The group is
// the rows that are decided or, if there are none, all that are tied to the first.
fn Splitter.separate(self, open: [OpenRow], edit budget: Budget) -> (List<OpenRow>, List<OpenRow>) {
  proved require @are_open(open)
  claim if succeeds {
    is_divided(open, result.0, result.1) and @are_apart(result.0, result.1)
  }

  if open.any(each => @is_decided(each)) {
    return (open.filter(each => @is_decided(each)), open.filter(each => not @is_decided(each)))
  }

  var tied = Set.of(@inputs_of(open[0]))
  loop {
    budget.spend(open.size / rows_per_unit_of_work)
    var group = List<OpenRow>(), rest = List<OpenRow>(), has_grown = false
    for at, each in open {
      invariant is_divided(open[..at], group, rest)
      invariant every member in group {
        every input in @inputs_of(member) { tied.has(input) }
      }

      invariant has_grown or every other in rest {
        every input in @inputs_of(other) { not tied.has(input) }
      }

      inputs = @inputs_of(each)
      budget.spend(inputs.size / rows_per_unit_of_work)
      if inputs.any(input => tied.has(input)) {
        if not inputs.all(input => tied.has(input)) {
          tied.extend(inputs)
          has_grown = true
        }

        group.push(each)
      } else {
        rest.push(each)
      }
    }

    if not has_grown or rest.is_empty() { return (group, rest) }
  }
}

// Asks the earliest of the rows' questions, and divides its range wherever any of the rows does.
fn Splitter.ask_first(self, open: [OpenRow], edit builder: Builder, edit budget: Budget) -> Node {
  proved require @are_open(open) and @accepts(builder)
  claim if succeeds {
    @accepts(builder) and (old builder.nodes).is_prefix_of(builder.nodes)
  }

  claim if succeeds { @would_decide(open, builder.nodes, result) }

  input = @first_input(open)
  highs = @range_ends(open, input)
  var open_after = List.filled(highs.size, List<OpenRow>())
  for done, each in open {
    invariant every at, high in highs { @follow_from(open[..done], input, high, open_after[at]) }

    @pass_on(each, input, highs, edit open_after, edit budget)
  }

  var branches = List<Branch>()
  for at, high in highs {
    invariant branches.size == at and every done, branch in branches {
      branch.high == highs[done] and @decides(open_after[done], builder.nodes, branch.next)
    }

    branches.push(Branch { high, next: @add(open_after[at], edit builder, edit budget) })
  }

  proof branches_decide(self, open, input, highs, open_after, builder.nodes, branches)
  :ask(input, branches)
}

// The highest value of each range that the rows divide an input into, in rising order.
fn Splitter.range_ends(self, open: [OpenRow], input: Size) -> List<Int> {
  proved require @are_open(open) and @is_first(open, input)
  claim @are_range_ends(open, input, result)

  var highs = Set<Int>()
  for at, each in open {
    invariant every high in highs { @axes[input].low <= high <= @axes[input].high }
    invariant at == 0 or highs.has(@axes[input].high)
    invariant every done in open[..at] { @ends_among(done, input, highs.keys()) }

    highs.extend(@branches_of(each, input).map(branch => branch.high))
  }

  highs.keys().sorted()
}

// Adds a row to the open rows of each range where it can still match. The others aren't visited,
// as a long table has about as many ranges as rows.
fn Splitter.pass_on(
  self,
  each: OpenRow,
  input: Size,
  highs: [Int],
  edit open_after: List<List<OpenRow>>,
  edit budget: Budget,
) {
  proved require @are_open([each]) and @is_first([each], input)
  proved require open_after.size == highs.size and rises(highs)
  proved require every high in highs { high <= @axes[input].high }
  claim open_after.size == highs.size
  claim every at, high in highs {
    if succeeds {
      @has_passed_on(each, input, high, (old open_after)[at], open_after[at])
    }
  }

  var start = 0
  branches = @branches_of(each, input)
  for done, branch in branches {
    invariant every at, high in highs {
      (at < start) == (done > 0 and high <= branches[done - 1].high)
    }

    invariant every at in start..highs.size { open_after[at] == (old open_after)[at] }
    invariant every at in 0..start {
      @has_passed_on(each, input, highs[at], (old open_after)[at], open_after[at])
    }

    end = highs.partition_point(high => high <= branch.high)
    next = OpenRow { row: each.row, node: branch.next }
    if not @has_failed(next) {
      budget.spend((end - start) / rows_per_unit_of_work)
      for at in start..end { open_after[at].push(next) }
    }

    start = end
  }
}

fn Splitter.first_input(self, open: [OpenRow]) -> Size {
  proved require @are_open(open)
  claim @is_first(open, result) and @depend_on(open, result)

  var first: Size? = none
  for at, each in open {
    invariant match first {
      some(known) => @is_first(open[..at], known) and @depend_on(open, known)
      none => every done in open[..at] { @is_decided(done) }
    }

    :ask(input, _) = @node_of(each) else continue
    if first is some(known) and not diagram.is_before(@axes, input, known) { continue }
    first = input
  }

  first else panic("some row is undecided")
}

fn Splitter.branches_of(self, each: OpenRow, input: Size) -> List<Branch> {
  diagram.branches_on(@rows[each.row].nodes, each.node, input, @axes[input].high)
}

fn Splitter.node_of(self, each: OpenRow) -> read diagram.Node { @rows[each.row].nodes[each.node] }

fn Splitter.inputs_of(self, each: OpenRow) -> [Size] { @inputs[each.row][each.node] }

fn Splitter.is_decided(self, each: OpenRow) -> Bool { @node_of(each) is :answer(_) }

fn Splitter.has_failed(self, each: OpenRow) -> Bool { @node_of(each) is :answer([]) }

// A rough measure of the code's length, to compare with a diagram's.
pub fn Split.branch_count(self) -> Int {
  @nodes.sum(node => match node {
    :found(_) => 0
    :ask(_, branches) => branches.size
    :both(_, _) => 2
  })
}

// No row is found for any of the readers, and there's one unless a row is found for everybody. They
// have the lowest value of each input that isn't asked about.
pub spec fn are_unmatched(axes: [Axis], nodes: [Node], id: Int, readers: [List<Int>]) -> Bool {
  (every reader in readers {
    is_in_range(axes, reader) and finds_nothing(nodes, id, reader) and every input in 0..axes.size {
      ever_asks(nodes, id, input) or reader[input] == axes[input].low
    }
  })
    and every reader: List<Int> {
      if readers.is_empty() and is_in_range(axes, reader) { not finds_nothing(nodes, id, reader) }
    }
}

pub spec fn finds_nothing(nodes: [Node], id: Int, reader: [Int]) -> Bool {
  every row: Int { not finds(nodes, id, reader, row) }
}

// A few readers for whom no row is found. Each takes a different path, and has the lowest values
// that take it.
pub fn Split.unmatched(self, axes: [Axis], limit: Size) -> List<List<Int>> {
  proved require @is_orderly(axes) and limit > 0
  claim are_unmatched(axes, @nodes, @root, result)

  lowest = axes.map(axis => axis.low)
  var found = List<List<List<Int>>>()
  for id, node in @nodes {
    // Each node's examples are made from those of the nodes that it leads to, which come earlier.
    invariant every done in 0..id { are_unmatched(axes, @nodes, done, found[done]) }

    found.push(match node {
      :found(rows) => {
        prove every reader: List<Int> { rows.is_empty() or finds(@nodes, id, reader, rows[0]) }
        if rows.is_empty() { [lowest] } else { [] }
      }
      :ask(input, branches) => {
        readers = diagram.readers_through(input, axes[input].low, branches, found, limit)
        proof unmatched_lead_back(axes, @nodes, id, found, readers)
        readers
      }
      :both(first, second) => {
        readers = readers_of_both(found[first], found[second], limit)
        proof unmatched_combine(axes, @nodes, id, found, readers)
        readers
      }
    })
  }

  found[@root]
}

// The two sides ask about different inputs and leave the others at their lowest, so a reader with
// the higher of each value takes both paths.
fn readers_of_both(firsts: [List<Int>], seconds: [List<Int>], limit: Size) -> List<List<Int>> {
  claim every reader in result {
    any first in firsts {
      any second in seconds { has_higher_values(first, second, reader) }
    }
  }

  claim if limit > 0 and result.is_empty() { firsts.is_empty() or seconds.is_empty() }

  var readers = List<List<Int>>()
  for first in firsts {
    for second in seconds {
      if readers.size >= limit { return readers }
      readers.push(List.filled_by(first.size, at => max(first[at], second[at])))
    }
  }

  readers
}
