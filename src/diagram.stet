// A decision diagram gives every reader an answer, which is a list of numbers. A reader is a list
// with a value for each input.
//
// Each question divides one input's whole range into branches. Every path asks about the inputs in
// the same order, and about each at most once, so no answer can settle a later question.
part proofs/diagram

import ./budget { Budget }

// An input's range, and its place in the order of questions. Lower ranks are asked first.
pub data Axis { low: Int, high: Int, rank: Int } where low <= high

// A branch takes the values up to and including `high` that the branches before it didn't.
pub data Branch { high: Int, next: Size }

pub type Node = answer(List<Int>) | ask(input: Size, branches: List<Branch>)

// Branches refer to nodes by position, and always lead to an earlier one.
pub type Diagram { pub readonly nodes: List<Node>, pub readonly root: Size }

// As a condition, an answer is true unless it's empty. This is the one to give if being true is all
// that matters, so that conditions which mean the same are the same diagram.
pub const true_answer = [0]

// The ways to combine two answers.
pub type Operation =
  | when                           // the right one, if the left one is true
  | unless                         // the right one, if the left one is false
  | when_has(item: Int)            // the right one, if the left one has this item
  | join(limit: Size)              // the left one and then the right one, cut off at a limit
  | only(answers: Set<List<Int>>)  // the left one, if it's one of these
  | is_longer                      // true, if the left one has more items than the right one

// The answer that a reader gets, by taking the first branch that fits at each question.
pub spec fn Diagram.answer(self, reader: [Int]) -> [Int] { follow(@nodes, @root, reader) }

pub spec fn follow(nodes: [Node], id: Int, reader: [Int]) -> [Int] {
  decreases id

  if not 0 <= id < nodes.size { return [] }
  match nodes[id] {
    :answer(answer) => answer
    :ask(input, branches) => {
      next = taken(branches, reader.get(input) else 0)
      if 0 <= next < id { follow(nodes, next, reader) } else { [] }
    }
  }
}

// Where a value leads, or -1 if it's past the last branch.
pub spec fn taken(branches: [Branch], value: Int) -> Int {
  if branches.find_where(branch => value <= branch.high) is some(at) {
    branches[at].next
  } else {
    -1
  }
}

// Whether any path from a node asks about the input.
pub spec fn ever_asks(nodes: [Node], id: Int, input: Int) -> Bool {
  decreases id

  if not 0 <= id < nodes.size { return false }
  :ask(asked, branches) = nodes[id] else return false
  asked == input
    or any branch in branches { branch.next < id and ever_asks(nodes, branch.next, input) }
}

pub spec fn is_in_range(axes: [Axis], reader: [Int]) -> Bool {
  reader.size == axes.size
    and every at in 0..axes.size { axes[at].low <= reader[at] <= axes[at].high }
}

pub spec fn applied(operation: Operation, left: [Int], right: [Int]) -> [Int] {
  match operation {
    :when => if left.size > 0 { right } else { [] }
    :unless => if left.size == 0 { right } else { [] }
    :when_has(item) => if left.has(item) { right } else { [] }
    :join(limit) => cut_off(left + right, limit)
    :only(answers) => if answers.has(left) { left } else { [] }
    :is_longer => if left.size > right.size { true_answer } else { [] }
  }
}

pub spec fn cut_off(items: [Int], limit: Size) -> [Int] {
  if items.size > limit { items[..limit] } else { items }
}

pub spec fn all_answers(parts: [Diagram], reader: [Int]) -> [Int] {
  parts.flat_map(each => each.answer(reader))
}

pub spec fn Diagram.is_orderly(self, axes: [Axis]) -> Bool {
  @root < @nodes.size and all_orderly(axes, @nodes)
}

spec fn all_orderly(axes: [Axis], nodes: [Node]) -> Bool {
  every id in 0..nodes.size {
    if nodes[id] is :ask(input, branches) { is_question(axes, nodes, id, input, branches) }
  }
}

// A question has at least two branches, which cover its input's range and lead to later inputs.
spec fn is_question(axes: [Axis], nodes: [Node], id: Int, input: Int, branches: [Branch]) -> Bool {
  0 <= input < axes.size
    and branches.size >= 2
    and covers(axes[input], branches)
    and every branch in branches {
      branch.next < id and is_later(axes, nodes, branch.next, input)
    }
}

pub spec fn covers(axis: Axis, branches: [Branch]) -> Bool {
  branches.size > 0 and branches[branches.size - 1].high == axis.high and is_rising(axis, branches)
}

// Each branch takes at least one value from the range.
spec fn is_rising(axis: Axis, branches: [Branch]) -> Bool {
  every j in 0..branches.size {
    axis.low <= branches[j].high <= axis.high
      and every i in 0..j { branches[i].high < branches[j].high }
  }
}

// The node is an answer, or asks about an input that comes after this one.
spec fn is_later(axes: [Axis], nodes: [Node], id: Int, input: Int) -> Bool {
  0 <= id < nodes.size
    and if nodes[id] is :ask(asked, _) { precedes(axes, input, asked) } else { true }
}

pub spec fn is_no_earlier(axes: [Axis], nodes: [Node], id: Int, input: Int) -> Bool {
  is_later(axes, nodes, id, input)
    or (0 <= id < nodes.size and nodes[id] is :ask(asked, _) and asked == input)
}

spec fn precedes(axes: [Axis], a: Int, b: Int) -> Bool {
  0 <= a < axes.size
    and 0 <= b < axes.size
    and (axes[a].rank < axes[b].rank or (axes[a].rank == axes[b].rank and a < b))
}

pub fn constant(answer: [Int]) -> Diagram {
  claim every axes: List<Axis> { result.is_orderly(axes) }
  claim every reader: List<Int> { result.answer(reader) == answer }

  Diagram { nodes: [:answer(answer)], root: 0 }
}

// The condition that every reader meets.
pub fn always_true() -> Diagram { constant(true_answer) }

// The condition that an input is from low to high. Those may lie outside its range.
pub fn between(axes: [Axis], input: Size, low: Int, high: Int) -> Diagram {
  claim result.is_orderly(axes)
  claim every reader: List<Int> {
    if is_in_range(axes, reader) {
      (result.answer(reader).size > 0) == (low <= reader[input] <= high)
    }
  }

  axis = axes[input]
  (first, last) = (max(low, axis.low), min(high, axis.high))
  if first > last { return constant([]) }
  if first == axis.low and last == axis.high { return always_true() }

  (no, yes) = (Size(0), Size(1))
  var branches = List<Branch>()
  if first > axis.low { branches.push(Branch { high: first - 1, next: no }) }
  branches.push(Branch { high: last, next: yes })
  if last < axis.high { branches.push(Branch { high: axis.high, next: no }) }
  Diagram { nodes: [:answer([]), :answer(true_answer), :ask(input, branches)], root: 2 }
}

// Gives each reader the combination of the answers that `left` and `right` give them.
pub fn combine(
  axes: [Axis],
  operation: Operation,
  left: Diagram,
  right: Diagram,
  edit budget: Budget,
) -> Diagram {
  proved require left.is_orderly(axes) and right.is_orderly(axes)
  claim if succeeds { result.is_orderly(axes) }
  claim every reader: List<Int> {
    if succeeds and is_in_range(axes, reader) {
      result.answer(reader) == applied(operation, left.answer(reader), right.answer(reader))
    }
  }

  combination = Combination { axes, operation, left: left.nodes, right: right.nodes }
  var builder = Builder {}
  root = combination.combine(left.root, right.root, edit builder, edit budget)
  Diagram { nodes: take builder.nodes, root }
}

// Joins all the parts' answers in order, up to a limit. Halving keeps most of the joins small.
pub fn join_all(axes: [Axis], parts: [Diagram], limit: Size, edit budget: Budget) -> Diagram {
  proved require every each in parts { each.is_orderly(axes) }
  claim if succeeds { result.is_orderly(axes) }
  claim every reader: List<Int> {
    if succeeds and is_in_range(axes, reader) {
      result.answer(reader) == cut_off(all_answers(parts, reader), limit)
    }
  }

  if parts.is_empty() { return constant([]) }
  if parts.size == 1 {
    return combine(axes, :join(limit), parts[0], constant([]), edit budget)
  }

  middle = parts.size / 2
  left = join_all(axes, parts[..middle], limit, edit budget)
  right = join_all(axes, parts[middle..], limit, edit budget)
  combine(axes, :join(limit), left, right, edit budget)
}

pub spec fn have_same_ranges(a: [Axis], b: [Axis]) -> Bool {
  a.size == b.size and every at in 0..a.size { a[at].low == b[at].low and a[at].high == b[at].high }
}

// Gives the same answers, but asks its questions in the order of `axes`.
pub fn Diagram.reordered(self, own_axes: [Axis], axes: [Axis], edit budget: Budget) -> Diagram {
  proved require @is_orderly(own_axes) and have_same_ranges(own_axes, axes)
  claim if succeeds { result.is_orderly(axes) }
  claim every reader: List<Int> {
    if succeeds and is_in_range(axes, reader) { result.answer(reader) == @answer(reader) }
  }

  var by_node = List<Diagram>()
  for id, node in @nodes {
    invariant by_node.size == id and every tree in by_node { tree.is_orderly(axes) }
    invariant every reader: List<Int> {
      every done, tree in by_node {
        if is_in_range(axes, reader) { tree.answer(reader) == follow(@nodes, done, reader) }
      }
    }

    by_node.push(match node {
      :answer(answer) => constant(answer)
      :ask(input, branches) => choose(axes, input, branches, by_node, edit budget)
    })
  }

  by_node[@root]
}

// Gives each reader their answer from the diagram that their branch leads to.
fn choose(
  axes: [Axis],
  input: Size,
  branches: [Branch],
  trees: [Diagram],
  edit budget: Budget,
) -> Diagram {
  proved require input < axes.size and branches.size > 0 and is_rising(axes[input], branches)
  proved require every branch in branches {
    branch.next < trees.size and trees[branch.next].is_orderly(axes)
  }

  claim if succeeds { result.is_orderly(axes) }
  claim every reader: List<Int> {
    if succeeds
        and is_in_range(axes, reader)
        and reader[input] <= branches[branches.size - 1].high {
      0 <= taken(branches, reader[input]) < trees.size
        and result.answer(reader) == trees[taken(branches, reader[input])].answer(reader)
    }
  }

  if branches is [only] { return trees[only.next] }

  middle = branches.size / 2
  is_low = between(axes, input, Int.min_value(), branches[middle - 1].high)
  low = choose(axes, input, branches[..middle], trees, edit budget)
  high = choose(axes, input, branches[middle..], trees, edit budget)
  if_low = combine(axes, :when, is_low, low, edit budget)
  if_high = combine(axes, :unless, is_low, high, edit budget)

  // No answer is long enough for the join to cut it off.
  prove every reader: List<Int> {
    low.answer(reader).size <= Size.largest() and high.answer(reader).size <= Size.largest()
  } by {
    // Each side's answer is a list that one of its nodes holds.
    answer_is_a_node(low.nodes, low.root, reader)
    answer_is_a_node(high.nodes, high.root, reader)
  }

  combine(axes, :join(Size.largest()), if_low, if_high, edit budget)
}

// One answer, and a diagram that gives it to some readers and nothing to the rest.
pub data Piece { answer: List<Int>, tree: Diagram }

pub spec fn Piece.is_sound(self, axes: [Axis]) -> Bool {
  @answer.size > 0 and @tree.is_orderly(axes) and every reader: List<Int> {
    if is_in_range(axes, reader) {
      @tree.answer(reader).is_empty() or @tree.answer(reader) == @answer
    }
  }
}

pub spec fn all_pieces(pieces: [Piece], reader: [Int]) -> [Int] {
  pieces.flat_map(piece => piece.tree.answer(reader))
}

// Returns a piece for each of the diagram's answers, apart from the empty one.
pub fn separate(axes: [Axis], tree: Diagram, edit budget: Budget) -> List<Piece> {
  proved require tree.is_orderly(axes)
  claim if succeeds {
    every piece in result { piece.is_sound(axes) }
  }

  claim every reader: List<Int> {
    if succeeds and is_in_range(axes, reader) { all_pieces(result, reader) == tree.answer(reader) }
  }

  claim every reader: List<Int> {
    if succeeds and is_in_range(axes, reader) {
      (tree.answer(reader).is_empty() or any piece in result { piece.tree.answer(reader).size > 0 })
        and every piece in result {
          piece.tree.answer(reader).is_empty() or piece.tree.answer(reader) == tree.answer(reader)
        }
    }
  }

  answers = tree.answers()
  if answers.size <= 1 { return answers.map(answer => Piece { answer, tree }) }

  // Taking out one answer at a time would go through the whole diagram for each.
  middle = answers.size / 2
  left = combine(axes, :only(Set.of(answers[..middle])), tree, constant([]), edit budget)
  right = combine(axes, :only(Set.of(answers[middle..])), tree, constant([]), edit budget)
  separate(axes, left, edit budget) + separate(axes, right, edit budget)
}

// Each different answer, apart from the empty one.
fn Diagram.answers(self) -> List<List<Int>> {
  claim every at, answer in result { answer.size > 0 and not result[..at].has(answer) }
  claim every reader: List<Int> { @answer(reader).is_empty() or result.has(@answer(reader)) } by {
    answer_is_a_node(@nodes, @root, reader)
  }

  var found = Set<List<Int>>()
  for at, node in @nodes {
    invariant every answer in found { answer.size > 0 }
    invariant every done in @nodes[..at] {
      if done is :answer(answer) and answer.size > 0 { found.has(answer) }
    }

    if node is :answer(answer) and not answer.is_empty() { found.add(answer) }
  }

  found.keys()
}

// Some reader gets this answer from the node.
pub spec fn is_given(axes: [Axis], nodes: [Node], id: Int, answer: [Int]) -> Bool {
  any reader: List<Int> {
    is_in_range(axes, reader) and follow(nodes, id, reader) == answer
  }
}

// The answers that some reader gets.
pub fn Diagram.given_answers(self, axes: [Axis]) -> List<List<Int>> {
  proved require @is_orderly(axes)
  claim every answer in result { is_given(axes, @nodes, @root, answer) }
  claim every reader: List<Int> {
    if is_in_range(axes, reader) { result.has(@answer(reader)) }
  }

  var is_reached = List.filled(@nodes.size, false), given = List<List<Int>>()
  is_reached[@root] = true
  for id, node in reverse @nodes {
    invariant every other in 0..@nodes.size {
      if is_reached[other] { gives_no_more(axes, @nodes, other, @root) }
    }

    // Each reader's answer has been listed, or their path has come to a node that's still ahead.
    invariant every reader: List<Int> {
      if is_in_range(axes, reader) {
        given.has(@answer(reader)) or any other in 0..id {
          is_reached[other] and follow(@nodes, other, reader) == @answer(reader)
        }
      }
    }

    if not is_reached[id] { continue }
    match node {
      :answer(answer) => {
        // There's at least one reader to get it.
        prove is_in_range(axes, axes.map(axis => axis.low))
        given.push(answer)
      }
      :ask(_, branches) => {
        prove every at in 0..branches.size {
          gives_no_more(axes, @nodes, branches[at].next, id)
        } by {
          branch_gives_no_more(axes, @nodes, id, at)
        }

        mark(edit is_reached, branches)
      }
    }
  }

  given
}

fn mark(edit is_reached: List<Bool>, branches: [Branch]) {
  claim is_reached.size == old is_reached.size and every id in 0..is_reached.size {
    is_reached[id] == ((old is_reached)[id] or any branch in branches { branch.next == id })
  }

  for branch in branches { is_reached[branch.next] = true }
}

// The diagram has only gained nodes, so each of the older one's still gives the same answers.
pub spec fn Diagram.extends(self, older: Diagram) -> Bool {
  older.nodes.size <= @nodes.size and every id in 0..older.nodes.size {
    every reader: List<Int> {
      follow(@nodes, id, reader) == follow(older.nodes, id, reader)
    }
  }
}

// These three build a diagram a node at a time. The first two return the node's position.
pub fn Diagram.add_answer(edit self, axes: [Axis], answer: [Int]) -> Size {
  proved require @is_orderly(axes)
  claim @is_orderly(axes) and @extends(old self) and result < @nodes.size
  claim every reader: List<Int> { follow(@nodes, result, reader) == answer }

  @nodes.push(:answer(answer))
  @nodes.size - 1
}

// `router` is one question, whose answers are the positions of the nodes to go on to.
pub fn Diagram.add_question(edit self, axes: [Axis], router: Diagram) -> Size {
  proved require @is_orderly(axes) and router.is_orderly(axes)
  claim @is_orderly(axes) and @extends(old self) and result < @nodes.size
  claim every reader: List<Int> {
    if is_in_range(axes, reader) {
      router.answer(reader) is [next]
        and follow(@nodes, result, reader) == follow(old @nodes, next, reader)
    }
  }

  :ask(input, routes) = router.nodes[router.root] else panic("a router asks a question")
  var branches = List<Branch>()
  for at, route in routes {
    invariant branches.size == at and every done, branch in branches {
      branch.high == routes[done].high
        and router.nodes[routes[done].next] is :answer([position])
        and position == branch.next
        and is_later(axes, @nodes, branch.next, input)
    }

    :answer([next]) = router.nodes[route.next] else panic("a router's answer is a position")
    if @nodes[next] is :ask(later, _) and not is_before(axes, input, later) {
      panic("a question leads only to later inputs")
    }

    branches.push(Branch { high: route.high, next: Size(next) })
  }

  @nodes.push(:ask(input, branches))
  @nodes.size - 1
}

pub fn Diagram.start_at(edit self, root: Size) {
  claim @nodes == old @nodes and @root == root

  @root = root
}

pub fn Diagram.branch_count(self) -> Int {
  @nodes.sum(node => if node is :ask(_, branches) { branches.size } else { 0 })
}

pub fn Diagram.inputs(self) -> Set<Size> {
  Set.of(@nodes.filter_map(node => if node is :ask(input, _) { input } else { none }))
}

// Whether some reader gets an answer without being asked about all of the diagram's inputs.
pub fn Diagram.can_skip_input(self) -> Bool {
  var fewest_questions = List<Int?>()
  for node in @nodes {
    fewest_questions.push(match node {
      :answer(answer) => if answer.is_empty() { none } else { 0 }
      :ask(_, branches) => {
        branches.filter_map(branch => fewest_questions[branch.next]).min().map(later => later + 1)
      }
    })
  }

  fewest_questions[@root] is some(fewest) and fewest < @inputs().size
}

pub spec fn lists_inputs(nodes: [Node], by_node: [List<Size>]) -> Bool {
  by_node.size == nodes.size and every id, inputs in by_node { are_inputs_of(nodes, id, inputs) }
}

// Only one direction matters: a list that had an extra input would just tie more rows together.
pub spec fn are_inputs_of(nodes: [Node], id: Int, inputs: [Size]) -> Bool {
  every input: Int {
    if ever_asks(nodes, id, input) {
      any each in inputs { each == input }
    }
  }
}

// For each node, the inputs that any path from it asks about.
pub fn inputs_by_node(tree: Diagram, edit budget: Budget) -> List<List<Size>> {
  claim if succeeds { lists_inputs(tree.nodes, result) }

  var by_node = List<List<Size>>()
  for id, node in tree.nodes {
    invariant by_node.size == id
      and every done, listed in by_node { are_inputs_of(tree.nodes, done, listed) }

    var inputs = Set<Size>()
    if node is :ask(input, branches) {
      inputs.add(input)
      for at, branch in branches {
        invariant inputs.has(input)
        invariant every done in branches[..at] {
          done.next < id and every each in by_node[done.next] { inputs.has(each) }
        }

        inputs.extend(by_node[branch.next])
      }
    }

    budget.spend()
    by_node.push(inputs.keys())
  }

  by_node
}

// Each of the readers gets the wanted answer from a node, and there's one unless nobody does.
pub spec fn are_examples(
  axes: [Axis],
  nodes: [Node],
  id: Int,
  wanted: [Int],
  readers: [List<Int>],
) -> Bool {
  (every reader in readers {
    is_in_range(axes, reader) and follow(nodes, id, reader) == wanted
  })
    and every reader: List<Int> {
      if readers.is_empty() and is_in_range(axes, reader) { follow(nodes, id, reader) != wanted }
    }
}

// Finds up to `limit` readers who get the wanted answer. Each takes a different path, and has the
// lowest values that take it.
pub fn readers_given(axes: [Axis], tree: Diagram, wanted: [Int], limit: Size) -> List<List<Int>> {
  proved require tree.is_orderly(axes) and limit > 0
  claim are_examples(axes, tree.nodes, tree.root, wanted, result)

  lowest = axes.map(axis => axis.low)
  var found = List<List<List<Int>>>()
  for id, node in tree.nodes {
    // Each node's examples are made from those of the nodes that it leads to, which come earlier.
    invariant every done in 0..id { are_examples(axes, tree.nodes, done, wanted, found[done]) }

    found.push(match node {
      :answer(answer) => if answer == wanted { [lowest] } else { [] }
      :ask(input, branches) => {
        readers = readers_through(input, axes[input].low, branches, found, limit)
        proof examples_lead_back(axes, tree.nodes, id, wanted, found, readers)
        readers
      }
    })
  }

  found[tree.root]
}

// `found` has the readers for each node that a branch can lead to.
pub fn readers_through(
  input: Size,
  lowest: Int,
  branches: [Branch],
  found: [List<List<Int>>],
  limit: Size,
) -> List<List<Int>> {
  claim every reader in result { comes_through(input, lowest, branches, found, reader) }
  claim if limit > 0 and result.is_empty() {
    every branch in branches { found[branch.next].is_empty() }
  }

  var readers = List<List<Int>>()
  for at, branch in branches {
    low = if at == 0 { lowest } else { branches[at - 1].high + 1 }
    for below in found[branch.next] {
      if readers.size >= limit { return readers }
      var reader = copy below
      reader[input] = low
      readers.push(reader)
    }
  }

  readers
}

// Collects a diagram's nodes, and keeps one copy of each.
type Builder {
  nodes: List<Node> = [],
  ids: Map<Node, Size> = Map(),
  done: Map<(Size, Size), Size> = Map(),  // the result for each pair that has been combined
}

fn Builder.add(edit self, take node: Node) -> Size {
  claim (old @nodes).is_prefix_of(@nodes)

  if @ids.get(node) is some(known) { return known }
  id = @nodes.size
  @ids[node] = id
  @nodes.push(node)
  id
}

// The nodes of two diagrams, and how to combine their answers.
type Combination { axes: [Axis], operation: Operation, left: [Node], right: [Node] }

// Combines a node from each side.
fn Combination.combine(
  self,
  left: Size,
  right: Size,
  edit builder: Builder,
  edit budget: Budget,
) -> Size {
  proved require @has_pair(left, right) and @accepts(builder)
  claim if succeeds {
    @accepts(builder) and (old builder.nodes).is_prefix_of(builder.nodes)
  }

  claim if succeeds { @is_combined(left, right, builder.nodes, result) }

  budget.spend()
  if builder.done.get((left, right)) is some(known) { return known }

  id = if settled_answer(@operation, @left[left], @right[right]) is some(answer) {
    builder.add(:answer(answer))
  } else {
    @divide(left, right, edit builder, edit budget)
  }

  builder.done[(left, right)] = id
  id
}

// Asks the earlier of the two nodes' questions. Its input's range is divided wherever either node
// divides it, and then neighbors that lead to the same place are merged.
fn Combination.divide(
  self,
  left: Size,
  right: Size,
  edit builder: Builder,
  edit budget: Budget,
) -> Size {
  proved require @has_pair(left, right) and @accepts(builder)
  claim if succeeds {
    @accepts(builder) and (old builder.nodes).is_prefix_of(builder.nodes)
  }

  claim if succeeds { @is_combined(left, right, builder.nodes, result) }

  input = first_input(@axes, @left[left], @right[right])
  end = @axes[input].high
  (lefts, rights) = (branches_on(@left, left, input, end), branches_on(@right, right, input, end))

  var branches = List<Branch>(), i = 0, j = 0
  loop {
    invariant @accepts(builder) and (old builder.nodes).is_prefix_of(builder.nodes)
    invariant 0 <= i < lefts.size and 0 <= j < rights.size and is_rising(@axes[input], branches)
    invariant every branch in branches {
      branch.high < lefts[i].high and branch.high < rights[j].high
    }

    invariant every branch in branches { is_later(@axes, builder.nodes, branch.next, input) }
    invariant @is_combined_so_far(left, right, builder.nodes, input, branches)
    invariant every k in 0..i { branches.last() is some(last) and lefts[k].high <= last.high }
    invariant every k in 0..j {
      branches.last() is some(last) and rights[k].high <= last.high
    }

    high = min(lefts[i].high, rights[j].high)
    next = @combine(lefts[i].next, rights[j].next, edit builder, edit budget)
    extend(edit branches, Branch { high, next })
    if high == end { break }
    if lefts[i].high == high { i += 1 }
    if rights[j].high == high { j += 1 }
  }

  if branches.size == 1 { branches[0].next } else { builder.add(:ask(input, branches)) }
}

fn extend(edit branches: List<Branch>, branch: Branch) {
  if branches.last() is some(last) and last.next == branch.next { _ = branches.pop() }
  branches.push(branch)
}

// Returns the combined answer, if it's plain without another question.
fn settled_answer(operation: Operation, left: Node, right: Node) -> List<Int>? {
  :answer(known) = left else return none
  match operation {
    :when if known.is_empty() => return []
    :unless if not known.is_empty() => return []
    :when_has(item) if not known.has(item) => return []
    :join(limit) if known.size >= limit => return copy known[..limit]
    :only(answers) if not answers.has(known) => return []
    else => {}
  }

  :answer(other) = right else return none
  match operation {
    :when | :unless | :when_has(_) => other
    :join(limit) => copy (known + other).first_items(limit)
    :only(_) => known
    :is_longer => if known.size > other.size { true_answer } else { [] }
  }
}

fn first_input(axes: [Axis], left: Node, right: Node) -> Size {
  match (left, right) {
    (:ask(a, _), :ask(b, _)) => if is_before(axes, a, b) { a } else { b }
    (:ask(input, _), :answer(_)) | (:answer(_), :ask(input, _)) => input
    (:answer(_), :answer(_)) => panic("two answers always settle their combination")
  }
}

pub fn is_before(axes: [Axis], a: Size, b: Size) -> Bool {
  axes[a].rank < axes[b].rank or (axes[a].rank == axes[b].rank and a < b)
}

// A node that doesn't ask about the input acts as one branch, over its whole range.
pub fn branches_on(nodes: [Node], id: Size, input: Size, end: Int) -> List<Branch> {
  claim every axes: List<Axis> {
    if all_orderly(axes, nodes)
        and input < axes.size
        and end == axes[input].high
        and (is_later(axes, nodes, id, input) or (nodes[id] is :ask(asked, _) and asked == input)) {
      covers(axes[input], result)
        and every branch in result { is_later(axes, nodes, branch.next, input) }
    }
  }

  if nodes[id] is :ask(asked, branches) and asked == input { return branches }
  [Branch { high: end, next: id }]
}
