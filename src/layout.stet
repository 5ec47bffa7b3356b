// Merges the printed tables' forms into one list of steps, so that they share branches too.
part layout_meaning, proofs/layout

import ./book { Book, Table }
import ./branching { Chain, Condition, arm_taken }
import ./compile { Compiled }
import ./diagram { Axis, Branch, Diagram, Node, ever_asks, follow, taken }
import ./meaning
import ./split { Split }

// A split table's steps end in `found`, and only they use `both`, which takes one step and then
// another.
pub type Step =
  | give_one(Text?)
  | give_all(List<Text>)
  | ask(Question)
  | found(List<Found>)
  | both(Size, Size)

pub fn Step.next_steps(self) -> (Size, Size)? {
  match self {
    :ask(question) => (question.yes, question.no)
    :both(first, second) => (first, second)
    :give_one(_) | :give_all(_) | :found(_) => none
  }
}

// A matching row's position in its table, and what it gives.
pub data Found { row: Size, offer: Text }

// One test of a chain. `no` leads to the rest of the chain, so that can be shared like any branch.
pub data Question { input: Size, condition: Condition, yes: Size, no: Size }

// Questions refer to steps by position, and always lead to earlier ones.
pub data Layout { steps: List<Step>, entries: List<Entry> }

// A table, and the step that its function begins with.
pub data Entry { source: Size, step: Size }

pub fn lay_out(book: Book, compiled: Compiled, printed: [Size]) -> Layout {
  proved require compiled.is_right_for(book)

  // Each of the tables has an entry, which gives every reader the same offers as its rows do.
  claim result.entries.map(entry => entry.source) == printed
  claim every entry in result.entries {
    entry.step < result.steps.size
      and code_at(result.steps, entry.step).is_right_for(book, entry.source)
  }

  // A split table notes its offers, and every step leads only to earlier ones.
  claim leads_downward(result.steps) and every entry in result.entries {
    if compiled.forms[entry.source] is :split(_, _) {
      code_at(result.steps, entry.step).notes_offers(book, entry.source)
    }
  }

  // No path asks a question that earlier answers have settled.
  claim every entry in result.entries {
    code_at(result.steps, entry.step).has_no_settled_test(book)
  }

  // Identical branches are one step.
  claim every a in 0..result.steps.size {
    every b in 0..a { code_at(result.steps, a) != code_at(result.steps, b) }
  }

  var builder = Builder {}, entries = List<Entry>()
  for source in printed {
    step = builder.add_table(book, compiled, source)
    entries.push(Entry { source, step })
  }

  prove every a in 0..builder.steps().size {
    every b in 0..a { code_at(builder.steps(), a) != code_at(builder.steps(), b) }
  } by {
    same_code_is_one_step(builder, a, b)
  }

  Layout { steps: builder.ids.keys(), entries }
}

// Collects the steps, and keeps one copy of each. Its methods return the first step of what they
// add.
type Builder { ids: Map<Step, Size> = Map() }
  claim every at, entry in @ids.entry_list() { entry.value == at }
  claim every at, step in @steps() { leads_below(step, at) }

fn Builder.add_table(edit self, book: Book, compiled: Compiled, source: Size) -> Size {
  proved require compiled.is_right_for(book)
  claim (old self).steps().is_prefix_of(@steps()) and result < @steps().size
  claim code_at(@steps(), result).is_right_for(book, source)
  claim if compiled.forms[source] is :split(_, _) {
    code_at(@steps(), result).notes_offers(book, source)
  }

  claim code_at(@steps(), result).has_no_settled_test(book)

  match compiled.forms[source] {
    :whole(tree) => @add_diagram(book, compiled.axes, source, tree)
    :split(groups, _) => @add_split(book, compiled.axes, source, groups)
  }
}

fn Builder.add_diagram(edit self, book: Book, axes: [Axis], source: Size, tree: Diagram) -> Size {
  proved require source < book.tables.size
  proved require compile.has_ranges_of(axes, book) and tree.is_orderly(axes)
  claim (old self).steps().is_prefix_of(@steps()) and result < @steps().size
  claim follows(code_at(@steps(), result), book, book.tables[source], tree.nodes, tree.root)
  claim code_at(@steps(), result).has_no_settled_test(book)

  var step_of_node = List<Size>()
  for id, node in tree.nodes {
    invariant step_of_node.size == id and (old self).steps().is_prefix_of(@steps())
    invariant every step in step_of_node { step < @steps().size }
    invariant every done, step in step_of_node {
      follows(code_at(@steps(), step), book, book.tables[source], tree.nodes, done)
    }

    invariant every step in step_of_node { code_at(@steps(), step).has_no_settled_test(book) }
    invariant every done, step in step_of_node {
      asks_no_more(code_at(@steps(), step), tree.nodes, done)
    }

    step_of_node.push(match node {
      :answer(offers) => {
        proof some_reader_exists(book)
        @add(result_step(book.tables[source], offers))
      }
      :ask(input, branches) => {
        prove every branch in branches { not ever_asks(tree.nodes, branch.next, input) } by {
          diagram.nothing_is_asked_twice(axes, tree, id, branch)
        }

        @add_question(book, input, branches, step_of_node)
      }
    })
  }

  step_of_node[tree.root]
}

fn Builder.add_split(edit self, book: Book, axes: [Axis], source: Size, groups: Split) -> Size {
  proved require source < book.tables.size
  proved require compile.has_ranges_of(axes, book) and groups.is_orderly(axes)
  claim (old self).steps().is_prefix_of(@steps()) and result < @steps().size
  claim finds_same(code_at(@steps(), result), book, book.tables[source], groups.nodes, groups.root)
  claim code_at(@steps(), result).has_no_settled_test(book)

  var step_of_node = List<Size>()
  for id, node in groups.nodes {
    invariant step_of_node.size == id and (old self).steps().is_prefix_of(@steps())
    invariant every step in step_of_node { step < @steps().size }
    invariant every done, step in step_of_node {
      finds_same(code_at(@steps(), step), book, book.tables[source], groups.nodes, done)
    }

    invariant every step in step_of_node { code_at(@steps(), step).has_no_settled_test(book) }
    invariant every done, step in step_of_node {
      asks_no_more_than_split(code_at(@steps(), step), groups.nodes, done)
    }

    step_of_node.push(match node {
      :found(rows) => {
        proof some_reader_exists(book)
        @add(found_step(book.tables[source], rows))
      }
      :ask(input, branches) => @add_question(book, input, branches, step_of_node)
      :both(first, second) => {
        proof both_have_any_outcomes(
          book,
          code_at(@steps(), step_of_node[first]),
          code_at(@steps(), step_of_node[second]),
        )
        @add(:both(step_of_node[first], step_of_node[second]))
      }
    })
  }

  step_of_node[groups.root]
}

// The branches lead to nodes, whose steps have already been added.
fn Builder.add_question(
  edit self,
  book: Book,
  input: Size,
  branches: [Branch],
  step_of_node: [Size],
) -> Size {
  proved require input < book.inputs.size and branching.divide(book.inputs[input], branches)
  proved require every branch in branches {
    branch.next < step_of_node.size
      and step_of_node[branch.next] < @steps().size
      and code_at(@steps(), step_of_node[branch.next]).has_no_settled_test(book)
      and not code_at(@steps(), step_of_node[branch.next]).asks(input)
  }

  claim (old self).steps().is_prefix_of(@steps()) and result < @steps().size
  claim code_at(@steps(), result).has_no_settled_test(book)
  claim is_question(
    code_at(@steps(), result),
    book,
    input,
    branches,
    (old self).steps(),
    step_of_node,
  )

  renumbered = branches.map(branch => Branch { ..branch, next: step_of_node[branch.next] })
  chain = branching.chain(book.inputs[input], renumbered)
  prove every at in 0..=chain.arms.size {
    any branch in branches { chain.next_at(at) == step_of_node[branch.next] }
  }

  prove every route: Route {
    chain_code(@steps(), input, chain, 0).is_possible(book, route.outcomes)
  } by {
    chain_has_any_outcomes(book, @steps(), input, chain, 0, route.outcomes)
  }

  @add_chain(input, chain)
}

fn Builder.add_chain(edit self, input: Size, chain: Chain) -> Size {
  proved require every at in 0..=chain.arms.size { chain.next_at(at) < @steps().size }
  claim (old self).steps().is_prefix_of(@steps()) and result < @steps().size
  claim code_at(@steps(), result) == chain_code((old self).steps(), input, chain, 0)

  var rest = chain.otherwise
  for at, arm in reverse chain.arms {
    invariant (old self).steps().is_prefix_of(@steps()) and rest < @steps().size

    // The chain is built from its end, since a step can only lead to earlier ones.
    invariant code_at(@steps(), rest) == chain_code((old self).steps(), input, chain, at)

    rest = @add(:ask(Question { input, condition: arm.condition, yes: arm.next, no: rest }))
  }

  rest
}

fn Builder.add(edit self, step: Step) -> Size {
  proved require leads_below(step, @steps().size)
  claim (old self).steps().is_prefix_of(@steps())
    and result < @steps().size
    and @steps()[result] == step

  new_id = @ids.size
  @ids.get_or_insert(step, new_id)
}

fn result_step(source: Table, offers: [Int]) -> Step {
  claim gives(result, source, offers)

  labels = offers.map(offer => source.offers[offer])
  match source.policy {
    :first | :unique => :give_one(labels.first())
    :collect => :give_all(labels)
  }
}

fn found_step(source: Table, rows: [Size]) -> Step {
  claim result is :found(noted)
    and noted.size == rows.size
    and every at, found in noted { found.row == rows[at] and is_offer_of(source, found) }

  :found(rows.map(row => Found { row, offer: source.offers[source.rows[row].offer] }))
}

// Counts the tests, and the places where one group of rows follows another.
pub fn Layout.length(self) -> Int { @steps.count(step => step is :ask(_) | :both(_, _)) }
