// Merges the printed tables' diagrams into one list of steps, so that they share branches too.
import ./book { Book, Table }
import ./branching { Chain, Condition }
import ./compile { Compiled }
import ./diagram { Branch }

pub type Step = give_one(Text?) | give_all(List<Text>) | ask(Question)

// One test of a chain. `no` leads to the rest of the chain, so that can be shared like any branch.
pub data Question { input: Size, condition: Condition, yes: Size, no: Size }

// Questions refer to steps by position, and always lead to earlier ones.
pub data Layout { steps: List<Step>, entries: List<Entry> }

// A table, and the step that its function begins with.
pub data Entry { source: Size, step: Size }

pub fn lay_out(book: Book, compiled: Compiled, printed: [Size]) -> Layout {
  proved require compiled.is_right_for(book)

  var builder = Builder {}, entries = List<Entry>()
  for source in printed {
    step = builder.add_table(book, compiled, source)
    entries.push(Entry { source, step })
  }

  Layout { steps: builder.ids.keys(), entries }
}

// Collects the steps, and keeps one copy of each. Its methods return the first step of what they
// add.
type Builder { ids: Map<Step, Size> = Map() }

fn Builder.add_table(edit self, book: Book, compiled: Compiled, source: Size) -> Size {
  proved require compiled.is_right_for(book)

  tree = compiled.diagrams[source]
  var step_of_node = List<Size>()
  for node in tree.nodes {
    step_of_node.push(match node {
      :answer(offers) => @add(result_step(book.tables[source], offers))
      :ask(input, branches) => {
        renumbered = branches.map(branch => Branch { ..branch, next: step_of_node[branch.next] })
        @add_chain(input, branching.chain(book.inputs[input], renumbered))
      }
    })
  }

  step_of_node[tree.root]
}

fn Builder.add_chain(edit self, input: Size, chain: Chain) -> Size {
  var rest = chain.otherwise
  for arm in reverse chain.arms {
    rest = @add(:ask(Question { input, condition: arm.condition, yes: arm.next, no: rest }))
  }

  rest
}

fn Builder.add(edit self, step: Step) -> Size {
  new_id = @ids.size
  @ids.get_or_insert(step, new_id)
}

fn result_step(source: Table, offers: [Int]) -> Step {
  labels = offers.map(offer => source.offers[offer])
  match source.policy {
    :first | :unique => :give_one(labels.first())
    :collect => :give_all(labels)
  }
}

pub fn Layout.test_count(self) -> Int { @steps.count(step => step is :ask(_)) }
