// Merges the printed tables' diagrams into one list of steps, so that they share branches too.
import ./book { Book, Table }
import ./branching { Arm }
import ./diagram { Branch, Diagram }

pub type Step = give_one(Text?) | give_all(List<Text>) | ask(input: Size, arms: List<Arm>)

// Arms refer to steps by position, and always lead to an earlier one.
pub data Layout { steps: List<Step>, entries: List<Entry> }

// A table, and the step that its function begins with.
pub data Entry { source: Size, step: Size }

pub fn lay_out(book: Book, diagrams: [Diagram], printed: [Size]) -> Layout {
  var ids = Map<Step, Size>(), entries = List<Entry>()
  for source in printed {
    var step_of_node = List<Size>()
    for node in diagrams[source].nodes {
      step: Step = match node {
        :answer(offers) => result_step(book.tables[source], offers)
        :ask(input, branches) => {
          renumbered = branches.map(branch => Branch { ..branch, next: step_of_node[branch.next] })
          :ask(input, branching.arms(book.inputs[input], renumbered))
        }
      }

      new_id = ids.size
      step_of_node.push(ids.get_or_insert(step, new_id))
    }

    entries.push(Entry { source, step: step_of_node[diagrams[source].root] })
  }

  Layout { steps: ids.keys(), entries }
}

fn result_step(source: Table, offers: [Int]) -> Step {
  labels = offers.map(offer => source.offers[offer])
  match source.policy {
    :first | :unique => :give_one(labels.first())
    :collect => :give_all(labels)
  }
}

pub fn Layout.test_count(self) -> Int {
  @steps.sum(step => if step is :ask(_, arms) { arms.size - 1 } else { 0 })
}
