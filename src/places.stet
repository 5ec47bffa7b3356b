// Finds the places in a layout's code at which readers are given their offers.
//
// A step that only returns or notes offers is written again wherever something leads to it, and
// each copy may come from other rows. So a place is not the step, but the way that leads to it.
part proofs/places

import ./book { Book }
import ./budget { Budget }
import ./diagram { Axis, Diagram, all_answers, follow, is_in_range }
import ./layout { Code, Entry, Found, Question, Step, code_at, leads_downward }
import ./meaning

// Places are numbered, so that a diagram can give one as its answer.
pub type Place = Int

// Where a table's function begins.
pub fn top_of(source: Size) -> Place { 3 * source }

// Where a step's test leads if it's passed, or the first of the step's two groups.
pub fn first_of(step: Size) -> Place { 3 * step + 1 }

pub fn second_of(step: Size) -> Place { 3 * step + 2 }

// A row, by its position in its table, and a place at which it gives some reader its offer.
pub data Giving { row: Int, place: Place }

// A reader who comes by way of the place `start` to the step `id` goes on to the giving's place.
// The step there either notes the giving's row, or returns all that the table gives the reader.
pub spec fn comes_to(steps: [Step], id: Size, start: Place, reader: [Int], giving: Giving) -> Bool {
  decreases id

  if id >= steps.size { return false }
  match steps[id] {
    :give_one(_) | :give_all(_) => giving.place == start
    :found(rows) => giving.place == start and any found in rows { found.row == giving.row }
    :ask(question) => if question.condition.holds(reader.get(question.input) else 0) {
      question.yes < id and comes_to(steps, question.yes, first_of(id), reader, giving)
    } else {
      question.no < id and comes_to(steps, question.no, second_of(id), reader, giving)
    }
    :both(first, second) => (first < id and comes_to(steps, first, first_of(id), reader, giving))
      or (second < id and comes_to(steps, second, second_of(id), reader, giving))
  }
}

// Each row that a split table notes, at each place that notes it.
pub fn noted(steps: [Step], entry: Entry) -> List<Giving> {
  proved require leads_downward(steps)
  claim every giving: Giving {
    result.has(giving) == can_note(steps, entry.step, top_of(entry.source), giving)
  }

  var is_reached = List.filled(entry.step + 1, false)
  is_reached[entry.step] = true
  var givings = noted_at(steps[entry.step], top_of(entry.source))
  for id in reverse 0..entry.step + 1 {
    invariant every giving: Giving {
      can_note(steps, entry.step, top_of(entry.source), giving)
        == (givings.has(giving) or any ahead in 0..id {
          is_reached[ahead] and can_note_below(steps, Size(ahead), giving)
        })
    }

    if not is_reached[id] { continue }
    (first, second) = steps[id].next_steps() else continue
    is_reached[first] = true
    is_reached[second] = true
    givings += noted_at(steps[first], first_of(id)) + noted_at(steps[second], second_of(id))
  }

  givings
}

fn noted_at(step: Step, place: Place) -> List<Giving> {
  claim every giving: Giving { result.has(giving) == is_noted_at(step, place, giving) }

  :found(rows) = step else return []
  rows.map(found => Giving { row: found.row, place })
}

// For a table that isn't split, a diagram that gives each reader the place at which they return.
pub fn endings(axes: [Axis], steps: [Step], entry: Entry, edit budget: Budget) -> Diagram {
  proved require leads_downward(steps)
  claim if succeeds { result.is_orderly(axes) }
  claim every reader: List<Int> {
    if succeeds and is_in_range(axes, reader) {
      result.answer(reader) is [place] and every giving: Giving {
        comes_to(steps, entry.step, top_of(entry.source), reader, giving) == (giving.place == place)
      }
    }
  }

  var builder = Builder { tree: diagram.constant([]) }
  root = Tracer { axes, steps }.add(entry.step, top_of(entry.source), edit builder, edit budget)
  builder.tree.start_at(root)
  take builder.tree
}

// `done` has the node for each chain of tests that has been added, by its first step.
type Builder { tree: Diagram, done: Map<Size, Size> = Map() }

// Follows every path through the steps, to the place at which it returns.
type Tracer { axes: [Axis], steps: [Step] }
  claim leads_downward(@steps)

// Adds a node for the step that a place leads to.
fn Tracer.add(self, id: Size, place: Place, edit builder: Builder, edit budget: Budget) -> Size {
  proved require @accepts(builder)
  claim if succeeds { @accepts(builder) and builder.tree.extends(old builder.tree) }
  claim if succeeds { @is_node_for(id, place, builder.tree, result) }

  if @steps[id] is :found(_) | :both(_, _) { panic("only a split table notes its offers") }
  :ask(question) = @steps[id] else return builder.tree.add_answer(@axes, [place])
  if builder.done.get(id) is some(known) { return known }

  node = @add_chain(id, place, question.input, edit builder, edit budget)
  builder.done[id] = node
  node
}

// A whole chain of tests becomes one question, as a diagram asks about an input only once.
fn Tracer.add_chain(
  self,
  first: Size,
  start: Place,
  input: Size,
  edit builder: Builder,
  edit budget: Budget,
) -> Size {
  proved require @accepts(builder)
  claim if succeeds { @accepts(builder) and builder.tree.extends(old builder.tree) }
  claim if succeeds { @is_node_for(first, start, builder.tree, result) }

  var routes = List<Diagram>(), id = first, place = start
  while @steps[id] is :ask(question) and question.input == input {
    // A reader who has passed a test takes the first route that answers, and the rest are at `id`.
    invariant every reader: List<Int> {
      if is_in_range(@axes, reader) {
        if all_answers(routes, reader).first() is some(next) {
          0 <= next < builder.tree.nodes.size
            and return_place(@steps, first, start, reader).size == 1
            and follow(builder.tree.nodes, next, reader)
              == return_place(@steps, first, start, reader)
        } else {
          return_place(@steps, id, place, reader) == return_place(@steps, first, start, reader)
        }
      }
    }

    yes = @add(question.yes, first_of(id), edit builder, edit budget)
    passed = passing(@axes, question, edit budget)
    routes.push(diagram.combine(@axes, :when, passed, diagram.constant([yes]), edit budget))
    place = second_of(id)
    id = question.no
  }

  routes.push(diagram.constant([@add(id, place, edit builder, edit budget)]))
  builder.tree.add_question(@axes, diagram.join_all(@axes, routes, 1, edit budget))
}

// The condition that a reader passes the test.
fn passing(axes: [Axis], question: Question, edit budget: Budget) -> Diagram {
  claim if succeeds { result.is_orderly(axes) }
  claim every reader: List<Int> {
    if succeeds and is_in_range(axes, reader) {
      (result.answer(reader).size > 0)
        == question.condition.holds(reader.get(question.input) else 0)
    }
  }

  input = question.input
  match question.condition {
    :below(end) => diagram.between(axes, input, Int.min_value(), end - 1)
    :between(low, high) => diagram.between(axes, input, low, high)
    :one_of(choices) => {
      var parts = List<Diagram>()
      for at, choice in choices {
        invariant every reader: List<Int> {
          if is_in_range(axes, reader) {
            (all_answers(parts, reader).size > 0) == choices[..at].has(reader.get(input) else 0)
          }
        }

        parts.push(diagram.between(axes, input, choice, choice))
      }

      diagram.join_all(axes, parts, 1, edit budget)
    }
  }
}
