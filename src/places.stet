// Finds the places in a layout's code at which readers are given their offers.
//
// A step that only returns or notes offers is written again wherever something leads to it, and
// each copy may come from other rows. So a place is not the step, but the way that leads to it.
import ./diagram { Axis, Budget, Diagram }
import ./layout { Entry, Question, Step }

// Places are numbered, so that a diagram can give one as its answer.
pub type Place = Int

// Where a table's function begins.
pub fn top_of(source: Size) -> Place { 3 * source }

// Where a step's test leads if it's passed, or the first of the step's two groups.
pub fn first_of(step: Size) -> Place { 3 * step + 1 }

pub fn second_of(step: Size) -> Place { 3 * step + 2 }

// A row, by its position in its table, and a place at which it gives some reader its offer.
pub data Giving { row: Int, place: Place }

// Each row that a split table notes, at each place that notes it.
pub fn noted(steps: [Step], entry: Entry) -> List<Giving> {
  var is_reached = List.filled(entry.step + 1, false)
  is_reached[entry.step] = true
  var givings = noted_at(steps[entry.step], top_of(entry.source))
  for id in reverse 0..entry.step + 1 {
    if not is_reached[id] { continue }
    (first, second) = steps[id].next_steps() else continue
    is_reached[first] = true
    is_reached[second] = true
    givings += noted_at(steps[first], first_of(id)) + noted_at(steps[second], second_of(id))
  }

  givings
}

fn noted_at(step: Step, place: Place) -> List<Giving> {
  :found(rows) = step else return []
  rows.map(found => Giving { row: found.row, place })
}

// For a table that isn't split, a diagram that gives each reader the place at which they return.
pub fn returns(axes: [Axis], steps: [Step], entry: Entry, edit budget: Budget) -> Diagram {
  var builder = Builder { tree: diagram.constant([]) }
  root = Job { axes, steps }.add(entry.step, top_of(entry.source), edit builder, edit budget)
  builder.tree.start_at(root)
  take builder.tree
}

// `done` has the node for each chain of tests that has been added, by its first step.
type Builder { tree: Diagram, done: Map<Size, Size> = Map() }

// What stays the same throughout one call of `returns`.
type Job { axes: [Axis], steps: [Step] }

// Adds a node for the step that a place leads to.
fn Job.add(self, id: Size, place: Place, edit builder: Builder, edit budget: Budget) -> Size {
  if @steps[id] is :found(_) | :both(_, _) { panic("only a split table notes its offers") }
  :ask(question) = @steps[id] else return builder.tree.add_answer(@axes, [place])
  if builder.done.get(id) is some(known) { return known }

  node = @add_chain(id, question.input, edit builder, edit budget)
  builder.done[id] = node
  node
}

// A whole chain of tests becomes one question, as a diagram asks about an input only once.
fn Job.add_chain(
  self,
  first: Size,
  input: Size,
  edit builder: Builder,
  edit budget: Budget,
) -> Size {
  var routes = List<Diagram>(), id = first, place = second_of(first)
  while @steps[id] is :ask(question) and question.input == input {
    yes = @add(question.yes, first_of(id), edit builder, edit budget)
    passed = passing(@axes, question, edit budget)
    routes.push(diagram.combine(@axes, :when, passed, diagram.constant([yes]), edit budget))
    place = second_of(id)
    id = question.no
  }

  routes.push(diagram.constant([@add(id, place, edit builder, edit budget)]))
  builder.tree.add_question(@axes, diagram.join_all(@axes, routes, 1, edit budget))
}

// The condition that a reader passes the test.
fn passing(axes: [Axis], question: Question, edit budget: Budget) -> Diagram {
  input = question.input
  match question.condition {
    :below(end) => diagram.between(axes, input, Int.min_value(), end - 1)
    :between(low, high) => diagram.between(axes, input, low, high)
    :one_of(choices) => {
      parts = choices.map(choice => diagram.between(axes, input, choice, choice))
      diagram.join_all(axes, parts, 1, edit budget)
    }
  }
}
