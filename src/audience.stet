// Sums up the readers who get one answer from a diagram. Nothing in the summary depends on the
// diagram's order of questions.
import ./diagram { Axis, Branch, Diagram }

// The numbers from low to high, including both.
pub data Run { low: Int, high: Int }

pub data Audience {
  values: List<List<Run>>,  // for each input, the values that some of the readers have
  is_all: Bool,             // whether everybody who has those values is one of the readers
  earliest: List<Int>,      // the reader with the lowest value for the first input, and so on
}

// Returns none if nobody gets the answer.
pub fn of(axes: [Axis], tree: Diagram, wanted: [Int]) -> Audience? {
  proved require tree.is_orderly(axes)

  earliest = try earliest_reader(axes, tree, wanted)
  var values = List<List<Run>>()
  for input in 0..axes.size { values.push(values_of(axes, tree, wanted, input)) }
  Audience { is_all: is_given_to_all(axes, tree, wanted, values), values, earliest }
}

fn earliest_reader(axes: [Axis], tree: Diagram, wanted: [Int]) -> List<Int>? {
  lowest = axes.map(axis => axis.low)

  // Each node has its earliest reader, or nobody. An input that it doesn't ask about stays lowest.
  var found = List<List<List<Int>>>()
  for node in tree.nodes {
    found.push(match node {
      :answer(answer) => if answer == wanted { [lowest] } else { [] }
      :ask(input, branches) => {
        readers = diagram.readers_through(input, axes[input].low, branches, found, branches.size)
        if readers.min() is some(first) { [first] } else { [] }
      }
    })
  }

  found[tree.root].first()
}

// The paths from a node to the wanted answer, as they concern one input.
type Paths = absent | all_ask | some_skip

// The values that the readers have for one input, in rising order and in the longest runs possible.
fn values_of(axes: [Axis], tree: Diagram, wanted: [Int], input: Size) -> List<Run> {
  axis = axes[input]
  var paths = List<Paths>(), runs = List<Run>()
  for node in tree.nodes {
    paths.push(match node {
      :answer(answer) => if answer == wanted { :some_skip } else { :absent }
      :ask(_, branches) if branches.all(branch => paths[branch.next] is :absent) => :absent
      :ask(asked, branches) if asked == input => {
        for at, branch in branches {
          if paths[branch.next] is not :absent { runs.push(run_of(axis, branches, at)) }
        }

        :all_ask
      }
      :ask(_, branches) if branches.any(branch => paths[branch.next] is :some_skip) => :some_skip
      :ask(_, _) => :all_ask
    })
  }

  if paths[tree.root] is :some_skip { return [Run { low: axis.low, high: axis.high }] }
  merged(runs.sorted_by(run => run.low))
}

// The values that take a branch.
fn run_of(axis: Axis, branches: [Branch], at: Size) -> Run {
  Run { low: if at == 0 { axis.low } else { branches[at - 1].high + 1 }, high: branches[at].high }
}

// Joins the runs that overlap or touch. They have to be sorted by their low ends.
fn merged(runs: [Run]) -> List<Run> {
  var joined = List<Run>()
  for run in runs {
    if joined.last() is some(last) and (run.low <= last.high or run.low - 1 == last.high) {
      joined[joined.size - 1].high = max(last.high, run.high)
    } else {
      joined.push(run)
    }
  }

  joined
}

// Whether every path that these values can take leads to the wanted answer.
fn is_given_to_all(axes: [Axis], tree: Diagram, wanted: [Int], values: [List<Run>]) -> Bool {
  var is_given = List<Bool>()
  for node in tree.nodes {
    is_given.push(match node {
      :answer(answer) => answer == wanted
      :ask(input, branches) => every at, branch in branches {
        is_given[branch.next] or not overlaps(values[input], run_of(axes[input], branches, at))
      }
    })
  }

  is_given[tree.root]
}

fn overlaps(runs: [Run], other: Run) -> Bool {
  runs.any(run => run.low <= other.high and other.low <= run.high)
}
