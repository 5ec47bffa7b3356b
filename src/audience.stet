// Sums up the readers who get one answer from a diagram. Nothing in the summary depends on the
// diagram's order of questions.
import ./diagram { Axis, Branch, Diagram, follow, is_in_range, taken }

// The numbers from low to high, including both.
pub data Run { low: Int, high: Int }

pub data Audience {
  values: List<List<Run>>,  // for each input, the values that some of the readers have
  is_all: Bool,             // whether everybody who has those values is one of the readers
  earliest: List<Int>,      // the reader with the lowest value for the first input, and so on
}

pub spec fn is_in_runs(runs: [Run], value: Int) -> Bool {
  any run in runs { run.low <= value <= run.high }
}

// Each of the reader's values is among those that are listed for its input.
pub spec fn is_listed(values: [List<Run>], reader: [Int]) -> Bool {
  values.size == reader.size and every input, runs in values { is_in_runs(runs, reader[input]) }
}

// Returns none if nobody gets the answer.
pub fn of(axes: [Axis], tree: Diagram, wanted: [Int]) -> Audience? {
  proved require tree.is_orderly(axes)

  // Nobody who gets the answer is left out.
  claim every reader: List<Int> {
    if is_in_range(axes, reader) and tree.answer(reader) == wanted {
      result is some(found) and is_listed(found.values, reader)
    }
  }

  claim if result is some(found) {
    is_in_range(axes, found.earliest) and tree.answer(found.earliest) == wanted
  }

  claim every reader: List<Int> {
    if result is some(found)
        and found.is_all
        and is_in_range(axes, reader)
        and is_listed(found.values, reader) {
      tree.answer(reader) == wanted
    }
  }

  earliest = try earliest_reader(axes, tree, wanted)
  var values = List<List<Run>>()
  for input in 0..axes.size { values.push(values_of(axes, tree, wanted, input)) }
  Audience { is_all: is_given_to_all(axes, tree, wanted, values), values, earliest }
}

fn earliest_reader(axes: [Axis], tree: Diagram, wanted: [Int]) -> List<Int>? {
  proved require tree.is_orderly(axes)
  claim if result is some(reader) { is_in_range(axes, reader) and tree.answer(reader) == wanted }
  claim every reader: List<Int> {
    if result is none and is_in_range(axes, reader) { tree.answer(reader) != wanted }
  }

  lowest = axes.map(axis => axis.low)

  // Each node has its earliest reader, or nobody. An input that it doesn't ask about stays lowest.
  var found = List<List<List<Int>>>()
  for id, node in tree.nodes {
    found.push(match node {
      :answer(answer) => if answer == wanted { [lowest] } else { [] }
      :ask(input, branches) => {
        readers = diagram.readers_through(input, axes[input].low, branches, found, branches.size)
        proof diagram.examples_lead_back(axes, tree.nodes, id, wanted, found, readers)
        if readers.min() is some(first) { [first] } else { [] }
      }
    })
  }

  found[tree.root].first()
}

// The paths from a node to the wanted answer, as they concern one input.
type Paths = absent | all_ask | some_skip

// The values that the readers have for one input, in rising order and in the longest runs possible.
fn values_of(axes: [Axis], tree: Diagram, wanted: [Int], input: Size) -> List<Run> {
  proved require tree.is_orderly(axes) and input < axes.size
  claim every reader: List<Int> {
    if is_in_range(axes, reader) and tree.answer(reader) == wanted {
      is_in_runs(result, reader[input])
    }
  }

  axis = axes[input]
  var paths = List<Paths>(), runs = List<Run>()
  for id, node in tree.nodes {
    invariant paths.size == id
    invariant every reader: List<Int> {
      every done in 0..id {
        if is_in_range(axes, reader) and follow(tree.nodes, done, reader) == wanted {
          paths[done] is :some_skip or (paths[done] is :all_ask and is_in_runs(runs, reader[input]))
        }
      }
    }

    paths.push(match node {
      :answer(answer) => if answer == wanted { :some_skip } else { :absent }
      :ask(_, branches) if branches.all(branch => paths[branch.next] is :absent) => :absent
      :ask(asked, branches) if asked == input => {
        runs.extend(runs_that_lead_on(axis, branches, paths))
        :all_ask
      }
      :ask(_, branches) if branches.any(branch => paths[branch.next] is :some_skip) => :some_skip
      :ask(_, _) => :all_ask
    })
  }

  if paths[tree.root] is :some_skip { return [Run { low: axis.low, high: axis.high }] }
  merged(runs.sorted_by(run => run.low))
}

// The values of each branch that has a path to the wanted answer.
fn runs_that_lead_on(axis: Axis, branches: [Branch], paths: [Paths]) -> List<Run> {
  proved require diagram.covers(axis, branches)
    and every branch in branches { branch.next < paths.size }
  claim every value: Int {
    if axis.low <= value <= axis.high and paths[taken(branches, value)] is not :absent {
      is_in_runs(result, value)
    }
  }

  var runs = List<Run>()
  for at, branch in branches {
    invariant every value: Int {
      if at > 0
          and axis.low <= value <= branches[at - 1].high
          and paths[taken(branches, value)] is not :absent {
        is_in_runs(runs, value)
      }
    }

    if paths[branch.next] is not :absent { runs.push(run_of(axis, branches, at)) }
  }

  runs
}

// The values that take a branch.
fn run_of(axis: Axis, branches: [Branch], at: Size) -> Run {
  Run { low: if at == 0 { axis.low } else { branches[at - 1].high + 1 }, high: branches[at].high }
}

// Joins the runs that overlap or touch. They have to be sorted by their low ends.
fn merged(runs: [Run]) -> List<Run> {
  proved require every j in 0..runs.size {
    every i in 0..j { runs[i].low <= runs[j].low }
  }

  claim every value: Int {
    if is_in_runs(runs, value) { is_in_runs(result, value) }
  }

  var joined = List<Run>()
  for at, run in runs {
    invariant if joined.last() is some(last) {
      every later in runs[at..] { last.low <= later.low }
    }

    if joined.last() is some(last) and (run.low <= last.high or run.low - 1 == last.high) {
      joined[joined.size - 1].high = max(last.high, run.high)
    } else {
      joined.push(run)
    }
  }

  joined
}

// Whether every path that these values can take leads to the wanted answer.
fn is_given_to_all(axes: [Axis], tree: Diagram, wanted: [Int], values: [List<Run>]) -> Bool {
  proved require tree.is_orderly(axes)
  claim every reader: List<Int> {
    if result and is_in_range(axes, reader) and is_listed(values, reader) {
      tree.answer(reader) == wanted
    }
  }

  var is_given = List<Bool>()
  for id, node in tree.nodes {
    invariant is_given.size == id
    invariant every reader: List<Int> {
      every done in 0..id {
        if is_given[done] and is_in_range(axes, reader) and is_listed(values, reader) {
          follow(tree.nodes, done, reader) == wanted
        }
      }
    }

    is_given.push(match node {
      :answer(answer) => answer == wanted
      :ask(input, branches) => every at, branch in branches {
        is_given[branch.next] or not overlaps(values[input], run_of(axes[input], branches, at))
      }
    })
  }

  is_given[tree.root]
}

fn overlaps(runs: [Run], other: Run) -> Bool {
  runs.any(run => run.low <= other.high and other.low <= run.high)
}
