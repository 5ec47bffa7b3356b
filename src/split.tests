import ./budget { Budget }
import ./helpers { rows_found }

// Each input is 0 or 1.
fn flags(count: Size) -> List<Axis> { List.filled(count, Axis { low: 0, high: 1, rank: 0 }) }

// Each row lists the inputs that have to have the value.
fn split_rows(axes: [Axis], rows: [List<Size>], value: Int) -> Split {
  var budget = Budget { left: 100_000 }, conditions = List<Diagram>()
  for inputs in rows {
    var condition = diagram.always_true()
    for input in inputs {
      is_met = diagram.between(axes, input, value, value)
      condition = diagram.combine(axes, :when, is_met, condition, edit budget)
    }

    conditions.push(condition)
  }

  split(axes, conditions, edit budget)
}

fn Split.question_count(self) -> Int { @nodes.count(node => node is :ask(_, _)) }

type Flag = Size where it < 4

test "the rows that are found are the ones that match, each once" (
  rows: List<List<Flag>>,
  answers: [Bool; 4],
) {
  reader = answers.map(answer => if answer { 1 } else { 0 })
  made = split_rows(flags(4), rows.map(row => row.map(flag => Size(flag))), 1)
  expect rows_found(made.nodes, made.root, reader).sorted()
    == List.filled_by(rows.size, at => Size(at)).filter(at => rows[at].all(flag => answers[flag]))
}

test "rows with no input in common are asked about apart, in any order of questions" {
  pairs: List<List<Size>> = List.filled_by(40, at => [Size(at), Size(at + 40)])
  expect split_rows(flags(80), pairs, 1).question_count() == 80
}

test "rows are split once the input that tied them has been asked about" {
  rows: List<List<Size>> = List.filled_by(40, at => [0, Size(at + 1)])
  expect split_rows(flags(41), rows, 1).question_count() == 41
}

test "rows that share an input are asked about together, however far apart they are" {
  rows: List<List<Size>> = List.filled_by(80, at => [Size(at % 40)])
  expect split_rows(flags(40), rows, 1).question_count() == 40
}

test "a reader who matches no row has to fail every group" {
  axes = flags(4)
  expect split_rows(axes, [[0, 1], [2, 3]], 0).unmatched(axes, 3)
    == [[0, 1, 0, 1], [0, 1, 1, 0], [1, 0, 0, 1]]
  expect split_rows(axes, [[0, 1], [], [2, 3]], 0).unmatched(axes, 3).is_empty()
}
