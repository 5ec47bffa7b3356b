import ./budget { Budget }
import ./diagram { true_answer }

// The condition that a reader lies in one of the boxes, each of which has a run for every input.
fn any_box(axes: [Axis], boxes: [List<Run>]) -> Diagram {
  var budget = Budget.unlimited(), parts = List<Diagram>()
  for box in boxes {
    var part = diagram.always_true()
    for input, run in box {
      condition = diagram.between(axes, input, run.low, run.high)
      part = diagram.combine(axes, :when, condition, part, edit budget)
    }

    parts.push(part)
  }

  diagram.join_all(axes, parts, 1, edit budget)
}

fn run(low: Int, high: Int) -> Run { Run { low, high } }

test "the earliest reader goes by the order of the inputs, and not of the questions" {
  axes = [Axis { low: 0, high: 9, rank: each(0, 2) }, Axis { low: 0, high: 9, rank: 1 }]
  tree = any_box(axes, [[run(5, 6), run(0, 1)], [run(3, 4), run(7, 7)]])
  expect of(axes, tree, true_answer)
    == Audience { values: [[run(3, 6)], [run(0, 1), run(7, 7)]], is_all: false, earliest: [3, 7] }
  expect of(axes, tree, [1]) is none
}

test "runs reach the ends of 64 bits" {
  (low, high) = (Int.min_value(), Int.max_value())
  axes = [Axis { low: 0, high: 1, rank: 0 }, Axis { low, high, rank: 1 }]
  boxes: List<List<Run>> = [
    [run(0, 0), run(low, low)],
    [run(1, 1), run(low, -1)],
    [run(0, 0), run(1, high)],
  ]
  expect of(axes, any_box(axes, boxes), true_answer) == Audience {
    values: [[run(0, 1)], [run(low, -1), run(1, high)]],
    is_all: false,
    earliest: [0, low],
  }
}

type Value = Int where 0 <= it <= 3

test "agrees with a list of every reader" (corners: List<[(Value, Value); 3]>, ranks: [Int; 3]) {
  axes = ranks.map(rank => Axis { low: 0, high: 3, rank })
  boxes = corners.map(box => box.map(((a, b)) => run(min(a, b), max(a, b))))
  everybody: List<List<Int>> = List.filled_by(64, n => [n / 16, n / 4 % 4, n % 4])
  readers = everybody.filter(reader => boxes.any(box => {
    every input, side in box { side.low <= reader[input] <= side.high }
  }))

  found = of(axes, any_box(axes, boxes), true_answer) else {
    expect readers.is_empty()
    return
  }

  expect found.earliest == readers[0]
  var combinations = 1
  for input, runs in found.values {
    values = Set.of(readers.map(reader => reader[input])).keys().sorted()
    expect runs.flat_map(side => List.filled_by(side.high - side.low + 1, n => side.low + n))
      == values
    expect every at in 1..runs.size { runs[at - 1].high + 1 < runs[at].low }
    combinations *= values.size
  }

  expect found.is_all == (readers.size == combinations)
}
