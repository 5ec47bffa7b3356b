import ./budget { Budget }
import ./helpers { answer_for }
import ./layout { Found }

const axes: List<Axis> = [Axis { low: 0, high: 9, rank: 0 }, Axis { low: 0, high: 3, rank: 1 }]

// Where the reader returns, in a table that begins at this step.
fn place_for(steps: [Step], step: Size, reader: [Int]) -> Place {
  var budget = Budget { left: 1000 }
  tree = endings(axes, steps, Entry { source: 4, step }, edit budget)
  [place] = answer_for(tree, reader) else panic("expected one place")
  place
}

test "a result that's written several times has a place for each, and a shared test has one" {
  steps: List<Step> = [
    :give_one("mug"),
    :give_one(none),
    :ask(Question { input: 1, condition: :one_of([0, 2]), yes: 0, no: 1 }),
    :ask(Question { input: 0, condition: :below(8), yes: 0, no: 2 }),
    :ask(Question { input: 0, condition: :between(2, 3), yes: 2, no: 3 }),
  ]
  expect place_for(steps, 4, [each(0, 1, 4, 7), each(0..4)]) == first_of(3)
  expect place_for(steps, 4, [each(2, 3, 8, 9), each(0, 2)]) == first_of(2)
  expect place_for(steps, 4, [each(2, 3, 8, 9), each(1, 3)]) == second_of(2)
}

test "a table with no test gives its offers at the top" {
  expect place_for([:give_all(["mug"])], 0, [0, 0]) == top_of(4)
  expect noted([:found([Found { row: 2, offer: "mug" }])], Entry { source: 4, step: 0 })
    == [Giving { row: 2, place: top_of(4) }]
}

test "a split table's rows are noted only at the places that it leads to" {
  steps: List<Step> = [
    :found([]),
    :found([Found { row: 0, offer: "mug" }]),
    :found([Found { row: 1, offer: "pen" }, Found { row: 2, offer: "map" }]),
    :ask(Question { input: 0, condition: :below(5), yes: 1, no: 0 }),
    :ask(Question { input: 0, condition: :below(8), yes: 0, no: 1 }),
    :both(2, 4),
  ]
  expect noted(steps, Entry { source: 0, step: 5 }).map(giving => (giving.row, giving.place))
    == [(1, first_of(5)), (2, first_of(5)), (0, second_of(4))]
}
