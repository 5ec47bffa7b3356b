test "a share stops at its own limit, or at what's left of the budget" {
  var budget = Budget { left: 10 }, done = 0
  expect budget.with_share(4, (edit share) => {
    for _ in 0..99 { share.spend() }
  }) is none

  expect budget.left == 6
  expect budget.with_share(50, (edit share) => {
    for _ in 0..99 {
      share.spend()
      done += 1
    }
  }) fails OverBudget {}

  expect done == 6
}

// Each way is the work that it takes. Returns the one that finishes, and each turn's budget.
fn turns_taken(ways: [Int], extra_work: Int = 0) -> (Int, List<Int>) {
  var budgets = List<Int>()
  finished = take_turns(ways, extra_work, (work, edit turn) => {
    budgets.push(turn.left)
    turn.spend(work)
    work
  })

  (finished, budgets)
}

test "ways take turns with a growing budget, and the first to finish wins" {
  expect turns_taken([100_000, 1]) == (100_000, [100_000])
  expect turns_taken([Int.max_value(), 400_000, 100_001])
    == (400_000, [100_000, 100_000, 100_000, 400_000, 400_000])
  expect turns_taken([500_000], 50_000) == (500_000, [150_000, 600_000])
}

type Refusal {}

test "any other failure ends the turns" {
  expect take_turns([1, 2], (way, edit turn) => {
    turn.spend()
    if way == 1 { fail Refusal {} }
    way
  }) fails Refusal {}
}
