test "a share stops at its own limit, or at what's left of the budget" {
  var budget = Budget { left: 10 }, done = 0
  expect budget.with_share(4, (edit share) => {
    for _ in 0..99 { share.spend() }
  }) is none

  expect budget.left == 6
  expect budget.with_share(50, (edit share) => {
    for _ in 0..99 {
      share.spend()
      done += 1
    }
  }) fails OverBudget {}

  expect done == 6
}
