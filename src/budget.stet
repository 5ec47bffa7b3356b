// Limits the work of a computation that might take exponentially long, so that another way can be
// tried. A unit of work is about what it takes to combine two nodes of diagrams.
//
// Work is counted, and never timed, so that a file always gives the same code. For the same reason,
// changing what's spent or allowed anywhere can change the code that a large file gives.

// This takes a few hundredths of a second, so a way that's tried for no longer costs little.
pub const first_turn_work = 100_000
const turn_growth = 4

pub data Budget { left: Int }
pub data OverBudget {}

pub fn Budget.unlimited() -> Budget { Budget { left: Int.max_value() } }

pub fn Budget.spend(edit self, work: Int = 1) {
  if @left < work { fail OverBudget {} }
  @left -= work
}

// Gives a task a budget of its own, which is paid from this one. Returns none if that runs out, and
// fails as soon as this one does.
pub fn Budget.with_share<T>(
  edit self,
  work: Int,
  task: fn(edit Budget) -> T fails OverBudget,
) -> T? {
  allowed = min(work, @left)
  var share = Budget { left: allowed }
  made: T? = task(edit share) catch e {
    if allowed < work { fail e } else { none }
  }

  @spend(allowed - share.left)
  made
}

// Tries each way in turn with a growing budget, so a hopeless one can't hold up the others, and
// returns what the first to finish has made. `extra_work` is added to the first turn's budget.
pub fn take_turns<Way, T, E>(
  ways: [Way],
  extra_work: Int = 0,
  task: fn(Way, edit Budget) -> T fails OverBudget | E,
) -> T fails E {
  var work = first_turn_work + extra_work
  loop {
    for way in ways {
      var turn = Budget { left: work }
      return task(way, edit turn) catch OverBudget(_) { continue }
    }

    work *= turn_growth
  }
}
