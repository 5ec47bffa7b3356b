// Lays out one of a diagram's questions as a chain of tests.
part proofs/branching

import ./book { Input }
import ./diagram { Branch, taken }

// A value takes the first arm whose condition it meets, and goes to `otherwise` if there's none.
pub data Chain { arms: List<Arm>, otherwise: Size }

pub data Arm { condition: Condition, next: Size }

pub type Condition = below(Int) | between(Int, Int) | one_of(choices: List<Int>)

// What the printed test means.
pub spec fn Condition.holds(self, value: Int) -> Bool {
  match self {
    :below(end) => value < end
    :between(low, high) => low <= value <= high
    :one_of(choices) => choices.has(value)
  }
}

// The position of the arm that a value takes, or the number of arms if it takes none.
pub spec fn arm_taken(arms: [Arm], value: Int) -> Int {
  arms.find_where(arm => arm.condition.holds(value)) else arms.size
}

pub spec fn Chain.next_at(self, at: Int) -> Int {
  if 0 <= at < @arms.size { @arms[at].next } else { @otherwise }
}

// Every value in the input's range goes to the same place as it does by the branches.
pub spec fn Chain.agrees_with(self, input: Input, branches: [Branch]) -> Bool {
  every value: Int {
    if input.low <= value <= input.high {
      @next_at(arm_taken(@arms, value)) == taken(branches, value)
    }
  }
}

// Some value takes each arm, and some value takes none, so no test is settled by those before it.
pub spec fn Chain.has_no_settled_test(self, input: Input) -> Bool {
  every at in 0..=@arms.size { is_taken(input, @arms, at) }
}

pub spec fn is_taken(input: Input, arms: [Arm], at: Int) -> Bool {
  any value: Int {
    input.low <= value <= input.high and arm_taken(arms, value) == at
  }
}

// Each branch takes at least one of the input's values, and together they take them all.
pub spec fn divide(input: Input, branches: [Branch]) -> Bool {
  branches.size > 0
    and branches[branches.size - 1].high == input.high
    and is_rising(input, branches)
}

spec fn is_rising(input: Input, branches: [Branch]) -> Bool {
  every j in 0..branches.size {
    input.low <= branches[j].high <= input.high
      and every i in 0..j { branches[i].high < branches[j].high }
  }
}

pub fn chain(input: Input, branches: [Branch]) -> Chain {
  proved require divide(input, branches)
  claim result.agrees_with(input, branches) and result.has_no_settled_test(input)

  if input.is_number() { number_chain(input, branches) } else { choice_chain(input, branches) }
}

// A range whose two neighbors lead to the same place is tested first, which joins them. The rest
// are tested in rising order, so the earlier tests have settled each one's lower end.
fn number_chain(input: Input, branches: [Branch]) -> Chain {
  proved require divide(input, branches)
  claim result.agrees_with(input, branches)
  claim result.has_no_settled_test(input)

  var arms = List<Arm>(), rest = List<Branch>()
  for at, branch in branches {
    invariant is_rising(input, rest)
    invariant if at == 0 {
      rest.is_empty() and arms.is_empty()
    } else {
      rest.last() == branches[at - 1]
    }

    invariant every arm in arms {
      arm.condition is :between(_, high) and high < branches[at - 1].high
    }

    invariant every kept in rest { arm_taken(arms, kept.high) == arms.size }
    invariant every k in 0..arms.size { is_taken(input, arms, k) }
    invariant every value: Int {
      if at > 0 and input.low <= value <= branches[at - 1].high {
        leads_to(arms, rest, value) == taken(branches, value)
      }
    }

    if rest.last_items(2) is [before, inner] and before.next == branch.next {
      arms.push(Arm { condition: :between(before.high + 1, inner.high), next: inner.next })
      rest.truncate(rest.size - 2)
    }

    rest.push(branch)
  }

  last = rest.size - 1
  arms += rest[..last].map(branch => Arm { condition: :below(branch.high + 1), next: branch.next })
  Chain { arms, otherwise: rest[last].next }
}

// Choices that lead to the same place share one test, and the largest group needs none.
fn choice_chain(input: Input, branches: [Branch]) -> Chain {
  proved require divide(input, branches)
  claim result.agrees_with(input, branches)
  claim result.has_no_settled_test(input)

  var choices_by_next = Map<Size, List<Int>>(), low = input.low
  for at, branch in branches {
    invariant low == if at == 0 { input.low } else { branches[at - 1].high + 1 }
    invariant has_grouped(choices_by_next, input.low, low, branches)

    for choice in low..=branch.high {
      invariant has_grouped(choices_by_next, input.low, choice, branches)

      prove taken(branches, choice) == branch.next
      choices_by_next.get_or_insert(branch.next, []).push(choice)
    }

    low = branch.high + 1
  }

  groups = choices_by_next.entry_list().sorted_by(group => group.value.size)
  last = groups.size - 1
  arms = groups[..last].map(group => Arm { condition: :one_of(group.value), next: group.key })
  prove every at in 0..groups.size {
    input.low <= groups[at].value[0] <= input.high and arm_taken(arms, groups[at].value[0]) == at
  }

  Chain { arms, otherwise: groups[last].key }
}

test "choices that aren't neighbors are grouped, and the largest group needs no test" {
  input = Input { name: "region", low: 0, high: 4, choices: ["a", "b", "c", "d", "e"] }
  branches = [Branch { high: 0, next: 7 }, Branch { high: 3, next: 8 }, Branch { high: 4, next: 7 }]
  expect chain(input, branches)
    == Chain { arms: [Arm { condition: :one_of([0, 4]), next: 7 }], otherwise: 8 }
}

test "ranges inside another are tested from the inside out" {
  input = Input { name: "tenure", low: 0, high: 59 }
  nexts: List<Size> = [1, 2, 3, 2, 1, 4]
  branches = List.filled_by(6, at => Branch { high: at * 10 + 9, next: nexts[at] })
  made = chain(input, branches)
  expect made.arms.map(arm => (arm.condition, arm.next))
    == [(:between(20, 29), 3), (:between(10, 39), 2), (:below(50), 1)]
  expect made.otherwise == 4
}
