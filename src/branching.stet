// Lays out one of a diagram's questions as a chain of tests, in which the last arm needs no test.
import ./book { Input }
import ./diagram { Branch }

pub data Arm { condition: Condition, next: Size }

pub type Condition = below(Int) | between(Int, Int) | one_of(choices: List<Int>) | otherwise

pub fn arms(input: Input, branches: [Branch]) -> List<Arm> {
  if input.is_number() { number_arms(input, branches) } else { choice_arms(branches) }
}

// A range whose two neighbors lead to the same place is tested first, which joins them. The rest
// are tested in rising order, so the earlier tests have settled each one's lower end.
fn number_arms(input: Input, branches: [Branch]) -> List<Arm> {
  var chain = List<Arm>(), rest = List<Branch>()
  for branch in branches {
    if rest.last_items(2) is [before, inner] and before.next == branch.next {
      chain.push(Arm { condition: :between(before.high + 1, inner.high), next: inner.next })
      rest.truncate(rest.size - 2)
    }

    rest.push(branch)
  }

  chain + rest.map(branch => Arm {
    condition: if branch.high < input.high { :below(branch.high + 1) } else { :otherwise },
    next: branch.next,
  })
}

// Choices that lead to the same place share one test, and the largest group goes last.
fn choice_arms(branches: [Branch]) -> List<Arm> {
  var choices_by_next = Map<Size, List<Int>>(), low = 0
  for branch in branches {
    for choice in low..=branch.high { choices_by_next.get_or_insert(branch.next, []).push(choice) }
    low = branch.high + 1
  }

  groups = choices_by_next.entry_list().sorted_by(group => group.value.size)
  var chain = groups.map(group => Arm { condition: :one_of(group.value), next: group.key })
  chain[chain.size - 1].condition = :otherwise
  chain
}

test "choices that aren't neighbors are grouped, and the largest group needs no test" {
  input = Input { name: "region", low: 0, high: 4, choices: ["a", "b", "c", "d", "e"] }
  branches = [Branch { high: 0, next: 7 }, Branch { high: 3, next: 8 }, Branch { high: 4, next: 7 }]
  expect arms(input, branches)
    == [Arm { condition: :one_of([0, 4]), next: 7 }, Arm { condition: :otherwise, next: 8 }]
}

test "ranges inside another are tested from the inside out" {
  input = Input { name: "tenure", low: 0, high: 59 }
  leads_to: List<Size> = [1, 2, 3, 2, 1, 4]
  branches = List.filled_by(6, at => Branch { high: at * 10 + 9, next: leads_to[at] })
  expect arms(input, branches).map(arm => (arm.condition, arm.next))
    == [(:between(20, 29), 3), (:between(10, 39), 2), (:below(50), 1), (:otherwise, 4)]
}
