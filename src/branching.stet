// Lays out one of a diagram's questions as a chain of tests, in which the last arm needs no test.
import ./book { Input }
import ./diagram { Branch }

pub data Arm { condition: Condition, next: Size }

pub type Condition = below(Int) | one_of(choices: List<Int>) | otherwise

pub fn arms(input: Input, branches: [Branch]) -> List<Arm> {
  if input.is_number() { number_arms(input, branches) } else { choice_arms(branches) }
}

// The ranges are tested in rising order, so the earlier tests have settled each one's lower end.
fn number_arms(input: Input, branches: [Branch]) -> List<Arm> {
  branches.map(branch => Arm {
    condition: if branch.high < input.high { :below(branch.high + 1) } else { :otherwise },
    next: branch.next,
  })
}

// Choices that lead to the same place share one test, and the largest group goes last.
fn choice_arms(branches: [Branch]) -> List<Arm> {
  var choices_by_next = Map<Size, List<Int>>(), low = 0
  for branch in branches {
    for choice in low..=branch.high { choices_by_next.get_or_insert(branch.next, []).push(choice) }
    low = branch.high + 1
  }

  groups = choices_by_next.entry_list().sorted_by(group => group.value.size)
  var chain = groups.map(group => Arm { condition: :one_of(group.value), next: group.key })
  chain[chain.size - 1].condition = :otherwise
  chain
}

test "choices that aren't neighbors are grouped, and the largest group needs no test" {
  input = Input { name: "region", low: 0, high: 4, choices: ["a", "b", "c", "d", "e"] }
  branches = [Branch { high: 0, next: 7 }, Branch { high: 3, next: 8 }, Branch { high: 4, next: 7 }]
  expect arms(input, branches)
    == [Arm { condition: :one_of([0, 4]), next: 7 }, Arm { condition: :otherwise, next: 8 }]
}
