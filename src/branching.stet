// Lays out one of a diagram's questions as a chain of tests.
import ./book { Input }
import ./diagram { Branch }

// A value takes the first arm whose condition it meets, and goes to `otherwise` if there's none.
pub data Chain { arms: List<Arm>, otherwise: Size }

pub data Arm { condition: Condition, next: Size }

pub type Condition = below(Int) | between(Int, Int) | one_of(choices: List<Int>)

pub fn chain(input: Input, branches: [Branch]) -> Chain {
  if input.is_number() { number_chain(branches) } else { choice_chain(input, branches) }
}

// A range whose two neighbors lead to the same place is tested first, which joins them. The rest
// are tested in rising order, so the earlier tests have settled each one's lower end.
fn number_chain(branches: [Branch]) -> Chain {
  var arms = List<Arm>(), rest = List<Branch>()
  for branch in branches {
    if rest.last_items(2) is [before, inner] and before.next == branch.next {
      arms.push(Arm { condition: :between(before.high + 1, inner.high), next: inner.next })
      rest.truncate(rest.size - 2)
    }

    rest.push(branch)
  }

  last = rest.size - 1
  arms += rest[..last].map(branch => Arm { condition: :below(branch.high + 1), next: branch.next })
  Chain { arms, otherwise: rest[last].next }
}

// Choices that lead to the same place share one test, and the largest group needs none.
fn choice_chain(input: Input, branches: [Branch]) -> Chain {
  var choices_by_next = Map<Size, List<Int>>(), low = input.low
  for branch in branches {
    for choice in low..=branch.high { choices_by_next.get_or_insert(branch.next, []).push(choice) }
    low = branch.high + 1
  }

  groups = choices_by_next.entry_list().sorted_by(group => group.value.size)
  last = groups.size - 1
  Chain {
    arms: groups[..last].map(group => Arm { condition: :one_of(group.value), next: group.key }),
    otherwise: groups[last].key,
  }
}

test "choices that aren't neighbors are grouped, and the largest group needs no test" {
  input = Input { name: "region", low: 0, high: 4, choices: ["a", "b", "c", "d", "e"] }
  branches = [Branch { high: 0, next: 7 }, Branch { high: 3, next: 8 }, Branch { high: 4, next: 7 }]
  expect chain(input, branches)
    == Chain { arms: [Arm { condition: :one_of([0, 4]), next: 7 }], otherwise: 8 }
}

test "ranges inside another are tested from the inside out" {
  input = Input { name: "tenure", low: 0, high: 59 }
  leads_to: List<Size> = [1, 2, 3, 2, 1, 4]
  branches = List.filled_by(6, at => Branch { high: at * 10 + 9, next: leads_to[at] })
  made = chain(input, branches)
  expect made.arms.map(arm => (arm.condition, arm.next))
    == [(:between(20, 29), 3), (:between(10, 39), 2), (:below(50), 1)]
  expect made.otherwise == 4
}
