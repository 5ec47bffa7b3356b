// The terms and lemmas that the proofs about chains use.
part of branching

// Where a value goes, if those that take no arm go by the branches that are left.
spec fn leads_to(arms: [Arm], rest: [Branch], value: Int) -> Int {
  at = arm_taken(arms, value)
  if at < arms.size { arms[at].next } else { taken(rest, value) }
}

// Each choice from `low` up to `end` is in the group for the place that it leads to, and no other.
spec fn has_grouped(groups: Map<Size, List<Int>>, low: Int, end: Int, branches: [Branch]) -> Bool {
  (every next, choices in groups {
    choices.size > 0
      and every choice in choices { low <= choice < end and taken(branches, choice) == next }
  })
    and every choice in low..end {
      taken(branches, choice) >= 0
        and groups.get(Size(taken(branches, choice))) is some(choices)
        and choices.has(choice)
    }
}
