// The terms and lemmas that the proofs about conflicts use.
part of conflicts

pub spec fn Overlap.is_real(self, scope: Scope) -> Bool {
  is_in_range(scope.axes, @reader)
    and meaning.matches_both(scope.tables, scope.built.size, @first, @second, @reader)
}

spec fn Overlap.is_answer_of(self, axes: [Axis], tree: Diagram) -> Bool {
  is_in_range(axes, @reader) and tree.answer(@reader) == [@first, @second]
}

// The two rows come one after the other, among those that the reader matches.
spec fn Overlap.is_among(self, axes: [Axis], rows: [Diagram]) -> Bool {
  matched = diagram.all_answers(rows, @reader)
  is_in_range(axes, @reader)
    and any at in 1..matched.size { matched[at - 1] == @first and matched[at] == @second }
}
