// The terms and lemmas that the proofs about places use.
part of places

// The place at which a reader returns, or nothing if they come to a step of a split table.
spec fn return_place(steps: [Step], id: Size, start: Place, reader: [Int]) -> [Int] {
  decreases id

  if id >= steps.size { return [] }
  match steps[id] {
    :give_one(_) | :give_all(_) => [start]
    :found(_) | :both(_, _) => []
    :ask(question) => if question.condition.holds(reader.get(question.input) else 0) {
      if question.yes < id { return_place(steps, question.yes, first_of(id), reader) } else { [] }
    } else {
      if question.no < id { return_place(steps, question.no, second_of(id), reader) } else { [] }
    }
  }
}

proof fn comes_to_return(steps: [Step], id: Size, start: Place, reader: [Int], giving: Giving) {
  about comes_to(steps, id, start, reader, giving)

  claim if return_place(steps, id, start, reader) is [place] {
    comes_to(steps, id, start, reader, giving) == (giving.place == place)
  }

  decreases id

  if id < steps.size and steps[id] is :ask(question) {
    if question.yes < id {
      comes_to_return(steps, question.yes, first_of(id), reader, giving)
    }

    if question.no < id {
      comes_to_return(steps, question.no, second_of(id), reader, giving)
    }
  }
}

// The node gives every reader the one place at which they return.
spec fn Tracer.is_node_for(self, id: Size, start: Place, tree: Diagram, node: Size) -> Bool {
  node < tree.nodes.size and every reader: List<Int> {
    if is_in_range(@axes, reader) {
      follow(tree.nodes, node, reader) == return_place(@steps, id, start, reader)
        and return_place(@steps, id, start, reader).size == 1
    }
  }
}

// Everything that the builder has made or remembered is right. The way to a test doesn't matter.
spec fn Tracer.accepts(self, builder: Builder) -> Bool {
  builder.tree.is_orderly(@axes) and every id, node in builder.done {
    id < @steps.size and @steps[id] is :ask(_) and @is_node_for(id, 0, builder.tree, node)
  }
}

spec fn is_noted_at(step: Step, place: Place, giving: Giving) -> Bool {
  giving.place == place and step is :found(rows) and any found in rows { found.row == giving.row }
}

// Some path from the step notes the row at that place, whether or not any reader takes it.
pub spec fn can_note(steps: [Step], id: Size, start: Place, giving: Giving) -> Bool {
  decreases (id, 1)

  id < steps.size and (is_noted_at(steps[id], start, giving) or can_note_below(steps, id, giving))
}

spec fn can_note_below(steps: [Step], id: Size, giving: Giving) -> Bool {
  decreases (id, 0)

  id < steps.size
    and steps[id].next_steps() is some((first, second))
    and ((first < id and can_note(steps, first, first_of(id), giving))
      or (second < id and can_note(steps, second, second_of(id), giving)))
}

// The outcomes of passing every test on the way through the code, and then these.
spec fn through(code: Code, later: [Bool]) -> [Bool] {
  claim code.outcomes_after(result) == later

  match code {
    :leaf(_) => later
    :fork(_, _, yes, _) => [true] + through(yes, later)
    :both(first, second) => through(first, through(second, later))
  }
}

// The outcomes of the tests on a path that notes the row at that place.
spec fn path_to(steps: [Step], id: Size, giving: Giving) -> [Bool] {
  decreases id

  if id >= steps.size { return [] }
  (first, second) = steps[id].next_steps() else return []
  if first >= id or second >= id { return [] }
  is_first = can_note(steps, first, first_of(id), giving)
  rest = path_to(steps, if is_first { first } else { second }, giving)
  if steps[id] is :ask(_) { return [is_first] + rest }
  if is_first { rest } else { through(code_at(steps, first), rest) }
}

proof fn path_leads_there(steps: [Step], id: Size, start: Place, reader: [Int], giving: Giving) {
  require leads_downward(steps) and can_note(steps, id, start, giving)
  require code_at(steps, id).has_outcomes(reader, path_to(steps, id, giving))
  claim comes_to(steps, id, start, reader, giving)
  decreases id

  (first, second) = steps[id].next_steps() else return
  if can_note(steps, first, first_of(id), giving) {
    path_leads_there(steps, first, first_of(id), reader, giving)
  } else {
    path_leads_there(steps, second, second_of(id), reader, giving)
  }
}

// No test is settled, so some reader takes every path.
pub proof fn some_reader_comes(book: Book, steps: [Step], id: Size, start: Place, giving: Giving) {
  require leads_downward(steps) and code_at(steps, id).has_no_settled_test(book)
  require can_note(steps, id, start, giving)
  claim any reader: List<Int> {
    meaning.is_reader(book, reader) and comes_to(steps, id, start, reader, giving)
  }

  prove every reader: List<Int> {
    if code_at(steps, id).has_outcomes(reader, path_to(steps, id, giving)) {
      comes_to(steps, id, start, reader, giving)
    }
  } by {
    path_leads_there(steps, id, start, reader, giving)
  }
}

pub proof fn split_notes_row(steps: [Step], id: Size, start: Place, reader: [Int], giving: Giving) {
  require leads_downward(steps) and code_at(steps, id).is_split()
  claim if comes_to(steps, id, start, reader, giving) {
    can_note(steps, id, start, giving) and any found: Found {
      found.row == giving.row and code_at(steps, id).notes(reader, found)
    }
  }

  decreases id

  if id < steps.size and steps[id].next_steps() is some((first, second)) {
    split_notes_row(steps, first, first_of(id), reader, giving)
    split_notes_row(steps, second, second_of(id), reader, giving)
  }
}
