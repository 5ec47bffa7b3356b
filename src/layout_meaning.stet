// What a layout's steps mean, in the terms that its claims use. None of this is ever run.
part of layout

// The nested tests that begin at a step, with each shared branch written out in full.
pub spec type Code = leaf(Step) | fork(input: Size, condition: Condition, yes: Code, no: Code)

pub spec fn code_at(steps: [Step], id: Int) -> Code {
  decreases id

  if not 0 <= id < steps.size { return :leaf(:give_one(none)) }
  match steps[id] {
    :ask(question) if question.yes < id and question.no < id => {
      :fork(
        question.input,
        question.condition,
        code_at(steps, question.yes),
        code_at(steps, question.no),
      )
    }
    else => :leaf(steps[id])
  }
}

// The step at which a reader ends up.
pub spec fn Code.run(self, reader: [Int]) -> Step {
  match self {
    :leaf(step) => step
    :fork(input, condition, yes, no) => {
      if condition.holds(reader.get(input) else 0) { yes.run(reader) } else { no.run(reader) }
    }
  }
}

// The step gives these offers by name: as a list if the table collects, or else one or nothing.
pub spec fn gives(step: Step, source: Table, offers: [Int]) -> Bool {
  match step {
    :give_all(labels) => source.policy is :collect
      and labels.size == offers.size
      and every at, offer in offers { source.offers.get(offer) == labels[at] }
    :give_one(none) => source.policy is not :collect and offers.is_empty()
    :give_one(some(label)) =>
      source.policy is not :collect and offers.size > 0 and source.offers.get(offers[0]) == label
    :ask(_) | :found(_) | :both(_, _) => false
  }
}

// The code gives every reader just what the table's rows say.
pub spec fn Code.is_right_for(self, book: Book, source: Size) -> Bool {
  source < book.tables.size and every reader: List<Int> {
    if meaning.is_reader(book, reader) {
      gives(@run(reader), book.tables[source], meaning.offers(book.tables, source, reader))
    }
  }
}

// The reader passes and fails the tests on their way as `outcomes` says, as far as both go.
pub spec fn Code.has_outcomes(self, reader: [Int], outcomes: [Bool]) -> Bool {
  :fork(input, condition, yes, no) = self else return true
  passes = outcomes.first() else return true
  condition.holds(reader.get(input) else 0) == passes
    and if passes {
      yes.has_outcomes(reader, outcomes[1..])
    } else {
      no.has_outcomes(reader, outcomes[1..])
    }
}

pub spec fn Code.is_possible(self, book: Book, outcomes: [Bool]) -> Bool {
  any reader: List<Int> {
    meaning.is_reader(book, reader) and @has_outcomes(reader, outcomes)
  }
}

// Whichever way the earlier tests went, some reader passes the next one and some reader fails it.
pub spec fn Code.has_no_settled_test(self, book: Book) -> Bool {
  every outcomes: List<Bool> { @is_possible(book, outcomes) }
}
