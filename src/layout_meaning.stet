// What a layout's steps mean, in the terms that its claims use. None of this is ever run.
part of layout

// The nested tests that begin at a step, with each shared branch written out in full.
pub spec type Code =
  | leaf(Step)
  | fork(input: Size, condition: Condition, yes: Code, no: Code)
  | both(Code, Code)

pub spec fn code_at(steps: [Step], id: Int) -> Code {
  decreases id

  if not 0 <= id < steps.size { return :leaf(:give_one(none)) }
  match steps[id] {
    :ask(question) if question.yes < id and question.no < id => {
      :fork(
        question.input,
        question.condition,
        code_at(steps, question.yes),
        code_at(steps, question.no),
      )
    }
    :both(first, second) if first < id and second < id =>
      :both(code_at(steps, first), code_at(steps, second))
    else => :leaf(steps[id])
  }
}

// The step at which a reader ends up, unless the code is split. That gives nothing by itself.
pub spec fn Code.run(self, reader: [Int]) -> Step {
  match self {
    :leaf(step) => step
    :fork(input, condition, yes, no) => {
      if condition.holds(reader.get(input) else 0) { yes.run(reader) } else { no.run(reader) }
    }
    :both(_, _) => :found([])
  }
}

// Every path ends by noting the rows that it found, and none returns.
pub spec fn Code.is_split(self) -> Bool {
  match self {
    :leaf(step) => step is :found(_)
    :fork(_, _, first, second) | :both(first, second) => first.is_split() and second.is_split()
  }
}

// A reader comes to a step that notes this offer for this row.
pub spec fn Code.notes(self, reader: [Int], found: Found) -> Bool {
  match self {
    :leaf(step) => step is :found(rows) and rows.has(found)
    :fork(input, condition, yes, no) => {
      if condition.holds(reader.get(input) else 0) {
        yes.notes(reader, found)
      } else {
        no.notes(reader, found)
      }
    }
    :both(first, second) => first.notes(reader, found) or second.notes(reader, found)
  }
}

// The table has that row, and this is the name of its offer.
pub spec fn is_offer_of(source: Table, found: Found) -> Bool {
  found.row < source.rows.size and source.offers.get(source.rows[found.row].offer) == found.offer
}

// The step gives these offers by name: as a list if the table collects, or else one or nothing.
pub spec fn gives(step: Step, source: Table, offers: [Int]) -> Bool {
  match step {
    :give_all(labels) => source.policy is :collect
      and labels.size == offers.size
      and every at, offer in offers { source.offers.get(offer) == labels[at] }
    :give_one(none) => source.policy is not :collect and offers.is_empty()
    :give_one(some(label)) =>
      source.policy is not :collect and offers.size > 0 and source.offers.get(offers[0]) == label
    :ask(_) | :found(_) | :both(_, _) => false
  }
}

// The code gives every reader just what the table's rows say, in one way or the other.
pub spec fn Code.is_right_for(self, book: Book, source: Size) -> Bool {
  @returns_offers(book, source) or @notes_offers(book, source)
}

pub spec fn Code.returns_offers(self, book: Book, source: Size) -> Bool {
  source < book.tables.size and every reader: List<Int> {
    if meaning.is_reader(book, reader) {
      gives(@run(reader), book.tables[source], meaning.offers(book.tables, source, reader))
    }
  }
}

// The table collects, and the code notes each matching row with its offer, and nothing else.
pub spec fn Code.notes_offers(self, book: Book, source: Size) -> Bool {
  source < book.tables.size
    and book.tables[source].policy is :collect
    and @is_split()
    and every reader: List<Int> {
      every found: Found {
        if meaning.is_reader(book, reader) {
          @notes(reader, found)
            == (meaning.matches_row(book.tables, source, found.row, reader)
              and is_offer_of(book.tables[source], found))
        }
      }
    }
}

// The reader passes and fails the tests on their way as `outcomes` says, as far as both go.
pub spec fn Code.has_outcomes(self, reader: [Int], outcomes: [Bool]) -> Bool {
  if self is :both(first, second) {
    return first.has_outcomes(reader, outcomes)
      and second.has_outcomes(reader, first.outcomes_after(outcomes))
  }

  :fork(input, condition, yes, no) = self else return true
  passes = outcomes.first() else return true
  condition.holds(reader.get(input) else 0) == passes
    and if passes {
      yes.has_outcomes(reader, outcomes[1..])
    } else {
      no.has_outcomes(reader, outcomes[1..])
    }
}

// The outcomes that are left for the tests that come after this code.
pub spec fn Code.outcomes_after(self, outcomes: [Bool]) -> [Bool] {
  claim result.size <= outcomes.size

  match self {
    :leaf(_) => outcomes
    :fork(_, _, yes, no) => {
      passes = outcomes.first() else return outcomes
      if passes { yes.outcomes_after(outcomes[1..]) } else { no.outcomes_after(outcomes[1..]) }
    }
    :both(first, second) => second.outcomes_after(first.outcomes_after(outcomes))
  }
}

pub spec fn Code.is_possible(self, book: Book, outcomes: [Bool]) -> Bool {
  any reader: List<Int> {
    meaning.is_reader(book, reader) and @has_outcomes(reader, outcomes)
  }
}

// A list of outcomes, with no limit on its length.
pub spec data Route { outcomes: List<Bool> }

// Whichever way the earlier tests went, some reader passes the next one and some reader fails it.
pub spec fn Code.has_no_settled_test(self, book: Book) -> Bool {
  every route: Route { @is_possible(book, route.outcomes) }
}
