// The terms and lemmas that the proofs about the layout use.
part of layout

spec fn Builder.steps(self) -> [Step] { @ids.keys() }

spec fn leads_below(step: Step, end: Int) -> Bool {
  match step {
    :ask(question) => question.yes < end and question.no < end
    :both(first, second) => first < end and second < end
    :give_one(_) | :give_all(_) | :found(_) => true
  }
}

pub spec fn leads_downward(steps: [Step]) -> Bool {
  every at, step in steps { leads_below(step, at) }
}

// Adding steps doesn't change the code of the earlier ones.
proof fn growing_keeps_code(steps: [Step], grown: [Step], id: Int) {
  about steps.is_prefix_of(grown), code_at(grown, id)

  require steps.is_prefix_of(grown) and id < steps.size

  claim code_at(grown, id) == code_at(steps, id)

  decreases id

  if id >= 0 and steps[id] is :ask(question) and question.yes < id and question.no < id {
    growing_keeps_code(steps, grown, question.yes)
    growing_keeps_code(steps, grown, question.no)
  }

  if id >= 0 and steps[id] is :both(first, second) and first < id and second < id {
    growing_keeps_code(steps, grown, first)
    growing_keeps_code(steps, grown, second)
  }
}

// The code for a chain, from one of its arms on.
spec fn chain_code(steps: [Step], input: Size, chain: Chain, from: Int) -> Code {
  decreases chain.arms.size - from

  next = code_at(steps, chain.next_at(from))
  if not 0 <= from < chain.arms.size { return next }
  :fork(input, chain.arms[from].condition, next, chain_code(steps, input, chain, from + 1))
}

// The code gives every reader the offers that a diagram's node does.
spec fn follows(code: Code, book: Book, source: Table, nodes: [Node], id: Int) -> Bool {
  every reader: List<Int> {
    if meaning.is_reader(book, reader) {
      gives(code.run(reader), source, follow(nodes, id, reader))
    }
  }
}

// The code notes the rows that a split's node finds, each with its offer.
spec fn finds_same(code: Code, book: Book, source: Table, nodes: [split.Node], id: Int) -> Bool {
  code.is_split() and every reader: List<Int> {
    every found: Found {
      if meaning.is_reader(book, reader) {
        code.notes(reader, found)
          == (split.finds(nodes, id, reader, found.row) and is_offer_of(source, found))
      }
    }
  }
}

// The code sends each reader on to their branch's code, and adds nothing but tests of the input.
spec fn is_question(
  code: Code,
  book: Book,
  input: Size,
  branches: [Branch],
  steps: [Step],
  step_of_node: [Size],
) -> Bool {
  (every reader: List<Int> {
    if meaning.is_reader(book, reader) {
      step_of_node.get(taken(branches, reader.get(input) else 0)) is some(step)
        and code.run(reader) == code_at(steps, step).run(reader)
        and every found: Found {
          code.notes(reader, found) == code_at(steps, step).notes(reader, found)
        }
    }
  })
    and (every other: Int {
      if code.asks(other) {
        other == input or any branch in branches {
          branch.next < step_of_node.size and code_at(steps, step_of_node[branch.next]).asks(other)
        }
      }
    })
    and (code.is_split() or any branch in branches {
      branch.next < step_of_node.size and not code_at(steps, step_of_node[branch.next]).is_split()
    })
}

proof fn chain_notes_one_arm(
  steps: [Step],
  input: Size,
  chain: Chain,
  from: Int,
  reader: [Int],
  found: Found,
) {
  about chain_code(steps, input, chain, from).notes(reader, found)

  require input < reader.size and 0 <= from <= arm_taken(chain.arms, reader[input])

  claim chain_code(steps, input, chain, from).notes(reader, found)
    == code_at(steps, chain.next_at(arm_taken(chain.arms, reader[input]))).notes(reader, found)

  decreases chain.arms.size - from

  if from < arm_taken(chain.arms, reader[input]) {
    chain_notes_one_arm(steps, input, chain, from + 1, reader, found)
  }
}

proof fn chain_stays_split(steps: [Step], input: Size, chain: Chain, from: Int) {
  about chain_code(steps, input, chain, from).is_split()

  require 0 <= from <= chain.arms.size

  claim chain_code(steps, input, chain, from).is_split()
    or any at in from..=chain.arms.size { not code_at(steps, chain.next_at(at)).is_split() }

  decreases chain.arms.size - from

  if from < chain.arms.size { chain_stays_split(steps, input, chain, from + 1) }
}

proof fn chain_runs_one_arm(steps: [Step], input: Size, chain: Chain, from: Int, reader: [Int]) {
  about chain_code(steps, input, chain, from).run(reader)

  require input < reader.size and 0 <= from <= arm_taken(chain.arms, reader[input])

  claim chain_code(steps, input, chain, from).run(reader)
    == code_at(steps, chain.next_at(arm_taken(chain.arms, reader[input]))).run(reader)

  decreases chain.arms.size - from

  if from < arm_taken(chain.arms, reader[input]) {
    chain_runs_one_arm(steps, input, chain, from + 1, reader)
  }
}

spec fn Code.asks(self, wanted: Int) -> Bool {
  match self {
    :leaf(_) => false
    :fork(input, _, yes, no) => input == wanted or yes.asks(wanted) or no.asks(wanted)
    :both(first, second) => first.asks(wanted) or second.asks(wanted)
  }
}

// The code only asks about inputs that a diagram's node does.
spec fn asks_no_more(code: Code, nodes: [Node], id: Int) -> Bool {
  every input: Int {
    if code.asks(input) { ever_asks(nodes, id, input) }
  }
}

spec fn asks_no_more_than_split(code: Code, nodes: [split.Node], id: Int) -> Bool {
  every input: Int {
    if code.asks(input) { split.ever_asks(nodes, id, input) }
  }
}

proof fn chain_asks_one_more(steps: [Step], input: Size, chain: Chain, from: Int, wanted: Int) {
  about chain_code(steps, input, chain, from).asks(wanted)

  require 0 <= from <= chain.arms.size

  claim if chain_code(steps, input, chain, from).asks(wanted) {
    wanted == input
      or any at in from..=chain.arms.size { code_at(steps, chain.next_at(at)).asks(wanted) }
  }

  decreases chain.arms.size - from

  if from < chain.arms.size { chain_asks_one_more(steps, input, chain, from + 1, wanted) }
}

proof fn some_reader_exists(book: Book) {
  claim any reader: List<Int> { meaning.is_reader(book, reader) }

  prove meaning.is_reader(book, book.inputs.map(input => input.low))
}

proof fn only_asked_inputs_matter(code: Code, a: [Int], b: [Int], outcomes: [Bool]) {
  require a.size == b.size
    and every input in 0..a.size { a[input] == b[input] or not code.asks(input) }
  claim code.has_outcomes(a, outcomes) == code.has_outcomes(b, outcomes)

  if code is :fork(_, _, yes, no) and outcomes.size > 0 {
    only_asked_inputs_matter(yes, a, b, outcomes[1..])
    only_asked_inputs_matter(no, a, b, outcomes[1..])
  }

  if code is :both(first, second) {
    only_asked_inputs_matter(first, a, b, outcomes)
    only_asked_inputs_matter(second, a, b, first.outcomes_after(outcomes))
  }
}

// The two sides ask about different inputs. So take a reader for each side, and mix their values.
proof fn readers_mix(
  book: Book,
  first: Code,
  second: Code,
  a: List<Int>,
  b: List<Int>,
  outcomes: [Bool],
) {
  require every input: Int { not (first.asks(input) and second.asks(input)) }
  require meaning.is_reader(book, a) and first.has_outcomes(a, outcomes)
  require meaning.is_reader(book, b) and second.has_outcomes(b, first.outcomes_after(outcomes))
  claim Code.both(first, second).is_possible(book, outcomes)

  mixed = range_list(0, a.size).map(input => if first.asks(input) { a[input] } else { b[input] })
  only_asked_inputs_matter(first, a, mixed, outcomes)
  only_asked_inputs_matter(second, b, mixed, first.outcomes_after(outcomes))
}

proof fn both_have_any_outcomes(book: Book, first: Code, second: Code) {
  require first.has_no_settled_test(book) and second.has_no_settled_test(book)
  require every input: Int { not (first.asks(input) and second.asks(input)) }
  claim Code.both(first, second).has_no_settled_test(book)

  prove every route: Route { Code.both(first, second).is_possible(book, route.outcomes) } by {
    outcomes = route.outcomes
    later = first.outcomes_after(outcomes)

    // This supplies the two readers.
    prove first.is_possible(book, outcomes)
      and second.is_possible(book, Route { outcomes: later }.outcomes)
    prove every a: List<Int> {
      every b: List<Int> {
        if meaning.is_reader(book, a)
            and first.has_outcomes(a, outcomes)
            and meaning.is_reader(book, b)
            and second.has_outcomes(b, later) {
          Code.both(first, second).is_possible(book, outcomes)
        }
      }
    } by {
      readers_mix(book, first, second, a, b, outcomes)
    }
  }
}

// Some reader gets as far as one of the chain's arms, and has these outcomes from there on.
spec fn is_possible_from(
  book: Book,
  steps: [Step],
  input: Size,
  chain: Chain,
  from: Int,
  outcomes: [Bool],
) -> Bool {
  any reader: List<Int> {
    meaning.is_reader(book, reader)
      and arm_taken(chain.arms, reader.get(input) else 0) >= from
      and chain_code(steps, input, chain, from).has_outcomes(reader, outcomes)
  }
}

// The code after an arm never asks about the chain's input. So take a reader who has the outcomes
// that come after the arm, and give them a value that takes it.
proof fn chain_has_any_outcomes(
  book: Book,
  steps: [Step],
  input: Size,
  chain: Chain,
  from: Int,
  outcomes: List<Bool>,
) {
  require input < book.inputs.size
    and chain.has_no_settled_test(book.inputs[input])
    and 0 <= from <= chain.arms.size
  require every at in 0..=chain.arms.size {
    code_at(steps, chain.next_at(at)).has_no_settled_test(book)
      and not code_at(steps, chain.next_at(at)).asks(input)
  }

  claim is_possible_from(book, steps, input, chain, from, outcomes)
  decreases chain.arms.size - from

  is_tested = from < chain.arms.size and outcomes.size > 0
  later = if is_tested { outcomes[1..] } else { outcomes }
  if is_tested and not outcomes[0] {
    chain_has_any_outcomes(book, steps, input, chain, from + 1, later)
  } else {
    next = code_at(steps, chain.next_at(from))

    // These supply the reader and the value.
    prove next.is_possible(book, Route { outcomes: later }.outcomes)
      and branching.is_taken(book.inputs[input], chain.arms, from)
    prove every reader: List<Int> {
      every value: Int {
        if meaning.is_reader(book, reader)
            and next.has_outcomes(reader, later)
            and book.inputs[input].low <= value <= book.inputs[input].high
            and arm_taken(chain.arms, value) == from {
          is_possible_from(book, steps, input, chain, from, outcomes)
        }
      }
    } by {
      only_asked_inputs_matter(next, reader, reader.with_item_at(input, value), later)

      // With that value, the reader takes the arm and then goes the same way as before.
      prove chain_code(steps, input, chain, from)
        .has_outcomes(reader.with_item_at(input, value), outcomes)
    }
  }
}

proof fn same_code_is_one_step(builder: Builder, a: Int, b: Int) {
  require 0 <= a < builder.steps().size and 0 <= b < builder.steps().size
  claim if code_at(builder.steps(), a) == code_at(builder.steps(), b) { a == b }
  decreases a

  if builder.steps()[a] is :ask(first) and builder.steps()[b] is :ask(second) {
    same_code_is_one_step(builder, first.yes, second.yes)
    same_code_is_one_step(builder, first.no, second.no)
  }

  if builder.steps()[a] is :both(a_first, a_second)
      and builder.steps()[b] is :both(b_first, b_second) {
    same_code_is_one_step(builder, a_first, b_first)
    same_code_is_one_step(builder, a_second, b_second)
  }
}
