// The terms and lemmas that the proofs about the layout use.
part of layout

spec fn Builder.steps(self) -> [Step] { @ids.keys() }

spec fn leads_below(step: Step, end: Int) -> Bool {
  if step is :ask(question) { question.yes < end and question.no < end } else { true }
}

// Adding steps doesn't change the code of the earlier ones.
proof fn growing_keeps_code(steps: [Step], grown: [Step], id: Int) {
  about steps.is_prefix_of(grown), code_at(grown, id)

  require steps.is_prefix_of(grown) and id < steps.size

  claim code_at(grown, id) == code_at(steps, id)

  decreases id

  if id >= 0 and steps[id] is :ask(question) and question.yes < id and question.no < id {
    growing_keeps_code(steps, grown, question.yes)
    growing_keeps_code(steps, grown, question.no)
  }
}

// The code for a chain, from one of its arms on.
spec fn chain_code(steps: [Step], input: Size, chain: Chain, from: Int) -> Code {
  decreases chain.arms.size - from

  next = code_at(steps, chain.next_at(from))
  if not 0 <= from < chain.arms.size { return next }
  :fork(input, chain.arms[from].condition, next, chain_code(steps, input, chain, from + 1))
}

// The code gives every reader the offers that a diagram's node does.
spec fn follows(code: Code, book: Book, source: Table, nodes: [Node], id: Int) -> Bool {
  every reader: List<Int> {
    if meaning.is_reader(book, reader) {
      gives(code.run(reader), source, follow(nodes, id, reader))
    }
  }
}

proof fn chain_runs_one_arm(steps: [Step], input: Size, chain: Chain, from: Int, reader: [Int]) {
  about chain_code(steps, input, chain, from).run(reader)

  require input < reader.size and 0 <= from <= arm_taken(chain.arms, reader[input])

  claim chain_code(steps, input, chain, from).run(reader)
    == code_at(steps, chain.next_at(arm_taken(chain.arms, reader[input]))).run(reader)

  decreases chain.arms.size - from

  if from < arm_taken(chain.arms, reader[input]) {
    chain_runs_one_arm(steps, input, chain, from + 1, reader)
  }
}

spec fn Code.asks(self, wanted: Int) -> Bool {
  :fork(input, _, yes, no) = self else return false
  input == wanted or yes.asks(wanted) or no.asks(wanted)
}

// The code only asks about inputs that a diagram's node does.
spec fn asks_no_more(code: Code, nodes: [Node], id: Int) -> Bool {
  every input: Int {
    if code.asks(input) { ever_asks(nodes, id, input) }
  }
}

proof fn chain_asks_one_more(steps: [Step], input: Size, chain: Chain, from: Int, wanted: Int) {
  about chain_code(steps, input, chain, from).asks(wanted)

  require 0 <= from <= chain.arms.size

  claim if chain_code(steps, input, chain, from).asks(wanted) {
    wanted == input
      or any at in from..=chain.arms.size { code_at(steps, chain.next_at(at)).asks(wanted) }
  }

  decreases chain.arms.size - from

  if from < chain.arms.size { chain_asks_one_more(steps, input, chain, from + 1, wanted) }
}

proof fn some_reader_exists(book: Book) {
  claim any reader: List<Int> { meaning.is_reader(book, reader) }

  prove meaning.is_reader(book, book.inputs.map(input => input.low))
}

proof fn outcomes_ignore_input(
  code: Code,
  reader: [Int],
  input: Size,
  value: Int,
  outcomes: [Bool],
) {
  require input < reader.size and not code.asks(input)
  claim code.has_outcomes(reader.with_item_at(input, value), outcomes)
    == code.has_outcomes(reader, outcomes)

  if code is :fork(_, _, yes, no) and outcomes.size > 0 {
    outcomes_ignore_input(yes, reader, input, value, outcomes[1..])
    outcomes_ignore_input(no, reader, input, value, outcomes[1..])
  }
}

// Some reader gets as far as one of the chain's arms, and has these outcomes from there on.
spec fn is_possible_from(
  book: Book,
  steps: [Step],
  input: Size,
  chain: Chain,
  from: Int,
  outcomes: [Bool],
) -> Bool {
  any reader: List<Int> {
    meaning.is_reader(book, reader)
      and arm_taken(chain.arms, reader.get(input) else 0) >= from
      and chain_code(steps, input, chain, from).has_outcomes(reader, outcomes)
  }
}

// The code after an arm never asks about the chain's input. So take a reader who has the outcomes
// that come after the arm, and give them a value that takes it.
proof fn chain_has_any_outcomes(
  book: Book,
  steps: [Step],
  input: Size,
  chain: Chain,
  from: Int,
  outcomes: List<Bool>,
) {
  require input < book.inputs.size
    and chain.has_no_settled_test(book.inputs[input])
    and 0 <= from <= chain.arms.size
  require every at in 0..=chain.arms.size {
    code_at(steps, chain.next_at(at)).has_no_settled_test(book)
      and not code_at(steps, chain.next_at(at)).asks(input)
  }

  claim is_possible_from(book, steps, input, chain, from, outcomes)
  decreases chain.arms.size - from

  is_tested = from < chain.arms.size and outcomes.size > 0
  later = if is_tested { outcomes[1..] } else { outcomes }
  if is_tested and not outcomes[0] {
    chain_has_any_outcomes(book, steps, input, chain, from + 1, later)
  } else {
    next = code_at(steps, chain.next_at(from))

    // These supply the reader and the value.
    prove next.is_possible(book, later) and branching.is_taken(book.inputs[input], chain.arms, from)
    prove every reader: List<Int> {
      every value: Int {
        if meaning.is_reader(book, reader)
            and next.has_outcomes(reader, later)
            and book.inputs[input].low <= value <= book.inputs[input].high
            and arm_taken(chain.arms, value) == from {
          is_possible_from(book, steps, input, chain, from, outcomes)
        }
      }
    } by {
      outcomes_ignore_input(next, reader, input, value, later)
      prove meaning.is_reader(book, reader.with_item_at(input, value))

      // With that value, the reader takes the arm and then goes the same way as before.
      prove chain_code(steps, input, chain, from)
        .has_outcomes(reader.with_item_at(input, value), outcomes)
    }
  }
}

proof fn same_code_is_one_step(builder: Builder, a: Int, b: Int) {
  require 0 <= a < builder.steps().size and 0 <= b < builder.steps().size
  claim if code_at(builder.steps(), a) == code_at(builder.steps(), b) { a == b }
  decreases a

  if builder.steps()[a] is :ask(first) and builder.steps()[b] is :ask(second) {
    same_code_is_one_step(builder, first.yes, second.yes)
    same_code_is_one_step(builder, first.no, second.no)
  }
}
