// The terms and lemmas that the proofs about the layout use.
part of layout

spec fn Builder.steps(self) -> [Step] { @ids.keys() }

spec fn leads_below(step: Step, end: Int) -> Bool {
  if step is :ask(question) { question.yes < end and question.no < end } else { true }
}

// Adding steps doesn't change the code of the earlier ones.
proof fn growing_keeps_code(steps: [Step], grown: [Step], id: Int) {
  about steps.is_prefix_of(grown), code_at(grown, id)

  require steps.is_prefix_of(grown) and id < steps.size

  claim code_at(grown, id) == code_at(steps, id)

  decreases id

  if id >= 0 and steps[id] is :ask(question) and question.yes < id and question.no < id {
    growing_keeps_code(steps, grown, question.yes)
    growing_keeps_code(steps, grown, question.no)
  }
}

// The code for a chain, from one of its arms on.
spec fn chain_code(steps: [Step], input: Size, chain: Chain, from: Int) -> Code {
  decreases chain.arms.size - from

  next = code_at(steps, chain.next_at(from))
  if not 0 <= from < chain.arms.size { return next }
  :fork(input, chain.arms[from].condition, next, chain_code(steps, input, chain, from + 1))
}

// The code gives every reader the offers that a diagram's node does.
spec fn follows(code: Code, book: Book, source: Table, nodes: [Node], id: Int) -> Bool {
  every reader: List<Int> {
    if meaning.is_reader(book, reader) {
      gives(code.run(reader), source, follow(nodes, id, reader))
    }
  }
}

proof fn chain_runs_one_arm(steps: [Step], input: Size, chain: Chain, from: Int, reader: [Int]) {
  about chain_code(steps, input, chain, from).run(reader)

  require input < reader.size and 0 <= from <= arm_taken(chain.arms, reader[input])

  claim chain_code(steps, input, chain, from).run(reader)
    == code_at(steps, chain.next_at(arm_taken(chain.arms, reader[input]))).run(reader)

  decreases chain.arms.size - from

  if from < arm_taken(chain.arms, reader[input]) {
    chain_runs_one_arm(steps, input, chain, from + 1, reader)
  }
}
