// Writes the steps of a split table. They don't return, as other groups of rows come after them.
// They note each offer under its row's number, and the table's function sorts those at the end.
part of python

const in_order_function = """


  def _in_order(found):
      \"""Lists the offers that were found, in the order of their rows.\"""
      rows = [*found.items()]
      rows.sort()
      return [offer for _, offer in rows]

  """

// A helper that calls others then yields those calls, which makes it a generator.
const run_function = """


  def _run(calls):
      \"""Makes the helpers' calls one after another, as there are too many for Python to nest.\"""
      waiting = [calls]
      while waiting:
          waiting += waiting.pop() or []

  """

fn Writer.write_split_table(edit self, first: Size, top: Place) {
  @line(1, "_found = \{}  # each matching row's offer, by the row's number")
  @write_or_call(first, top, 1)
  @line(1, "return _in_order(_found)")
}

fn Writer.write_found(edit self, rows: [Found], place: Place, depth: Int) {
  match rows {
    [] => {}
    [only] => @write_offers("_found[{only.row + 1}] = {quoted(only.offer)}", place, depth)
    else => {
      entries = rows.map(each => "{each.row + 1}: {quoted(each.offer)}")
      @write_offers("_found.update(\{{entries.join(", ")}})", place, depth)
    }
  }
}

// A side that finds nothing is left out, which turns the test around if it's the first side.
fn Writer.write_if(edit self, keyword: Str, id: Size, depth: Int) {
  :ask(question) = @steps[id] else panic("an if is a question")
  input = @inputs[question.input]
  if finds_nothing(@steps[question.yes]) {
    @line(depth, "{keyword} {opposite_text(input, question.condition)}:")
    return @write_or_call(question.no, second_of(id), depth + 1)
  }

  @line(depth, "{keyword} {condition_text(input, question.condition)}:")
  @write_or_call(question.yes, first_of(id), depth + 1)
  if is_elif(@steps, question) and not @plans[question.no].is_helper {
    @write_if("elif", question.no, depth)
  } else if not finds_nothing(@steps[question.no]) {
    @line(depth, "else:")
    @write_or_call(question.no, second_of(id), depth + 1)
  }
}

// Whether a failed test leads to another at the same indentation.
fn is_elif(steps: [Step], question: Question) -> Bool {
  steps[question.no] is :ask(_) and not finds_nothing(steps[question.yes])
}

fn finds_nothing(step: Step) -> Bool { step is :found([]) }

fn opposite_text(input: Input, condition: Condition) -> Text {
  match condition {
    :below(end) => "{input.name} >= {end}"
    :between(low, high) if low == high => "{input.name} != {low}"
    :between(_, _) => "not {condition_text(input, condition)}"
    :one_of([choice]) if input.choices.size == 2 => condition_text(input, :one_of([1 - choice]))
    :one_of([choice]) => "{input.name} != {quoted(input.choices[choice])}"
    :one_of(choices) => "{input.name} not in [{quoted_list(choices.map(at => input.choices[at]))}]"
  }
}
