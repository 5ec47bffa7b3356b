// Writes compiled tables as a Python module, with a function for each.
import ./book { Book, Input, Table }
import ./branching { Arm, Condition }
import ./compile { Compiled }
import ./diagram { Diagram }

// Deeper tests move to a function of their own. They'd be hard to read, and Python stops at 100.
const max_nesting = 10

// `printed` has the positions of the tables that get a function.
pub fn write_module(book: Book, compiled: Compiled, printed: [Size]) -> Text {
  var code = "# Compiled from decision tables. To change it, edit the tables.\n"
  for at, source in book.tables {
    code += gap_comment(book.inputs, source, compiled.unmatched(at))
  }

  for at in printed {
    code += table_functions(book.inputs, book.tables[at], compiled.diagrams[at])
  }

  code + check_function(book.inputs)
}

// Writes a reader as the arguments of a call.
pub fn arguments(inputs: [Input], reader: [Int]) -> Text {
  var parts = List<Text>()
  for at, input in inputs {
    value = if input.is_number() { "{reader[at]}" } else { quoted(input.choices[reader[at]]) }
    parts.push("{input.name}={value}")
  }

  parts.join(", ")
}

fn gap_comment(inputs: [Input], source: Table, unmatched: [List<Int>]) -> Text {
  if unmatched.is_empty() { return "#\n# Every reader matches a row of {source.name}.\n" }
  "#\n# Some readers match no row of {source.name}, such as:\n"
    + unmatched.map(reader => "#   {arguments(inputs, reader)}\n").join("")
}

// Writes a table's function, and then the helpers that it turned out to need.
fn table_functions(inputs: [Input], source: Table, tree: Diagram) -> Text {
  var writer = Writer(inputs, source, tree)
  names = inputs.map(input => input.name).join(", ")
  writer.line(0, "\n\ndef {source.name}(*, {names}):")
  writer.line(1, "\"\"\"{summary(source)}\"\"\"")
  writer.line(1, "_check({names})")
  writer.write_body(tree.root, 1)

  var written = 0
  while written < writer.helpers.size {
    id = writer.helpers[written]
    writer.line(0, "\n\ndef {writer.helper_call(id)}:")
    writer.write_body(id, 1)
    written += 1
  }

  writer.code
}

fn summary(source: Table) -> Str {
  match source.policy {
    :first => "Returns what the first matching row gives, or None."
    :unique => "Returns what the one matching row gives, or None."
    :collect => "Returns a list of what the matching rows give, in their order."
  }
}

// The tests take for granted that each input is in its range, so a typo would get a wrong offer.
fn check_function(inputs: [Input]) -> Text {
  var code = "\n\ndef _check({inputs.map(input => input.name).join(", ")}):\n"
  for input in inputs {
    (name, low, high) = (input.name, input.low, input.high)
    (is_wrong, rule) = if input.is_number() {
      (
        "not (isinstance({name}, int) and {low} <= {name} <= {high})",
        "a whole number from {low} to {high}",
      )
    } else {
      ("{name} not in [{quoted_list(input.choices)}]", "one of its choices")
    }

    code += "    if {is_wrong}:\n        raise ValueError(\"{name} has to be {rule}\")\n"
  }

  code
}

// What the writer needs to know about one of a diagram's nodes.
type Plan {
  arms: List<Arm> = [],
  inputs: List<Size> = [],  // those that it or anything below it asks about, in declared order
  callers: Int = 0,         // how many arms lead to it
  helper_number: Int? = none,
}

type Writer {
  inputs: [Input],
  source: read Table,
  tree: read Diagram,
  plans: List<Plan>,
  helpers: List<Size> = [],  // the nodes that have a function, in the order of their first calls
  code: Text = "",
}

fn Writer.new(inputs: [Input], source: Table, tree: Diagram) -> Writer {
  var plans = List<Plan>()
  for node in tree.nodes {
    :ask(input, branches) = node else {
      plans.push(Plan {})
      continue
    }

    arms = branching.arms(inputs[input], branches)
    var asked = Set.of([input])
    for arm in arms {
      plans[arm.next].callers += 1
      asked.extend(plans[arm.next].inputs)
    }

    plans.push(Plan { arms, inputs: asked.keys().sorted() })
  }

  Writer { inputs, source, tree, plans }
}

// Every arm ends by returning, so none needs an else.
fn Writer.write_body(edit self, id: Size, depth: Int) {
  match @tree.nodes[id] {
    :answer(offers) => @line(depth, "return {result_text(@source, offers)}")
    :ask(input, _) => for arm in copy @plans[id].arms {
      if condition_text(@inputs[input], arm.condition) is some(condition) {
        @line(depth, "if {condition}:")
        @write_arm(arm.next, depth + 1)
      } else {
        @write_arm(arm.next, depth)
      }
    }
  }
}

fn Writer.write_arm(edit self, id: Size, depth: Int) {
  needs_helper = @tree.nodes[id] is :ask(_, _) and (@plans[id].callers > 1 or depth > max_nesting)
  if not needs_helper { return @write_body(id, depth) }
  if @plans[id].helper_number is none {
    @helpers.push(id)
    @plans[id].helper_number = @helpers.size
  }

  @line(depth, "return {@helper_call(id)}")
}

// Declared names begin with a letter, so a helper's can't clash with one.
fn Writer.helper_call(self, id: Size) -> Text {
  number = @plans[id].helper_number else panic("a helper is numbered before it's named")
  "_{@source.name}_{number}({@plans[id].inputs.map(input => @inputs[input].name).join(", ")})"
}

fn Writer.line(edit self, depth: Int, text: Str) { @code += "{"    ".repeat(depth)}{text}\n" }

fn condition_text(input: Input, condition: Condition) -> Text? {
  match condition {
    :below(end) => "{input.name} < {end}"
    :between(low, high) if low == high => "{input.name} == {low}"
    :between(low, high) => "{low} <= {input.name} <= {high}"
    :one_of([choice]) => "{input.name} == {quoted(input.choices[choice])}"
    :one_of(choices) => "{input.name} in [{quoted_list(choices.map(at => input.choices[at]))}]"
    :otherwise => none
  }
}

fn result_text(source: Table, offers: [Int]) -> Text {
  if source.policy is :collect {
    return "[{quoted_list(offers.map(at => source.offers[at]))}]"
  }

  if offers.first() is some(offer) { quoted(source.offers[offer]) } else { "None" }
}

fn quoted_list(labels: [Text]) -> Text { labels.map(label => quoted(label)).join(", ") }

// The parser lets no quote or control character into a label.
fn quoted(label: Str) -> Text { "\"{label.replace("\\", "\\\\")}\"" }
