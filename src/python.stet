// Writes compiled tables as a Python module, with a function for each.
part python_split

import ./book { Book, Input, Table }
import ./branching { Condition }
import ./compile { Compiled }
import ./layout { Entry, Found, Layout, Question, Step, code_at }
import ./meaning
import ./origins { Origins }
import ./places { Place, first_of, second_of, top_of }

// Deeper tests move to a function of their own. They'd be hard to read, and Python stops at 100.
const max_nesting = 10

// Python reads each elif as inside the one before, and stops at a few thousand.
const max_elifs = 100

// Python stops at 1,000 calls inside one another, so this leaves half of them to the code's caller.
const max_call_depth = 500

// Declared names begin with a lower-case letter, so none can hide `Callable`.
const finish_function = """


  def _finish(result):
      \"""Makes the helpers' calls one after another, as there are too many for Python to nest.\"""
      from collections.abc import Callable
      while isinstance(result, Callable):
          result = result()
      return result

  """

// `printed` has the positions of the tables that get a function. Naming the rows only adds
// comments.
pub fn write_module(book: Book, compiled: Compiled, printed: [Size], names_rows: Bool) -> Text {
  // Code is only written from diagrams that are right, and never for a book that has a conflict.
  proved require compiled.is_right_for(book) and meaning.is_unambiguous(book, book.tables.size)

  var code = "# Compiled from decision tables. To change it, edit the tables.\n"
  for at, source in book.tables {
    code += gap_comment(book.inputs, source, compiled.unmatched(at))
  }

  laid_out = layout.lay_out(book, compiled, printed)
  row_origins = if names_rows { origins.find(book, compiled, laid_out) } else { Origins.empty() }
  code += functions(book, laid_out, row_origins)
  code + check_function(book.inputs)
}

// Writes a reader as the arguments of a call.
pub fn arguments(inputs: [Input], reader: [Int]) -> Text {
  var parts = List<Text>()
  for at, input in inputs {
    value = if input.is_number() { "{reader[at]}" } else { quoted(input.choices[reader[at]]) }
    parts.push("{input.name}={value}")
  }

  parts.join(", ")
}

fn gap_comment(inputs: [Input], source: Table, unmatched: [List<Int>]) -> Text {
  if unmatched.is_empty() { return "#\n# Every reader matches a row of {source.name}.\n" }
  "#\n# Some readers match no row of {source.name}, such as:\n"
    + unmatched.map(reader => "#   {arguments(inputs, reader)}\n").join("")
}

// Writes the tables' functions, and then the helpers that they turned out to need.
fn functions(book: Book, laid_out: Layout, row_origins: Origins) -> Text {
  // This is where the proofs end, so nothing before it can spoil the steps.
  proved require every entry in laid_out.entries {
    code_at(laid_out.steps, entry.step).is_right_for(book, entry.source)
      and code_at(laid_out.steps, entry.step).has_no_settled_test(book)
  }

  var writer = Writer(book.inputs, laid_out, row_origins)
  for entry in laid_out.entries { writer.write_table(book.tables[entry.source], entry) }
  writer.write_helpers()
  writer.write_support()
  writer.code
}

// Every table's function takes all of the inputs.
fn parameters(inputs: [Input]) -> Text { inputs.map(input => input.name).join(", ") }

fn summary(source: Table) -> Str {
  match source.policy {
    :first => "Returns what the first matching row gives, or None."
    :unique => "Returns what the one matching row gives, or None."
    :collect => "Returns a list of what the matching rows give, in their order."
  }
}

// The tests take for granted that each input is in its range, so a typo would get a wrong offer.
fn check_function(inputs: [Input]) -> Text {
  var code = "\n\ndef _check({parameters(inputs)}):\n"
  for input in inputs {
    (name, low, high) = (input.name, input.low, input.high)
    (is_wrong, rule) = if input.is_number() {
      (
        "not (isinstance({name}, int) and {low} <= {name} <= {high})",
        "a whole number from {low} to {high}",
      )
    } else {
      ("{name} not in [{quoted_list(input.choices)}]", "one of its choices")
    }

    code += "    if {is_wrong}:\n        raise ValueError(\"{name} has to be {rule}\")\n"
  }

  code
}

// What the writer needs to know about a step.
type Plan {
  inputs: List<Size>,   // those that it or anything after it asks about, in declared order
  is_split: Bool,       // whether it belongs to a split table
  callers: Int = 0,     // how many steps and tables lead to it
  nesting: Int = 1,     // how far it's indented
  elifs: Int = 0,       // how many lead to it in its function
  call_depth: Int = 0,  // the most helpers that a path calls to reach it
  is_helper: Bool = false,
  helper_number: Int? = none,
}

// Where calls would nest too deeply, a helper hands its calls back for `_finish` or `_run` to make.
type CallStyle = direct | handed_back

type FunctionKind = for_table | helper

type Writer {
  inputs: [Input],
  parameters: Text,
  steps: [Step],
  row_origins: read Origins,
  plans: List<Plan>,
  call_style: CallStyle,
  helpers: List<Size> = [],  // the steps that have a function, in the order of their first calls
  writing: FunctionKind = :for_table,
  code: Text = "",
}

fn Writer.new(inputs: [Input], laid_out: Layout, row_origins: Origins) -> Writer {
  var plans = List<Plan>()
  for step in laid_out.steps {
    var asked = Set<Size>()
    if step is :ask(question) { _ = asked.add(question.input) }
    var is_split = step is :found(_)
    if step.next_steps() is some((first, second)) {
      is_split = plans[first].is_split
      for next in [first, second] {
        plans[next].callers += 1
        asked.extend(plans[next].inputs)
      }
    }

    plans.push(Plan { inputs: asked.keys().sorted(), is_split })
  }

  for entry in laid_out.entries { plans[entry.step].callers += 1 }
  choose_helpers(laid_out.steps, edit plans)
  is_too_deep = plans.any(plan => plan.call_depth > max_call_depth)
  call_style: CallStyle = if is_too_deep { :handed_back } else { :direct }
  Writer {
    inputs,
    parameters: parameters(inputs),
    steps: laid_out.steps,
    row_origins,
    plans,
    call_style,
  }
}

// Going backward reaches each step after all of its callers.
fn choose_helpers(steps: [Step], edit plans: List<Plan>) {
  for id, step in reverse steps {
    (first, second) = step.next_steps() else continue
    edit plan = plans[id]
    if plan.callers > 1 or plan.nesting > max_nesting or plan.elifs > max_elifs {
      plan.is_helper = true
      plan.nesting = 1
      plan.elifs = 0
      plan.call_depth += 1
    }

    (nesting, elifs, call_depth) = (plan.nesting, plan.elifs, plan.call_depth)
    is_split = plan.is_split
    for next in [first, second] {
      plans[next].nesting = nesting
      plans[next].elifs = elifs
      plans[next].call_depth = max(plans[next].call_depth, call_depth)
    }

    :ask(question) = step else continue
    plans[question.yes].nesting += 1
    if not is_split { continue }
    if is_elif(steps, question) {
      plans[question.no].elifs += 1
    } else {
      plans[question.no].nesting += 1
    }
  }
}

fn Writer.write_table(edit self, source: Table, entry: Entry) {
  @begin_function(:for_table, "{source.name}(*, {@parameters})")
  @line(1, "\"\"\"{summary(source)}\"\"\"")
  @line(1, "_check({@parameters})")
  if @plans[entry.step].is_split {
    @write_split_table(entry.step, top_of(entry.source))
  } else {
    @write_or_call(entry.step, top_of(entry.source), 1)
  }
}

// Writing one helper may add others to the list.
fn Writer.write_helpers(edit self) {
  var written = 0
  while written < @helpers.size {
    id = @helpers[written]
    @begin_function(:helper, @helper_call(id))
    @write_body(id, 1)
    written += 1
  }
}

// Adds the ready-made functions that the code needs.
fn Writer.write_support(edit self) {
  has_split = @plans.any(plan => plan.is_split)
  if @call_style is :handed_back {
    if @plans.any(plan => not plan.is_split) { @code += finish_function }
    if has_split { @code += run_function }
  }

  if has_split { @code += in_order_function }
}

fn Writer.begin_function(edit self, kind: FunctionKind, signature: Str) {
  @writing = kind
  @line(0, "\n\ndef {signature}:")
}

// Outside a split table, every branch ends by returning, so none needs an else. This loops, as a
// chain can be very long.
fn Writer.write_body(edit self, first: Size, depth: Int) {
  var id = first
  loop {
    (one, other) = @steps[id].next_steps() else panic("a body begins with a test or a group")
    if @steps[id] is :ask(question) {
      if @plans[id].is_split { return @write_if("if", id, depth) }
      @line(depth, "if {condition_text(@inputs[question.input], question.condition)}:")
      @write_or_call(one, first_of(id), depth + 1)
    } else {
      @write_or_call(one, first_of(id), depth)
    }

    if @plans[other].is_helper or @steps[other].next_steps() is none {
      return @write_or_call(other, second_of(id), depth)
    }

    id = other
  }
}

// Writes the step that a place leads to.
fn Writer.write_or_call(edit self, id: Size, place: Place, depth: Int) {
  match @steps[id] {
    :give_one(none) => @line(depth, "return None")
    :give_one(some(offer)) => @write_offers("return {quoted(offer)}", place, depth)
    :give_all(offers) => @write_offers("return [{quoted_list(offers)}]", place, depth)
    :found(rows) => @write_found(rows, place, depth)
    :ask(_) | :both(_, _) if @plans[id].is_helper => @write_call(id, depth)
    :ask(_) | :both(_, _) => @write_body(id, depth)
  }
}

fn Writer.write_offers(edit self, statement: Str, place: Place, depth: Int) {
  @line(depth, statement + rows_comment(@row_origins.lines_at(place)))
}

fn rows_comment(lines: [Int]) -> Text {
  match lines {
    [] => ""
    [only] => "  # line {only}"
    else => "  # lines {lines.map(line => "{line}").join(", ")}"
  }
}

fn Writer.write_call(edit self, id: Size, depth: Int) {
  if @plans[id].helper_number is none {
    @helpers.push(id)
    @plans[id].helper_number = @helpers.size
  }

  call = @helper_call(id)
  @line(depth, call_statement(call, @call_style, @writing, @plans[id].is_split))
}

fn call_statement(call: Str, style: CallStyle, caller: FunctionKind, is_split: Bool) -> Text {
  match (style, caller) {
    (:direct, _) => if is_split { call } else { "return {call}" }
    (:handed_back, :helper) => if is_split { "yield {call}" } else { "return lambda: {call}" }
    (:handed_back, :for_table) => if is_split { "_run({call})" } else { "return _finish({call})" }
  }
}

// Declared names begin with a letter, so a helper's can't clash with one.
fn Writer.helper_call(self, id: Size) -> Text {
  number = @plans[id].helper_number else panic("a helper is numbered before it's named")
  names = @plans[id].inputs.map(input => @inputs[input].name).join(", ")
  "_branch_{number}({if @plans[id].is_split { "_found, " } else { "" }}{names})"
}

fn Writer.line(edit self, depth: Int, text: Str) { @code += "{"    ".repeat(depth)}{text}\n" }

fn condition_text(input: Input, condition: Condition) -> Text {
  match condition {
    :below(end) => "{input.name} < {end}"
    :between(low, high) if low == high => "{input.name} == {low}"
    :between(low, high) => "{low} <= {input.name} <= {high}"
    :one_of([choice]) => "{input.name} == {quoted(input.choices[choice])}"
    :one_of(choices) => "{input.name} in [{quoted_list(choices.map(at => input.choices[at]))}]"
  }
}

pub fn quoted_list(labels: [Text]) -> Text { labels.map(label => quoted(label)).join(", ") }

// The parser lets no quote or control character into a label.
pub fn quoted(label: Str) -> Text { "\"{label.replace("\\", "\\\\")}\"" }
