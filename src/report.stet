// Writes the report on how two versions of a book differ.
import ./audience { Run }
import ./book { Book, Input }
import ./compare { Change, Finding, Versions }
import ./guesses
import ./ordering { Checked }
import ./pairing
import ./python { quoted }

pub data Report { text: Text = "", has_change: Bool = false }

// `names` has the tables to report on.
pub fn write(new_file: Checked, old_file: Checked, names: [Text]) -> Report {
  (newer, older) = (new_file.book, old_file.book)
  joint = pairing.joint_book(newer, older)
  var report = Report {}
  for input in joint.inputs {
    if input_change(newer, older, input.name) is some(change) {
      report.add_change("input {input.name}: {change}")
    }
  }

  var kept = List<Versions>()
  for name in names {
    if newer.table_at(name) is some(new_at) and older.table_at(name) is some(old_at) {
      kept.push(Versions { older: newer.tables.size + old_at, newer: new_at })
    }
  }

  orders = guesses.joint_orders(joint, [new_file.order_in(joint), old_file.order_in(joint)])
  found = compare.compare(joint, kept, orders)
  for name in names {
    if kept.find_where(versions => joint.tables[versions.newer].name == name) is some(at) {
      report.add_findings(joint.inputs, name, found[at])
    } else {
      report.add_change("{name}: {if newer.table_at(name) is none { "gone" } else { "new" }}")
    }
  }

  report
}

fn input_change(newer: Book, older: Book, name: Str) -> Text? {
  now = pairing.named(newer.inputs, name) else return "gone"
  was = pairing.named(older.inputs, name) else return "new"
  if (was.low, was.high, was.choices.sorted()) == (now.low, now.high, now.choices.sorted()) {
    return none
  }

  "values changed"
}

fn Report.add_change(edit self, line: Str) {
  @text += "{line}\n"
  @has_change = true
}

fn Report.add_findings(edit self, inputs: [Input], name: Str, findings: [Finding]) {
  if findings.is_empty() { @text += "{name}: no change\n" }
  for finding in findings.sorted_by(each => change_text(each.change)) {
    readers = finding.readers
    @add_change("{name}: {change_text(finding.change)}")
    @text += "  {if readers.is_all { "all" } else { "some" }} readers"
    @text += "{limits_text(inputs, readers.values)}\n"
    @text += "  such as: {python.arguments(inputs, readers.earliest)}\n"
  }
}

fn change_text(change: Change) -> Text {
  match change {
    :becomes(was, now) => "{result_text(was)} -> {result_text(now)}"
    :gains(offer) => "gains {quoted(offer)}"
    :loses(offer) => "loses {quoted(offer)}"
  }
}

fn result_text(result: Text?) -> Text {
  if result is some(offer) { quoted(offer) } else { "none" }
}

// Leaves out each input that has all of its values.
fn limits_text(inputs: [Input], values: [List<Run>]) -> Text {
  var limits = List<Text>()
  for at, input in inputs {
    if values[at] == [Run { low: input.low, high: input.high }] { continue }
    limits.push("{input.name} {values[at].map(run => run_text(input, run)).join(", ")}")
  }

  if limits.is_empty() { "" } else { " with {limits.join("; ")}" }
}

fn run_text(input: Input, run: Run) -> Text {
  if not input.is_number() {
    return python.quoted_list(input.choices[run.low..run.high + 1])
  }

  if run.low == run.high { "{run.low}" } else { "{run.low}..{run.high}" }
}
