import ./helpers { declared_ranks, flag_table, lay_out_all, numbered_inputs, numbered_table }
import ./parse

const inputs =
  "input tenure: 0..600\ninput region: city, suburbs, rural, abroad\ninput days: 1..7\n"

// Asks about the inputs in the order that they're declared.
fn code_for(text: Str) -> Text {
  book = parse.parse(text)
  (_, laid_out) = lay_out_all(book, declared_ranks(book))
  functions(book, laid_out, Origins.empty())
}

test "a branch that's needed twice becomes a function of the inputs that it asks about" {
  rows = "< 12, >= 60 | - | 6 => a\n12..23 | city, rural | - => \"b\\c\""
  expect code_for("{inputs}table offer: first\ntenure | region | days\n{rows}").trim() == """
    def offer(*, tenure, region, days):
        \"""Returns what the first matching row gives, or None.\"""
        _check(tenure, region, days)
        if tenure < 12:
            return _branch_1(days)
        if tenure < 24:
            if region in ["city", "rural"]:
                return "b\\\\c"
            return None
        if tenure < 60:
            return None
        return _branch_1(days)


    def _branch_1(days):
        if days == 6:
            return "a"
        return None
    """
}

test "a collecting table returns a list" {
  code = code_for("{inputs}table gifts: collect\nregion\ncity => mug\nnot abroad => tote")
  expect code.ends_with("""
        if region == "city":
            return ["mug", "tote"]
        if region == "abroad":
            return []
        return ["tote"]

    """)
}

test "tests that would nest too deeply move to a helper" {
  code = code_for(flag_table(30, [List.filled_by(30, at => (at, 0))]))
  expect code.count("def _branch_") == 2 and not code.contains("    ".repeat(12))
}

test "a range inside another is one test" {
  expect code_for("{inputs}table t: first\ndays\n2..5 => a")
    .ends_with("    if 2 <= days <= 5:\n        return \"a\"\n    return None\n")
}

test "two tables share a branch, unless one returns a list and the other doesn't" {
  web = "{inputs}table web: first\ntenure | days\n< 12 | - => a\n- | 7 => b\n"
  shared = code_for("{web}table phone: unique\ndays\n7 => b")
  expect shared.count("if days") == 1 and shared.count("return _branch_1(days)") == 2
  expect code_for("{web}table phone: collect\ndays\n7 => b").count("if days") == 2
}

test "the rest of a chain is shared like any other branch" {
  rows = "< 12 => b\n< 60 => c\n- => d\n"
  code = code_for(
    "{inputs}table long: first\ntenure\n< 3 => a\n{rows}table short: first\ntenure\n{rows}"
  )
  expect code.trim() == """
    def long(*, tenure, region, days):
        \"""Returns what the first matching row gives, or None.\"""
        _check(tenure, region, days)
        if tenure < 3:
            return "a"
        return _branch_1(tenure)


    def short(*, tenure, region, days):
        \"""Returns what the first matching row gives, or None.\"""
        _check(tenure, region, days)
        return _branch_1(tenure)


    def _branch_1(tenure):
        if tenure < 12:
            return "b"
        if tenure < 60:
            return "c"
        return "d"
    """
}

// Each of its inputs has two ways through to the next, so a path calls a helper for all but the
// first.
fn long_table(count: Size) -> Text {
  numbered_table("long", "first", count, [List.filled_by(count, at => (at, Text("1, 3")))])
}

fn code_with_calls(count: Size) -> Text {
  code_for(numbered_inputs(List.filled(count + 1, 4)) + long_table(count + 1))
}

test "helpers call each other directly, until that would use half of Python's stack" {
  set_time_limit(120s)
  direct = code_with_calls(500)
  expect not direct.contains("_finish") and not direct.contains("lambda")

  postponed = code_with_calls(501)
  expect postponed.count("return _finish(_branch_1(") == 2 and postponed.contains("def _finish(")
  expect postponed.count("return lambda: _branch_") == 2 * 500
}

test "a shortcut to a helper doesn't hide how deep the longest path to it is" {
  set_time_limit(120s)
  short = numbered_table("short", "first", 502, [[(0, "0"), (501, "1, 3")]])
  expect code_for(numbered_inputs(List.filled(502, 4)) + short + long_table(502))
    .contains("def _finish(")
}

// The code for a collect table that begins at the last of the steps.
fn code_of_steps(steps: [Step]) -> Text {
  book = parse.parse("{inputs}table gifts: collect\ndays")
  laid_out = Layout { steps, entries: [layout.Entry { source: 0, step: steps.size - 1 }] }
  functions(book, laid_out, Origins.empty())
}

fn question(input: Size, condition: Condition, yes: Size, no: Size) -> Step {
  :ask(Question { input, condition, yes, no })
}

test "a split table notes each group's offers, and then puts them in order" {
  steps: List<Step> = [
    :found([]),
    :found([Found { row: 1, offer: "mug" }]),
    :found([Found { row: 0, offer: "tote" }, Found { row: 2, offer: "pen" }]),
    question(2, :below(7), 0, 1),
    question(0, :below(60), 2, 3),
    question(0, :below(12), 3, 4),
    :found([Found { row: 3, offer: "map" }]),
    question(1, :one_of([0]), 6, 0),
    :both(5, 7),
  ]
  expect code_of_steps(steps).trim()
    == """
      def gifts(*, tenure, region, days):
          \"""Returns a list of what the matching rows give, in their order.\"""
          _check(tenure, region, days)
          _found = \{}  # each matching row's offer, by the row's number
          if tenure < 12:
              _branch_1(_found, days)
          elif tenure < 60:
              _found.update(\{1: "tote", 3: "pen"})
          else:
              _branch_1(_found, days)
          if region == "city":
              _found[4] = "map"
          return _in_order(_found)


      def _branch_1(_found, days):
          if days >= 7:
              _found[2] = "mug"
      """
      + "\n"
      + in_order_function.trim_end()
}

test "a test is turned around if passing it finds nothing" {
  (input, condition, text) = each(
    (Size(0), Condition.between(3, 3), "tenure != 3"),
    (Size(0), Condition.between(3, 5), "not 3 <= tenure <= 5"),
    (Size(1), Condition.one_of([2]), "region != \"rural\""),
    (Size(1), Condition.one_of([0, 2]), "region not in [\"city\", \"rural\"]"),
  )
  steps: List<Step> = [
    :found([]),
    :found([Found { row: 0, offer: "mug" }]),
    question(input, condition, 0, 1),
  ]
  expect code_of_steps(steps).contains("    if {text}:\n        _found[1] = \"mug\"\n    return")
}
