import ./parse

// Reports on the table t.
fn report_on(newer: Str, older: Str) -> Report {
  write(ordering.check(parse.parse(newer)), ordering.check(parse.parse(older)), ["t"])
}

test "an input that differs is a change by itself, unless its choices were only reordered" {
  rows = "\ntable t: first\nx\n- => mug"
  expect report_on("input x: a, b{rows}", "input x: b, a{rows}")
    == Report { text: "t: no change\n", has_change: false }

  (newer, older) = each(("a, b", "a, c"), ("a", "a, b"), ("0..7", "1..7"), ("1..7", "1..8"))
  expect report_on("input x: {newer}{rows}", "input x: {older}{rows}")
    == Report { text: "input x: values changed\nt: no change\n", has_change: true }
}

test "a name that was an input and is now a table is gone and new" {
  expect report_on("input x: a\ntable t: first\nx", "input t: a\ntable x: first\nt").text
    == "input x: new\ninput t: gone\nt: new\n"
}

test "changes are sorted by the bytes of their first lines, quotes and all" {
  heading = "input n: -9..9\ntable t: first\nn\n"
  rows = ["é", "a", "a b", "Z", "a\\", "a]"].map(offer => "\"{offer}\"")
  newer = heading + List.filled_by(rows.size, n => "{n} => {rows[n]}\n").join("")
  lines = report_on(newer, heading).text.lines().filter(line => line.starts_with("t: "))
  expect lines.map(line => line.trim_prefix("t: none -> "))
    == [`"Z"`, `"a b"`, `"a"`, `"a\\"`, `"a]"`, `"é"`]
}

test "numbers are listed in runs, and choices one by one" {
  heading = "input n: -9..9\ninput x: a, b, c, d\ntable t: first\nn | x\n"
  expect report_on("{heading}-3, -2, 0, 2..4, 5 | not c => mug", heading).text == """
    t: none -> "mug"
      all readers with n -3..-2, 0, 2..5; x "a", "b", "d"
      such as: n=-3, x="a"

    """
}
