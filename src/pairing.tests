import ./parse

fn joined(newer: Str, older: Str) -> Book { joint_book(parse.parse(newer), parse.parse(older)) }

// What an input called x is compared on, given what follows its name in each version.
fn compared(newer: Str, older: Str) -> Input {
  joined("input x: {newer}\ntable t: first\nx", "input x: {older}\ntable t: first\nx").inputs[0]
}

test "an input in both versions takes the values that both allow, in the newer one's order" {
  expect compared("6..900", "0..600") == Input { name: "x", low: 6, high: 600 }
  expect compared("0..7", "7..9") == Input { name: "x", low: 7, high: 7 }
  expect compared("rural, coast, city", "city, suburbs, rural")
    == Input { name: "x", low: 0, high: 1, choices: ["rural", "city"] }
}

test "an input with no value in common is refused" {
  (a, b) = each(("0..6", "7..9"), ("a, b", "c"), ("0..1", "a, b"), ("0..1", "\"0\", \"1\""))
  expect compared(a, b) fails NothingInCommon { input: "x" }
  expect compared(b, a) fails NothingInCommon { input: "x" }
}

test "the older version's tests follow its inputs, choices and tables to their new places" {
  newer = "input region: rural, city\ninput days: 1..7\ntable tier: first\ndays\n7 => gold"
  older = """
    input tenure: 0..600
    input region: city, suburbs, rural
    table tier: first
      tenure | region
      >= 60  | suburbs, city => gold
      -      | not suburbs   => basic
    table offer: first
      tier
      basic, none => mug
    """

  joint = joined(newer, older)
  expect joint.inputs.map(input => input.name) == ["region", "days", "tenure"]
  expect joint.tables.map(source => source.name) == ["tier", "tier", "offer"]
  expect joint.tables[1].rows[0].cells.map(cell => cell.tests)
    == [[:within(2, :at_least(60))], [:within(0, :between(1, 1))]]
  expect joint.tables[1].rows[1].cells == [Cell { is_negated: true, tests: [] }]
  expect joint.tables[2].rows[0].cells[0].tests == [:gives(1, 1), :gives_nothing(1)]
}
