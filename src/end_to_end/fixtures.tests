// The files and commands that several of the end-to-end tests use.
import server/scenarios { CommandResult, run_command, write_file }

// Runs `offers new --against old`, on files with these texts.
pub fn run_against(newer: Str, older: Str, options: Str = "") -> CommandResult {
  write_file("new", newer)
  write_file("old", older)
  run_command("new --against old {options}")
}

pub const renewals_example: [u8] = embed "../../examples/renewals.tables"

pub const perks_example: Str = embed "../../examples/perks.tables"

// The top of a file, which only needs its rows.
pub const renewal_heading = "input tenure: 0..600\ntable renewal: first\n  tenure\n"

pub const linked = """
  input tenure: 0..600
  table tier: first
    tenure
    >= 60 => gold
    -     => basic
  table offer: first
    tier  | tenure
    gold  | >= 12 => best
    basic | < 100 => plain
  """

// A collect table whose nth row gives pn if the input fn is yes. Each has the same cell for tenure.
pub fn perks(count: Size, tenure: Str) -> Text {
  names = List.filled_by(count, at => "f{at + 1}")
  var text = "input tenure: 0..600\n" + names.map(name => "input {name}: yes, no\n").join("")
  text += "table perks: collect\ntenure | {names.join(" | ")}\n"
  for at, own in names {
    cells = names.map(name => if name == own { "yes" } else { "-" })
    text += "{tenure} | {cells.join(" | ")} => p{at + 1}\n"
  }

  text
}
