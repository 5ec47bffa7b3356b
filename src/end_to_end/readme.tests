// Checks that README.md's examples run as they're shown.
import server/scenarios { CommandResult, run_command, write_file }
import ../main { with_tool }
import ./fixtures { perks_example, renewals_example }

const readme: Str = embed "../../README.md"

// The text between two markers, in the README's section with this heading.
fn quoted_in_readme(heading: Str, start: Str, end: Str) -> List<Text> {
  section = readme.split_text("\n## ").first_where(each => each.starts_with(heading))
    else panic("expected a section called {heading}")

  var quoted = List<Text>()
  for part in section.split_text(start).list()[1..] { quoted.push(part.cut_text(end).0) }
  quoted
}

test "the README's example compiles, and is refused once two of its ranges touch" with scenarios {
  with_tool(() => {
    write_file("in", renewals_example)
    run = run_command("in")
    expect run.exit_code == 0 and run.stdout.contains("[\"anniversary mug\", \"museum pass\"]")
    write_file("in", renewals_example.replace("12..59", "12..60"))
    expect run_command("in").stderr.ends_with("lines 8 and 9: tenure=60, region=\"city\", days=1\n")
  })
}

test "the README shows its example's own text, and what its command prints" with scenarios {
  with_tool(() => {
    [tables] =
      quoted_in_readme("An example", "`gifts`:\n```\n", "```") else panic("expected one example")
    expect renewals_example.ends_with(tables)

    write_file("examples/renewals.tables", renewals_example)
    [command] = quoted_in_readme("An example", "what `./offers ", "` prints")
      else panic("expected one command")
    code = run_command(command).stdout
    excerpts = quoted_in_readme("An example", "```python\n", "```")
    expect excerpts.size == 2
    for excerpt in excerpts { expect code.contains(excerpt) }

    write_file("examples/renewals.tables", renewals_example.replace("12..59", "12..60"))
    refusal = run_command("examples/renewals.tables").stderr
    expect readme.contains("\n\n    {refusal.trim().replace("\n", "\n    ")}\n\n")
  })
}

test "the README shows a split table, and the function that it gives" with scenarios {
  with_tool(() => {
    [rows] = quoted_in_readme("Long collect", "table:\n```\n", "```") else panic("expected a table")
    [code] = quoted_in_readme("Long collect", "```python\n", "```") else panic("expected its code")
    expect perks_example.ends_with(rows)
    expect run_command("-", input: perks_example).stdout.contains(code)
  })
}

test "the README shows what --rows prints for its example" with scenarios {
  with_tool(() => {
    write_file("examples/renewals.tables", renewals_example)
    [command] = quoted_in_readme("Which row", "`./offers ", "`") else panic("expected a command")
    [code] = quoted_in_readme("Which row", "```python\n", "```") else panic("expected its code")
    expect run_command(command).stdout.contains(code)
  })
}

test "the README shows the report on an edit to its example" with scenarios {
  with_tool(() => {
    write_file("examples/renewals.tables", renewals_example)
    edited = renewals_example.replace("12..59", "12..47").replace(">= 60  =>", ">= 48  =>")
    write_file("edited.tables", edited)
    [command] = quoted_in_readme("Whose offers", "`./offers ", "`") else panic("expected a command")
    [stdout] =
      quoted_in_readme("Whose offers", "prints:\n```\n", "```") else panic("expected a report")
    expect run_command(command) == CommandResult { exit_code: 4, stdout }
  })
}
