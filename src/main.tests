// These tests run the real main on a simulated machine.
import server/scenarios { CommandResult, run_command, write_file }

fn with_tool(scene: fn()) { scenarios.run(main, autostart: false, scene) }

test "input that can't be read is reported, with exit code 2" with scenarios {
  with_tool(() => {
    expect run_command("x")
      == CommandResult { exit_code: 2, stderr: "offers: x: no such file or folder\n" }

    write_file("binary", [u8(255)])
    expect run_command("binary")
      == CommandResult { exit_code: 2, stderr: "offers: binary: the file isn't UTF-8\n" }
    expect run_command("-", input: "\ninput days: 7..1")
      == CommandResult { exit_code: 2, stderr: "offers: -:2:13: the range 7..1 is backward\n" }
    expect run_command("").exit_code == 2
  })
}

test "prints a module that shows who matches no row, and checks its inputs" with scenarios {
  with_tool(() => {
    write_file("in", "input days: 1..7\ninput region: city, rural\ntable t: first\ndays\n7 => a")
    expect run_command("in") == CommandResult {
      stdout: """
        # Compiled from decision tables. To change it, edit the tables.
        #
        # Some readers match no row of t, such as:
        #   days=1, region="city"


        def t(*, days, region):
            \"""Returns what the first matching row gives, or None.\"""
            _check(days, region)
            if days < 7:
                return None
            return "a"


        def _check(days, region):
            if not (isinstance(days, int) and 1 <= days <= 7):
                raise ValueError("days has to be a whole number from 1 to 7")
            if region not in ["city", "rural"]:
                raise ValueError("region has to be one of its choices")

        """,
    }
  })
}

const linked = """
  input tenure: 0..600
  table tier: first
    tenure
    >= 60 => gold
    -     => basic
  table offer: first
    tier  | tenure
    gold  | >= 12 => best
    basic | < 100 => plain
  """

test "a table that feeds another is merged into it, and settles its tests" with scenarios {
  with_tool(() => {
    code = run_command("- --table offer", input: linked).stdout
    expect code.contains("    if tenure < 60:\n        return \"plain\"\n    return \"best\"\n")
    expect code.count("if tenure") == 1 and not code.contains("def tier")
  })
}

test "--table chooses the tables to print" with scenarios {
  with_tool(() => {
    everything = run_command("-", input: linked).stdout
    expect everything.contains("def tier") and everything.contains("def offer")
    code = run_command("- --table tier -t tier", input: linked).stdout
    expect code.count("def tier") == 1 and not code.contains("def offer")
    expect run_command("- -t tenure", input: linked)
      == CommandResult { exit_code: 2, stderr: "offers: -: there's no table called tenure\n" }
  })
}

test "a table that only feeds others has its gaps shown too, even one value wide" with scenarios {
  with_tool(() => {
    code = run_command("-", input: linked.replace("-     =>", "1..58 =>")).stdout
    expect code.contains("no row of tier, such as:\n#   tenure=0\n#   tenure=59\n#\n")
    expect run_command("-", input: linked).stdout.contains("# Every reader matches a row of tier.")
  })
}

test "a conflict gives example readers, no code and exit code 1" with scenarios {
  with_tool(() => {
    write_file("in", "input n: 0..99\ntable t: unique\nn\n24..99 => a\n12..24 => a\n<= 12 => b")
    stderr = "offers: in: t is declared unique, but some readers match two of its rows, such as:\n"
      + "  lines 4 and 5: n=24\n  lines 5 and 6: n=12\n"
    expect run_command("in") == CommandResult { exit_code: 1, stderr }
  })
}

test "three readers are shown for a table's gaps, and five pairs for a conflict" with scenarios {
  with_tool(() => {
    heading = "input n: 0..99\ntable t: unique\nn\n"
    code = run_command("-", input: "{heading}1, 3, 5, 7 => a").stdout
    expect code.contains("such as:\n#   n=0\n#   n=2\n#   n=4\n\n")

    rows = List.filled_by(8, n => "{n}..{n + 1} => a").join("\n")
    expect run_command("-", input: heading + rows).stderr.count("\n  lines ") == 5
  })
}

const example: [u8] = embed "../examples/renewals.tables"

test "the README's example compiles, and is refused once two of its ranges touch" with scenarios {
  with_tool(() => {
    write_file("in", example)
    run = run_command("in")
    expect run.exit_code == 0 and run.stdout.contains("[\"anniversary mug\", \"museum pass\"]")
    write_file("in", example.replace("12..59", "12..60"))
    expect run_command("in").stderr.ends_with("lines 8 and 9: tenure=60, region=\"city\", days=1\n")
  })
}

const readme: Str = embed "../README.md"

// The text between two markers, in the README's section with this heading.
fn quoted_in_readme(heading: Str, start: Str, end: Str) -> List<Text> {
  section = readme.split_text("\n## ").first_where(each => each.starts_with(heading))
    else panic("expected a section called {heading}")

  var quoted = List<Text>()
  for part in section.split_text(start).list()[1..] { quoted.push(part.cut_text(end).0) }
  quoted
}

test "the README shows its example's own text, and what its command prints" with scenarios {
  with_tool(() => {
    [tables] =
      quoted_in_readme("An example", "example\n```\n", "```") else panic("expected one example")
    expect example.ends_with(tables)

    write_file("examples/renewals.tables", example)
    [command] = quoted_in_readme("An example", "what `./offers ", "` prints")
      else panic("expected one command")
    code = run_command(command).stdout
    excerpts = quoted_in_readme("An example", "```python\n", "```")
    expect excerpts.size == 2
    for excerpt in excerpts { expect code.contains(excerpt) }

    write_file("examples/renewals.tables", example.replace("12..59", "12..60"))
    refusal = run_command("examples/renewals.tables").stderr
    expect readme.contains("\n\n    {refusal.trim().replace("\n", "\n    ")}\n\n")
  })
}

const perks_example: Str = embed "../examples/perks.tables"

test "the README shows a split table, and the function that it gives" with scenarios {
  with_tool(() => {
    [rows] = quoted_in_readme("Long collect", "table:\n```\n", "```") else panic("expected a table")
    [code] = quoted_in_readme("Long collect", "```python\n", "```") else panic("expected its code")
    expect perks_example.ends_with(rows)
    expect run_command("-", input: perks_example).stdout.contains(code)
  })
}

// What the command prints for a file with a mistake, which has to give exit code 2 and no code.
fn mistake_in(text: Str) -> Text {
  run = run_command("-", input: text)
  expect run.exit_code == 2 and run.stdout.is_empty()
  run.stderr
}

const renewal = "input tenure: 0..600\ntable renewal: first\n  tenure\n"

test "a comma between the two ends of a range is refused" with scenarios {
  with_tool(() => {
    advice = "a comma means \"or\", so to ask for both tests, write the range"
    expect mistake_in("{renewal}  >= 12, < 60 => \"10% off\"\n  - => \"full price\"\n")
      == "offers: -:4:10: {advice} 12..59\n"
    expect mistake_in("{renewal}  not <= 12, 100, >= 12 => \"10% off\"\n  - => \"full price\"\n")
      == "offers: -:4:19: {advice} 12..12\n"
  })
}

test "a # in the middle of a word is refused" with scenarios {
  with_tool(() => {
    expect mistake_in("{renewal}  >= 12 => plan#2\n  - => plan#1\n")
      == "offers: -:4:16: put text that has a # in quotes, or put a space before a comment\n"
  })
}

test "a # in quotes is text, and one after a space or a tab begins a comment" with scenarios {
  with_tool(() => {
    rows = "  500..900 => \"plan#1\"\t# reaches past the range\n"
      + "  < 12, >= 60 => \"plan#2\" # both ends\n  - => standard\n"
    expect run_command("-", input: "# Renewals\n{renewal}{rows}") == CommandResult {
      stdout: """
        # Compiled from decision tables. To change it, edit the tables.
        #
        # Every reader matches a row of renewal.


        def renewal(*, tenure):
            \"""Returns what the first matching row gives, or None.\"""
            _check(tenure)
            if 12 <= tenure <= 59:
                return "standard"
            if tenure < 500:
                return "plan#2"
            return "plan#1"


        def _check(tenure):
            if not (isinstance(tenure, int) and 0 <= tenure <= 600):
                raise ValueError("tenure has to be a whole number from 0 to 600")

        """,
    }
  })
}

test "a value that can't occur is refused" with scenarios {
  with_tool(() => {
    heading = "input days: 1..7\ntable renewal: first\n  days\n"
    expect mistake_in("{heading}  6, 8 => \"15% off\"\n  - => \"full price\"\n")
      == "offers: -:4:6: `8` is outside the range of days, which is 1..7\n"
    expect mistake_in("{heading}  not > 7 => \"15% off\"\n")
      == "offers: -:4:7: `> 7` is outside the range of days, which is 1..7\n"
    expect run_command("-", input: "{heading}  5..9 => a").stdout.contains("if days < 5:")
  })
}

const doubtful_none =
  "renewal has an offer called \"none\", so use quotes for that offer, or rename it"

test "a bare none is refused under a table that has an offer called none" with scenarios {
  with_tool(() => {
    rows = "  >= 12 => \"10% off\"\n  -     => \"none\"\n"
    expect mistake_in("{renewal}{rows}table gifts: collect\n  renewal\n  none => trial\n")
      == "offers: -:8:3: {doubtful_none}\n"
  })
}

test "a bare none is refused in OLD too, after not and among other parts" with scenarios {
  with_tool(() => {
    older = """
      input days: 1..7
      table renewal: collect
        days
        7 => mug
        6 => "none"
      table letter: first
        renewal
        not mug, none => sorry
      """

    expect run_against(older.replace(", none", ", \"none\""), older)
      == CommandResult { exit_code: 2, stderr: "offers: old:8:12: {doubtful_none}\n" }
  })
}

test "a cell can name both kinds of none, and other tables' none is bare" with scenarios {
  with_tool(() => {
    text = """
      input tenure: 0..600
      table renewal: first
        tenure
        >= 60 => "25% off"
        >= 12 => "none"
      table gifts: collect
        renewal
        "none"       => trial
        none, "none" => leaflet
      table letter: first
        gifts
        none    => thanks
        trial   => "try us"
        leaflet => welcome
      """

    expect run_command("- --table letter", input: text).stdout.contains("""
          if tenure < 12:
              return "welcome"
          if tenure < 60:
              return "try us"
          return "thanks"

      """)
  })
}

// A collect table whose nth row gives pn if the input fn is yes. Each has the same cell for tenure.
fn perks(count: Size, tenure: Str) -> Text {
  names = List.filled_by(count, at => "f{at + 1}")
  var text = "input tenure: 0..600\n" + names.map(name => "input {name}: yes, no\n").join("")
  text += "table perks: collect\ntenure | {names.join(" | ")}\n"
  for at, own in names {
    cells = names.map(name => if name == own { "yes" } else { "-" })
    text += "{tenure} | {cells.join(" | ")} => p{at + 1}\n"
  }

  text
}

test "a collect table tests each of its unrelated inputs once" with scenarios {
  set_time_limit(120s)
  with_tool(() => {
    code = run_command("-", input: perks(10, "-")).stdout
    expect code.count(" == \"yes\":") == 10 and code.lines().size < 100
  })
}

test "a table can read a long collect table that isn't printed" with scenarios {
  set_time_limit(120s)
  with_tool(() => {
    newsletter = "{"- | ".repeat(40)}- => newsletter\n"
    text = "{perks(40, "-")}{newsletter}table letter: first\nperks\np7 => thanks\n- => plain\n"
    names = "tenure, " + List.filled_by(40, at => "f{at + 1}").join(", ")
    expect run_command("- --table letter", input: text).stdout.starts_with("""
      # Compiled from decision tables. To change it, edit the tables.
      #
      # Every reader matches a row of perks.
      #
      # Every reader matches a row of letter.


      def letter(*, {names}):
          \"""Returns what the first matching row gives, or None.\"""
          _check({names})
          if f7 == "yes":
              return "thanks"
          return "plain"


      def _check({names}):
      """)
  })
}

test "a unique table that reads a long collect table is checked for conflicts" with scenarios {
  with_tool(() => {
    insert = "table insert: unique\nperks\np1 => leaflet\np40 => voucher\n"
    run = run_command("-", input: perks(40, ">= 12") + insert)
    expect run.exit_code == 1 and run.stdout.is_empty()
    expect run.stderr.contains("insert is declared unique") and run.stderr.contains("tenure=12, ")
  })
}

// Runs `offers new --against old`, on files with these texts.
fn run_against(newer: Str, older: Str, options: Str = "") -> CommandResult {
  write_file("new", newer)
  write_file("old", older)
  run_command("new --against old {options}")
}

test "--against takes standard input for either file, but not for both" with scenarios {
  with_tool(() => {
    write_file("in", linked)
    expect run_command(each("in --against -", "- --against in"), input: linked)
      == CommandResult { stdout: "tier: no change\noffer: no change\n" }

    stderr = "offers: FILE and OLD can't both be standard input\n"
    expect run_command("- --against -", input: linked) == CommandResult { exit_code: 2, stderr }
  })
}

test "--against refuses each file as if it were alone, and FILE first" with scenarios {
  with_tool(() => {
    faulty = ["input n: 9..0", "input n: 0..9\ntable t: unique\nn\n0..5 => a\n5..9 => b"]
    (one, other) = (faulty[each(0, 1)], faulty[each(0, 1)])
    expect run_against(one, other, "-t unknown") == run_command("new")
    expect run_command("new --against missing") == run_command("new")
    expect run_against(linked, other, "-t tier") == run_command("old")
    expect run_command("new --against missing") == run_command("missing")
  })
}

test "--against refuses a table that's in neither file" with scenarios {
  with_tool(() => {
    stderr = "offers: new and old: there's no table called tenure\n"
    expect run_against(linked, linked, "-t tenure") == CommandResult { exit_code: 2, stderr }
  })
}

test "only the tables that are reported count toward the exit code" with scenarios {
  with_tool(() => {
    newer = linked.replace("=> best", "=> better")
    expect run_against(newer, linked, "-t offer").exit_code == 4
    expect run_against(newer, linked, "-t tier -t tier")
      == CommandResult { stdout: "tier: no change\n" }
  })
}

test "moving a tenure limit changes the tables that it feeds" with scenarios {
  with_tool(() => {
    older = example.utf8() else panic("the example is text")
    newer =
      older.replace("< 12 ", "< 18 ").replace("12..59", "18..47").replace(">= 60  =>", ">= 48  =>")
    stdout = """
      loyalty: "regular" -> "new"
        all readers with tenure 12..17
        such as: tenure=12, region="city", days=1
      loyalty: "regular" -> "veteran"
        all readers with tenure 48..59
        such as: tenure=48, region="city", days=1
      renewal: "10% off" -> "25% off"
        some readers with tenure 48..59
        such as: tenure=48, region="city", days=1
      renewal: "10% off" -> none
        some readers with tenure 12..17
        such as: tenure=12, region="city", days=1
      renewal: "15% off" -> "25% off"
        all readers with tenure 48..59; region "city", "suburbs"; days 6..7
        such as: tenure=48, region="city", days=6
      gifts: gains "digital trial"
        some readers with tenure 12..17
        such as: tenure=12, region="city", days=1

      """

    expect run_against(newer, older) == CommandResult { exit_code: 4, stdout }
  })
}

test "rewording and reordering to the same effect is no change" with scenarios {
  with_tool(() => {
    newer = """
      input days: 1..7
      input region: rural, city, suburbs
      input tenure: 0..600
      table renewal: unique
        tenure | region        | days
        > 59   | -             | -    => "25% off"
        <= 59  | suburbs, city | 6, 7 => "15% off"
      table gifts: collect
        days | renewal
        -    | none    => trial
        7    | -       => crossword
      """

    older = """
      input tenure: 0..600
      input region: city, suburbs, rural
      input days: 1..7
      table renewal: first
        tenure | region    | days
        >= 60  | -         | -    => "25% off"
        -      | not rural | >= 6 => "15% off"
        >= 120 | -         | -    => "40% off"
      table gifts: collect
        renewal | days
        -       | > 6  => crossword
        none    | -    => "trial"
      """

    expect run_against(newer, older)
      == CommandResult { stdout: "renewal: no change\ngifts: no change\n" }
  })
}

test "a table that collects in either file gains and loses offers" with scenarios {
  with_tool(() => {
    newer = """
      input days: 1..7
      input autopay: yes, no
      table perks: collect
        days | autopay
        -    | yes => "free month"
        >= 6 | -   => "free month"
        4, 6 | -   => crossword
      table letter: collect
        days | autopay
        7    | -   => thanks
        -    | yes => "none"
      """

    older = """
      input days: 1..7
      input autopay: yes, no
      table perks: collect
        days | autopay
        -    | -   => crossword
        -    | yes => "free month"
      table letter: first
        days | autopay
        7    | -   => thanks
        -    | yes => "none"
      """

    stdout = """
      perks: gains "free month"
        all readers with days 6..7
        such as: days=6, autopay="yes"
      perks: loses "crossword"
        all readers with days 1..3, 5, 7
        such as: days=1, autopay="yes"
      letter: gains "none"
        all readers with days 7; autopay "yes"
        such as: days=7, autopay="yes"

      """

    expect run_against(newer, older) == CommandResult { exit_code: 4, stdout }
  })
}

test "inputs and tables may be new or gone, and values may change" with scenarios {
  with_tool(() => {
    newer = """
      input student: no, yes
      input region: rural, coast, city
      input tenure: 6..900
      table campus: first
        student
        yes => "campus edition"
      table renewal: first
        student | region | tenure
        yes     | -      | -      => "student rate"
        -       | coast  | -      => "20% off"
        -       | -      | >= 500 => "10% off"
      """

    older = """
      input autopay: yes, no
      input tenure: 0..600
      input region: city, suburbs, rural
      table postage: first
        region
        rural => mail
      table renewal: first
        autopay | region  | tenure
        -       | suburbs | -      => "5% off"
        no      | city    | < 12   => "5% off"
        -       | -       | >= 500 => "10% off"
      """

    stdout = """
      input student: new
      input region: values changed
      input tenure: values changed
      input autopay: gone
      campus: new
      renewal: "10% off" -> "student rate"
        all readers with student "yes"; tenure 500..600
        such as: student="yes", region="rural", tenure=500, autopay="yes"
      renewal: "5% off" -> "student rate"
        all readers with student "yes"; region "city"; tenure 6..11; autopay "no"
        such as: student="yes", region="city", tenure=6, autopay="no"
      renewal: "5% off" -> none
        all readers with student "no"; region "city"; tenure 6..11; autopay "no"
        such as: student="no", region="city", tenure=6, autopay="no"
      renewal: none -> "student rate"
        some readers with student "yes"; tenure 6..499
        such as: student="yes", region="rural", tenure=6, autopay="yes"
      postage: gone

      """

    expect run_against(newer, older) == CommandResult { exit_code: 4, stdout }
  })
}

test "--table names tables from either file, and doesn't alter their order" with scenarios {
  with_tool(() => {
    newer = """
      input a: yes, no
      input b: yes, no
      table skipped: first
        a
        - => after
      table crossed: first
        a   | b
        yes | no  => mug
        no  | yes => mug
      table renamed: first
        a
        - => "none"
      """

    older = """
      input a: yes, no
      input b: yes, no
      table dropped: first
        a
        - => pen
      table renamed: first
        a
      table crossed: first
        a
        - => mug
      table skipped: first
        a
        - => before
      """

    stdout = """
      crossed: "mug" -> none
        some readers
        such as: a="yes", b="yes"
      renamed: none -> "none"
        all readers
        such as: a="yes", b="yes"
      dropped: gone

      """

    expect run_against(newer, older, "--table dropped --table renamed --table crossed")
      == CommandResult { exit_code: 4, stdout }
  })
}

test "a conflict in OLD is refused, even among readers who aren't compared" with scenarios {
  with_tool(() => {
    newer = """
      input tenure: 0..99
      table loyalty: unique
        tenure
        < 12 => new
        >= 12 => regular
      """

    older = """
      input tenure: 0..600
      table loyalty: unique
        tenure
        < 12 => new
        12..120 => regular
        >= 120 => veteran
      """

    stderr = "offers: old: loyalty is declared unique, but some readers match two of its rows, "
      + "such as:\n  lines 5 and 6: tenure=120\n"
    expect run_against(newer, older) == CommandResult { exit_code: 1, stderr }
  })
}

test "an input whose numbers became choices is refused" with scenarios {
  with_tool(() => {
    newer = "input delivery: weekend, daily\ntable renewal: first\ndelivery\ndaily => \"15% off\""
    older = "input delivery: 1..7\ntable renewal: first\ndelivery\n7 => \"15% off\""
    stderr = "offers: new and old: the input delivery has no value that both files allow\n"
    expect run_against(newer, older) == CommandResult { exit_code: 2, stderr }
  })
}

// Declares tenure for a 0, and fn for any other n.
fn perk_inputs(order: [Int]) -> Text {
  order.map(n => if n == 0 { "input tenure: 0..600\n" } else { "input f{n}: no, yes\n" }).join("")
}

test "two versions of 40 unrelated rows are compared, whatever their orders" with scenarios {
  set_time_limit(120s)
  with_tool(() => {
    lines = perks(40, "-").cut_text("table perks").1?.lines() else panic("expected the table")
    (heading, rows) = ("table perks: collect\n{lines[1]}\n", lines[2..].map(row => "{row}\n"))
    var edited = copy rows
    edited[6] = ">= 12{rows[6].trim_prefix("-")}"
    edited[39] = rows[39].replace("p40", "tote")

    letter = "table letter: first\nperks\np7 => thanks\n- => plain\n"
    newer = perk_inputs(List.filled_by(41, n => n)) + heading + edited.reversed().join("") + letter
    shuffled = [
      28, 27, 26, 40, 23, 39, 22, 14, 2, 18, 21, 33, 12, 10, 13, 0, 38, 20, 3, 34, 8,
      11, 36, 16, 7, 32, 24, 31, 35, 29, 17, 37, 1, 4, 5, 9, 30, 25, 6, 19, 15,
    ]

    older = perk_inputs(shuffled) + heading + rows.join("") + letter

    all_no = "  such as: tenure=0, " + List.filled_by(40, at => "f{at + 1}=\"no\"").join(", ")
    f40 = "  all readers with f40 \"yes\"\n{all_no.replace("f40=\"no", "f40=\"yes")}\n"
    f7 = "  all readers with tenure 0..11; f7 \"yes\"\n{all_no.replace("f7=\"no", "f7=\"yes")}\n"
    stdout = "perks: gains \"tote\"\n{f40}perks: loses \"p40\"\n{f40}perks: loses \"p7\"\n{f7}"
      + "letter: \"thanks\" -> \"plain\"\n{f7}"
    expect run_against(newer, older) == CommandResult { exit_code: 4, stdout }
  })
}

test "the README shows the report on an edit to its example" with scenarios {
  with_tool(() => {
    write_file("examples/renewals.tables", example)
    edited = example.replace("12..59", "12..47").replace(">= 60  =>", ">= 48  =>")
    write_file("edited.tables", edited)
    [command] = quoted_in_readme("Whose offers", "`./offers ", "`") else panic("expected a command")
    [stdout] =
      quoted_in_readme("Whose offers", "prints:\n```\n", "```") else panic("expected a report")
    expect run_command(command) == CommandResult { exit_code: 4, stdout }
  })
}

// Runs `offers - --rows` on the text, and returns the code. Without its comments on rows, that has
// to be what's printed without the option.
fn code_with_rows(text: Str, options: Str = "") -> Text {
  run = run_command("- --rows {options}", input: text)
  stdout = run.stdout.lines().map(line => "{line.cut_text("  # line").0}\n").join("")
  expect run_command("- {options}", input: text) == CommandResult { ..run, stdout }
  expect run.exit_code == 0 and run.stderr.is_empty()
  run.stdout
}

test "--rows counts blank lines and comments" with scenarios {
  with_tool(() => {
    text = """
      # Tiers for the spring campaign.
      input tenure: 0..600

      table loyalty: unique
        tenure
        >= 60  => veteran

        # The first year counts as new.
        < 12   => new
        12..59 => regular
      """

    expect code_with_rows(text).contains("""
          if tenure < 12:
              return "new"  # line 9
          if tenure < 60:
              return "regular"  # line 10
          return "veteran"  # line 6

      """)
  })
}

const by_days = """
  input days: 1..7
  table renewal: first
    days
    7    => "plan #2"
    >= 5 => "15% off"
    6    => "never given"
    >= 2 => "5% off"
  """

test "--rows names the row that wins, and none where there's no offer" with scenarios {
  with_tool(() => {
    code = code_with_rows(by_days)
    expect code.contains("""
          if days < 2:
              return None
          if days < 5:
              return "5% off"  # line 7
          if days < 7:
              return "15% off"  # line 5
          return "plan #2"  # line 4

      """)

    write_file("a.tables", by_days)
    expect run_command("a.tables --rows") == CommandResult { stdout: code }
  })
}

test "--rows refuses a conflict or a mistake in the same words" with scenarios {
  with_tool(() => {
    (policy, exit_code) = each(("unique", u8(1)), ("last", u8(2)))
    write_file("a.tables", by_days.replace("first", policy))
    run = run_command("a.tables --rows")
    expect run == run_command("a.tables") and run.exit_code == exit_code and run.stdout.is_empty()
    expect run.stderr.contains("unique")
  })
}

test "--rows is refused with --against, before either file is read" with scenarios {
  with_tool(() => {
    write_file("in", by_days)
    stderr = "offers: --rows can't go with --against, which prints no code\n"
    expect run_command("{each("in", "missing", "-")} --rows --against {each("in", "missing", "-")}")
      == CommandResult { exit_code: 2, stderr }
  })
}

test "the help describes --rows" with scenarios {
  with_tool(() => {
    expect run_command("--help").stdout.contains("  --rows            end each line that gives")
  })
}

test "--rows tells apart two lines that give the same offer" with scenarios {
  with_tool(() => {
    rows = "< 3 => \"half price\"\n< 12 => \"10% off\"\n< 120 => \"5% off\"\n- => \"half price\""
    expect code_with_rows(renewal + rows).contains("""
          if tenure < 3:
              return "half price"  # line 4
          if tenure < 12:
              return "10% off"  # line 5
          if tenure < 120:
              return "5% off"  # line 6
          return "half price"  # line 7

      """)
  })
}

test "--rows names no row of a feeding table, and none on a helper's call" with scenarios {
  with_tool(() => {
    text = """
      input tenure: 0..600
      input region: city, suburbs, rural
      input days: 1..7

      table loyalty: unique
        tenure
        < 12   => new
        12..59 => regular
        >= 60  => veteran

      table renewal: first
        loyalty | region    | days
        veteran | -         | -    => "25% off"
        -       | not rural | >= 6 => "15% off"
        regular | -         | -    => "10% off"
      """

    expect code_with_rows(text, "--table renewal").contains("""
          if region == "rural":
              return _branch_1(tenure)
          if days < 6:
              return _branch_1(tenure)
          if tenure < 60:
              return "15% off"  # line 14
          return "25% off"  # line 13


      def _branch_1(tenure):
          if tenure < 12:
              return None
          if tenure < 60:
              return "10% off"  # line 15
          return "25% off"  # line 13

      """)
  })
}

test "--rows names each row of a list" with scenarios {
  with_tool(() => {
    text = "{renewal.replace("first", "collect")}>= 120 => mug\n>= 12 => archive\n>= 240 => mug"
    expect code_with_rows(text).contains("""
          if tenure < 12:
              return []
          if tenure < 120:
              return ["archive"]  # line 5
          if tenure < 240:
              return ["mug", "archive"]  # lines 4, 5
          return ["mug", "archive", "mug"]  # lines 4, 5, 6

      """)
  })
}

test "--rows names a split table's rows where they're noted" with scenarios {
  with_tool(() => {
    expect code_with_rows(perks_example).contains("""
          _found = \{}  # each matching row's offer, by the row's number
          if student == "yes":
              _found[1] = "campus edition"  # line 9
              if days >= 7:
                  _found.update(\{4: "crossword", 5: "book token"})  # lines 12, 13
          elif days >= 7:
              _found[4] = "crossword"  # line 12
          if autopay == "yes":
              _found[2] = "free month"  # line 10
          if tenure >= 12:
              _found[3] = "archive"  # line 11
          return _in_order(_found)

      """)
  })
}

test "rows that share a line are all named, unless they never give its offer" with scenarios {
  with_tool(() => {
    text = "{renewal}12..59 => mug\n< 12 => mug\n< 24 => mug\n"
    expect code_with_rows(text).contains("< 60:\n        return \"mug\"  # lines 4, 5\n")
    expect code_with_rows(text.replace("first", "collect")).contains(
      "[\"mug\", \"mug\"]  # lines 4, 5, 6\n    if tenure < 60:\n        return [\"mug\"]  # line 4\n"
    )
    expect code_with_rows("{text}- => mug")
      .contains("(tenure)\n    return \"mug\"  # lines 4, 5, 7\n")
  })
}

test "a helper names the rows of each printed table that calls it" with scenarios {
  with_tool(() => {
    text = "{renewal}>= 12 => mug\ntable gift: unique\ntenure\n>= 12 => mug"
    code = code_with_rows(text)
    expect code.count("\"mug\"") == 1 and code.contains("\"mug\"  # lines 4, 7\n")
    expect code_with_rows(text, "-t gift -t renewal").contains("\"mug\"  # lines 4, 7\n")
    expect code_with_rows(text, "-t gift").contains("\"mug\"  # line 7\n")
  })
}

test "two split tables that share a helper each have their rows named in it" with scenarios {
  with_tool(() => {
    again = perks_example.cut_text("table perks").1 else panic("expected the table")
    text = "{perks_example}table again{again}"
    expect code_with_rows(text).contains("_found[2] = \"free month\"  # lines 10, 17\n")
    expect code_with_rows(text, "-t again").contains("_found[2] = \"free month\"  # line 17\n")
  })
}

test "the README shows what --rows prints for its example" with scenarios {
  with_tool(() => {
    write_file("examples/renewals.tables", example)
    [command] = quoted_in_readme("Which row", "`./offers ", "`") else panic("expected a command")
    [code] = quoted_in_readme("Which row", "```python\n", "```") else panic("expected its code")
    expect run_command(command).stdout.contains(code)
  })
}
