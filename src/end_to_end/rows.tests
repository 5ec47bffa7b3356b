// The comments of --rows.
import server/scenarios { CommandResult, run_command, write_file }
import ../main { with_tool }
import ./fixtures { perks_example, renewal_heading }

// Runs `offers - --rows` on the text, and returns the code. Without its comments on rows, that has
// to be what's printed without the option.
fn code_with_rows(text: Str, options: Str = "") -> Text {
  run = run_command("- --rows {options}", input: text)
  stdout = run.stdout.lines().map(line => "{line.cut_text("  # line").0}\n").join("")
  expect run_command("- {options}", input: text) == CommandResult { ..run, stdout }
  expect run.exit_code == 0 and run.stderr.is_empty()
  run.stdout
}

const by_days = """
  input days: 1..7
  table renewal: first
    days
    7    => "plan #2"
    >= 5 => "15% off"
    6    => "never given"
    >= 2 => "5% off"
  """

test "--rows names the row that wins, and none where there's no offer" with scenarios {
  with_tool(() => {
    code = code_with_rows(by_days)
    expect code.contains("""
          if days < 2:
              return None
          if days < 5:
              return "5% off"  # line 7
          if days < 7:
              return "15% off"  # line 5
          return "plan #2"  # line 4

      """)

    write_file("a.tables", by_days)
    expect run_command("a.tables --rows") == CommandResult { stdout: code }
  })
}

test "--rows counts blank lines and comments" with scenarios {
  with_tool(() => {
    text = """
      # Tiers for the spring campaign.
      input tenure: 0..600

      table loyalty: unique
        tenure
        >= 60  => veteran

        # The first year counts as new.
        < 12   => new
        12..59 => regular
      """

    expect code_with_rows(text).contains("""
          if tenure < 12:
              return "new"  # line 9
          if tenure < 60:
              return "regular"  # line 10
          return "veteran"  # line 6

      """)
  })
}

test "--rows tells apart two lines that give the same offer" with scenarios {
  with_tool(() => {
    rows = "< 3 => \"half price\"\n< 12 => \"10% off\"\n< 120 => \"5% off\"\n- => \"half price\""
    expect code_with_rows(renewal_heading + rows).contains("""
          if tenure < 3:
              return "half price"  # line 4
          if tenure < 12:
              return "10% off"  # line 5
          if tenure < 120:
              return "5% off"  # line 6
          return "half price"  # line 7

      """)
  })
}

test "--rows names no row of a feeding table, and none on a helper's call" with scenarios {
  with_tool(() => {
    text = """
      input tenure: 0..600
      input region: city, suburbs, rural
      input days: 1..7

      table loyalty: unique
        tenure
        < 12   => new
        12..59 => regular
        >= 60  => veteran

      table renewal: first
        loyalty | region    | days
        veteran | -         | -    => "25% off"
        -       | not rural | >= 6 => "15% off"
        regular | -         | -    => "10% off"
      """

    expect code_with_rows(text, "--table renewal").contains("""
          if region == "rural":
              return _branch_1(tenure)
          if days < 6:
              return _branch_1(tenure)
          if tenure < 60:
              return "15% off"  # line 14
          return "25% off"  # line 13


      def _branch_1(tenure):
          if tenure < 12:
              return None
          if tenure < 60:
              return "10% off"  # line 15
          return "25% off"  # line 13

      """)
  })
}

test "--rows names each row of a list" with scenarios {
  with_tool(() => {
    text =
      "{renewal_heading.replace("first", "collect")}>= 120 => mug\n>= 12 => archive\n>= 240 => mug"
    expect code_with_rows(text).contains("""
          if tenure < 12:
              return []
          if tenure < 120:
              return ["archive"]  # line 5
          if tenure < 240:
              return ["mug", "archive"]  # lines 4, 5
          return ["mug", "archive", "mug"]  # lines 4, 5, 6

      """)
  })
}

test "--rows names a split table's rows where they're noted" with scenarios {
  with_tool(() => {
    expect code_with_rows(perks_example).contains("""
          _found = \{}  # each matching row's offer, by the row's number
          if student == "yes":
              _found[1] = "campus edition"  # line 9
              if days >= 7:
                  _found.update(\{4: "crossword", 5: "book token"})  # lines 12, 13
          elif days >= 7:
              _found[4] = "crossword"  # line 12
          if autopay == "yes":
              _found[2] = "free month"  # line 10
          if tenure >= 12:
              _found[3] = "archive"  # line 11
          return _in_order(_found)

      """)
  })
}

test "rows that share a line are all named, unless they never give its offer" with scenarios {
  with_tool(() => {
    text = "{renewal_heading}12..59 => mug\n< 12 => mug\n< 24 => mug\n"
    expect code_with_rows(text).contains("< 60:\n        return \"mug\"  # lines 4, 5\n")
    expect code_with_rows(text.replace("first", "collect")).contains(
      "[\"mug\", \"mug\"]  # lines 4, 5, 6\n    if tenure < 60:\n        return [\"mug\"]  # line 4\n"
    )
    expect code_with_rows("{text}- => mug")
      .contains("(tenure)\n    return \"mug\"  # lines 4, 5, 7\n")
  })
}

test "a helper names the rows of each printed table that calls it" with scenarios {
  with_tool(() => {
    text = "{renewal_heading}>= 12 => mug\ntable gift: unique\ntenure\n>= 12 => mug"
    code = code_with_rows(text)
    expect code.count("\"mug\"") == 1 and code.contains("\"mug\"  # lines 4, 7\n")
    expect code_with_rows(text, "-t gift -t renewal").contains("\"mug\"  # lines 4, 7\n")
    expect code_with_rows(text, "-t gift").contains("\"mug\"  # line 7\n")
  })
}

test "the shared end of two chains names the rows that win there, in both tables" with scenarios {
  with_tool(() => {
    text = """
      input tenure: 0..600
      table web: first
        tenure
        < 3    => welcome
        < 12   => archive
        12..59 => mug
        < 24   => mug
        -      => mug
      table phone: unique
        tenure
        < 12  => archive
        >= 12 => mug
      """

    code = code_with_rows(text)
    expect code.contains("        return \"welcome\"  # line 4\n    return _branch_1(tenure)\n")
    expect code.contains("""
      def _branch_1(tenure):
          if tenure < 12:
              return "archive"  # lines 5, 11
          return "mug"  # lines 6, 8, 12

      """)
  })
}

test "two split tables that share a helper each have their rows named in it" with scenarios {
  with_tool(() => {
    again = perks_example.cut_text("table perks").1 else panic("expected the table")
    text = "{perks_example}table again{again}"
    expect code_with_rows(text).contains("_found[2] = \"free month\"  # lines 10, 17\n")
    expect code_with_rows(text, "-t again").contains("_found[2] = \"free month\"  # line 17\n")
  })
}

test "--rows refuses a conflict or a mistake in the same words" with scenarios {
  with_tool(() => {
    (policy, exit_code) = each(("unique", u8(1)), ("last", u8(2)))
    write_file("a.tables", by_days.replace("first", policy))
    run = run_command("a.tables --rows")
    expect run == run_command("a.tables") and run.exit_code == exit_code and run.stdout.is_empty()
    expect run.stderr.contains("unique")
  })
}

test "--rows is refused with --against, before either file is read" with scenarios {
  with_tool(() => {
    write_file("in", by_days)
    stderr = "offers: --rows can't go with --against, which prints no code\n"
    expect run_command("{each("in", "missing", "-")} --rows --against {each("in", "missing", "-")}")
      == CommandResult { exit_code: 2, stderr }
  })
}

test "the help describes --rows" with scenarios {
  with_tool(() => {
    expect run_command("--help").stdout.contains("  --rows            end each line that gives")
  })
}
