// Files that give no code, because of a conflict or a mistake, and some that come close.
import server/scenarios { CommandResult, run_command, write_file }
import ../main { with_tool }
import ./fixtures { perks, renewal_heading, run_against }

test "a conflict gives example readers, no code and exit code 1" with scenarios {
  with_tool(() => {
    write_file("in", "input n: 0..99\ntable t: unique\nn\n24..99 => a\n12..24 => a\n<= 12 => b")
    stderr = "offers: in: t is declared unique, but some readers match two of its rows, such as:\n"
      + "  lines 4 and 5: n=24\n  lines 5 and 6: n=12\n"
    expect run_command("in") == CommandResult { exit_code: 1, stderr }
  })
}

test "a unique table that reads a long collect table is checked for conflicts" with scenarios {
  with_tool(() => {
    insert = "table insert: unique\nperks\np1 => leaflet\np40 => voucher\n"
    run = run_command("-", input: perks(40, ">= 12") + insert)
    expect run.exit_code == 1 and run.stdout.is_empty()
    expect run.stderr.contains("insert is declared unique") and run.stderr.contains("tenure=12, ")
  })
}

test "rows conflict only if a real reader matches both, even if they aren't printed"
    with scenarios {
  with_tool(() => {
    text = """
      input tenure: 0..600
      table tier: first
        tenure
        >= 60 => gold
      table renewal: unique
        tier | tenure
        gold | -    => "25% off"
        -    | < 60 => "10% off"
      """

    code = run_command("- --table renewal", input: text).stdout
    expect code.contains("# Every reader matches a row of renewal.\n")
    expect code.contains("if tenure < 60:\n        return \"10% off\"\n    return \"25% off\"\n")

    run = run_command("- --table tier", input: text.replace("< 60", "<= 60"))
    expect run.exit_code == 1 and run.stdout.is_empty() and run.stderr.ends_with(": tenure=60\n")
  })
}

// What the command prints for a file with a mistake, which has to give exit code 2 and no code.
fn mistake_in(text: Str) -> Text {
  run = run_command("-", input: text)
  expect run.exit_code == 2 and run.stdout.is_empty()
  run.stderr
}

test "a comma between the two ends of a range is refused" with scenarios {
  with_tool(() => {
    advice = "a comma means \"or\", so to ask for both tests, write the range"
    expect mistake_in("{renewal_heading}  >= 12, < 60 => \"10% off\"\n  - => \"full price\"\n")
      == "offers: -:4:10: {advice} 12..59\n"
    expect mistake_in(
      "{renewal_heading}  not <= 12, 100, >= 12 => \"10% off\"\n  - => \"full price\"\n"
    ) == "offers: -:4:19: {advice} 12..12\n"
  })
}

test "a thousands separator is refused" with scenarios {
  with_tool(() => {
    text = "input cents: 0..99999\ntable renewal: first\n  cents\n  >= 12,500 => \"10% off\"\n"
    advice = "write a number without commas, or put a space after the comma in a list"
    expect mistake_in(text) == "offers: -:4:6: {advice}\n"
  })
}

test "a # in the middle of a word is refused" with scenarios {
  with_tool(() => {
    expect mistake_in("{renewal_heading}  >= 12 => plan#2\n  - => plan#1\n")
      == "offers: -:4:16: put text that has a # in quotes, or put a space before a comment\n"
  })
}

test "a # in quotes is text, and one after a space or a tab begins a comment" with scenarios {
  with_tool(() => {
    rows = "  500..900 => \"plan#1\"\t# reaches past the range\n"
      + "  < 12, >= 60 => \"plan#2\" # both ends\n  - => standard\n"
    expect run_command("-", input: "# Renewals\n{renewal_heading}{rows}") == CommandResult {
      stdout: """
        # Compiled from decision tables. To change it, edit the tables.
        #
        # Every reader matches a row of renewal.


        def renewal(*, tenure):
            \"""Returns what the first matching row gives, or None.\"""
            _check(tenure)
            if 12 <= tenure <= 59:
                return "standard"
            if tenure < 500:
                return "plan#2"
            return "plan#1"


        def _check(tenure):
            if not (isinstance(tenure, int) and 0 <= tenure <= 600):
                raise ValueError("tenure has to be a whole number from 0 to 600")

        """,
    }
  })
}

test "a value that can't occur is refused" with scenarios {
  with_tool(() => {
    heading = "input days: 1..7\ntable renewal: first\n  days\n"
    expect mistake_in("{heading}  6, 8 => \"15% off\"\n  - => \"full price\"\n")
      == "offers: -:4:6: `8` is outside the range of days, which is 1..7\n"
    expect mistake_in("{heading}  not > 7 => \"15% off\"\n")
      == "offers: -:4:7: `> 7` is outside the range of days, which is 1..7\n"
    expect run_command("-", input: "{heading}  5..9 => a").stdout.contains("if days < 5:")
  })
}

const doubtful_none =
  "renewal has an offer called \"none\", so use quotes for that offer, or rename it"

test "a bare none is refused under a table that has an offer called none" with scenarios {
  with_tool(() => {
    rows = "  >= 12 => \"10% off\"\n  -     => \"none\"\n"
    expect mistake_in("{renewal_heading}{rows}table gifts: collect\n  renewal\n  none => trial\n")
      == "offers: -:8:3: {doubtful_none}\n"
  })
}

test "a bare none is refused in OLD too, after not and among other parts" with scenarios {
  with_tool(() => {
    older = """
      input days: 1..7
      table renewal: collect
        days
        7 => mug
        6 => "none"
      table letter: first
        renewal
        not mug, none => sorry
      """

    expect run_against(older.replace(", none", ", \"none\""), older)
      == CommandResult { exit_code: 2, stderr: "offers: old:8:12: {doubtful_none}\n" }
  })
}

test "a cell can name both kinds of none, and other tables' none is bare" with scenarios {
  with_tool(() => {
    text = """
      input tenure: 0..600
      table renewal: first
        tenure
        >= 60 => "25% off"
        >= 12 => "none"
      table gifts: collect
        renewal
        "none"       => trial
        none, "none" => leaflet
      table letter: first
        gifts
        none    => thanks
        trial   => "try us"
        leaflet => welcome
      """

    expect run_command("- --table letter", input: text).stdout.contains("""
          if tenure < 12:
              return "welcome"
          if tenure < 60:
              return "try us"
          return "thanks"

      """)
  })
}
