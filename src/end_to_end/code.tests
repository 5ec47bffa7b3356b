// The code that's printed, with its readers who match no row.
import server/scenarios { CommandResult, run_command, write_file }
import ../main { with_tool }
import ./fixtures { linked, perks }

test "prints a module that shows who matches no row, and checks its inputs" with scenarios {
  with_tool(() => {
    write_file("in", "input days: 1..7\ninput region: city, rural\ntable t: first\ndays\n7 => a")
    expect run_command("in") == CommandResult {
      stdout: """
        # Compiled from decision tables. To change it, edit the tables.
        #
        # Some readers match no row of t, such as:
        #   days=1, region="city"


        def t(*, days, region):
            \"""Returns what the first matching row gives, or None.\"""
            _check(days, region)
            if days < 7:
                return None
            return "a"


        def _check(days, region):
            if not (isinstance(days, int) and 1 <= days <= 7):
                raise ValueError("days has to be a whole number from 1 to 7")
            if region not in ["city", "rural"]:
                raise ValueError("region has to be one of its choices")

        """,
    }
  })
}

test "a table that feeds another is merged into it, and settles its tests" with scenarios {
  with_tool(() => {
    code = run_command("- --table offer", input: linked).stdout
    expect code.contains("    if tenure < 60:\n        return \"plain\"\n    return \"best\"\n")
    expect code.count("if tenure") == 1 and not code.contains("def tier")
  })
}

test "a table that only feeds others has its gaps shown too, even one value wide" with scenarios {
  with_tool(() => {
    code = run_command("-", input: linked.replace("-     =>", "1..58 =>")).stdout
    expect code.contains("no row of tier, such as:\n#   tenure=0\n#   tenure=59\n#\n")
    expect run_command("-", input: linked).stdout.contains("# Every reader matches a row of tier.")
  })
}

test "three readers are shown for a table's gaps, and five pairs for a conflict" with scenarios {
  with_tool(() => {
    heading = "input n: 0..99\ntable t: unique\nn\n"
    code = run_command("-", input: "{heading}1, 3, 5, 7 => a").stdout
    expect code.contains("such as:\n#   n=0\n#   n=2\n#   n=4\n\n")

    rows = List.filled_by(8, n => "{n}..{n + 1} => a").join("\n")
    expect run_command("-", input: heading + rows).stderr.count("\n  lines ") == 5
  })
}

test "a collect table tests each of its unrelated inputs once" with scenarios {
  set_time_limit(120s)
  with_tool(() => {
    code = run_command("-", input: perks(10, "-")).stdout
    expect code.count(" == \"yes\":") == 10 and code.lines().size < 100
  })
}

test "a table can read a long collect table that isn't printed" with scenarios {
  set_time_limit(120s)
  with_tool(() => {
    newsletter = "{"- | ".repeat(40)}- => newsletter\n"
    text = "{perks(40, "-")}{newsletter}table letter: first\nperks\np7 => thanks\n- => plain\n"
    names = "tenure, " + List.filled_by(40, at => "f{at + 1}").join(", ")
    expect run_command("- --table letter", input: text).stdout.starts_with("""
      # Compiled from decision tables. To change it, edit the tables.
      #
      # Every reader matches a row of perks.
      #
      # Every reader matches a row of letter.


      def letter(*, {names}):
          \"""Returns what the first matching row gives, or None.\"""
          _check({names})
          if f7 == "yes":
              return "thanks"
          return "plain"


      def _check({names}):
      """)
  })
}

test "a bare - means anything, even under a table that has an offer called -" with scenarios {
  with_tool(() => {
    text = """
      input days: 1..7
      table plan: first
        days
        < 3 => "-"
        < 6 => weekday
      table letter: collect
        plan
        "-" => dash
        -   => anyone
      """

    expect run_command("- --table letter", input: text) == CommandResult {
      stdout: """
        # Compiled from decision tables. To change it, edit the tables.
        #
        # Some readers match no row of plan, such as:
        #   days=6
        #
        # Every reader matches a row of letter.


        def letter(*, days):
            \"""Returns a list of what the matching rows give, in their order.\"""
            _check(days)
            if days < 3:
                return ["dash", "anyone"]
            return ["anyone"]


        def _check(days):
            if not (isinstance(days, int) and 1 <= days <= 7):
                raise ValueError("days has to be a whole number from 1 to 7")

        """,
    }
  })
}

test "a column can be named twice, in a file with a byte-order mark and CR LF" with scenarios {
  with_tool(() => {
    text = """
      input days: 1..7
      table perks: collect
        days
        >= 3 => mug
        <= 5 => tote
      table letter: first
        perks | perks
        mug   | tote  => both

      """

    write_file("a.tables", "\u{feff}{text.replace("\n", "\r\n")}")
    code = run_command("a.tables -t letter").stdout
    expect code.contains("no row of letter, such as:\n#   days=1\n#   days=6\n\n")
    expect code.contains("    if 3 <= days <= 5:\n        return \"both\"\n    return None\n")
  })
}

test "the ends of 64 bits are tested and checked exactly" with scenarios {
  with_tool(() => {
    (low, high) = (Int.min_value(), Int.max_value())
    text = "input n: {low}..{high}\ntable ends: unique\nn\n<= {low} => lowest\n>= {high} => highest"
    expect run_command("-", input: text) == CommandResult {
      stdout: """
        # Compiled from decision tables. To change it, edit the tables.
        #
        # Some readers match no row of ends, such as:
        #   n=-9223372036854775807


        def ends(*, n):
            \"""Returns what the one matching row gives, or None.\"""
            _check(n)
            if n < -9223372036854775807:
                return "lowest"
            if n < 9223372036854775807:
                return None
            return "highest"


        def _check(n):
            if not (isinstance(n, int) and {low} <= n <= {high}):
                raise ValueError("n has to be a whole number from {low} to {high}")

        """,
    }
  })
}
