// The report of --against.
import server/scenarios { CommandResult, run_command, write_file }
import ../main { with_tool }
import ./fixtures { linked, perks, renewals_example, run_against }

test "moving a tenure limit changes the tables that it feeds" with scenarios {
  with_tool(() => {
    older = renewals_example.utf8() else panic("the example is text")
    newer =
      older.replace("< 12 ", "< 18 ").replace("12..59", "18..47").replace(">= 60  =>", ">= 48  =>")
    stdout = """
      loyalty: "regular" -> "new"
        all readers with tenure 12..17
        such as: tenure=12, region="city", days=1
      loyalty: "regular" -> "veteran"
        all readers with tenure 48..59
        such as: tenure=48, region="city", days=1
      renewal: "10% off" -> "25% off"
        some readers with tenure 48..59
        such as: tenure=48, region="city", days=1
      renewal: "10% off" -> none
        some readers with tenure 12..17
        such as: tenure=12, region="city", days=1
      renewal: "15% off" -> "25% off"
        all readers with tenure 48..59; region "city", "suburbs"; days 6..7
        such as: tenure=48, region="city", days=6
      gifts: gains "digital trial"
        some readers with tenure 12..17
        such as: tenure=12, region="city", days=1

      """

    expect run_against(newer, older) == CommandResult { exit_code: 4, stdout }
  })
}

test "rewording and reordering to the same effect is no change" with scenarios {
  with_tool(() => {
    newer = """
      input days: 1..7
      input region: rural, city, suburbs
      input tenure: 0..600
      table renewal: unique
        tenure | region        | days
        > 59   | -             | -    => "25% off"
        <= 59  | suburbs, city | 6, 7 => "15% off"
      table gifts: collect
        days | renewal
        -    | none    => trial
        7    | -       => crossword
      """

    older = """
      input tenure: 0..600
      input region: city, suburbs, rural
      input days: 1..7
      table renewal: first
        tenure | region    | days
        >= 60  | -         | -    => "25% off"
        -      | not rural | >= 6 => "15% off"
        >= 120 | -         | -    => "40% off"
      table gifts: collect
        renewal | days
        -       | > 6  => crossword
        none    | -    => "trial"
      """

    expect run_against(newer, older)
      == CommandResult { stdout: "renewal: no change\ngifts: no change\n" }
  })
}

test "a table that collects in either file gains and loses offers" with scenarios {
  with_tool(() => {
    newer = """
      input days: 1..7
      input autopay: yes, no
      table perks: collect
        days | autopay
        -    | yes => "free month"
        >= 6 | -   => "free month"
        4, 6 | -   => crossword
      table letter: collect
        days | autopay
        7    | -   => thanks
        -    | yes => "none"
      """

    older = """
      input days: 1..7
      input autopay: yes, no
      table perks: collect
        days | autopay
        -    | -   => crossword
        -    | yes => "free month"
      table letter: first
        days | autopay
        7    | -   => thanks
        -    | yes => "none"
      """

    stdout = """
      perks: gains "free month"
        all readers with days 6..7
        such as: days=6, autopay="yes"
      perks: loses "crossword"
        all readers with days 1..3, 5, 7
        such as: days=1, autopay="yes"
      letter: gains "none"
        all readers with days 7; autopay "yes"
        such as: days=7, autopay="yes"

      """

    expect run_against(newer, older) == CommandResult { exit_code: 4, stdout }
  })
}

test "a change of policy isn't a change by itself" with scenarios {
  with_tool(() => {
    newer = "input days: 1..7\ntable gift: collect\ndays\n7 => mug\n3..6 => tote"
    older = "input days: 1..7\ntable gift: first\ndays\n7 => mug\n>= 3 => tote"
    expect run_against(newer, older) == CommandResult { stdout: "gift: no change\n" }
  })
}

test "inputs and tables may be new or gone, and values may change" with scenarios {
  with_tool(() => {
    newer = """
      input student: no, yes
      input region: rural, coast, city
      input tenure: 6..900
      table campus: first
        student
        yes => "campus edition"
      table renewal: first
        student | region | tenure
        yes     | -      | -      => "student rate"
        -       | coast  | -      => "20% off"
        -       | -      | >= 500 => "10% off"
      """

    older = """
      input autopay: yes, no
      input tenure: 0..600
      input region: city, suburbs, rural
      table postage: first
        region
        rural => mail
      table renewal: first
        autopay | region  | tenure
        -       | suburbs | -      => "5% off"
        no      | city    | < 12   => "5% off"
        -       | -       | >= 500 => "10% off"
      """

    stdout = """
      input student: new
      input region: values changed
      input tenure: values changed
      input autopay: gone
      campus: new
      renewal: "10% off" -> "student rate"
        all readers with student "yes"; tenure 500..600
        such as: student="yes", region="rural", tenure=500, autopay="yes"
      renewal: "5% off" -> "student rate"
        all readers with student "yes"; region "city"; tenure 6..11; autopay "no"
        such as: student="yes", region="city", tenure=6, autopay="no"
      renewal: "5% off" -> none
        all readers with student "no"; region "city"; tenure 6..11; autopay "no"
        such as: student="no", region="city", tenure=6, autopay="no"
      renewal: none -> "student rate"
        some readers with student "yes"; tenure 6..499
        such as: student="yes", region="rural", tenure=6, autopay="yes"
      postage: gone

      """

    expect run_against(newer, older) == CommandResult { exit_code: 4, stdout }
  })
}

test "--table names tables from either file, and doesn't alter their order" with scenarios {
  with_tool(() => {
    newer = """
      input a: yes, no
      input b: yes, no
      table skipped: first
        a
        - => after
      table crossed: first
        a   | b
        yes | no  => mug
        no  | yes => mug
      table renamed: first
        a
        - => "none"
      """

    older = """
      input a: yes, no
      input b: yes, no
      table dropped: first
        a
        - => pen
      table renamed: first
        a
      table crossed: first
        a
        - => mug
      table skipped: first
        a
        - => before
      """

    stdout = """
      crossed: "mug" -> none
        some readers
        such as: a="yes", b="yes"
      renamed: none -> "none"
        all readers
        such as: a="yes", b="yes"
      dropped: gone

      """

    expect run_against(newer, older, "--table dropped --table renamed --table crossed")
      == CommandResult { exit_code: 4, stdout }
  })
}

test "only the tables that are reported count toward the exit code" with scenarios {
  with_tool(() => {
    newer = linked.replace("=> best", "=> better")
    expect run_against(newer, linked, "-t offer").exit_code == 4
    expect run_against(newer, linked, "-t tier -t tier")
      == CommandResult { stdout: "tier: no change\n" }
  })
}

// Declares tenure for a 0, and fn for any other n.
fn perk_inputs(order: [Int]) -> Text {
  order.map(n => if n == 0 { "input tenure: 0..600\n" } else { "input f{n}: no, yes\n" }).join("")
}

test "two versions of 40 unrelated rows are compared, whatever their orders" with scenarios {
  set_time_limit(120s)
  with_tool(() => {
    lines = perks(40, "-").cut_text("table perks").1?.lines() else panic("expected the table")
    (heading, rows) = ("table perks: collect\n{lines[1]}\n", lines[2..].map(row => "{row}\n"))
    var edited = copy rows
    edited[6] = ">= 12{rows[6].trim_prefix("-")}"
    edited[39] = rows[39].replace("p40", "tote")

    letter = "table letter: first\nperks\np7 => thanks\n- => plain\n"
    newer = perk_inputs(List.filled_by(41, n => n)) + heading + edited.reversed().join("") + letter
    shuffled = [
      28, 27, 26, 40, 23, 39, 22, 14, 2, 18, 21, 33, 12, 10, 13, 0, 38, 20, 3, 34, 8,
      11, 36, 16, 7, 32, 24, 31, 35, 29, 17, 37, 1, 4, 5, 9, 30, 25, 6, 19, 15,
    ]

    older = perk_inputs(shuffled) + heading + rows.join("") + letter

    all_no = "  such as: tenure=0, " + List.filled_by(40, at => "f{at + 1}=\"no\"").join(", ")
    f40 = "  all readers with f40 \"yes\"\n{all_no.replace("f40=\"no", "f40=\"yes")}\n"
    f7 = "  all readers with tenure 0..11; f7 \"yes\"\n{all_no.replace("f7=\"no", "f7=\"yes")}\n"
    stdout = "perks: gains \"tote\"\n{f40}perks: loses \"p40\"\n{f40}perks: loses \"p7\"\n{f7}"
      + "letter: \"thanks\" -> \"plain\"\n{f7}"
    expect run_against(newer, older) == CommandResult { exit_code: 4, stdout }
  })
}

test "--against takes standard input for either file, but not for both" with scenarios {
  with_tool(() => {
    write_file("in", linked)
    expect run_command(each("in --against -", "- --against in"), input: linked)
      == CommandResult { stdout: "tier: no change\noffer: no change\n" }

    stderr = "offers: FILE and OLD can't both be standard input\n"
    expect run_command("- --against -", input: linked) == CommandResult { exit_code: 2, stderr }
  })
}

test "--against refuses each file as if it were alone, and FILE first" with scenarios {
  with_tool(() => {
    faulty = ["input n: 9..0", "input n: 0..9\ntable t: unique\nn\n0..5 => a\n5..9 => b"]
    (one, other) = (faulty[each(0, 1)], faulty[each(0, 1)])
    expect run_against(one, other, "-t unknown") == run_command("new")
    expect run_command("new --against missing") == run_command("new")
    expect run_against(linked, other, "-t tier") == run_command("old")
    expect run_command("new --against missing") == run_command("missing")
  })
}

test "a conflict in OLD is refused, even among readers who aren't compared" with scenarios {
  with_tool(() => {
    newer = """
      input tenure: 0..99
      table loyalty: unique
        tenure
        < 12 => new
        >= 12 => regular
      """

    older = """
      input tenure: 0..600
      table loyalty: unique
        tenure
        < 12 => new
        12..120 => regular
        >= 120 => veteran
      """

    stderr = "offers: old: loyalty is declared unique, but some readers match two of its rows, "
      + "such as:\n  lines 5 and 6: tenure=120\n"
    expect run_against(newer, older) == CommandResult { exit_code: 1, stderr }
  })
}

test "--against refuses a table that's in neither file" with scenarios {
  with_tool(() => {
    stderr = "offers: new and old: there's no table called tenure\n"
    expect run_against(linked, linked, "-t tenure") == CommandResult { exit_code: 2, stderr }
  })
}

test "an input whose numbers became choices is refused" with scenarios {
  with_tool(() => {
    newer = "input delivery: weekend, daily\ntable renewal: first\ndelivery\ndaily => \"15% off\""
    older = "input delivery: 1..7\ntable renewal: first\ndelivery\n7 => \"15% off\""
    stderr = "offers: new and old: the input delivery has no value that both files allow\n"
    expect run_against(newer, older) == CommandResult { exit_code: 2, stderr }
  })
}
