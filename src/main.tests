// These tests, and those in end_to_end/, run the real main on a simulated machine. The ones here
// are about reading a file, and choosing its tables.
import server/scenarios { CommandResult, run_command, write_file }
import ./end_to_end/fixtures { linked }

pub fn with_tool(scene: fn()) { scenarios.run(main, autostart: false, scene) }

test "input that can't be read is reported, with exit code 2" with scenarios {
  with_tool(() => {
    expect run_command("x")
      == CommandResult { exit_code: 2, stderr: "offers: x: no such file or folder\n" }

    write_file("binary", [u8(255)])
    expect run_command("binary")
      == CommandResult { exit_code: 2, stderr: "offers: binary: the file isn't UTF-8\n" }
    expect run_command("-", input: "\ninput days: 7..1")
      == CommandResult { exit_code: 2, stderr: "offers: -:2:13: the range 7..1 is backward\n" }
    expect run_command("").exit_code == 2
  })
}

test "--table chooses the tables to print" with scenarios {
  with_tool(() => {
    everything = run_command("-", input: linked).stdout
    expect everything.contains("def tier") and everything.contains("def offer")
    code = run_command("- --table tier -t tier", input: linked).stdout
    expect code.count("def tier") == 1 and not code.contains("def offer")
    expect run_command("- -t tenure", input: linked)
      == CommandResult { exit_code: 2, stderr: "offers: -: there's no table called tenure\n" }
  })
}
