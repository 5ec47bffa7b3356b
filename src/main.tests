// These tests run the real main on a simulated machine.
import server/scenarios { CommandResult, run_command, write_file }

fn with_tool(scene: fn()) { scenarios.run(main, autostart: false, scene) }

test "input that can't be read is reported, with exit code 2" with scenarios {
  with_tool(() => {
    expect run_command("x")
      == CommandResult { exit_code: 2, stderr: "offers: x: no such file or folder\n" }

    write_file("binary", [u8(255)])
    expect run_command("binary")
      == CommandResult { exit_code: 2, stderr: "offers: binary: the file isn't UTF-8\n" }
    expect run_command("-", input: "\ninput days: 7..1")
      == CommandResult { exit_code: 2, stderr: "offers: -:2:13: the range 7..1 is backward\n" }
    expect run_command("").exit_code == 2
  })
}
