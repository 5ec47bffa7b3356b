// offers FILE
//
// Reads a file of decision tables, and says where it's wrong.
import cli
import io
import system
import ./parse

// Reads decision tables.
data Options { file: cli.FileOrDash }

Options is cli.Cli { file as "FILE" }

const bad_input: u8 = 2

fn main() -> u8 {
  options = cli.read<Options>("offers") catch e { return cli.report(e) }
  bytes = io.reader_or_stdin(options.file.path()).read_all() catch e {
    return report(bad_input, "{e.unquoted()}")
  }

  source = options.file.text()
  text = bytes.utf8() else return report(bad_input, "{source}: the file isn't UTF-8")
  _ = parse.parse(text) catch e {
    return report(bad_input, "{source}:{e.line}:{e.column}: {e.message}")
  }

  0
}

fn report(exit_code: u8, message: Str) -> u8 {
  io.report(exit_code, "offers: {system.unquoted_line(message)}")
}
