// offers FILE
//
// Compiles a file of decision tables, and prints the code.
import cli
import io
import system
import ./compile
import ./parse
import ./python

// Compiles decision tables into nested tests, and prints them as Python.
data Options { file: cli.FileOrDash }

Options is cli.Cli { file as "FILE" }

const bad_input: u8 = 2
const lost_output: u8 = 3

fn main() -> u8 {
  options = cli.read<Options>("offers") catch e { return cli.report(e) }
  bytes = io.reader_or_stdin(options.file.path()).read_all() catch e {
    return report(bad_input, "{e.unquoted()}")
  }

  source = options.file.text()
  text = bytes.utf8() else return report(bad_input, "{source}: the file isn't UTF-8")
  book = parse.parse(text) catch e {
    return report(bad_input, "{source}:{e.line}:{e.column}: {e.message}")
  }

  code = python.write_module(book, compile.compile(book, book.inputs.map(_ => 0)))
  io.with_stdout(add => add(code)) catch e {
    return report(lost_output, "the output is incomplete: {e}")
  }

  0
}

fn report(exit_code: u8, message: Str) -> u8 {
  io.report(exit_code, "offers: {system.unquoted_line(message)}")
}
