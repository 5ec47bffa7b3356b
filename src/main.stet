// offers FILE [--table NAME]...
//
// Compiles a file of decision tables, and prints the code.
import cli
import io
import system
import ./book { Book }
import ./compile { Conflict }
import ./ordering
import ./parse
import ./python

// Compiles decision tables into nested tests, and prints them as Python.
data Options {
  file: cli.FileOrDash,
  tables: List<Text>,  // print only this table's function
}

Options is cli.Cli { file as "FILE", tables as "-t --table NAME" }

type UnknownTable { name: Text }

const refused: u8 = 1
const bad_input: u8 = 2
const lost_output: u8 = 3

fn main() -> u8 {
  options = cli.read<Options>("offers") catch e { return cli.report(e) }
  bytes = io.reader_or_stdin(options.file.path()).read_all() catch e {
    return report(bad_input, "{e.unquoted()}")
  }

  source = options.file.text()
  text = bytes.utf8() else return report(bad_input, "{source}: the file isn't UTF-8")
  book = parse.parse(text) catch e {
    return report(bad_input, "{source}:{e.line}:{e.column}: {e.message}")
  }

  printed = tables_to_print(book, options.tables) catch e {
    return report(bad_input, "{source}: there's no table called {e.name}")
  }

  compiled = ordering.compile_compactly(book, printed) catch conflict {
    io.print_error("offers: {source}: {describe(book, conflict)}")
    return refused
  }

  code = python.write_module(book, compiled, printed)
  io.with_stdout(add => add(code)) catch e {
    return report(lost_output, "the output is incomplete: {e}")
  }

  0
}

fn tables_to_print(book: Book, names: [Text]) -> List<Size> {
  if names.is_empty() { return List.filled_by(book.tables.size, at => Size(at)) }
  var chosen = List<Size>()
  for name in names {
    at = book.tables.find_where(each => each.name == name) else fail UnknownTable { name }
    chosen.push_unique(at)
  }

  chosen
}

fn describe(book: Book, conflict: Conflict) -> Text {
  proved require conflict.is_real(book)

  source = book.tables[conflict.source]
  var text = "{source.name} is declared unique, but some readers match two of its rows, such as:"
  for overlap in conflict.overlaps {
    (first, second) = (source.rows[overlap.first].line, source.rows[overlap.second].line)
    text += "\n  lines {first} and {second}: {python.arguments(book.inputs, overlap.reader)}"
  }

  text
}

fn report(exit_code: u8, message: Str) -> u8 {
  io.report(exit_code, "offers: {system.unquoted_line(message)}")
}
