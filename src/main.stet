// offers FILE [--against OLD | --rows] [--table NAME]...
//
// Compiles a file of decision tables, and prints the code, or how it differs from an older file.
import cli
import io
import system
import ./book { Book }
import ./conflicts { Conflict }
import ./ordering { Checked }
import ./parse
import ./python
import ./report

// Compiles decision tables into nested tests, and prints them as Python.
data Options {
  file: cli.FileOrDash,
  against: cli.FileOrDash?,  // print whose offers differ from this file's, in place of the code
  rows: Bool,                // end each line that gives an offer with its row's line number
  tables: List<Text>,        // print only this table's function, or its changes
}

Options is cli.Cli {
  file as "FILE", against as "--against OLD", tables as "-t --table NAME"
}

type UnknownTable { name: Text }

// The command can't go on, and has said why.
type Stopped { exit_code: u8 }

const refused: u8 = 1
const bad_input: u8 = 2
const lost_output: u8 = 3
const has_changed: u8 = 4

fn main() -> u8 {
  options = cli.read<Options>("offers") catch e { return cli.report(e) }
  {
    if options.against is some(old_file) {
      if options.rows {
        fail stop(bad_input, "--rows can't go with --against, which prints no code")
      }

      return print_changes(options.file, old_file, options.tables)
    }

    print_code(options.file, options.tables, options.rows)
    0
  } catch stopped {
    stopped.exit_code
  }
}

fn print_code(file: cli.FileOrDash, names: [Text], names_rows: Bool) {
  book = read_book(file)
  printed = tables_to_print(book, names) catch e {
    fail stop(bad_input, "{file.text()}: there's no table called {e.name}")
  }

  compiled = ordering.compile_compactly(book, printed) catch conflict {
    fail refuse(file, book, conflict)
  }

  print(python.write_module(book, compiled, printed, names_rows))
}

// Returns the exit code.
fn print_changes(file: cli.FileOrDash, old_file: cli.FileOrDash, names: [Text]) -> u8 {
  if file.path() is none and old_file.path() is none {
    fail stop(bad_input, "FILE and OLD can't both be standard input")
  }

  newer = read_checked_book(file)
  older = read_checked_book(old_file)
  both = "{file.text()} and {old_file.text()}"
  reported = tables_to_report(newer.book, older.book, names) catch e {
    fail stop(bad_input, "{both}: there's no table called {e.name}")
  }

  changes = report.write(newer, older, reported) catch e {
    fail stop(bad_input, "{both}: the input {e.input} has no value that both files allow")
  }

  print(changes.text)
  if changes.has_change { has_changed } else { 0 }
}

fn read_book(file: cli.FileOrDash) -> Book {
  bytes = io.reader_or_stdin(file.path()).read_all() catch e {
    fail stop(bad_input, "{e.unquoted()}")
  }

  source = file.text()
  text = bytes.utf8() else fail stop(bad_input, "{source}: the file isn't UTF-8")
  parse.parse(text) catch e {
    fail stop(bad_input, "{source}:{e.line}:{e.column}: {e.message}")
  }
}

fn read_checked_book(file: cli.FileOrDash) -> Checked {
  book = read_book(file)
  ordering.check(book) catch conflict { fail refuse(file, book, conflict) }
}

fn print(text: Str) {
  io.with_stdout(add => add(text)) catch e {
    fail stop(lost_output, "the output is incomplete: {e}")
  }
}

fn tables_to_print(book: Book, names: [Text]) -> List<Size> {
  if names.is_empty() { return List.filled_by(book.tables.size, at => Size(at)) }
  var chosen = List<Size>()
  for name in names {
    chosen.push_unique(book.table_at(name) else fail UnknownTable { name })
  }

  chosen
}

// These keep the files' order, whatever order they're named in.
fn tables_to_report(newer: Book, older: Book, names: [Text]) -> List<Text> {
  known = Set.of(newer.tables.map(each => each.name) + older.tables.map(each => each.name))
  if names.first_where(name => not known.has(name)) is some(name) { fail UnknownTable { name } }
  known.keys().filter(name => names.is_empty() or names.has(name))
}

fn refuse(file: cli.FileOrDash, book: Book, conflict: Conflict) -> Stopped {
  proved require conflict.is_real(book)

  io.print_error("offers: {file.text()}: {describe(book, conflict)}")
  Stopped { exit_code: refused }
}

fn describe(book: Book, conflict: Conflict) -> Text {
  proved require conflict.is_real(book)

  source = book.tables[conflict.source]
  var text = "{source.name} is declared unique, but some readers match two of its rows, such as:"
  for overlap in conflict.overlaps {
    (first, second) = (source.rows[overlap.first].line, source.rows[overlap.second].line)
    text += "\n  lines {first} and {second}: {python.arguments(book.inputs, overlap.reader)}"
  }

  text
}

fn stop(exit_code: u8, message: Str) -> Stopped {
  Stopped { exit_code: io.report(exit_code, "offers: {system.unquoted_line(message)}") }
}
