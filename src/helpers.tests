// What the tests of several modules need: files of numbered inputs, a compile with no limit on its
// work, and plain ways to follow one reader through the result.
import ./book { Book }
import ./budget { Budget }
import ./compile { Compiled }
import ./diagram { Branch, Diagram }
import ./layout { Layout }
import ./split

// Declares n0, n1 and so on, each from 0 to its own highest value.
pub fn numbered_inputs(highs: [Int]) -> Text {
  List.filled_by(highs.size, at => "input n{at}: 0..{highs[at]}\n").join("")
}

// A table with a column for each of `count` numbered inputs, whose rows all give a mug. Each row
// lists the inputs that it tests, and its cells for them.
pub fn numbered_table(name: Str, policy: Str, count: Size, rows: [List<(Int, Text)>]) -> Text {
  var text = "table {name}: {policy}\n{List.filled_by(count, at => "n{at}").join("|")}\n"
  for row in rows {
    var cells = List.filled(count, Text("-"))
    for (input, cell) in row { cells[input] = cell }
    text += "{cells.join("|")} => mug\n"
  }

  text
}

// A whole file, whose inputs are each 0 or 1. Each row lists the inputs that it tests, and their
// values.
pub fn flag_table(count: Size, rows: [List<(Int, Int)>], policy: Str = "first") -> Text {
  cells = rows.map(row => row.map(((input, value)) => (input, "{value}")))
  numbered_inputs(List.filled(count, 1)) + numbered_table("t", policy, count, cells)
}

// The ranks that ask about the inputs in the order that they're declared.
pub fn declared_ranks(book: Book) -> List<Int> { book.inputs.map(_ => 0) }

pub fn compile_fully(book: Book, ranks: [Int]) -> Compiled {
  var budget = Budget.unlimited()
  compile.compile(book, ranks, edit budget)
}

pub fn lay_out_all(book: Book, ranks: [Int]) -> (Compiled, Layout) {
  compiled = compile_fully(book, ranks)
  (compiled, layout.lay_out(book, compiled, List.filled_by(book.tables.size, at => Size(at))))
}

pub fn answer_for(tree: Diagram, reader: [Int]) -> List<Int> {
  var id = tree.root
  loop {
    match tree.nodes[id] {
      :answer(answer) => return answer
      :ask(input, branches) => id = next_node(branches, reader[input])
    }
  }
}

pub fn rows_found(nodes: [split.Node], id: Size, reader: [Int]) -> List<Size> {
  match nodes[id] {
    :found(rows) => rows
    :ask(input, branches) => rows_found(nodes, next_node(branches, reader[input]), reader)
    :both(first, second) => rows_found(nodes, first, reader) + rows_found(nodes, second, reader)
  }
}

fn next_node(branches: [Branch], value: Int) -> Size {
  taken = branches.first_where(branch => value <= branch.high) else panic("no branch")
  taken.next
}
