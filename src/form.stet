// What a table is compiled to, and what it means for that to be right.
import ./book { Table, Test }
import ./diagram { Axis, Diagram }
import ./meaning
import ./split { Split }

// A table is one diagram, whose answers are positions in the table's offers, unless it collects and
// is shorter when it's split. It then has a diagram for each test that another table makes of it.
pub type Form = whole(Diagram) | split(Split, tests: Map<Test, Diagram>)

pub spec fn Form.is_orderly(self, axes: [Axis]) -> Bool {
  match self {
    :whole(tree) => tree.is_orderly(axes)
    :split(groups, tests) => groups.is_orderly(axes)
      and every _, tree in tests { tree.is_orderly(axes) }
  }
}

pub spec fn gives_offers(forms: [Form], tables: [Table], reader: [Int]) -> Bool {
  every at, form in forms { form.is_right_for(tables, at, reader) }
}

pub spec fn Form.is_right_for(self, tables: [Table], at: Size, reader: [Int]) -> Bool {
  match self {
    :whole(tree) => tree.answer(reader) == meaning.offers(tables, at, reader)
    :split(groups, tests) => at < tables.size
      and tables[at].policy is :collect
      and (every row: Int {
        groups.finds(reader, row) == meaning.matches_row(tables, at, row, reader)
      })
      and every condition, tree in tests {
        (tree.answer(reader).size > 0)
          == meaning.passes(tables, Size(tables.size), condition, reader)
      }
  }
}
