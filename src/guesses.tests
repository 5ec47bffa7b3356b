import ./helpers { flag_table }
import ./pairing
import ./parse

test "a collect row that reads one offer of a collect table shares only that offer's inputs" {
  inputs = ["a", "b", "c", "tenure"].map(name => "input {name}: 0..1\n").join("")
  perks = "table perks: collect\na | b | c\n1 | - | - => x\n- | 1 | - => y\n- | - | 1 => z\n"
  inserts = "table tier: first\ntenure\n1 => gold\ntable inserts: collect\nperks | tier\n"
    + "x | gold => i\ny | gold => j\nz | none => k"
  book = parse.parse(inputs + perks + inserts)
  expect shared_inputs(book, reach.of_tables(book)) == Map.of_pairs([(Size(3), 3)])
}

test "where two versions pair their inputs in different ways, the order goes along the pairs" {
  older = flag_table(6, [[(0, 1), (3, 1)], [(1, 1), (4, 1)], [(2, 1), (5, 1)]])
  newer = flag_table(6, [[(0, 1), (4, 1)], [(1, 1), (5, 1)], [(2, 1), (3, 1)]])
  joint = pairing.joint_book(parse.parse(newer), parse.parse(older))
  expect joint_orders(joint, [])[0] == [0, 4, 1, 5, 2, 3]
}

test "the declared order is known among the guesses, and leaves out inputs that no row tests" {
  starts = starting_orders(parse.parse(flag_table(4, [[(3, 1)], [(0, 1)], [(2, 1)], [(2, 0)]])))
  expect starts == StartingOrders { all: [[3, 0, 2], [2, 3, 0], [0, 2, 3]], declared: [0, 2, 3] }
}
