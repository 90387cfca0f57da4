// Where a line of records starts and ends.

import doubles { Layout, Malformed }
import ./plain_records { Outcome }
import ./records { cif, outcome_of, pdb, record, refused, xyz }

pub const atom = "ATOM      1  N   ALA A   1      11.104   6.134  -6.504"
pub const water = "HETATM    2  O   HOH A   2      12.500   5.000  -2.500"
const mark = "\u{feff}"

test "an mmCIF row may be indented" {
  text = "  ATOM 1 O O . DA A 1 1 ? 1.5 2.5 3.5\n"
    + "HETATM 2 O O . HOH B 2 . ? 4 5 6\n"
    + "\t ATOM 3 C C . DA A 1 1 ? 7 8 9\n"
  records = [record(1, [1.5, 2.5, 3.5]), record(2, [4.0, 5.0, 6.0]), record(3, [7.0, 8.0, 9.0])]
  expect outcome_of(cif(), text) == Outcome { records }
}

test "an indented header line that starts like a row is refused, unless it's skipped" {
  expect outcome_of(cif(), " ATOMIC MODEL\n") == refused(1, :word(11), :missing, 13)
  expect outcome_of(Layout([:word(11)], ["ATOM"], skip: 1), " ATOMIC MODEL\n") == Outcome {}
}

test "a line of columns still has to start with a beginning" {
  expect outcome_of(pdb(), " {atom}\n") == Outcome {}
}

test "a beginning follows all of a line's white space, or none of it" {
  expect outcome_of(Layout([:word(2)], [" x"]), " x 1\n  x 2\nx 3\n")
    == Outcome { records: [record(1, [1.0])] }
}

test "lines may end in carriage returns" {
  (first, second) = ([11.104, 6.134, -6.504], [12.5, 5.0, -2.5])
  expect outcome_of(pdb(), "{atom}\r{water}\r{atom}\r")
    == Outcome { records: [record(1, first), record(2, second), record(3, first)] }
  expect outcome_of(xyz(), "1\rwater\rO 1 2 3\r")
    == Outcome { records: [record(3, [1.0, 2.0, 3.0])] }
}

test "line endings may be mixed, and a carriage return doesn't separate words" {
  records = [record(1, [1.0, 2.0]), record(2, [3.0, 4.0]), record(4, [5.0, 6.0])]
  expect outcome_of(Layout([:word(1), :word(2)]), "1 2\r\n3 4\r\r\n5 6\n\r7\r8")
    == Outcome { ..refused(6, :word(2), :missing, 17), records }
}

expect outcome_of(Layout([:columns(1, 2)]), "1\r") == refused(1, :columns(1, 2), :missing, 1)

test "a byte-order mark is no part of line 1" {
  expect outcome_of(pdb(), "{mark}{atom}\n{water}\n")
    == Outcome { records: [record(1, [11.104, 6.134, -6.504]), record(2, [12.5, 5.0, -2.5])] }
  expect outcome_of(cif(1), "{mark} ATOM 1 O O . DA A 1 1 ? 1.5 2.5 3.5\r")
    == Outcome { records: [record(1, [15.0, 25.0, 35.0])] }
}

test "offsets count a mark" {
  layout = Layout([:word(1), :word(2)])
  expect outcome_of(layout, mark) == Outcome {}
  expect outcome_of(layout, "{mark}1 x") == refused(1, :word(2), :malformed('x'), 5)
}

test "a second mark, a later one and part of one are ordinary bytes" {
  layout = Layout([:word(1), :word(2)])
  expect outcome_of(layout, "{mark}{mark}1 2") == refused(1, :word(1), :malformed(0xef), 3)
  expect outcome_of(layout, concat([mark.bytes[..2], each("", "1 2")]))
    == refused(1, :word(1), :malformed(0xef), 0)
  expect outcome_of(layout, "1 2\n{mark}3 4")
    == Outcome { ..refused(2, :word(1), :malformed(0xef), 4), records: [record(1, [1.0, 2.0])] }
}

test "plain numbers still refuse a mark" {
  refusal = Malformed { position: 0, found: 0xef }
  var stream = doubles.Stream()
  expect stream.push("{mark}1 2", _ => {}) fails e and e == refusal
  expect doubles.parse("{mark}1") fails e and e == refusal
}
