// Where a line of records starts and ends.

import doubles { Layout, Malformed }
import ./plain_records { Outcome }
import ./record_helpers { atom, cif, mark, pdb, record, records_by_both, refused, water, xyz }

test "an mmCIF row may be indented" {
  text = "  ATOM 1 O O . DA A 1 1 ? 1.5 2.5 3.5\n"
    + "HETATM 2 O O . HOH B 2 . ? 4 5 6\n"
    + "\t ATOM 3 C C . DA A 1 1 ? 7 8 9\n"
  records = [record(1, [1.5, 2.5, 3.5]), record(2, [4.0, 5.0, 6.0]), record(3, [7.0, 8.0, 9.0])]
  expect records_by_both(cif(), text) == Outcome { records }
}

test "an indented header line that starts like a row is refused, unless it's skipped" {
  expect records_by_both(cif(), " ATOMIC MODEL\n") == refused(1, :word(11), :missing, 13)
  expect records_by_both(Layout([:word(11)], ["ATOM"], skip: 1), " ATOMIC MODEL\n") == Outcome {}
}

test "a line of columns still has to start with a beginning" {
  expect records_by_both(pdb(), " {atom}\n") == Outcome {}
}

test "a beginning follows all of a line's white space, or none of it" {
  expect records_by_both(Layout([:word(2)], [" x"]), " x 1\n  x 2\nx 3\n")
    == Outcome { records: [record(1, [1.0])] }
}

test "lines may end in carriage returns" {
  (first, second) = ([11.104, 6.134, -6.504], [12.5, 5.0, -2.5])
  expect records_by_both(pdb(), "{atom}\r{water}\r{atom}\r")
    == Outcome { records: [record(1, first), record(2, second), record(3, first)] }
  expect records_by_both(xyz(), "1\rwater\rO 1 2 3\r")
    == Outcome { records: [record(3, [1.0, 2.0, 3.0])] }
}

test "line endings may be mixed, and a carriage return doesn't separate words" {
  records = [record(1, [1.0, 2.0]), record(2, [3.0, 4.0]), record(4, [5.0, 6.0])]
  expect records_by_both(Layout([:word(1), :word(2)]), "1 2\r\n3 4\r\r\n5 6\n\r7\r8")
    == Outcome { ..refused(6, :word(2), :missing, 17), records }
}

expect records_by_both(Layout([:columns(1, 2)]), "1\r") == refused(1, :columns(1, 2), :missing, 1)

test "skipping counts lines, and not the bytes of their endings" {
  expect records_by_both(Layout([:word(1)], skip: 2), each("x\r\n\n7", "x\n\r7", "x\r\n7\r7"))
    == Outcome { records: [record(3, [7.0])] }
  expect records_by_both(Layout([:word(1)], skip: 1), "{mark}\r\n7\n")
    == Outcome { records: [record(2, [7.0])] }
}

test "a carriage return ends a line even inside quotes" {
  expect records_by_both(Layout([:word(2)]), "'a\rb' 7\r") == refused(1, :word(2), :missing, 2)
}

test "a byte-order mark is no part of line 1" {
  expect records_by_both(pdb(), "{mark}{atom}\n{water}\n")
    == Outcome { records: [record(1, [11.104, 6.134, -6.504]), record(2, [12.5, 5.0, -2.5])] }
  expect records_by_both(cif(1), "{mark} ATOM 1 O O . DA A 1 1 ? 1.5 2.5 3.5\r")
    == Outcome { records: [record(1, [15.0, 25.0, 35.0])] }
}

test "offsets count a mark" {
  layout = Layout([:word(1), :word(2)])
  expect records_by_both(layout, mark) == Outcome {}
  expect records_by_both(layout, "{mark}1 x") == refused(1, :word(2), :malformed('x'), 5)
}

test "a mark counts in a missing field's offset, and fills no column" {
  expect records_by_both(pdb(), "{mark}{atom[..53]}\r\n")
    == refused(1, :columns(47, 54), :missing, 56)
}

test "a beginning can't match the file's own mark" {
  expect records_by_both(Layout([:word(2)], ["{mark}A"]), "{mark}A 1\n{mark}A 2\n")
    == Outcome { records: [record(2, [2.0])] }
}

test "a second mark, a later one and part of one are ordinary bytes" {
  layout = Layout([:word(1), :word(2)])
  expect records_by_both(layout, "{mark}{mark}1 2") == refused(1, :word(1), :malformed(0xef), 3)
  expect records_by_both(layout, concat([mark.bytes[..2], each("", "1 2")]))
    == refused(1, :word(1), :malformed(0xef), 0)
  expect records_by_both(layout, "1 2\n{mark}3 4")
    == Outcome { ..refused(2, :word(1), :malformed(0xef), 4), records: [record(1, [1.0, 2.0])] }
}

test "part of a mark can be a beginning, or all of a line" {
  piece = mark.bytes[..each(1, 2)]
  expect records_by_both(Layout([:word(2)], [piece]), concat([piece, " 7\n8 9"]))
    == Outcome { records: [record(1, [7.0])] }
  expect records_by_both(Layout([:word(2)]), concat([piece, each("", "\n", "\r\n1 2")]))
    == refused(1, :word(2), :missing, piece.size)
}

test "plain numbers still refuse a mark" {
  refusal = Malformed { position: 0, found: 0xef }
  var stream = doubles.Stream()
  expect stream.push("{mark}1 2", _ => {}) fails e and e == refusal
  expect doubles.parse("{mark}1") fails e and e == refusal
}
