import doubles { BadRecord, Field, Layout, RecordStream }
import ./plain_records { Outcome }
import ./record_helpers { pdb, record, records_by_both, records_by_package, refused, xyz }

const touching_fields = "HETATM    2  O   HOH A   2      12.345-123.456-100.001"

test "a PDB file gives its atoms, though their fields touch" {
  text = "REMARK 1.2.3 isn't a number\n"
    + "ATOM      1  N   ALA A   1      11.104   6.134  -6.504  1.00  0.00           N\n"
    + "TER\n{touching_fields}\nEND\n"
  records = [record(2, [11.104, 6.134, -6.504]), record(4, [12.345, -123.456, -100.001])]
  expect records_by_both(pdb(), text) == Outcome { records }
}

test "a carriage return never fills a column" {
  short = touching_fields[..touching_fields.size - 1]
  expect records_by_both(pdb(), short + each("\r\n", "\r", "\r\r\n", "\rx"))
    == refused(1, :columns(47, 54), :missing, 53)
}

test "an mmCIF file gives its atoms, in the layout's order" {
  text = """
    loop_
    _atom_site.group_PDB
    ATOM 1 O "O5'" . DA A 1 1 ? 1.5 -2.25 3e1 1.00
    #
    HETATM 2 C 'C1'A B' . LIG B 2 . ? 4 5 6
    """
  expect records_by_both(Layout([:word(11), :word(12), :word(13)], ["ATOM", "HETATM"]), text)
    == Outcome { records: [record(3, [1.5, -2.25, 30.0]), record(5, [4.0, 5.0, 6.0])] }
  expect records_by_both(Layout([:word(13), :word(11)], ["ATOM", "HETATM"]), text)
    == Outcome { records: [record(3, [30.0, 1.5]), record(5, [6.0, 4.0])] }
}

const short_xyz = "3\r\nwater 1.2.3\r\nO 0 -0.0 .5\r\n \r\nH 1 2\r\nH 4 5 6\r\n"

test "an XYZ file gives the atoms before one that lacks a coordinate" {
  expect records_by_both(xyz(), short_xyz)
    == Outcome { ..refused(5, :word(4), :missing, 37), records: [record(3, [0.0, -0.0, 0.5])] }
}

test "a refusal is final" {
  var stream = RecordStream(xyz()), lines = List<Int>()
  refusal = BadRecord { line: 5, field: :word(4), flaw: :missing, offset: 37 }
  for chunk in [short_xyz, "H 7 8 9\n", ""] {
    expect stream.push(chunk, (line, _) => lines.push(line)) fails e and e == refusal
  }

  expect stream.finish((line, _) => lines.push(line)) fails e and e == refusal
  expect lines == [3]
}

test "a record is handed over as soon as its line ends" {
  var stream = RecordStream(Layout([:word(1)])), lines = List<Int>()
  for (chunk, visited) in [("1 x", 0), ("\r", 1), ("", 1), ("\n2 x\r", 2), ("\n3", 2)] {
    stream.push(chunk, (line, _) => lines.push(line))
    expect lines.size == visited
  }

  stream.finish((line, _) => lines.push(line))
  expect lines == [1, 2, 3]
}

test "a record is refused as soon as its line ends" {
  var stream = RecordStream(Layout([:word(1)]))
  stream.push("x", (_, _) => {})
  expect stream.push(each("\r", "\n"), (_, _) => {}) fails BadRecord { line: 1, .. }
}

test "malformed columns are refused at the earliest offset, and then the leftmost field" {
  (left, right) = (Field.columns(1, 4), Field.columns(5, 8))
  layout = Layout(each([left, right], [right, left]))
  expect records_by_both(layout, "1 2    3") == refused(1, left, :malformed('2'), 2)
  expect records_by_both(layout, "       3") == refused(1, left, :malformed(none), 4)
  expect records_by_both(layout, "  1e5678") == refused(1, left, :malformed(none), 4)
  expect records_by_both(layout, "1.5 x") == refused(1, right, :malformed('x'), 4)
  expect records_by_both(layout, "  1ex") == refused(1, left, :malformed(none), 4)
  expect records_by_both(layout, "  1e") == refused(1, left, :malformed(none), 4)
  expect records_by_both(layout, "1e") == refused(1, left, :missing, 2)
}

test "so are words" {
  layout = Layout([:word(3), :word(2)])
  expect records_by_both(layout, "C ? x") == refused(1, :word(2), :malformed('?'), 2)
  expect records_by_both(layout, "C 1e") == refused(1, :word(2), :malformed(none), 4)
  expect records_by_both(layout, `C 1 "2"`) == refused(1, :word(3), :malformed('"'), 4)
  expect records_by_both(layout, "'C 1 2\nC 3 4") == refused(1, :word(2), :missing, 6)
}

test "words and numbers may have any length" {
  text = "x".repeat(1_000_000) + " 9007199254740993." + "0".repeat(1_000_000) + "1 -1e999"
  expect records_by_package(Layout([:word(2), :word(3)]), text + each("", "\n"), [
    each(0, 500_000, 1_500_000),
  ]) == Outcome { records: [record(1, [9007199254740994.0, -F64.infinity()])] }
}

test "a field may be one column, and a record may have sixteen" {
  expect records_by_both(Layout([:columns(1, 1), :columns(2, 2)]), "12")
    == Outcome { records: [record(1, [1.0, 2.0])] }

  places = List.filled_by(16, i => 16 - i)
  text = places.reversed().map(place => "{place}").join(" ") + "\n"
  expect records_by_both(Layout(places.map(place => Field.word(place))), text)
    == Outcome { records: [record(1, places.map(place => F64(place)))] }
}

test "a beginning may be white space, or reach into a field" {
  layout = Layout([:columns(1, 2)], [" ", "12.5", "x?!"])
  expect records_by_both(layout, "   \n12.5\n12.\nx?\n 7\n1\n")
    == Outcome { records: [record(2, [12.0]), record(5, [7.0])] }
}

test "a layout's numbers may be as large as an Int" {
  far = Int.max_value()
  field = each(Field.word(far), Field.columns(1, far), Field.columns(far, far))
  expect records_by_both(Layout([field]), "\n12\n") == refused(2, field, :missing, 3)
  expect records_by_both(Layout([field], skip: far), "\n12\n") == Outcome {}
}

fn message(field: Field, text: Str) -> Text? {
  records_by_both(Layout([field]), text).refusal.map(refusal => "{refusal}")
}

test message {
  :word(2), "\nC"       => "line 2, word 2: missing number: found the end of the line at offset 2"
  :word(2), "C ?"       => "line 1, word 2: malformed number: found '?' at offset 2"
  :columns(1, 3), "1e " => "line 1, columns 1-3: malformed number: found 0x20 at offset 2"
}

expect message(:columns(1, 2), "1e")
  == "line 1, columns 1-2: malformed number: found the end of the field at offset 2"
