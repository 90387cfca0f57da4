// A layout's power of ten.

import doubles { Field, Layout }
import ./plain_records { Outcome }
import ./record_helpers { atom, pdb, record, records_by_both, refused, xyz }

const pdb_text = "REMARK 1.2.3 isn't a number\n"
  + "ATOM      1  N   ALA A   1      12.500   5.000  -2.500  1.00  0.00           N\n"
  + "HETATM    2  O   HOH A   2      20.000-125.000-100.000\n"

test "a PDB file is read in nanometres" {
  expect records_by_both(pdb(-1), pdb_text)
    == Outcome { records: [record(2, [1.25, 0.5, -0.25]), record(3, [2.0, -12.5, -10.0])] }
}

test "the power 0 is the same as none" {
  with_none = Layout([:columns(31, 38), :columns(39, 46), :columns(47, 54)], ["ATOM", "HETATM"])
  expect records_by_both(each(pdb(0), with_none), pdb_text)
    == Outcome { records: [record(2, [12.5, 5.0, -2.5]), record(3, [20.0, -125.0, -100.0])] }
}

test "an XYZ file is read in picometres" {
  expect records_by_both(xyz(2), "2\nwater\nO 0 -0.0 .5\nH 1.25 -3. 2.5e1")
    == Outcome { records: [record(3, [0.0, -0.0, 50.0]), record(4, [125.0, -300.0, 2500.0])] }
}

test "an mmCIF file is read with a power" {
  layout = Layout([:word(11), :word(12), :word(13)], ["ATOM", "HETATM"], power: 1)
  expect records_by_both(layout, `ATOM 1 O "O5'" . DA A 1 1 ? 1.5 -2.25 5E-1 1.00` + "\n")
    == Outcome { records: [record(1, [15.0, -22.5, 5.0])] }
}

test "a refusal is just as it is without a power" {
  (power, numbers) = each((3, [2000.0, 1000.0]), (0, [2.0, 1.0]))
  expect records_by_both(Layout([:word(2), :word(1)], power: power), "1 2\n3 4e\n5 6\n")
    == Outcome { ..refused(2, :word(2), :malformed(none), 8), records: [record(1, numbers)] }
}

test "one power serves every field" {
  layout = Layout([:columns(55, 60), :columns(31, 38)], ["ATOM"], power: -1)
  records = [record(1, [0.05, 1.1104])]
  expect records_by_both(layout, "{atom}  0.50 20.00\n{atom}\n")
    == Outcome { ..refused(2, :columns(55, 60), :missing, 121), records }
}

test "a zero keeps its sign" {
  power = each(30, -30)
  zeros = Outcome { records: [record(1, [0.0, -0.0])] }
  expect records_by_both(Layout([:word(1), :word(2)], power: power), each("0 -0", "0 -0\n"))
    == zeros
  expect records_by_both(
    Layout([:columns(1, 8), :columns(9, 16)], power: power),
    "   0.000  -0.000\n",
  ) == zeros
}

// Returns what a number comes to, which has to be the same in columns and as a word.
fn converted(number: Str, power: Int) -> F64 {
  line = number.pad_start(8)
  as_word = records_by_both(Layout([:word(1)], power: power), line + "\n")
  expect records_by_both(Layout([:columns(1, line.size)], power: power), line + "\n") == as_word
  F64.from_bits(as_word.records[0].1[0])
}

test "a number is rounded once, where multiplying or dividing its double would be off" {
  expect converted("1.100", 2) == 110.0 and 1.1 * 100.0 != 110.0
  expect converted("0.070", -1) == 0.007 and 0.07 / 10.0 != 0.007
  expect converted("900719925474099.3", 1) == 9007199254740992.0
  expect converted("900719925474099.300000000000000000001", 1) == 9007199254740994.0
}

test "only the converted number has to fit in a double" {
  expect converted("1e310", -10) == 1e300
  expect converted("1e-330", 30) == 1e-300
  expect converted("1.234567e-320", 20) == 1.234567e-300
  expect converted("5e-294", -30).bits() == 1
  expect converted("-1e300", 10) == -F64.infinity()
  expect converted("-1e-300", -30).bits() == 1 << 63
}

test "each number is converted once, though the common path gives up partway through a line" {
  layout = Layout([:columns(1, 8), :columns(9, 16), :columns(17, 40)], power: -1)
  last = each("30", "30.000000000000000000001")
  expect records_by_both(layout, "  10.000     2e1{last.pad_start(24)}\n")
    == Outcome { records: [record(1, [1.0, 2.0, 3.0])] }
}
