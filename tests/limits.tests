// The wrong answers that README.md warns of, which a layout can't tell from good input.

import ./plain_records { Outcome }
import ./record_helpers { atom, cif, pdb, record, records_by_both, water, xyz }

test "an XYZ file's cell vectors are atoms, and an extra column is taken for x" {
  expect records_by_both(xyz(), "1\nwater\nO 1 2 3\nVEC1 10 0 0\n")
    == Outcome { records: [record(3, [1.0, 2.0, 3.0]), record(4, [10.0, 0.0, 0.0])] }
  expect records_by_both(xyz(), "1\nwater\nO 8 1.5 2.5 3.5\n")
    == Outcome { records: [record(3, [8.0, 1.5, 2.5])] }
}

test "a PDB file's models are merged" {
  expect records_by_both(pdb(), "MODEL        1\n{atom}\nENDMDL\nMODEL        2\n{water}\nENDMDL\n")
    == Outcome { records: [record(2, [11.104, 6.134, -6.504]), record(5, [12.5, 5.0, -2.5])] }
}

test "a serial number of six digits can shift a PDB line's columns" {
  expect records_by_both(pdb(), "ATOM  100000  N   ALA A   1    1112.3451212.3451312.345\n")
    == Outcome { records: [record(1, [1112.34, 51212.34, 51312.34])] }
}

test "mmCIF rows are only known by their beginning" {
  row = "1 O O . DA A 1 1 ? 1 2 3"
  expect records_by_both(cif(), "{row}\n") == Outcome {}
  expect records_by_both(cif(), each("\nATOM {row} ATOM {row}\n", ";\nATOM {row}\n;\n"))
    == Outcome { records: [record(2, [1.0, 2.0, 3.0])] }
}
