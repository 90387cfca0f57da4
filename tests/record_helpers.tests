// What the tests of records share: lines, layouts, and ways to read a text and to write its
// outcome.

import doubles { BadRecord, Field, Flaw, Layout, RecordStream }
import ./plain_records { Outcome, records_by_model }

pub const atom = "ATOM      1  N   ALA A   1      11.104   6.134  -6.504"
pub const water = "HETATM    2  O   HOH A   2      12.500   5.000  -2.500"
pub const mark = "\u{feff}"

pub fn pdb(power: Int = 0) -> Layout {
  Layout([:columns(31, 38), :columns(39, 46), :columns(47, 54)], ["ATOM", "HETATM"], power: power)
}

pub fn cif(power: Int = 0) -> Layout {
  Layout([:word(11), :word(12), :word(13)], ["ATOM", "HETATM"], power: power)
}

pub fn xyz(power: Int = 0) -> Layout {
  Layout([:word(2), :word(3), :word(4)], skip: 2, power: power)
}

pub fn record(line: Int, values: [F64]) -> (Int, List<u64>) {
  (line, values.map(value => value.bits()))
}

pub fn refused(line: Int, field: Field, flaw: Flaw, offset: Size) -> Outcome {
  Outcome { refusal: BadRecord { line, field, flaw, offset } }
}

// Reads the text with a RecordStream. The cuts are positions in the text, in order.
pub fn records_by_package(layout: Layout, text: [u8], cuts: [Int]) -> Outcome {
  var outcome = Outcome {}, stream = RecordStream(layout), start = 0
  {
    for end in cuts + [text.size] {
      stream.push(text[start..end], (line, values) => outcome.records.push(record(line, values)))
      start = end
    }

    stream.finish((line, values) => outcome.records.push(record(line, values)))
  } catch e {
    outcome.refusal = e
  }

  outcome
}

// Returns the package's outcome, which has to be the model's whether the text is whole, cut in two
// anywhere or given a byte at a time.
pub fn records_by_both(layout: Layout, text: [u8]) -> Outcome {
  whole = records_by_package(layout, text, [])
  expect records_by_model(layout, text) == whole
  for cut in 0..=text.size { expect records_by_package(layout, text, [cut]) == whole }
  expect records_by_package(layout, text, List.filled_by(text.size, at => at)) == whole
  whole
}
