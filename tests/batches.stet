// Reads a text with batches alone, for src/batch.tests and large.stet. It has no Stream, so it
// can't fall back on reading numbers one at a time.

import ../src/batch { Batch, margin, min_text_size }
import ../src/visits { Visits }

// `numbers` has the bits of those that came before any batch that was declined.
pub data Outcome { numbers: List<u64> = [], is_declined: Bool = false }

// Adds the white space that batches need on each side.
pub fn pad(text: [u8]) -> List<u8> {
  concat([" ".repeat(margin), text, " ".repeat(min_text_size)])
}

pub fn read(text: [u8]) -> Outcome {
  padded = pad(text)
  var reader = Batch(), at: Size = margin, numbers = List<u64>(), visits = Visits()
  while at + min_text_size <= padded.size {
    at = reader.read(padded, at) else return Outcome { numbers, is_declined: true }
    reader.visit_each(edit visits, (edit record, value) => {
      record.visit(value, number => numbers.push(number.bits()))
    })
  }

  Outcome { numbers }
}
