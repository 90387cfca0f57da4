// Reads one line, which may arrive in pieces, in the same memory however long it is.
//
// Whether a line is a record may depend on bytes that come after its fields, so it reads the fields
// of every line, and only judges them at the end.

import ./field_reader { Fault, FieldReader, white_space }
import ./layouts { Layout, max_fields }

pub type LineReader {
  pub readonly layout: Layout,
  pub readonly size: Size = 0,
  is_blank: Bool = true,
  // This has the line's first bytes, with room for the longest beginning.
  head: List<u8>,
  readers: List<FieldReader>,
}

pub fn LineReader.new(take layout: Layout) -> LineReader {
  var head = List<u8>()
  for beginning in layout.beginnings { head.grow_to(beginning.size, 0) }
  readers = layout.fields.map(field => FieldReader(field))
  LineReader { layout, head, readers }
}

pub fn LineReader.start_line(edit self) {
  @size = 0
  @is_blank = true
  for edit reader in @readers { reader.start_line() }
}

// Reads the line's next piece.
pub fn LineReader.read(edit self, piece: [u8]) {
  require @size + piece.size <= Size.largest()

  for at in @size..min(@size + piece.size, @head.size) { @head[at] = piece[at - @size] }
  @is_blank = @is_blank and piece.skip(0, white_space) == piece.size
  for edit reader in @readers { reader.read(piece) }
  @size += piece.size
}

// Says that the line is a record if it ends here, unless it's one of those that are skipped.
pub fn LineReader.is_record(self) -> Bool {
  not @is_blank and @layout.allows_beginning(@head.first_items(@size))
}

// Stores the number in each field, if the line ends here. Fails with the earliest fault, and of
// those the leftmost field's.
pub fn LineReader.store_values(self, edit values: [F64; max_fields]) fails Fault {
  var first: Fault? = none
  for i, reader in @readers {
    values[i] = reader.value() catch fault {
      if first is some(other) and not fault.comes_before(other) { continue }
      first = fault
      continue
    }
  }

  if first is some(fault) { fail fault }
}
