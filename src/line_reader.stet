// Reads one line, which may arrive in pieces, in the same memory however long it is.
//
// Whether a line is a record may depend on bytes that come after its fields, so it reads the fields
// of every line, and only judges them at the end.

import ./field_reader { Fault, FieldReader }
import ./findings { answer_of, finding_of }
import ./layouts { Field, Layout, max_fields }
import ./lines { FieldFault, first_fault }
import ./white_space { white_space_set }

spec data Line { bytes: List<u8> }

pub type LineReader {
  pub readonly layout: Layout,
  pub readonly size: Size = 0,
  // This is how many bytes of white space it starts with.
  indent: Size = 0,
  // These have its first bytes, and the first after the indent, with room for the longest
  // beginning.
  head: List<u8>,
  unindented_head: List<u8>,
  readers: List<FieldReader>,
  given: ProofOnly<Line> = proof_only(Line { bytes: [] }),
} where readers.size == layout.fields.size
  claim @size == @given.bytes.size, @indent == lines.indent_of(@given.bytes)
  claim every beginning in @layout.beginnings { beginning.size <= @head.size }
  claim @unindented_head.size == @head.size
  claim is_head(@head, @given.bytes, 0), is_head(@unindented_head, @given.bytes, @indent)
  claim every i, reader in @readers { has_read(reader, @layout.fields[i], @given.bytes) }

// Says that `head` has as much as fits of the line, from a position on.
spec fn is_head(head: [u8], line: [u8], from: Size) -> Bool {
  every at in 0..min(line.size - from, head.size) { head[at] == line[from + at] }
}

spec fn has_read(reader: FieldReader, field: Field, line: [u8]) -> Bool {
  reader.field == field
    and reader.size == line.size
    and reader.finding() == finding_of(field, line, line.size)
}

// This is the line so far.
pub spec fn LineReader.bytes(self) -> [u8] { @given.bytes }

pub fn LineReader.new(take layout: Layout) -> LineReader {
  claim result.layout == old layout, result.bytes() == []
  claim never panics

  var head = List<u8>()
  for i, beginning in layout.beginnings {
    invariant every earlier in layout.beginnings[..i] { earlier.size <= head.size }

    head.grow_to(beginning.size, 0)
  }

  readers = layout.fields.map(field => FieldReader(field))
  LineReader { layout, head, unindented_head: head, readers }
}

pub fn LineReader.start_line(edit self) {
  claim @bytes() == []

  @size = 0
  @indent = 0
  for edit reader in @readers { reader.start_line() }
  @given = proof_only(Line { bytes: [] })
}

// Reads the line's next piece.
pub fn LineReader.read(edit self, piece: [u8]) {
  spec before = (old self).bytes()
  require @size + piece.size <= Size.largest()
  claim @bytes() == before + piece
  claim never panics

  spaces = if @indent == @size { piece.skip(0, white_space_set) } else { 0 }
  copy_what_fits(edit @head, @size, piece)
  copy_what_fits(edit @unindented_head, @size - @indent, piece[spaces..])
  @indent += spaces
  for i in 0..@readers.size {
    invariant every k in 0..i { has_read(@readers[k], @layout.fields[k], before + piece) }
    invariant every k in i..@readers.size { has_read(@readers[k], @layout.fields[k], before) }

    proof findings.pieces_join(@layout.fields[i], before, piece, piece.size)
    @readers[i].read(piece)
  }

  @size += piece.size
  @given = proof_only(Line { bytes: before + piece })
}

inline fn copy_what_fits(edit head: [u8], at: Size, piece: [u8]) {
  kept = min(piece.size, head.size - at)
  if kept > 0 { head[at..at + kept].copy_from(piece[..kept]) }
}

// Says that the line is a record if it ends here, unless it's one of those that are skipped.
pub fn LineReader.is_record(self) -> Bool {
  claim result == lines.is_record(@layout, @bytes())
  claim never panics

  if @indent == @size { return false }
  @layout.allows_head(@head.first_items(@size), () => @unindented_head.first_items(@size - @indent))
}

spec fn as_spec(fault: Fault?) -> FieldFault? {
  Fault { field, flaw, at } = try fault
  FieldFault { field, flaw, at }
}

// Stores the number in each field, if the line ends here. Fails with the earliest fault, and of
// those the leftmost field's.
pub fn LineReader.store_values(self, edit values: [F64; max_fields]) fails Fault {
  spec fields = @layout.fields
  claim if succeeds { lines.hold_values(@layout, fields.size, @bytes(), values) }
  claim if fails fault {
    first_fault(fields, fields.size, @bytes()) == as_spec(fault) and fault.at <= @size
  }

  claim never panics

  var first: Fault? = none
  for i, reader in @readers {
    invariant first_fault(fields, i, @bytes()) == as_spec(first)
    invariant if first is some(fault) {
      fault.at <= @size
    } else {
      lines.hold_values(@layout, i, @bytes(), values)
    }

    prove answer_of(fields[i], @bytes()) == reader.finding().answer(reader.field, reader.size)
    values[i] = reader.value(@layout.power) catch fault {
      if first is some(other) and not fault.comes_before(other) { continue }
      first = fault
      continue
    }
  }

  if first is some(fault) { fail fault }
}
