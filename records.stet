// Reads records, such as the atoms of a PDB, mmCIF or XYZ file: a few numbers from each line.

part of doubles

pub type Field = layouts.Field
pub type Layout = layouts.Layout
pub type BadLayout = layouts.BadLayout
pub type Flaw = field_reader.Flaw

// `line` counts from 1, and `offset` counts bytes from 0 in the whole input. It's that of the first
// byte that the field can't have, or just past a field that ends while a digit is still needed, or
// the line's end if the field is missing.
pub data BadRecord { line: Int, field: Field, flaw: Flaw, offset: Size }

BadRecord is Shown {
  fn text(self) -> Text {
    problem = match @flaw {
      :missing => "missing number: found the end of the line"
      :malformed(none) => "malformed number: found the end of the field"
      :malformed(some(byte)) => "malformed number: found {byte_text(byte)}"
    }

    "line {@line}, {@field}: {problem} at offset {@offset}"
  }
}

// Reads a layout's records from chunks that may be cut anywhere. Once it's made, it allocates
// nothing, however long a line or a number is.
pub unique type RecordStream {
  // This is how many lines have ended.
  line_count: Size = 0,
  // This is the offset at which the next one starts, and what has been read of it.
  line_start: Size = 0,
  line: LineReader,
  // A carriage return is kept from `line` until the next byte shows that it's part of it.
  holds_return: Bool = false,
  refusal: BadRecord? = none,
}

pub fn RecordStream.new(take layout: Layout) -> RecordStream {
  RecordStream { line: LineReader(layout) }
}

// Calls `visit` for each record whose line ends in the chunk, with the line's number and the
// record's numbers in the layout's order. If it fails, all the records before the refused one have
// been visited, and every later call fails in the same way.
pub fn RecordStream.push(edit self, chunk: [u8], visit: fn(Int, [F64])) fails BadRecord {
  if @refusal is some(refusal) { fail refusal }
  if chunk.size > Size.largest() - @size() { positions_ran_out() }

  var at: Size = 0
  loop {
    if @size() == @line_start { at = @read_whole_lines(chunk, at, visit) }
    end = at + chunk[at..].find_or_end('\n')
    @extend_line(chunk[at..end])
    if end == chunk.size { return }
    @visit_line(visit)
    @next_line()
    at = end + 1
  }
}

// Ends the input. If no line feed followed the last line, it's only visited or refused now.
pub fn RecordStream.finish(take self, visit: fn(Int, [F64])) fails BadRecord {
  if @refusal is some(refusal) { fail refusal }
  @release_return()
  @visit_line(visit)
}

// This is how many bytes have been read.
fn RecordStream.size(self) -> Int { @line_start + @line.size + Int(@holds_return) }

// Reads lines by the common path, from the start of one. Returns the start of the first that it
// declines, or that the chunk cuts.
simd fn RecordStream.read_whole_lines(
  edit self,
  chunk: [u8],
  from: Size,
  visit: fn(Int, [F64]),
) -> Size {
  require from <= chunk.size

  layout = @line.layout
  var at = from, count = @line_count, values = [0.0; max_fields]
  loop {
    end = whole_line.find_end(chunk, at)
    if end == chunk.size { break }
    line = without_return(chunk[at..end])
    if count >= layout.skip and layout.allows_beginning(line) {
      if not whole_line.store_values(layout, line, edit values) { break }
      visit(count + 1, values[..layout.fields.size])
    }

    count += 1
    at = end + 1
  }

  @line_count = count
  @line_start += at - from
  at
}

inline fn without_return(text: [u8]) -> [u8] {
  if text.last() == '\r' { text[..text.size - 1] } else { text }
}

// Reads more of a line, from a piece that has no line feed.
fn RecordStream.extend_line(edit self, piece: [u8]) {
  last = piece.last() else return
  @release_return()
  @line.read(without_return(piece))
  @holds_return = last == '\r'
}

fn RecordStream.release_return(edit self) {
  if @holds_return { @line.read("\r") }
  @holds_return = false
}

// Visits or refuses the line that has just ended, if it's a record.
fn RecordStream.visit_line(edit self, visit: fn(Int, [F64])) fails BadRecord {
  if @line_count < @line.layout.skip or not @line.is_record() { return }

  var values = [0.0; max_fields]
  @line.store_values(edit values) catch fault {
    offset = @line_start + fault.at
    refusal = BadRecord { line: @line_count + 1, field: fault.field, flaw: fault.flaw, offset }
    @refusal = refusal
    fail refusal
  }

  visit(@line_count + 1, values[..@line.layout.fields.size])
}

// Moves past a line feed.
fn RecordStream.next_line(edit self) {
  @line_count += 1
  @line_start = @size() + 1
  @line.start_line()
  @holds_return = false
}
