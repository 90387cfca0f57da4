// Reads records, such as the atoms of a PDB, mmCIF or XYZ file: a few numbers from each line.

part of doubles

const byte_order_mark = "\u{feff}".bytes

pub type Field = layouts.Field
pub type Layout = layouts.Layout
pub type UnitPower = rounding.UnitPower
pub type BadLayout = layouts.BadLayout
pub type Flaw = field_reader.Flaw

// `line` counts from 1, and `offset` counts bytes from 0 in the whole input. It's that of the first
// byte that the field can't have, or just past a field that ends while a digit is still needed, or
// the line's end if the field is missing.
pub data BadRecord { line: Int, field: Field, flaw: Flaw, offset: Size }

BadRecord is Shown {
  fn text(self) -> Text {
    problem = match @flaw {
      :missing => "missing number: found the end of the line"
      :malformed(none) => "malformed number: found the end of the field"
      :malformed(some(byte)) => "malformed number: found {byte_text(byte)}"
    }

    "line {@line}, {@field}: {problem} at offset {@offset}"
  }
}

spec fn BadRecord.refusal(self) -> Refusal {
  Refusal { line: @line, field: @field, flaw: @flaw, offset: @offset }
}

// Reads a layout's records from chunks that may be cut anywhere. Once it's made, it allocates
// nothing, however long a line or a number is.
pub unique type RecordStream {
  // This is how many bytes have been pushed, including all of the current chunk. After a refusal,
  // it's where the refused line ends.
  size: Size = 0,
  // This is how many lines have ended, and what has been read of the next.
  line_count: Size = 0,
  line: LineReader,
  // While all of the input may yet be a byte-order mark, it's held back from `line`.
  may_be_mark: Bool = true,
  // Between chunks, this says that the last byte was a carriage return. Only `read_chunk` uses it.
  ends_in_return: Bool = false,
  refusal: BadRecord? = none,
  visits: RecordVisits = RecordVisits(),
}
  claim @line_count + @line.size <= @size, not @ends_in_return or @line.size == 0
  claim if @may_be_mark {
    @size < 3 and @line_count == 0 and @line.size == 0 and not @ends_in_return and @refusal is none
  } else {
    @refusal is not none or @size > @line.size or not agrees_with_mark(@line.bytes())
  }

// This is what the stream has made of its input. Its records are those that have been visited.
internal spec fn RecordStream.transcript(self) -> Transcript {
  @transcript_at(@size, @ends_in_return)
}

spec fn RecordStream.transcript_at(self, size: Int, follows_return: Bool) -> Transcript {
  line = if @may_be_mark { byte_order_mark[..@size] } else { @line.bytes() }
  Transcript {
    layout: @line.layout,
    records: @visits.records(),
    refusal: if @refusal is some(bad) { bad.refusal() } else { none },
    line_count: @line_count,
    line_start: size - line.size,
    line,
    follows_return,
  }
}

pub fn RecordStream.new(take layout: Layout) -> RecordStream {
  claim result.transcript() == Transcript { layout: old layout }, result.size == 0

  RecordStream { line: LineReader(layout) }
}

// Calls `visit` for each record whose line ends in the chunk, with the line's number and the
// record's numbers in the layout's order and units. A line ends at a carriage return without
// waiting for a line feed. If it fails, all the records before the refused one have been visited,
// and every later call fails in the same way.
pub fn RecordStream.push(edit self, chunk: [u8], visit: fn(Int, [F64])) fails BadRecord {
  spec before = (old self).transcript()
  claim if floats.are_ieee() { @transcript() == before.read(chunk, chunk.size) }
  claim if fails bad {
    @transcript().refusal == bad.refusal()
  } else {
    @transcript().refusal is none
  }

  claim if before.refusal is not none { @transcript() == before }

  // It only gives up once it has been given more bytes than an offset can count.
  claim @size <= old @size + chunk.size
  claim before positions_ran_out { old @size + chunk.size > 1 << 56 }

  if @refusal is some(refusal) { fail refusal }
  if chunk.size > Size.largest() - @size { positions_ran_out() }
  @read_chunk(
    chunk,
    proof_only(before),
    (edit visits, line, values) => visits.visit(line, values, visit),
  )
}

// Ends the input. If the last line has no ending, it's only visited or refused now.
pub fn RecordStream.finish(take self, visit: fn(Int, [F64])) fails BadRecord {
  spec before = (old self).transcript()
  spec after = before.finished()
  claim if fails bad { after.refusal == bad.refusal() } else { after.refusal is none }
  claim positions_ran_out never called

  // The last record is neither lost nor given twice.
  claim RecordVisits.visit.calls.size == after.records.size - before.records.size
  claim before RecordVisits.visit(_, line, values) {
    after.records == before.records + [Record { line, numbers: lines.bits_of(values) }]
  }

  if @refusal is some(refusal) { fail refusal }
  if @may_be_mark { @line.read(byte_order_mark[..@size]) }
  visit_line(
    @line,
    @line_count + 1,
    @size - @line.size,
    edit @visits,
    (edit visits, line, values) => { visits.visit(line, values, visit) },
  )
}

// `before` is the transcript from before the chunk, here and wherever else it's passed. This says
// that the stream has gone on from that as far as a position.
spec fn RecordStream.has_reached(self, before: Transcript, chunk: [u8], at: Int) -> Bool {
  not floats.are_ieee()
    or @transcript_at(@size - chunk.size + at, follows_return(before, chunk, at))
      == before.read(chunk, at)
}

spec fn follows_return(before: Transcript, chunk: [u8], at: Int) -> Bool {
  if at == 0 { before.follows_return } else { byte_at(chunk, at - 1) == '\r' }
}

// Says that the bytes from a position on are the current line's, and not a mark or more of the last
// ending.
spec fn RecordStream.can_go_on(self, before: Transcript, chunk: [u8], at: Int) -> Bool {
  offset = @size - chunk.size + at
  0 <= at <= chunk.size <= @size
    and @refusal is none
    and @line_count + @line.size <= offset
    and not @may_be_mark
    and not @ends_in_return
    and (offset > @line.size or not agrees_with_mark(@line.bytes() + chunk[at..]))
    and (not follows_return(before, chunk, at) or (@line.size == 0 and byte_at(chunk, at) != '\n'))
}

// Reads a chunk's lines, once it has passed over any of a byte-order mark or of the last chunk's
// line ending.
inline fn RecordStream.read_chunk(
  edit self,
  chunk: [u8],
  before: ProofOnly<Transcript>,
  visit: fn(edit RecordVisits, Int, [F64]),
) {
  proved require @refusal is none, @size + chunk.size <= 1 << 56, before == @transcript()
  claim if floats.are_ieee() { @transcript() == before.read(chunk, chunk.size) }
  claim @size <= old @size + chunk.size
  claim if fails bad { @refusal == bad } else { @refusal is none }

  proof transcripts.stands_still(before, chunk)
  last = chunk.last() else return
  proof transcripts.takes_byte(before, chunk, 0)
  offset = @size
  @size += chunk.size
  var at = endings.skip_rest(chunk, 0, @ends_in_return)
  @ends_in_return = false
  if @may_be_mark {
    proof if chunk.size > 1 { transcripts.takes_byte(before, chunk, 1) }
    proof if before.awaits_mark(chunk) { transcripts.takes_mark(before, chunk) }
    at = skip_mark(chunk, offset, edit @line) else return
    @may_be_mark = false
  }

  @read_lines(chunk, at, before, visit)
  @ends_in_return = last == '\r'
}

// Returns how many of a chunk's bytes complete a byte-order mark whose first few have been held
// back, or none if it's too soon to tell. If there's no mark after all, the line gets the held
// bytes.
fn skip_mark(chunk: [u8], held_size: Size, edit line: LineReader) -> Size? {
  spec start = byte_order_mark[..held_size] + chunk
  proved require held_size < 3, line.size == 0
  claim result
    == if not agrees_with_mark(start) {
      some(0)
    } else if start.size < 3 {
      none
    } else {
      some(3 - held_size)
    }

  claim line.bytes() == if result == 0 { byte_order_mark[..held_size] } else { [] }
  claim line.layout == old line.layout
  claim never panics

  rest = byte_order_mark[held_size..]
  if chunk.starts_with(rest) { return rest.size }
  if rest.starts_with(chunk) { return none }
  line.read(byte_order_mark[..held_size])
  0
}

// Reads the rest of a chunk. The LineReader gets each line that the common path leaves.
inline fn RecordStream.read_lines(
  edit self,
  chunk: [u8],
  from: Size,
  before: ProofOnly<Transcript>,
  visit: fn(edit RecordVisits, Int, [F64]),
) {
  proved require @can_go_on(before, chunk, from), @has_reached(before, chunk, from)
  claim if succeeds {
    @can_go_on(before, chunk, chunk.size)
      and @has_reached(before, chunk, chunk.size)
      and @size == old @size
  }

  claim if fails bad { @refusal == bad and @size <= old @size }
  claim if fails and floats.are_ieee() { @transcript() == before.read(chunk, chunk.size) }

  var at = from
  loop {
    invariant @can_go_on(before, chunk, at), @has_reached(before, chunk, at), @size == old @size
    decreases chunk.size - at

    if @line.size == 0 { at = @dispatch_whole_lines(chunk, at, before, visit) }
    if at == chunk.size { return }
    end = endings.find_end(chunk, at)
    if end > at { @line.read(chunk[at..end]) }
    proof transcripts.within_line(before, chunk, at, end)
    if end == chunk.size { return }

    proof transcripts.takes_byte(before, chunk, end)
    proof transcripts.stays_refused(before, chunk, end + 1, chunk.size)
    @end_line(@size - chunk.size + end, visit)
    at = endings.skip_rest(chunk, end + 1, chunk[end] == '\r')
    proof if at > end + 1 { transcripts.takes_byte(before, chunk, end + 1) }
  }
}

// Has `read_whole_lines` compiled twice, so that a layout with no power doesn't pay for one.
simd fn RecordStream.dispatch_whole_lines(
  edit self,
  chunk: [u8],
  from: Size,
  before: ProofOnly<Transcript>,
  visit: fn(edit RecordVisits, Int, [F64]),
) -> Size {
  require from <= chunk.size
  proved require @line.size == 0, @can_go_on(before, chunk, from), @has_reached(before, chunk, from)
  claim from <= result <= chunk.size
  claim @can_go_on(before, chunk, result), @has_reached(before, chunk, result)

  match @line.layout.power {
    0 => @read_whole_lines(0, chunk, from, before, visit)
    power => @read_whole_lines(power, chunk, from, before, visit)
  }
}

// Reads lines by the common path, from the start of one. Returns the start of the first that it
// declines, or that the chunk cuts. The layout's power is passed apart, so that it can be a
// constant.
inline fn RecordStream.read_whole_lines(
  edit self,
  power: UnitPower,
  chunk: [u8],
  from: Size,
  before: ProofOnly<Transcript>,
  visit: fn(edit RecordVisits, Int, [F64]),
) -> Size {
  require from <= chunk.size
  proved require power == @line.layout.power, @line.size == 0
  proved require @can_go_on(before, chunk, from), @has_reached(before, chunk, from)
  claim from <= result <= chunk.size
  claim @can_go_on(before, chunk, result), @has_reached(before, chunk, result)

  layout = @line.layout
  var at = from, count = @line_count, values = [0.0; max_fields]
  loop {
    spec line_start = @size - chunk.size + at

    invariant not (follows_return(before, chunk, at) and byte_at(chunk, at) == '\n')
    invariant if floats.are_ieee() {
      before.read(chunk, at) == Transcript {
        layout,
        records: @visits.records(),
        line_count: count,
        line_start,
        follows_return: follows_return(before, chunk, at),
      }
    }

    decreases chunk.size - at

    end = endings.find_end(chunk, at)
    if end == chunk.size { break }
    proof if floats.are_ieee() {
      prove not before.read(chunk, at).awaits_mark(chunk[at..])
      transcripts.takes_line(before, chunk, at, end)
    }

    line = chunk[at..end]
    if count >= layout.skip and layout.allows_beginning(line) {
      // A blank line has no numbers, so it's declined too.
      if not whole_line.store_values(layout, power, line, edit values) { break }
      proof if floats.are_ieee() {
        lines.values_make_record(layout, line, values)
        prove lines.is_record(layout, line)
      }

      visit(edit @visits, count + 1, values[..layout.fields.size])
    }

    count += 1
    at = endings.skip_rest(chunk, end + 1, chunk[end] == '\r')
  }

  @line_count = count
  at
}

// Visits or refuses the line that has been read, whose ending is at the offset `end`.
fn RecordStream.end_line(edit self, end: Size, visit: fn(edit RecordVisits, Int, [F64])) {
  spec judged = (old self).transcript_at(end, false).judge((old @line).bytes())
  proved require @refusal is none, not @may_be_mark, not @ends_in_return
  proved require @line_count + @line.size <= end < @size
  claim @visits.records() == judged.records, @line.layout == old @line.layout
  claim if fails bad {
    @refusal == bad and @transcript() == judged and @size == end
  } else {
    @refusal is none
      and judged.refusal is none
      and @size == old @size
      and @line_count == old @line_count + 1
      and @line.bytes() == []
  }

  visit_line(@line, @line_count + 1, end - @line.size, edit @visits, visit) catch refusal {
    @refusal = refusal
    @size = end
    fail refusal
  }

  @line_count += 1
  @line.start_line()
}

// Visits or refuses a line that has ended, if it's a record. It starts at the offset `start`.
fn visit_line(
  line: LineReader,
  number: Int,
  start: Size,
  edit visits: RecordVisits,
  visit: fn(edit RecordVisits, Int, [F64]),
) fails BadRecord {
  spec records = (old visits).records()
  spec before = Transcript {
    layout: line.layout,
    records,
    line_count: number - 1,
    line_start: start,
  }

  spec after = before.judge(line.bytes())
  proved require start + line.size <= 1 << 56
  claim visits.records() == after.records
  claim if fails bad { after.refusal == bad.refusal() } else { after.refusal is none }

  if number <= line.layout.skip or not line.is_record() { return }

  var values = [0.0; max_fields]
  line.store_values(edit values) catch fault {
    fail BadRecord { line: number, field: fault.field, flaw: fault.flaw, offset: start + fault.at }
  }

  proof lines.values_make_record(line.layout, line.bytes(), values)
  visit(edit visits, number, values[..line.layout.fields.size])
}
