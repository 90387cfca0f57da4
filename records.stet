// Reads records, such as the atoms of a PDB, mmCIF or XYZ file: a few numbers from each line.

part of doubles

pub type Field = layouts.Field
pub type Layout = layouts.Layout
pub type UnitPower = rounding.UnitPower
pub type BadLayout = layouts.BadLayout
pub type Flaw = field_reader.Flaw

// `line` counts from 1, and `offset` counts bytes from 0 in the whole input. It's that of the first
// byte that the field can't have, or just past a field that ends while a digit is still needed, or
// the line's end if the field is missing.
pub data BadRecord { line: Int, field: Field, flaw: Flaw, offset: Size }

BadRecord is Shown {
  fn text(self) -> Text {
    problem = match @flaw {
      :missing => "missing number: found the end of the line"
      :malformed(none) => "malformed number: found the end of the field"
      :malformed(some(byte)) => "malformed number: found {byte_text(byte)}"
    }

    "line {@line}, {@field}: {problem} at offset {@offset}"
  }
}

spec fn BadRecord.refusal(self) -> Refusal {
  Refusal { line: @line, field: @field, flaw: @flaw, offset: @offset }
}

// Reads a layout's records from chunks that may be cut anywhere. Once it's made, it allocates
// nothing, however long a line or a number is.
pub unique type RecordStream {
  // This is how many lines have ended.
  line_count: Size = 0,
  // This is the offset at which the next one starts, and what has been read of it.
  line_start: Size = 0,
  line: LineReader,
  // The last byte was a carriage return, so a line feed now doesn't end another line.
  follows_return: Bool = false,
  refusal: BadRecord? = none,
  visits: RecordVisits = RecordVisits(),
}
  claim @line_count <= @line_start, @line_start + @line.size <= 1 << 56
  claim not @follows_return or (@line.size == 0 and @line_start > 0)

// This is what the stream has made of its input. Its records are those that have been visited.
internal spec fn RecordStream.transcript(self) -> Transcript {
  Transcript {
    layout: @line.layout,
    records: @visits.records(),
    refusal: if @refusal is some(bad) { bad.refusal() } else { none },
    line_count: @line_count,
    line_start: @line_start,
    line: @line.bytes(),
    follows_return: @follows_return,
  }
}

pub fn RecordStream.new(take layout: Layout) -> RecordStream {
  claim result.transcript() == Transcript { layout: old layout }, result.size() == 0

  RecordStream { line: LineReader(layout) }
}

// Calls `visit` for each record whose line ends in the chunk, with the line's number and the
// record's numbers in the layout's order and units. A line ends at a carriage return without
// waiting for a line feed. If it fails, all the records before the refused one have been visited,
// and every later call fails in the same way.
pub fn RecordStream.push(edit self, chunk: [u8], visit: fn(Int, [F64])) fails BadRecord {
  spec before = (old self).transcript()
  claim if floats.are_ieee() { @transcript() == before.read(chunk, chunk.size) }
  claim if fails bad {
    @transcript().refusal == bad.refusal()
  } else {
    @transcript().refusal is none
  }

  claim if before.refusal is not none { @transcript() == before }

  // It only gives up once it has been given more bytes than an offset can count.
  claim @size() <= (old self).size() + chunk.size
  claim before positions_ran_out { (old self).size() + chunk.size > 1 << 56 }

  if @refusal is some(refusal) { fail refusal }
  if chunk.size > Size.largest() - @size() { positions_ran_out() }
  @read_chunk(
    chunk,
    proof_only(before),
    (edit visits, line, values) => visits.visit(line, values, visit),
  )
}

// Ends the input. If the last line has no ending, it's only visited or refused now.
pub fn RecordStream.finish(take self, visit: fn(Int, [F64])) fails BadRecord {
  spec before = (old self).transcript()
  spec after = before.finished()
  claim if fails bad { after.refusal == bad.refusal() } else { after.refusal is none }
  claim positions_ran_out never called

  // The last record is neither lost nor given twice.
  claim RecordVisits.visit.calls.size == after.records.size - before.records.size
  claim before RecordVisits.visit(_, line, values) {
    after.records == before.records + [Record { line, numbers: lines.bits_of(values) }]
  }

  if @refusal is some(refusal) { fail refusal }
  visit_line(@line, @line_count + 1, @line_start, edit @visits, (edit visits, line, values) => {
    visits.visit(line, values, visit)
  })
}

// This is how many bytes have been read.
fn RecordStream.size(self) -> Int { @line_start + @line.size }

// `before` is the transcript from before the chunk, here and wherever else it's passed. This says
// that the stream has gone on from that as far as a position.
spec fn RecordStream.has_reached(self, before: Transcript, chunk: [u8], at: Int) -> Bool {
  not floats.are_ieee() or @transcript() == before.read(chunk, at)
}

// Says that the byte at a position is the current line's, and not more of a mark or the last
// ending.
spec fn RecordStream.is_in_line(self, chunk: [u8], at: Int) -> Bool {
  0 <= at <= chunk.size
    and not @transcript().awaits_mark(chunk[at..])
    and not (@follows_return and byte_at(chunk, at) == '\n')
}

spec fn RecordStream.can_take(self, count: Int) -> Bool {
  @refusal is none and @size() + count <= 1 << 56
}

inline fn RecordStream.read_chunk(
  edit self,
  chunk: [u8],
  before: ProofOnly<Transcript>,
  visit: fn(edit RecordVisits, Int, [F64]),
) {
  proved require @can_take(chunk.size), @has_reached(before, chunk, 0)
  claim @has_reached(before, chunk, chunk.size), @size() <= (old self).size() + chunk.size
  claim if fails bad { @refusal == bad } else { @refusal is none }

  var at = @skip_mark(chunk)
  proof if floats.are_ieee() { transcripts.stands_still(before, chunk) }
  loop {
    invariant at <= chunk.size, @size() == (old self).size() + at, @refusal is none
    invariant @has_reached(before, chunk, at), not @transcript().awaits_mark(chunk[at..])
    decreases chunk.size - at

    if @follows_return and chunk.get(at) == '\n' {
      proof transcripts.takes_byte(before, chunk, at)
      @follows_return = false
      @line_start += 1
      at += 1
    }

    if @size() == @line_start { at = @dispatch_whole_lines(chunk, at, before, visit) }
    end = whole_line.find_end(chunk, at)
    @extend_line(chunk[at..end])
    proof transcripts.within_line(before, chunk, at, end)
    if end == chunk.size { return }

    proof transcripts.takes_byte(before, chunk, end)
    proof transcripts.stays_refused(before, chunk, end + 1, chunk.size)
    @end_line(chunk[end], visit)
    at = end + 1
  }
}

// Passes over a byte-order mark at the input's start, and returns how many of the chunk's bytes it
// took. If an earlier chunk had some of it, that was read as part of line 1, which starts again.
fn RecordStream.skip_mark(edit self, chunk: [u8]) -> Size {
  spec before = (old self).transcript()
  proved require @can_take(chunk.size)
  claim result <= chunk.size, @size() == (old self).size() + result
  claim @transcript() == before.read(chunk, result), not @transcript().awaits_mark(chunk[result..])
  claim never panics

  if @line_start > 0 or not @line.awaits_mark(chunk) { return 0 }

  proof transcripts.takes_mark(before, chunk)
  end = byte_order_mark.size - @line.size
  @line.start_line()
  @line_start = byte_order_mark.size
  end
}

// Has `read_whole_lines` compiled twice, so that a layout with no power doesn't pay for one.
simd fn RecordStream.dispatch_whole_lines(
  edit self,
  chunk: [u8],
  from: Size,
  before: ProofOnly<Transcript>,
  visit: fn(edit RecordVisits, Int, [F64]),
) -> Size {
  require from <= chunk.size
  proved require @can_take(chunk.size - from),
    @size() == @line_start,
    @has_reached(before, chunk, from),
    @is_in_line(chunk, from)
  claim from <= result <= chunk.size, @line_start == old @line_start + (result - from)
  claim @has_reached(before, chunk, result), @is_in_line(chunk, result)

  match @line.layout.power {
    0 => @read_whole_lines(0, chunk, from, before, visit)
    power => @read_whole_lines(power, chunk, from, before, visit)
  }
}

// Reads lines by the common path, from the start of one. Returns the start of the first that it
// declines, or that the chunk cuts. The layout's power is passed apart, so that it can be a
// constant.
inline fn RecordStream.read_whole_lines(
  edit self,
  power: UnitPower,
  chunk: [u8],
  from: Size,
  before: ProofOnly<Transcript>,
  visit: fn(edit RecordVisits, Int, [F64]),
) -> Size {
  require from <= chunk.size
  proved require power == @line.layout.power, @can_take(chunk.size - from)
  proved require @size() == @line_start, @has_reached(before, chunk, from)
  proved require @is_in_line(chunk, from)
  claim from <= result <= chunk.size, @line_start == old @line_start + (result - from)
  claim @has_reached(before, chunk, result), @is_in_line(chunk, result)

  layout = @line.layout
  var at = from, count = @line_count, values = [0.0; max_fields]
  loop {
    spec line_start = @line_start + (at - from)
    spec follows_return = if at == from { @follows_return } else { byte_at(chunk, at - 1) == '\r' }

    invariant not (follows_return and byte_at(chunk, at) == '\n')
    invariant if floats.are_ieee() {
      before.read(chunk, at) == Transcript {
        layout,
        records: @visits.records(),
        line_count: count,
        line_start,
        follows_return,
      }
    }

    decreases chunk.size - at

    end = whole_line.find_end(chunk, at)
    if end == chunk.size { break }
    proof if floats.are_ieee() { transcripts.takes_line(before, chunk, at, end) }

    line = chunk[at..end]
    if count >= layout.skip and layout.allows_beginning(line) {
      // A blank line has no numbers, so it's declined too.
      if not whole_line.store_values(layout, power, line, edit values) { break }
      proof if floats.are_ieee() {
        lines.values_make_record(layout, line, values)
        prove lines.is_record(layout, line)
      }

      visit(edit @visits, count + 1, values[..layout.fields.size])
    }

    count += 1
    at = end + 1
    if chunk[end] == '\r' and chunk.get(at) == '\n' { at += 1 }
  }

  if at > from { @follows_return = chunk[at - 1] == '\r' }
  @line_count = count
  @line_start += at - from
  at
}

// Reads more of a line, from a piece that doesn't end it.
fn RecordStream.extend_line(edit self, piece: [u8]) {
  proved require @can_take(piece.size)
  claim @transcript() == (old self).transcript().extended(piece)
  claim @size() == (old self).size() + piece.size
  claim never panics

  if piece.is_empty() { return }
  @follows_return = false
  @line.read(piece)
}

// Reads the first byte of a line's ending.
fn RecordStream.end_line(edit self, byte: u8, visit: fn(edit RecordVisits, Int, [F64])) {
  proved require @can_take(1), byte == '\r' or (byte == '\n' and not @follows_return)
  claim @transcript() == (old self).transcript().next(byte)
  claim @size() == (old self).size() + Int(succeeds)
  claim if fails bad { @refusal == bad } else { @refusal is none }

  visit_line(@line, @line_count + 1, @line_start, edit @visits, visit) catch refusal {
    @refusal = refusal
    fail refusal
  }

  @line_start = @size() + 1
  @line_count += 1
  @line.start_line()
  @follows_return = byte == '\r'
}

// Visits or refuses a line that has ended, if it's a record. It starts at the offset `start`.
fn visit_line(
  line: LineReader,
  number: Int,
  start: Size,
  edit visits: RecordVisits,
  visit: fn(edit RecordVisits, Int, [F64]),
) fails BadRecord {
  spec records = (old visits).records()
  spec before = Transcript {
    layout: line.layout,
    records,
    line_count: number - 1,
    line_start: start,
  }

  spec after = before.judge(line.bytes())
  proved require start + line.size <= 1 << 56
  claim visits.records() == after.records
  claim if fails bad { after.refusal == bad.refusal() } else { after.refusal is none }

  if number <= line.layout.skip or not line.is_record() { return }

  var values = [0.0; max_fields]
  line.store_values(edit values) catch fault {
    fail BadRecord { line: number, field: fault.field, flaw: fault.flaw, offset: start + fault.at }
  }

  proof lines.values_make_record(line.layout, line.bytes(), values)
  visit(edit visits, number, values[..line.layout.fields.size])
}
