// Says what a stream of records makes of its input, by reading a byte at a time. None of this runs.

part proofs/transcripts

import ./field_reader { Flaw }
import ./layouts { Field, Layout }
import ./lines
import ./numerals { byte_at }

// `numbers` has the bits of each double.
pub spec data Record { line: Int, numbers: List<Int> }
pub spec data Refusal { line: Int, field: Field, flaw: Flaw, offset: Int }

pub spec data Transcript {
  layout: Layout,
  records: List<Record> = [],
  // Nothing is read after this.
  refusal: Refusal? = none,
  // This is how many lines have ended.
  line_count: Int = 0,
  // This is the offset of the one that hasn't yet, and all of its bytes.
  line_start: Int = 0,
  line: List<u8> = [],
  // The last byte was a carriage return, so a line feed now is part of the same ending.
  follows_return: Bool = false,
}

pub spec fn is_break(byte: Int) -> Bool { byte == '\n' or byte == '\r' }

pub spec fn starts_with_mark(text: [u8]) -> Bool {
  byte_at(text, 0) == 0xef and byte_at(text, 1) == 0xbb and byte_at(text, 2) == 0xbf
}

// Adds the record or the refusal, if any, that the current line gives when it ends with these
// bytes.
pub spec fn Transcript.judge(self, line: [u8]) -> Transcript {
  if @line_count < @layout.skip or not lines.is_record(@layout, line) { return self }
  fields = @layout.fields
  if lines.first_fault(fields, fields.size, line) is some(fault) {
    offset = @line_start + fault.at
    refusal = Refusal { line: @line_count + 1, field: fault.field, flaw: fault.flaw, offset }
    return Transcript { ..self, refusal }
  }

  record = Record { line: @line_count + 1, numbers: lines.numbers_of(@layout, line) }
  Transcript { ..self, records: @records + [record] }
}

pub spec fn Transcript.next(self, byte: u8) -> Transcript {
  if @refusal is not none { return self }
  if @line_start == 0 and @line + [byte] == [0xef, 0xbb, 0xbf] {
    return Transcript { ..self, line_start: 3, line: [], follows_return: false }
  }

  if not is_break(byte) {
    return Transcript { ..self, line: @line + [byte], follows_return: false }
  }

  if byte == '\n' and @follows_return {
    return Transcript { ..self, line_start: @line_start + 1, follows_return: false }
  }

  judged = @judge(@line)
  if judged.refusal is not none { return judged }
  Transcript {
    ..judged,
    line_count: @line_count + 1,
    line_start: @line_start + @line.size + 1,
    line: [],
    follows_return: byte == '\r',
  }
}

pub spec fn Transcript.read(self, text: [u8], size: Int) -> Transcript {
  opaque

  decreases size

  if size <= 0 { self } else { @read(text, size - 1).next(u8(byte_at(text, size - 1))) }
}

// This has the records and the refusal, if the input ends here.
pub spec fn Transcript.finished(self) -> Transcript {
  if @refusal is none { @judge(@line) } else { self }
}

pub spec fn transcript_of(layout: Layout, text: [u8]) -> Transcript {
  Transcript { layout }.read(text, text.size)
}

// Reading a chunk after some text is the same as reading the two joined.
pub proof fn cuts_make_no_difference(layout: Layout, text: [u8], chunk: [u8]) {
  claim transcript_of(layout, text).read(chunk, chunk.size) == transcript_of(layout, text + chunk)

  joins(Transcript { layout }, text, chunk, chunk.size)
}

// The rest check `Transcript` against what a user expects, without its steps.

// These are a text's first bytes, with a line feed in place of each line ending.
spec fn with_line_feeds(text: [u8], size: Int) -> [u8] {
  decreases size

  if size <= 0 { return [] }
  (earlier, byte) = (with_line_feeds(text, size - 1), u8(byte_at(text, size - 1)))
  if byte == '\n' and byte_at(text, size - 2) == '\r' { return earlier }
  earlier + [if byte == '\r' { '\n' } else { byte }]
}

spec fn count_endings(text: [u8], size: Int) -> Int { with_line_feeds(text, size).count_of('\n') }

// Every line counts toward a line's number, and every byte toward an offset.
pub proof fn everything_is_counted(layout: Layout, text: [u8], size: Int) {
  spec so_far = Transcript { layout }.read(text, size)

  require 0 <= size <= text.size
  decreases size

  claim so_far.layout == layout
  claim if so_far.refusal is none {
    so_far.line_count == count_endings(text, size)
      and so_far.line_start + so_far.line.size == size
      and (so_far.line.size == 0)
        == (size == 0 or is_break(text[size - 1]) or (size == 3 and starts_with_mark(text)))
      and so_far.line_start >= 0
      and so_far.line == text[so_far.line_start..size]
      and (so_far.line_start > 0 or size < 3 or not starts_with_mark(text))
      and so_far.follows_return == (byte_at(text, size - 1) == '\r')
  }

  if size > 0 { everything_is_counted(layout, text, size - 1) }
}

// What a line gives depends on its own bytes and where it is, so a short line can't shift the next.
pub proof fn each_line_stands_alone(layout: Layout, earlier: [u8], line: [u8], ending: u8) {
  spec before = transcript_of(layout, earlier)
  spec after = transcript_of(layout, earlier + (line + [ending]))
  spec line_count = count_endings(earlier, earlier.size)
  spec mark_size = if earlier.size == 0 and starts_with_mark(line) { 3 } else { 0 }
  spec place = Transcript { layout, line_count, line_start: earlier.size + mark_size }
  spec alone = place.judge(line[mark_size..])

  require earlier.size == 0 or is_break(earlier[earlier.size - 1])
  require before.refusal is none, is_break(ending), every byte in line { not is_break(byte) }

  claim after.records == before.records + alone.records, after.refusal == alone.refusal

  everything_is_counted(layout, earlier, earlier.size)
  cuts_make_no_difference(layout, earlier, line + [ending])
  if mark_size > 0 { takes_mark(before, line + [ending]) }
  within_line(before, line + [ending], mark_size, line.size)
  takes_byte(before, line + [ending], line.size)
}

// Says that both have the same records, and the same refusal but for its offset.
spec fn Transcript.differs_only_in_offset(self, other: Transcript) -> Bool {
  @records == other.records and match (@refusal, other.refusal) {
    (some(a), some(b)) => a == Refusal { ..b, offset: a.offset }
    (a, b) => a is none and b is none
  }
}

// Whichever endings a file's lines have, it gives what it would with line feeds.
pub proof fn endings_change_only_offsets(layout: Layout, text: [u8]) {
  spec one = transcript_of(layout, text)
  spec other = transcript_of(layout, with_line_feeds(text, text.size))

  claim one.differs_only_in_offset(other)
  claim one.finished().differs_only_in_offset(other.finished())

  endings_keep_in_step(layout, text, text.size)
}

// A file gives the same with one byte-order mark as with none, and offsets count the mark.
pub proof fn mark_changes_only_offsets(layout: Layout, text: [u8]) {
  spec marked = transcript_of(layout, [0xef, 0xbb, 0xbf] + text)
  spec plain = transcript_of(layout, text)

  require not starts_with_mark(text)

  claim marked.differs_only_in_offset(plain)
  claim marked.finished().differs_only_in_offset(plain.finished())
  claim if plain.finished().refusal is some(refusal) {
    marked.finished().refusal == Refusal { ..refusal, offset: refusal.offset + 3 }
  }

  mark_keeps_in_step(layout, text, text.size)
  takes_mark(Transcript { layout }, [0xef, 0xbb, 0xbf])
  cuts_make_no_difference(layout, [0xef, 0xbb, 0xbf], text)
}

// Says that both have the same refusal, and records from the same lines with as many numbers.
spec fn Transcript.differs_only_in_numbers(self, other: Transcript) -> Bool {
  @refusal == other.refusal
    and @records.size == other.records.size
    and every i, record in @records {
      record.line == other.records[i].line and record.numbers.size == other.records[i].numbers.size
    }
}

spec fn differ_only_in_power(a: Layout, b: Layout) -> Bool {
  a.fields == b.fields and a.beginnings == b.beginnings and a.skip == b.skip
}

// A power never changes which records are given, or a refusal, before the input ends or after.
pub proof fn power_changes_only_numbers(a: Layout, b: Layout, text: [u8]) {
  spec (one, other) = (transcript_of(a, text), transcript_of(b, text))

  require differ_only_in_power(a, b)

  claim one.differs_only_in_numbers(other)
  claim one.finished().differs_only_in_numbers(other.finished())

  keep_in_step(a, b, text, text.size)
}
