// Says what a stream of records makes of its input, by reading a byte at a time. None of this runs.

part proofs/transcripts

import ./field_reader { Flaw }
import ./layouts { Field, Layout }
import ./lines
import ./numerals { byte_at }

// `numbers` has the bits of each double.
pub spec data Record { line: Int, numbers: List<Int> }
pub spec data Refusal { line: Int, field: Field, flaw: Flaw, offset: Int }

pub spec data Transcript {
  layout: Layout,
  records: List<Record> = [],
  // Nothing is read after this.
  refusal: Refusal? = none,
  // This is how many lines have ended.
  line_count: Int = 0,
  // This is the offset of the one that hasn't yet, and all of its bytes.
  line_start: Int = 0,
  line: List<u8> = [],
}

pub spec fn ends_in_return(line: [u8]) -> Bool { byte_at(line, line.size - 1) == '\r' }

pub spec fn before_return(line: [u8]) -> [u8] {
  if ends_in_return(line) { line[..line.size - 1] } else { line }
}

// Adds the record or the refusal, if any, that the current line gives when it ends with these
// bytes.
pub spec fn Transcript.judge(self, line: [u8]) -> Transcript {
  if @line_count < @layout.skip or not lines.is_record(@layout, line) { return self }
  fields = @layout.fields
  if lines.first_fault(fields, fields.size, line) is some(fault) {
    offset = @line_start + fault.at
    refusal = Refusal { line: @line_count + 1, field: fault.field, flaw: fault.flaw, offset }
    return Transcript { ..self, refusal }
  }

  record = Record { line: @line_count + 1, numbers: lines.numbers_of(fields, line) }
  Transcript { ..self, records: @records + [record] }
}

pub spec fn Transcript.next(self, byte: u8) -> Transcript {
  if @refusal is not none { return self }
  if byte != '\n' { return Transcript { ..self, line: @line + [byte] } }

  judged = @judge(before_return(@line))
  if judged.refusal is not none { return judged }
  Transcript {
    ..judged,
    line_count: @line_count + 1,
    line_start: @line_start + @line.size + 1,
    line: [],
  }
}

pub spec fn Transcript.read(self, text: [u8], size: Int) -> Transcript {
  opaque

  decreases size

  if size <= 0 { self } else { @read(text, size - 1).next(u8(byte_at(text, size - 1))) }
}

// This has the records and the refusal, if the input ends here.
pub spec fn Transcript.finished(self) -> Transcript {
  if @refusal is none { @judge(@line) } else { self }
}

pub spec fn transcript_of(layout: Layout, text: [u8]) -> Transcript {
  Transcript { layout }.read(text, text.size)
}

// Reading a chunk after some text is the same as reading the two joined.
pub proof fn cuts_make_no_difference(layout: Layout, text: [u8], chunk: [u8]) {
  claim transcript_of(layout, text).read(chunk, chunk.size) == transcript_of(layout, text + chunk)

  joins(Transcript { layout }, text, chunk, chunk.size)
}
