// Lets a proof read a stream of records a line at a time.

part of transcripts

pub proof fn stands_still(start: Transcript, text: [u8]) { claim start.read(text, 0) == start }

pub proof fn takes_byte(start: Transcript, text: [u8], at: Int) {
  require 0 <= at < text.size
  claim start.read(text, at + 1) == start.read(text, at).next(text[at])
}

pub proof fn within_line(start: Transcript, text: [u8], from: Int, to: Int) {
  spec so_far = start.read(text, from)

  require 0 <= from <= to <= text.size, every at in from..to { text[at] != '\n' }
  decreases to - from

  claim if so_far.refusal is none {
    start.read(text, to) == Transcript { ..so_far, line: so_far.line + text[from..to] }
  }

  if from < to { within_line(start, text, from, to - 1) }
}

pub proof fn stays_refused(start: Transcript, text: [u8], from: Int, to: Int) {
  require 0 <= from <= to
  decreases to - from
  claim if start.read(text, from).refusal is not none {
    start.read(text, to) == start.read(text, from)
  }

  if from < to { stays_refused(start, text, from, to - 1) }
}

proof fn joins(start: Transcript, text: [u8], chunk: [u8], size: Int) {
  require 0 <= size <= chunk.size
  decreases size
  claim start.read(text, text.size).read(chunk, size) == start.read(text + chunk, text.size + size)

  if size > 0 { joins(start, text, chunk, size - 1) }
}

spec fn are_in_step(one: Transcript, other: Transcript) -> Bool {
  differ_only_in_power(one.layout, other.layout)
    and one.differs_only_in_numbers(other)
    and (one.line_count, one.line_start) == (other.line_count, other.line_start)
    and one.line == other.line
}

proof fn keep_in_step(a: Layout, b: Layout, text: [u8], size: Int) {
  require differ_only_in_power(a, b), 0 <= size <= text.size
  decreases size
  claim are_in_step(
    Transcript { layout: a }.read(text, size),
    Transcript { layout: b }.read(text, size),
  )

  if size > 0 { keep_in_step(a, b, text, size - 1) }
}
