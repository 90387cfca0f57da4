// Lets a proof read a stream of records a line at a time.

part of transcripts

pub proof fn stands_still(start: Transcript, text: [u8]) { claim start.read(text, 0) == start }

pub proof fn takes_byte(start: Transcript, text: [u8], at: Int) {
  require 0 <= at < text.size
  claim start.read(text, at + 1) == start.read(text, at).next(text[at])
}

pub spec fn Transcript.extended(self, piece: [u8]) -> Transcript {
  Transcript { ..self, line: @line + piece, follows_return: @follows_return and piece.size == 0 }
}

// Says that reading this text next would complete a byte-order mark at the input's start.
pub spec fn Transcript.awaits_mark(self, text: [u8]) -> Bool {
  @line_start == 0 and @line.size < 3 and starts_with_mark(@line + text)
}

// Says that the text starts with a byte-order mark, or could if there were more of it.
pub spec fn agrees_with_mark(text: [u8]) -> Bool {
  (text.size < 1 or text[0] == 0xef)
    and (text.size < 2 or text[1] == 0xbb)
    and (text.size < 3 or text[2] == 0xbf)
}

pub proof fn takes_mark(start: Transcript, text: [u8]) {
  spec end = 3 - start.line.size

  require start.refusal is none, start.awaits_mark(text)

  claim start.read(text, end)
    == Transcript { ..start, line_start: 3, line: [], follows_return: false }

  stands_still(start, text)
  takes_byte(start, text, 0)
  if end > 1 { takes_byte(start, text, 1) }
  if end > 2 { takes_byte(start, text, 2) }
}

pub proof fn within_line(start: Transcript, text: [u8], from: Int, to: Int) {
  spec so_far = start.read(text, from)

  require 0 <= from <= to <= text.size, every at in from..to { not is_break(text[at]) }
  decreases to - from

  claim if so_far.refusal is none and not so_far.awaits_mark(text[from..]) {
    start.read(text, to) == so_far.extended(text[from..to])
  }

  if from < to { within_line(start, text, from, to - 1) }
}

// Takes a line that starts at `from`, and all of its ending, which starts at `end`.
pub proof fn takes_line(start: Transcript, text: [u8], from: Int, end: Int) {
  spec so_far = start.read(text, from)
  spec judged = so_far.judge(text[from..end])
  spec next = end + 1 + Int(text[end] == '\r' and byte_at(text, end + 1) == '\n')

  require 0 <= from <= end < text.size, is_break(text[end])
  require every at in from..end { not is_break(text[at]) }
  require so_far.line == [], not (so_far.follows_return and text[from] == '\n')
  require not so_far.awaits_mark(text[from..])

  claim if so_far.refusal is none and judged.refusal is none {
    start.read(text, next) == Transcript {
      ..judged,
      line_count: so_far.line_count + 1,
      line_start: so_far.line_start + (next - from),
      follows_return: text[next - 1] == '\r',
    }
  }

  within_line(start, text, from, end)
  takes_byte(start, text, end)
}

pub proof fn stays_refused(start: Transcript, text: [u8], from: Int, to: Int) {
  require 0 <= from <= to
  decreases to - from
  claim if start.read(text, from).refusal is not none {
    start.read(text, to) == start.read(text, from)
  }

  if from < to { stays_refused(start, text, from, to - 1) }
}

proof fn joins(start: Transcript, text: [u8], chunk: [u8], size: Int) {
  require 0 <= size <= chunk.size
  decreases size
  claim start.read(text, text.size).read(chunk, size) == start.read(text + chunk, text.size + size)

  if size > 0 { joins(start, text, chunk, size - 1) }
}

spec fn are_in_step(one: Transcript, other: Transcript) -> Bool {
  differ_only_in_power(one.layout, other.layout)
    and one.differs_only_in_numbers(other)
    and (one.line_count, one.line_start) == (other.line_count, other.line_start)
    and one.line == other.line
    and one.follows_return == other.follows_return
}

proof fn keep_in_step(a: Layout, b: Layout, text: [u8], size: Int) {
  require differ_only_in_power(a, b), 0 <= size <= text.size
  decreases size
  claim are_in_step(
    Transcript { layout: a }.read(text, size),
    Transcript { layout: b }.read(text, size),
  )

  if size > 0 { keep_in_step(a, b, text, size - 1) }
}

proof fn endings_keep_in_step(layout: Layout, text: [u8], size: Int) {
  spec one = Transcript { layout }.read(text, size)
  spec other = transcript_of(layout, with_line_feeds(text, size))

  require 0 <= size <= text.size
  decreases size

  claim one.differs_only_in_offset(other), one.layout == layout, other.layout == layout
  claim if one.refusal is none {
    one.line_count == other.line_count
      and one.line == other.line
      and one.line_start >= other.line_start >= 0
      and (one.line_start == 0) == (other.line_start == 0)
      and (one.line_start > 0 or not one.follows_return)
      and one.follows_return == (byte_at(text, size - 1) == '\r')
      and not other.follows_return
  }

  if size > 0 {
    spec byte = if text[size - 1] == '\r' { u8('\n') } else { text[size - 1] }
    spec earlier = with_line_feeds(text, size - 1)
    endings_keep_in_step(layout, text, size - 1)
    cuts_make_no_difference(layout, earlier, [byte])
    takes_byte(transcript_of(layout, earlier), [byte], 0)
    stands_still(transcript_of(layout, earlier), [byte])
  }
}

proof fn mark_keeps_in_step(layout: Layout, text: [u8], size: Int) {
  spec plain = Transcript { layout }.read(text, size)
  spec refusal = plain.refusal.map(refusal => Refusal { ..refusal, offset: refusal.offset + 3 })

  require 0 <= size <= text.size, not starts_with_mark(text)
  decreases size

  claim Transcript { layout, line_start: 3 }.read(text, size)
    == Transcript { ..plain, refusal, line_start: plain.line_start + 3 }

  if size > 0 {
    mark_keeps_in_step(layout, text, size - 1)
    everything_is_counted(layout, text, size - 1)
  }
}
