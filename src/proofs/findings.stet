// Lets a proof read a field a run of bytes at a time.

part of findings

pub proof fn takes_byte(
  finding: Finding,
  field: Field,
  offset: Int,
  text: [u8],
  from: Int,
  at: Int,
) {
  require from <= at
  claim finding.read(field, offset, text, from, at + 1)
    == finding.read(field, offset, text, from, at).next(field, offset + at, u8(byte_at(text, at)))
}

pub proof fn joins(finding: Finding, field: Field, offset: Int, text: [u8], middle: Int, to: Int) {
  require 0 <= middle <= to
  decreases to - middle
  claim finding.read(field, offset, text, 0, middle).read(field, offset, text, middle, to)
    == finding.read(field, offset, text, 0, to)

  if middle < to { joins(finding, field, offset, text, middle, to - 1) }
}

pub proof fn later_bytes_dont_count(
  finding: Finding,
  field: Field,
  offset: Int,
  a: [u8],
  b: [u8],
  size: Int,
) {
  require size >= 0, every at in 0..size { byte_at(a, at) == byte_at(b, at) }
  decreases size
  claim finding.read(field, offset, a, 0, size) == finding.read(field, offset, b, 0, size)

  if size > 0 {
    later_bytes_dont_count(finding, field, offset, a, b, size - 1)
  }
}

// Reading a piece after the start of a line is the same as reading the two joined.
pub proof fn pieces_join(field: Field, line: [u8], piece: [u8], size: Int) {
  require 0 <= size <= piece.size
  decreases size
  claim finding_of(field, line, line.size).read(field, line.size, piece, 0, size)
    == finding_of(field, line + piece, line.size + size)

  if size > 0 {
    pieces_join(field, line, piece, size - 1)
  } else {
    later_bytes_dont_count(:before(Words {}), field, 0, line, line + piece, line.size)
  }
}

pub spec fn Finding.ignores(
  self,
  field: Field,
  offset: Int,
  text: [u8],
  from: Int,
  to: Int,
) -> Bool {
  if from == to or self is :refused(_, _) { return true }
  :columns(first, last) = field else return self is :after(_)
  offset + to < first
    or offset + from >= last
    or (self is not :within(_) and are_spaces(text, from, to))
}

pub proof fn skips(finding: Finding, field: Field, offset: Int, text: [u8], from: Int, to: Int) {
  spec so_far = finding.read(field, offset, text, 0, from)

  require 0 <= from <= to, so_far.ignores(field, offset, text, from, to)
  decreases to - from

  claim finding.read(field, offset, text, 0, to) == so_far

  if from < to { skips(finding, field, offset, text, from, to - 1) }
}

pub proof fn counts_words(words: Words, field: Field, offset: Int, text: [u8], to: Int) {
  require to >= 0, field is :word(place) and words.read(text, 0, to).count < place
  decreases to
  claim Finding.before(words).read(field, offset, text, 0, to) == :before(words.read(text, 0, to))

  if to > 0 { counts_words(words, field, offset, text, to - 1) }
}

// Says that a range of the line isn't outside the field's columns, if it has any.
pub spec fn may_be_in(field: Field, from: Int, to: Int) -> Bool {
  if field is :columns(first, last) { first <= from + 1 and to <= last } else { true }
}

// Says that the number has started, or starts with this byte.
pub spec fn Finding.is_at_number(self, field: Field, byte: Int) -> Bool {
  :before(words) = self else return self is :within(_)
  not is_space(byte) and (field is :columns(_, _) or words == Words { count: field.first() - 1 })
}

pub spec fn Finding.reading(self) -> Reading {
  if self is :within(reading) { reading } else { Reading {} }
}

// What can be part of a number has no white space, so a field reads it as a lone number does.
pub proof fn within_number(
  finding: Finding,
  field: Field,
  offset: Int,
  text: [u8],
  from: Int,
  to: Int,
) {
  spec reading = finding.reading().read(text, from, to)

  require from <= to, may_be_in(field, offset + from, offset + to)
  require finding.is_at_number(field, byte_at(text, from)), reading.stage is not :wrong
  decreases to - from

  claim finding.read(field, offset, text, from, to)
    == if from < to { Finding.within(reading) } else { finding }

  if from < to { within_number(finding, field, offset, text, from, to - 1) }
}

pub proof fn words_join(line: [u8], middle: Int, to: Int) {
  require 0 <= middle <= to
  decreases to - middle
  claim Words {}.read(line, 0, middle).read(line, middle, to) == Words {}.read(line, 0, to)

  if middle < to { words_join(line, middle, to - 1) }
}

pub proof fn number_is_one_word(line: [u8], start: Int, end: Int, place: Int) {
  require 0 <= start < end, Words {}.read(line, 0, start) == Words { count: place - 1 }
  require reading_of(line, start, end).stage is not :wrong
  decreases end - start
  claim Words {}.read(line, 0, end) == Words { count: place, context: :bare_word }

  if start < end - 1 { number_is_one_word(line, start, end - 1, place) }
}

pub proof fn spaces_start_nothing(field: Field, line: [u8], size: Int) {
  require size >= 0, are_spaces(line, 0, size)
  decreases size
  claim finding_of(field, line, size) == :before(Words {})

  if size > 0 { spaces_start_nothing(field, line, size - 1) }
}

spec fn Finding.moved(self, by_bytes: Int) -> Finding {
  if self is :refused(at, found) { :refused(at + by_bytes, found) } else { self }
}

pub spec fn Answer.moved(self, by_bytes: Int) -> Answer {
  if self is :flawed(flaw, at) { :flawed(flaw, at + by_bytes) } else { self }
}

// White space before a line only changes where a word's fault is.
pub proof fn indent_moves_word(field: Field, indent: [u8], line: [u8], size: Int) {
  require field.is_valid(), field is :word(_), 0 <= size <= line.size
  require are_spaces(indent, 0, indent.size)
  decreases size
  claim finding_of(field, indent + line, indent.size + size)
    == finding_of(field, line, size).moved(indent.size)

  if size > 0 {
    indent_moves_word(field, indent, line, size - 1)
  } else {
    spaces_start_nothing(field, indent + line, indent.size)
  }
}

spec data Span { start: Int, end: Int }

// This is the part of a line's first bytes that has been read as the field's number.
spec fn span_of(field: Field, line: [u8], size: Int) -> Span {
  decreases size

  if size <= 0 { return Span { start: 0, end: 0 } }
  earlier = span_of(field, line, size - 1)
  match finding_of(field, line, size) {
    :before(_) => Span { start: size, end: size }
    :within(_) if may_be_in(field, size - 1, size) => Span { ..earlier, end: size }
    else => earlier
  }
}

spec fn Span.explains(self, finding: Finding, field: Field, line: [u8], size: Int) -> Bool {
  reach = if field is :columns(_, last) { min(last, size) } else { size }
  reading = reading_of(line, @start, @end)
  has_started = 0 <= @start < @end <= reach and match field {
    :columns(first, _) => first - 1 <= @start and are_spaces(line, first - 1, @start)
    :word(place) => Words {}.read(line, 0, @start) == Words { count: place - 1 }
  }

  match finding {
    :before(words) => @start == size and match field {
      :columns(first, _) => are_spaces(line, first - 1, reach)
      :word(place) => words == Words {}.read(line, 0, size) and words.count < place
    }
    :within(so_far) => has_started and @end == reach and so_far == reading
    :after(number) => {
      gap_end = if field is :word(_) { @end + 1 } else { reach }
      has_started
        and number == reading
        and reading.is_complete()
        and are_spaces(line, @end, gap_end)
    }
    :refused(_, _) => true
  }
}

proof fn span_explains(field: Field, line: [u8], size: Int) {
  require field.is_valid(), size >= 0
  decreases size
  claim span_of(field, line, size).explains(finding_of(field, line, size), field, line, size)

  if size > 0 { span_explains(field, line, size - 1) }
}
