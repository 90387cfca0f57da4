// Finds and reads one field of a line, which may arrive in pieces and have any length.

import ./findings { Finding, Words, may_be_in }
import ./layouts { Field }
import ./numerals { byte_at }
import ./rounding { UnitPower }
import ./scanner { Scanner }
import ./white_space { is_white_space, white_space_set }
import ./word_finder { WordFinder }

// `malformed` holds the first byte that the field can't have, or none if the field ended while a
// digit was still needed.
pub type Flaw = malformed(u8?) | missing

// `at` counts from the start of the line.
pub data Fault { field: Field, flaw: Flaw, at: Size }

pub fn Fault.comes_before(self, other: Fault) -> Bool {
  (@at, @field.first()) < (other.at, other.field.first())
}

// This is how far it has got with the field's number. The scanner keeps one that has ended.
type Phase = before | within | after | refused(Size, u8?)

pub type FieldReader {
  pub readonly field: Field,
  // This is how many of the line's bytes it has been given.
  pub readonly size: Size = 0,
  phase: Phase = :before,
  finder: WordFinder = WordFinder {},
  // This is large, so it's only reset when a number starts.
  scanner: Scanner = Scanner(),
}
  claim @field.is_valid(), @finder.count < @field.first()
  claim if @phase is :within { @scanner.count() <= @size }
  claim if @phase is :after { @scanner.reading().is_complete() }
  claim if @phase is :refused(at, _) { at <= @size }

// This is what it has made of the line so far.
pub spec fn FieldReader.finding(self) -> Finding {
  match @phase {
    :before => :before(@finder.words())
    :within => :within(@scanner.reading())
    :after => :after(@scanner.reading())
    :refused(at, found) => :refused(at, found)
  }
}

internal fn FieldReader.new(field: Field) -> FieldReader {
  proved require field.is_valid()
  claim result.field == field, result.size == 0, result.finding() == :before(Words {})

  FieldReader { field }
}

pub fn FieldReader.start_line(edit self) {
  claim @size == 0, @finding() == :before(Words {})

  @size = 0
  @phase = :before
  @finder = WordFinder {}
}

// Reads the line's next piece.
pub fn FieldReader.read(edit self, piece: [u8]) {
  spec before = (old self).finding()
  require @size + piece.size <= Size.largest()
  claim @size == old @size + piece.size, @field == old @field
  claim @finding() == before.read(@field, old @size, piece, 0, piece.size)
  claim never panics

  offset = @size
  @size += piece.size
  match @field {
    :columns(first, last) => {
      end = (last - offset).clamp(0, piece.size)
      @read_columns(piece[..end], offset, (first - 1 - offset).clamp(0, end))
      proof findings.later_bytes_dont_count(before, @field, offset, piece[..end], piece, end)
      proof findings.skips(before, @field, offset, piece, end, piece.size)
    }
    :word(place) => @read_word(piece, offset, place)
  }
}

// Returns the field's number times `10^power`, if the line ends here.
pub fn FieldReader.value(self, power: UnitPower) -> F64 fails Fault {
  spec answer = @finding().answer(@field, @size)
  claim if succeeds { answer.gives(result, power) }
  claim if fails fault {
    answer == :flawed(fault.flaw, fault.at) and fault.field == @field and fault.at <= @size
  }

  claim never panics

  if @phase is :refused(at, found) { fail Fault { field: @field, flaw: :malformed(found), at } }

  (is_missing, end) = match @field {
    :columns(_, last) => (@size < last, last)
    :word(_) => (@phase is :before, @size)
  }

  if is_missing { fail Fault { field: @field, flaw: :missing, at: @size } }
  if @phase is :within | :after and @scanner.value(power) is some(value) { return value }
  fail Fault { field: @field, flaw: :malformed(none), at: end }
}

// In each of the functions below, the piece starts at `offset` in the line, and `size` already
// counts it. This says that the reader has got no further than a position in the piece.
spec fn FieldReader.can_go_on(self, piece: [u8], offset: Int, at: Int) -> Bool {
  at <= piece.size
    and offset + piece.size <= @size
    and (@phase is not :within or @scanner.count() <= offset + at)
}

// The piece has been cut off at the field's last column, and is in the field from a position on.
fn FieldReader.read_columns(edit self, piece: [u8], offset: Size, from: Size) {
  spec before = (old self).finding()
  proved require @field is :columns(_, _), @can_go_on(piece, offset, from)
  proved require from == 0 or offset + from < @field.first()
  proved require from == piece.size or may_be_in(@field, offset + from, offset + piece.size)
  claim @finding() == before.read(@field, offset, piece, 0, piece.size)
  claim never panics

  proof findings.skips(before, @field, offset, piece, 0, from)
  var at = if @phase is :before { piece.skip(from, white_space_set) } else { from }
  proof findings.skips(before, @field, offset, piece, from, at)
  if @phase is :before | :within and at < piece.size {
    spec start = at
    at = @read_number(piece, offset, at)
    proof findings.joins(before, @field, offset, piece, start, at)
  }

  if @phase is :after {
    end = piece.skip(at, white_space_set)
    proof findings.skips(before, @field, offset, piece, at, end)
    if end == piece.size { return }
    @phase = :refused(offset + end, piece[end])
    proof findings.takes_byte(before, @field, offset, piece, 0, end)
    proof findings.skips(before, @field, offset, piece, end + 1, piece.size)
  } else {
    proof findings.skips(before, @field, offset, piece, at, piece.size)
  }
}

fn FieldReader.read_word(edit self, piece: [u8], offset: Size, place: Int) {
  spec before = (old self).finding()
  proved require @field == :word(place), @can_go_on(piece, offset, 0)
  claim @finding() == before.read(@field, offset, piece, 0, piece.size)
  claim never panics

  start = if @phase is :before { @finder.find(place, piece, 0) } else { 0 }
  proof if before is :before(words) { findings.counts_words(words, @field, offset, piece, start) }
  if @phase is :before | :within and start < piece.size {
    end = @read_number(piece, offset, start)
    proof findings.joins(before, @field, offset, piece, start, end)
    proof findings.skips(before, @field, offset, piece, end, piece.size)
  }
}

// Reads the rest of the number and the byte that ends it, or as much as the piece has. Returns the
// position after that.
fn FieldReader.read_number(edit self, piece: [u8], offset: Size, from: Size) -> Size {
  spec before = (old self).finding()
  proved require from < piece.size, @can_go_on(piece, offset, from)
  proved require may_be_in(@field, offset + from, offset + piece.size)
  proved require before.is_at_number(@field, byte_at(piece, from))
  claim from <= result <= piece.size, result == piece.size or @phase is :after | :refused(_, _)
  claim @finding() == before.read(@field, offset, piece, from, result)
  claim never panics

  if @phase is :before { @scanner = Scanner() }
  end = @scanner.read(piece, from)
  proof findings.within_number(before, @field, offset, piece, from, end)
  proof findings.takes_byte(before, @field, offset, piece, from, end)
  @phase = match piece.get(end) {
    none => :within
    some(byte) if is_white_space(byte) and @scanner.is_complete() => :after
    some(byte) if is_white_space(byte) and @field is :word(_) => :refused(offset + end, none)
    some(byte) => :refused(offset + end, byte)
  }

  min(end + 1, piece.size)
}
