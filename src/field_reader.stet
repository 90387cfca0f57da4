// Finds and reads one field of a line, which may arrive in pieces and have any length.

import ./layouts { Field }
import ./scanner { Scanner }
import ./windows { is_white_space }
import ./word_finder { WordFinder }

pub const white_space = ascii_set_where(byte => is_white_space(byte))

// `malformed` holds the first byte that the field can't have, or none if the field ended while a
// digit was still needed.
pub type Flaw = malformed(u8?) | missing

// `at` counts from the start of the line.
pub data Fault { field: Field, flaw: Flaw, at: Size }

pub fn Fault.comes_before(self, other: Fault) -> Bool {
  (@at, @field.first()) < (other.at, other.field.first())
}

// This is how far it has got with the field's number.
type Phase = before | within | after(F64) | refused(Size, u8?)

pub type FieldReader {
  pub readonly field: Field,
  // This is how many of the line's bytes it has been given.
  pub readonly size: Size = 0,
  phase: Phase = :before,
  finder: WordFinder = WordFinder {},
  // This is large, so it's only reset when a number starts.
  scanner: Scanner = Scanner(),
}

pub fn FieldReader.new(field: Field) -> FieldReader { FieldReader { field } }

pub fn FieldReader.start_line(edit self) {
  @size = 0
  @phase = :before
  @finder = WordFinder {}
}

// Reads the line's next piece.
pub fn FieldReader.read(edit self, piece: [u8]) {
  require @size + piece.size <= Size.largest()

  match @field {
    :columns(first, last) => if first <= @size + piece.size and @size < last {
      @read_columns(piece[..min(last - @size, piece.size)], max(first - 1 - @size, 0))
    }
    :word(place) => @read_word(piece, place)
  }

  @size += piece.size
}

// Returns the field's number, if the line ends here.
pub fn FieldReader.value(self) -> F64 fails Fault {
  if @phase is :refused(at, found) { fail Fault { field: @field, flaw: :malformed(found), at } }

  (is_missing, end) = match @field {
    :columns(_, last) => (@size < last, last)
    :word(_) => (@phase is :before, @size)
  }

  if is_missing { fail Fault { field: @field, flaw: :missing, at: @size } }
  if @phase is :after(value) { return value }
  if @phase is :within and @scanner.value() is some(value) { return value }
  fail Fault { field: @field, flaw: :malformed(none), at: end }
}

// The piece has been cut off at the field's last column, and is in the field from a position on.
fn FieldReader.read_columns(edit self, piece: [u8], from: Size) {
  var at = from
  if @phase is :before {
    at = piece.skip(at, white_space)
    if at < piece.size { @start_number() }
  }

  if @phase is :within { at = @read_number(piece, at) }
  if @phase is :after(_) {
    at = piece.skip(at, white_space)
    if at < piece.size { @phase = :refused(@size + at, piece[at]) }
  }
}

fn FieldReader.read_word(edit self, piece: [u8], place: Int) {
  var at: Size = 0
  if @phase is :before {
    at = @finder.find(place, piece, 0)
    if at < piece.size { @start_number() }
  }

  if @phase is :within { _ = @read_number(piece, at) }
}

fn FieldReader.start_number(edit self) {
  @phase = :within
  @scanner = Scanner()
}

// Reads the rest of the number and the byte that ends it, or as much as the piece has. Returns the
// position after that.
fn FieldReader.read_number(edit self, piece: [u8], from: Size) -> Size {
  end = @scanner.read(piece, from)
  byte = piece.get(end) else return end
  @phase = if is_white_space(byte) and @scanner.value() is some(value) {
    :after(value)
  } else if is_white_space(byte) and @field is :word(_) {
    :refused(@size + end, none)
  } else {
    :refused(@size + end, byte)
  }

  end + 1
}
