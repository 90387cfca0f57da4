// Converts decimal text to correctly rounded doubles.
//
// A number has an optional sign, digits with an optional point, and an optional exponent, as in
// `-12.5`, `.5`, `5.` and `6.02E+23`. It may have any length. The result is the nearest double,
// with ties going to the even one. A number that's too large gives an infinity, and one that's too
// small gives a zero, each with the number's sign.
//
// This file has `parse` and `parse_each`, for text that's all in memory. Its parts read input that
// comes in chunks:
// - stream.stet has `Stream`, for numbers with white space between them.
// - records.stet has `RecordStream` and `Layout`, for the atoms of PDB, mmCIF and XYZ files.

pub module

part records, stream

import ./src/batch { Batch }
import ./src/endings
import ./src/field_reader
import ./src/floats
import ./src/layouts { max_fields }
import ./src/line_reader { LineReader }
import ./src/lines
import ./src/numerals { byte_at }
import ./src/quick
import ./src/rounding
import ./src/scanner { Scanner }
import ./src/spacing { Progress, is_space }
import ./src/syntax { Reading, begins_number, reading_of }
import ./src/transcripts { Record, Refusal, Transcript, agrees_with_mark }
import ./src/visits { RecordVisits, Visits }
import ./src/white_space { is_white_space }
import ./src/whole_line
import ./src/windows

// `position` counts bytes from 0, to the first one that no number could have there. `found` is that
// byte, or none if the input ended while a digit was still needed.
pub data Malformed { position: Size, found: u8? }

Malformed is Shown {
  fn text(self) -> Text {
    found = @found.map(byte => byte_text(byte)) else "the end of the input"
    "malformed number: found {found} at byte {@position}"
  }
}

fn byte_text(byte: u8) -> Text {
  if byte is '!'..='~' { "'{Char(byte)}'" } else { "0x{byte.hex(2)}" }
}

// Says that all of the text before the position could begin a number, and that it can't go on.
spec fn Malformed.is_first_fault_in(self, text: [u8]) -> Bool {
  @position <= text.size
    and @found == text.get(@position)
    and begins_number(text, @position)
    and (@position == text.size or not begins_number(text, @position + 1))
}

// Parses text that's exactly one number, with no white space around it.
pub inline fn parse(text: [u8]) -> F64 fails Malformed {
  // It accepts every number and nothing else, and returns the nearest double.
  claim succeeds == reading_of(text, 0, text.size).is_complete()
  claim if succeeds and floats.are_ieee() { result.bits() == reading_of(text, 0, text.size).bits() }
  claim if fails malformed { malformed.is_first_fault_in(text) }

  // A PDB coordinate takes the shortcut.
  claim if quick.has_three_places(text) { parse_any never called }
  claim never panics
  claim never allocates
  claim terminates

  quick.parse_three_places(text) catch _ { parse_any(text) }
}

// It has no vector code. `simd` only keeps it from being inlined into the caller's loop.
simd fn parse_any(text: [u8]) -> F64 fails Malformed {
  claim succeeds == reading_of(text, 0, text.size).is_complete()
  claim if succeeds { result.bits() == reading_of(text, 0, text.size).bits() }
  claim if fails malformed { malformed.is_first_fault_in(text) }

  // The slower Scanner only gets what the common path declines.
  claim before Scanner.read { text.size == 0 or quick.parse returned none }
  claim never panics

  if text.size > 0 and quick.parse(text, 0, text.size) is some(value) { return value }

  var scanner = Scanner()
  end = scanner.read(text, 0)
  if end == text.size and scanner.value() is some(value) { return value }
  proof if end < text.size { syntax.stays_wrong(Reading {}, text, 0, end + 1, text.size) }

  fail Malformed { position: end, found: text.get(end) }
}

// Calls `visit` with each number of a text in which they're separated by white space.
pub fn parse_each(text: [u8], visit: fn(F64)) fails Malformed {
  spec progress = spacing.progress_of(text)
  claim if floats.are_ieee() { succeeds == progress.can_finish() }
  claim if floats.are_ieee() and fails malformed { malformed.is_fault_of(progress) }

  // It only succeeds by finishing a stream that has visited the rest of the text's numbers.
  claim if succeeds { Stream.finish.calls.size == 1 }
  claim before Stream.finish(pushed) { not floats.are_ieee() or pushed.progress() == progress }

  var stream = Stream()
  stream.push(text, visit)
  stream.finish(visit)
}

// Says that this is the byte that was refused, or else that the input ended too soon.
spec fn Malformed.is_fault_of(self, progress: Progress) -> Bool {
  @position == progress.size and @found == progress.refused
}

// Both kinds of stream panic here, so that a claim of `never panics` has one exception to name.
fn positions_ran_out() -> never { panic("a stream can't take more than 2^56 bytes") }
