// Converts decimal text to correctly rounded doubles.
//
// A number has an optional sign, digits with an optional point, and an optional exponent, as in
// `-12.5`, `.5`, `5.` and `6.02E+23`. It may have any length. The result is the nearest double,
// with ties going to the even one. A number that's too large gives an infinity, and one that's too
// small gives a zero, each with the number's sign.

pub module

import hint
import ./src/quick
import ./src/scanner { Scanner }
import ./src/windows

// `position` counts bytes from 0, to the first one that no number could have there. `found` is that
// byte, or none if the input ended while a digit was still needed.
pub data Malformed { position: Size, found: u8? }

Malformed is Shown {
  fn text(self) -> Text {
    found = match @found {
      none => "the end of the input"
      some(byte) if byte is '!'..='~' => "'{Char(byte)}'"
      some(byte) => "0x{byte.hex(2)}"
    }

    "malformed number: found {found} at byte {@position}"
  }
}

// Parses text that's exactly one number, with no white space around it.
pub inline fn parse(text: [u8]) -> F64 fails Malformed {
  claim never allocates
  claim terminates

  if quick.parse_three_places(text) is some(value) { return value }
  hint.cold_path()
  parse_any(text)
}

fn parse_any(text: [u8]) -> F64 fails Malformed {
  hint.no_inline()
  if text.size > 0 and quick.parse(text, 0, text.size) is some(value) { return value }

  var scanner = Scanner()
  end = scanner.read(text, 0)
  if end == text.size and scanner.value() is some(value) { return value }
  fail Malformed { position: end, found: text.get(end) }
}

// Calls `visit` with each number of a text in which they're separated by white space.
pub fn parse_each(text: [u8], visit: fn(F64)) fails Malformed {
  var stream = Stream()
  stream.push(text, visit)
  stream.finish(visit)
}

// Parses numbers that are separated by white space, from chunks that may be cut anywhere. It takes
// the same small amount of memory, however long a number is.
pub unique type Stream {
  // This is how many bytes came before the current chunk.
  offset: Size = 0,
  // This is a number that ran up to the end of the last chunk.
  unfinished: Scanner? = none,
  refusal: Malformed? = none,
}

pub fn Stream.new() -> Stream { Stream {} }

// Calls `visit` with each number that the chunk completes. If it fails, all the numbers before the
// malformed one have been visited, and every later call fails in the same way. A position counts
// from the start of the first chunk.
pub fn Stream.push(edit self, chunk: [u8], visit: fn(F64)) fails Malformed {
  claim fails == (@refusal is not none)
  claim if old @refusal is not none { @refusal == old @refusal }

  if @refusal is some(refusal) { fail refusal }

  var at: Size = 0
  if @unfinished.take() is some(scanner) { at = @scan(scanner, chunk, 0, visit) }
  while at < chunk.size {
    at = windows.read_numbers(chunk, at, visit)
    if at < chunk.size { at = @scan(Scanner(), chunk, at, visit) }
  }

  @offset += chunk.size
}

// Ends the input. If no white space followed the last number, it's only visited now.
pub fn Stream.finish(take self, visit: fn(F64)) fails Malformed {
  claim if old @refusal is not none { fails }

  if @refusal is some(refusal) { fail refusal }
  scanner = @unfinished else return
  visit(scanner.value() else fail Malformed { position: @offset, found: none })
}

// Reads the rest of one number and the byte that ends it, or as much as the chunk has. Returns the
// position after that.
fn Stream.scan(edit self, take scanner: Scanner, chunk: [u8], start: Size, visit: fn(F64)) -> Size {
  require start <= chunk.size
  claim if succeeds { result > start or result == chunk.size }

  end = scanner.read(chunk, start)
  if end == chunk.size {
    @unfinished = scanner
    return end
  }

  if windows.is_white_space(chunk[end]) and scanner.value() is some(value) {
    visit(value)
    return end + 1
  }

  refusal = Malformed { position: @offset + end, found: chunk[end] }
  @refusal = refusal
  fail refusal
}
