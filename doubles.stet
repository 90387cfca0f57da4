// Converts decimal text to correctly rounded doubles.
//
// A number has an optional sign, digits with an optional point, and an optional exponent, as in
// `-12.5`, `.5`, `5.` and `6.02E+23`. It may have any length. The result is the nearest double,
// with ties going to the even one. A number that's too large gives an infinity, and one that's too
// small gives a zero, each with the number's sign.

pub module

import ./src/batch { Batch }
import ./src/floats
import ./src/quick
import ./src/scanner { Scanner }
import ./src/syntax { begins_number, reading_of }
import ./src/visits { Visits }
import ./src/windows

// In a smaller chunk, setting up a batch takes longer than it saves.
const min_batched_size = 384

// These are in bytes. Text that suits no batch soon wastes almost no time on trying them.
const min_backoff = 2048
const max_backoff = 262_144

// `position` counts bytes from 0, to the first one that no number could have there. `found` is that
// byte, or none if the input ended while a digit was still needed.
pub data Malformed { position: Size, found: u8? }

Malformed is Shown {
  fn text(self) -> Text {
    found = match @found {
      none => "the end of the input"
      some(byte) if byte is '!'..='~' => "'{Char(byte)}'"
      some(byte) => "0x{byte.hex(2)}"
    }

    "malformed number: found {found} at byte {@position}"
  }
}

// Says that all of the text before the position could begin a number, and that it can't go on.
spec fn Malformed.is_first_fault_in(self, text: [u8]) -> Bool {
  @position <= text.size
    and @found == text.get(@position)
    and begins_number(text, @position)
    and (@position == text.size or not begins_number(text, @position + 1))
}

// Parses text that's exactly one number, with no white space around it.
pub inline fn parse(text: [u8]) -> F64 fails Malformed {
  // It accepts every number and nothing else, and returns the nearest double.
  claim succeeds == reading_of(text, 0, text.size).is_complete()
  claim if succeeds and floats.are_ieee() { result.bits() == reading_of(text, 0, text.size).bits() }
  claim if fails malformed { malformed.is_first_fault_in(text) }

  // A PDB coordinate takes the shortcut.
  claim if quick.has_three_places(text) { parse_any never called }
  claim never panics
  claim never allocates
  claim terminates

  quick.parse_three_places(text) catch _ { parse_any(text) }
}

// It has no vector code. `simd` only keeps it from being inlined into the caller's loop.
simd fn parse_any(text: [u8]) -> F64 fails Malformed {
  claim succeeds == reading_of(text, 0, text.size).is_complete()
  claim if succeeds { result.bits() == reading_of(text, 0, text.size).bits() }
  claim if fails malformed { malformed.is_first_fault_in(text) }
  claim never panics

  if text.size > 0 and quick.parse(text, 0, text.size) is some(value) { return value }

  var scanner = Scanner()
  end = scanner.read(text, 0)
  if end == text.size and scanner.value() is some(value) { return value }
  proof if end < text.size {
    syntax.reads_byte(syntax.Reading {}, text, 0, end)
    syntax.stays_wrong(syntax.Reading {}, text, 0, end + 1, text.size)
  }

  fail Malformed { position: end, found: text.get(end) }
}

// Calls `visit` with each number of a text in which they're separated by white space.
pub fn parse_each(text: [u8], visit: fn(F64)) fails Malformed {
  var stream = Stream()
  stream.push(text, visit)
  stream.finish(visit)
}

// Parses numbers that are separated by white space, from chunks that may be cut anywhere. It takes
// the same small amount of memory, however long a number is.
pub unique type Stream {
  // This is how many bytes came before the current chunk.
  offset: Size = 0,
  // This is a number that ran up to the end of the last chunk.
  unfinished: Scanner? = none,
  refusal: Malformed? = none,
  // After a batch is declined, this many bytes are read singly before another is tried. It doubles
  // each time, until one succeeds.
  backoff: Size = 0,
  // This is the offset at which those bytes end.
  next_batch: Int = 0,
  // This is how many bytes were read in batches. No answer shows that, so tests look here.
  batched_size: Size = 0,
  visits: Visits = Visits(),
}

pub fn Stream.new() -> Stream { Stream {} }

// Calls `visit` with each number that the chunk completes. If it fails, all the numbers before the
// malformed one have been visited, and every later call fails in the same way. A position counts
// from the start of the first chunk.
pub fn Stream.push(edit self, chunk: [u8], visit: fn(F64)) fails Malformed {
  claim fails == (@refusal is not none)
  claim if old @refusal is not none { @refusal == old @refusal }

  if @refusal is some(refusal) { fail refusal }

  var at: Size = 0
  if @unfinished.take() is some(scanner) { at = @scan(scanner, chunk, 0, visit) }
  if chunk.size >= min_batched_size { at = @read_batches(chunk, at, visit) }
  _ = @read_singly(chunk, at, chunk.size, visit)
  @offset += chunk.size
}

// Ends the input. If no white space followed the last number, it's only visited now.
pub fn Stream.finish(take self, visit: fn(F64)) fails Malformed {
  claim if old @refusal is not none { fails }

  if @refusal is some(refusal) { fail refusal }
  scanner = @unfinished else return
  visit(scanner.value() else fail Malformed { position: @offset, found: none })
}

// Visits the numbers from a position that isn't inside one, and returns where it stopped, which is
// near the end of the chunk.
fn Stream.read_batches(edit self, chunk: [u8], from: Size, visit: fn(F64)) -> Size {
  require chunk.size >= batch.margin

  var numbers = Batch()
  first_batch = (@next_batch - @offset).clamp(batch.margin, chunk.size)
  var at = @read_singly(chunk, from, first_batch, visit)
  while at + batch.min_text_size <= chunk.size {
    if numbers.read(chunk, at) is some(end) {
      numbers.visit_each(edit @visits, visit)
      @batched_size.add_capped(end - at)
      at = end
      @backoff = 0
    } else {
      @backoff = (2 * @backoff).clamp(min_backoff, max_backoff)
      @next_batch = @offset + at + @backoff
      at = @read_singly(chunk, at, min(at + @backoff, chunk.size), visit)
    }
  }

  at
}

// Visits the numbers from a position that isn't inside one, at least as far as `until`. Returns
// where it stopped.
fn Stream.read_singly(edit self, chunk: [u8], from: Size, until: Size, visit: fn(F64)) -> Size {
  require until <= chunk.size
  claim if succeeds { result >= until }

  var at = from
  while at < until {
    at = windows.read_numbers(chunk, at, until, edit @visits, visit)
    if at < until { at = @scan(Scanner(), chunk, at, visit) }
  }

  at
}

// Reads the rest of one number and the byte that ends it, or as much as the chunk has. Returns the
// position after that.
fn Stream.scan(edit self, take scanner: Scanner, chunk: [u8], start: Size, visit: fn(F64)) -> Size {
  require start <= chunk.size
  claim if succeeds { result > start or result == chunk.size }

  end = scanner.read(chunk, start)
  if end == chunk.size {
    @unfinished = scanner
    return end
  }

  if windows.is_white_space(chunk[end]) and scanner.value() is some(value) {
    visit(value)
    return end + 1
  }

  refusal = Malformed { position: @offset + end, found: chunk[end] }
  @refusal = refusal
  fail refusal
}
