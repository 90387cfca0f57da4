// Says what a stream makes of numbers with white space between them, by reading a byte at a time.
// None of this runs.

part proofs/spacing

import ./numerals { byte_at }
import ./syntax { Reading, is_number, reading_of }

pub spec fn is_space(byte: Int) -> Bool { byte == ' ' or '\t' <= byte <= '\r' }

pub spec data Progress {
  // This is how many bytes have been accepted.
  size: Int = 0,
  // These are the bits of each number that has ended.
  numbers: List<Int> = [],
  // This is the one that hasn't yet.
  reading: Reading = Reading {},
  // This is the byte at `size`, if it was refused. Nothing is read after that.
  refused: u8? = none,
}

pub spec fn Progress.next(self, byte: u8) -> Progress {
  if @refused is not none { return self }
  if is_space(byte) and @reading.stage is :start { return Progress { ..self, size: @size + 1 } }
  if is_space(byte) and @reading.is_complete() {
    return Progress { size: @size + 1, numbers: @numbers + [@reading.bits()] }
  }

  reading = @reading.next(byte)
  if reading.stage is :wrong {
    return Progress { size: @size, numbers: @numbers, refused: byte }
  }

  Progress { ..self, size: @size + 1, reading }
}

pub spec fn Progress.read(self, text: [u8], from: Int, to: Int) -> Progress {
  opaque

  decreases to - from

  if to <= from { self } else { @read(text, from, to - 1).next(u8(byte_at(text, to - 1))) }
}

// Says that the input may end here.
pub spec fn Progress.can_finish(self) -> Bool {
  @refused is none and (@reading.stage is :start or @reading.is_complete())
}

// These are the numbers, if it does end here.
pub spec fn Progress.all_numbers(self) -> [Int] {
  if @reading.is_complete() { @numbers + [@reading.bits()] } else { @numbers }
}

pub spec fn progress_of(text: [u8]) -> Progress { Progress {}.read(text, 0, text.size) }

// Reading a chunk after some text is the same as reading the two joined.
pub proof fn cuts_make_no_difference(text: [u8], chunk: [u8]) {
  claim progress_of(text).read(chunk, 0, chunk.size) == progress_of(text + chunk)

  same_bytes_go_alike(Progress {}, text, 0, text + chunk, 0, text.size)
  same_bytes_go_alike(progress_of(text), chunk, 0, text + chunk, text.size, chunk.size)
  joins(Progress {}, text + chunk, 0, text.size, text.size + chunk.size)
}
