// Says what a stream makes of numbers with white space between them, by reading a byte at a time.
// None of this runs.

part proofs/spacing

import ./numerals { byte_at }
import ./syntax { Reading, is_number, reading_of }

pub spec fn is_space(byte: Int) -> Bool { byte == ' ' or '\t' <= byte <= '\r' }

pub spec data Progress {
  // This is how many bytes have been accepted.
  size: Int = 0,
  // These are the bits of each number that has ended.
  numbers: List<Int> = [],
  // This is the one that hasn't yet.
  reading: Reading = Reading {},
  // This is the byte at `size`, if it was refused. Nothing is read after that.
  refused: u8? = none,
}

pub spec fn Progress.next(self, byte: u8) -> Progress {
  if @refused is not none { return self }
  if is_space(byte) and @reading.stage is :start { return Progress { ..self, size: @size + 1 } }
  if is_space(byte) and @reading.is_complete() {
    return Progress { size: @size + 1, numbers: @numbers + [@reading.bits()] }
  }

  reading = @reading.next(byte)
  if reading.stage is :wrong {
    return Progress { size: @size, numbers: @numbers, refused: byte }
  }

  Progress { ..self, size: @size + 1, reading }
}

pub spec fn Progress.read(self, text: [u8], from: Int, to: Int) -> Progress {
  opaque

  decreases to - from

  if to <= from { self } else { @read(text, from, to - 1).next(u8(byte_at(text, to - 1))) }
}

// Says that the input may end here.
pub spec fn Progress.can_finish(self) -> Bool {
  @refused is none and (@reading.stage is :start or @reading.is_complete())
}

// These are the numbers, if it does end here.
pub spec fn Progress.all_numbers(self) -> [Int] {
  if @reading.is_complete() { @numbers + [@reading.bits()] } else { @numbers }
}

pub spec fn progress_of(text: [u8]) -> Progress { Progress {}.read(text, 0, text.size) }

// Reading a chunk after some text is the same as reading the two joined.
pub proof fn cuts_make_no_difference(text: [u8], chunk: [u8]) {
  claim progress_of(text).read(chunk, 0, chunk.size) == progress_of(text + chunk)

  same_bytes_go_alike(progress_of(text), chunk, 0, text + chunk, text.size, chunk.size)
  joins(Progress {}, text + chunk, 0, text.size, text.size + chunk.size)
}

// The rest check `Progress` against what a user expects, without its steps. A lone number gives
// just what `parse` does.
pub proof fn lone_number_is_read(text: [u8], bits: Int) {
  require is_number(text, 0, text.size, bits)
  claim progress_of(text).can_finish(), progress_of(text).all_numbers() == [bits]

  within_number(Progress {}, text, 0, text.size)
}

// A word that isn't a number is never read as one.
pub proof fn other_word_is_refused(word: [u8]) {
  require word.size > 0, every byte in word { not is_space(byte) }
  require not reading_of(word, 0, word.size).is_complete()
  claim not progress_of(word).can_finish(), progress_of(word).all_numbers() == []

  within_word(word, word.size)
}

// White space between two texts neither loses a number nor joins two, and hides no fault.
pub proof fn white_space_separates(first: [u8], space: u8, second: [u8]) {
  spec both = progress_of(first + [space] + second)

  require is_space(space)

  claim both.can_finish() == (progress_of(first).can_finish() and progress_of(second).can_finish())
  claim if progress_of(first).can_finish() {
    both.all_numbers() == progress_of(first).all_numbers() + progress_of(second).all_numbers()
  }

  spec gap = progress_of(first + [space])
  starts_afresh(first, first.size)
  cuts_make_no_difference(first, [space])
  if gap.refused is none {
    goes_on_from_gap(gap, second, 0, second.size)
  } else {
    stays_refused(gap, second, 0, 0, second.size)
  }
}
