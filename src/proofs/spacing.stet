// Lets a proof read a stream a number at a time.

part of spacing

pub spec fn are_spaces(text: [u8], from: Int, to: Int) -> Bool {
  every at in from..to { is_space(byte_at(text, at)) }
}

// Says that a range has just these numbers, with white space after each.
pub spec fn are_numbers(text: [u8], from: Int, to: Int, numbers: [Int]) -> Bool {
  from <= to and Progress {}.read(text, from, to) == Progress { size: to - from, numbers }
}

pub spec fn numbers_in(text: [u8], from: Int, to: Int) -> [Int] {
  Progress {}.read(text, from, to).numbers
}

pub spec fn Progress.is_between_numbers(self) -> Bool {
  @refused is none and @reading == Reading {}
}

pub proof fn stands_still(progress: Progress, text: [u8], at: Int) {
  claim progress.read(text, at, at) == progress
}

pub proof fn takes_byte(progress: Progress, text: [u8], from: Int, at: Int) {
  require from <= at
  claim progress.read(text, from, at + 1)
    == progress.read(text, from, at).next(u8(byte_at(text, at)))
}

pub proof fn joins(progress: Progress, text: [u8], from: Int, middle: Int, to: Int) {
  require from <= middle <= to
  decreases to - middle
  claim progress.read(text, from, middle).read(text, middle, to) == progress.read(text, from, to)

  if middle < to { joins(progress, text, from, middle, to - 1) }
}

pub proof fn same_bytes_go_alike(
  progress: Progress,
  a: [u8],
  a_from: Int,
  b: [u8],
  b_from: Int,
  size: Int,
) {
  require size >= 0
  require every at in a_from..a_from + size { byte_at(a, at) == byte_at(b, at - a_from + b_from) }
  decreases size
  claim progress.read(a, a_from, a_from + size) == progress.read(b, b_from, b_from + size)

  if size > 0 {
    same_bytes_go_alike(progress, a, a_from, b, b_from, size - 1)
  }
}

pub proof fn stays_refused(progress: Progress, text: [u8], from: Int, at: Int, to: Int) {
  require from <= at <= to, progress.read(text, from, at).refused is not none
  decreases to - at
  claim progress.read(text, from, to) == progress.read(text, from, at)

  if at < to { stays_refused(progress, text, from, at, to - 1) }
}

// What can be part of a number has no white space, so a stream reads it as a lone number does.
pub proof fn within_number(progress: Progress, text: [u8], from: Int, to: Int) {
  spec reading = progress.reading.read(text, from, to)

  require from <= to, progress.refused is none, reading.stage is not :wrong
  decreases to - from

  claim progress.read(text, from, to)
    == Progress { ..progress, size: progress.size + (to - from), reading }
  claim every at in from..to { not is_space(byte_at(text, at)) }
  claim from == to or reading.stage is not :start

  if from < to { within_number(progress, text, from, to - 1) }
}

pub proof fn more_spaces(text: [u8], from: Int, at: Int, to: Int, numbers: [Int]) {
  require are_numbers(text, from, at, numbers), at <= to, are_spaces(text, at, to)
  decreases to - at
  claim are_numbers(text, from, to, numbers)

  if at < to { more_spaces(text, from, at, to - 1, numbers) }
}

pub proof fn one_more_number(
  text: [u8],
  from: Int,
  start: Int,
  end: Int,
  numbers: [Int],
  bits: Int,
) {
  require are_numbers(text, from, start, numbers), start <= end
  require is_number(text, start, end, bits), is_space(byte_at(text, end))
  claim are_numbers(text, from, end + 1, numbers + [bits])

  within_number(Progress { size: start - from, numbers }, text, start, end)
  joins(Progress {}, text, from, start, end)
}

// What came before a gap between numbers makes no difference to those after it.
proof fn goes_on_from_gap(progress: Progress, text: [u8], from: Int, to: Int) {
  spec alone = Progress {}.read(text, from, to)

  require from <= to, progress.is_between_numbers()
  decreases to - from

  claim progress.read(text, from, to) == Progress {
    ..alone,
    size: progress.size + alone.size,
    numbers: progress.numbers + alone.numbers,
  }

  if from < to { goes_on_from_gap(progress, text, from, to - 1) }
}

pub proof fn takes_numbers(
  progress: Progress,
  text: [u8],
  from: Int,
  at: Int,
  to: Int,
  numbers: [Int],
) {
  spec before = progress.read(text, from, at)

  require from <= at, before.is_between_numbers(), are_numbers(text, at, to, numbers)

  claim progress.read(text, from, to)
    == Progress { size: before.size + (to - at), numbers: before.numbers + numbers }

  goes_on_from_gap(before, text, at, to)
  joins(progress, text, from, at, to)
}

proof fn within_word(word: [u8], size: Int) {
  spec progress = Progress {}.read(word, 0, size)

  require 0 <= size <= word.size, every byte in word { not is_space(byte) }

  claim progress.numbers == []
  claim if progress.refused is none {
    progress.reading == reading_of(word, 0, size)
      and (size == 0 or progress.reading.stage is not :start)
  } else {
    progress.reading == Reading {}
  }

  if size > 0 { within_word(word, size - 1) }
}

proof fn starts_afresh(text: [u8], size: Int) {
  spec reading = Progress {}.read(text, 0, size).reading

  require size >= 0

  claim reading.stage is not :start or reading == Reading {}

  if size > 0 { starts_afresh(text, size - 1) }
}
