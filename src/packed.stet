// Checks and combines eight digits at a time in a 64-bit word. A word's lowest byte comes first in
// the text.

import ./numerals { are_digits, byte_at, is_digit, value_of, with_digit }

pub const every_byte: u64 = 0x0101_0101_0101_0101

pub type ByteCount = Int where 0 <= it <= 8

pub const powers_of_ten: List<u64> = List.filled_by(20, exponent => u64(10).pow(exponent))

// Returns the eight bytes from a position on, with zeros for any that are past the end.
pub inline fn load(text: [u8], at: Size) -> u64 {
  claim is_word_at(result, text, at)

  if at + 8 <= text.size { text.load_le64(at) } else { text[at..].load_le64_padded() }
}

// Returns how many digits the word begins with.
pub inline fn digit_count(word: u64) -> ByteCount {
  claim every k in 0..8 {
    if k < result { byte(word, k) is '0'..='9' }
  } by bits

  claim every k in 0..8 {
    if k == result { byte(word, k) is not '0'..='9' }
  } by bits

  above_nine(word ^ (every_byte * '0')).trailing_zeros() / 8
}

// Sets the top bit of each byte that's more than 9, which adding 118 does. A carry out of a byte
// can only spoil those after the first such one.
pub inline fn above_nine(values: u64) -> u64 {
  (values | (values +% every_byte * 118)) & (every_byte * 0x80)
}

// Returns the number that's written in the first `count` bytes, which have to be digits.
pub inline fn leading_value(word: u64, count: ByteCount) -> u64 {
  claim if count <= digit_count(word) { result == written_value(word, 0, count) }

  // Shifting in two halves lets a count of 0 push out all 64 bits.
  half_shift = 32 - 4 * count
  combine((word & (every_byte * 0x0f)) <<% half_shift <<% half_shift)
}

// Takes a byte out, and moves the later ones down into its place.
pub inline fn without_byte(word: u64, at: Int) -> u64 {
  require 0 <= at < 8
  claim every k in 0..8 {
    byte(result, k) == byte(word, if k < at { k } else { k + 1 })
  } by bits

  before = (u64(1) << (8 * at)) - 1
  (word & before) | ((word >> 8) & ~before)
}

// Returns the number whose eight decimal digits are the word's bytes, each from 0 to 9. Each
// multiplication joins neighbors, into two digits, then four and then eight.
pub inline fn combine(values: u64) -> u64 {
  claim if (every k in 0..8 { byte(values, k) <= 9 }) { result == decimal_value(values) }

  pairs = ((values *% (10 * 0x100 + 1)) >> 8) & 0x00ff_00ff_00ff_00ff
  fours = ((pairs *% (100 * 0x1_0000 + 1)) >> 16) & 0x0000_ffff_0000_ffff
  (fours *% (10_000 * 0x1_0000_0000 + 1)) >> 32
}

pub spec fn byte(word: u64, k: Int) -> Int {
  claim 0 <= result <= 255

  if 0 <= k < 8 { (word >> (8 * k)) & 0xff } else { 0 }
}

pub spec fn are_values(values: u64) -> Bool {
  every k in 0..8 { byte(values, k) <= 9 }
}

pub spec fn four_digits(values: u64, k: Int) -> Int {
  1000 * byte(values, k)
    + 100 * byte(values, k + 1)
    + 10 * byte(values, k + 2)
    + byte(values, k + 3)
}

pub spec fn decimal_value(values: u64) -> Int {
  10_000_000 * byte(values, 0)
    + 1_000_000 * byte(values, 1)
    + 100_000 * byte(values, 2)
    + 10_000 * byte(values, 3)
    + 1000 * byte(values, 4)
    + 100 * byte(values, 5)
    + 10 * byte(values, 6)
    + byte(values, 7)
}

pub spec fn is_word_at(word: u64, text: [u8], at: Int) -> Bool {
  every k in 0..8 { byte(word, k) == byte_at(text, at + k) }
}

// This is `numerals.value_of` for a range of a word's bytes.
pub spec fn written_value(word: u64, from: Int, to: Int) -> Int {
  decreases to - from

  if to <= from {
    0
  } else {
    with_digit(written_value(word, from, to - 1), byte(word, to - 1))
  }
}

pub proof fn word_has_value(word: u64, text: [u8], at: Int, from: Int, to: Int) {
  require is_word_at(word, text, at), 0 <= from <= to <= 8
  decreases to
  claim written_value(word, from, to) == value_of(text, at + from, at + to)

  if from < to { word_has_value(word, text, at, from, to - 1) }
}

// Says what the digits that begin a word are in the text that it came from.
pub proof fn leading_digits(word: u64, text: [u8], at: Int, count: ByteCount) {
  require is_word_at(word, text, at), 0 <= at <= text.size, count <= digit_count(word)
  claim at + count <= text.size, are_digits(text, at, at + count)
  claim leading_value(word, count) == value_of(text, at, at + count)
  claim value_of(text, at, at + count) < pow10(count)
  claim if count == digit_count(word) and count < 8 { not is_digit(byte_at(text, at + count)) }

  word_has_value(word, text, at, 0, count)
  numerals.value_joins(text, at, at, at + count)
}

pub proof fn power_of_ten(exponent: Int) {
  require 0 <= exponent < 20
  claim powers_of_ten[exponent] == pow10(exponent)
}

pub spec fn has_digits(word: u64, from: Int, to: Int) -> Bool {
  every k in 0..8 {
    if from <= k < to { is_digit(byte(word, k)) }
  }
}

pub proof fn word_has_digits(word: u64, text: [u8], at: Int, from: Int, to: Int) {
  require is_word_at(word, text, at), 0 <= from <= to <= 8, has_digits(word, from, to)
  claim are_digits(text, at + from, at + to)
  claim written_value(word, from, to) == value_of(text, at + from, at + to)
}

pub proof fn written_is_small(word: u64, from: Int, to: Int) {
  require from <= to
  decreases to - from
  claim 0 <= written_value(word, from, to) < pow10(to - from)

  if from < to { written_is_small(word, from, to - 1) }
}
