// The common path for one number, if it's well formed, has at most 19 digits and is all in one
// slice. It declines anything else, and leaves the Scanner to round it or to say what's wrong with
// it.

part proofs/quick

import ./exact { nearest_signed }
import ./floats
import ./grammar { after_sign, exponent_value, is_exponent }
import ./numerals { are_digits, byte_at, followed_by, is_digit, value_of }
import ./packed { byte, is_word_at, written_value }
import ./rounding { UnitPower }
import ./significand { group_size }
import ./syntax { is_number, is_scaled_number }

// These are the texts "    ", "0000" and ".000", as a load of four bytes gives them. XOR with one
// of them clears each byte that matches it, and turns a digit into its value where it has a '0'.
const four_spaces: u32 = 0x2020_2020
const four_zeros: u32 = 0x3030_3030
const point_and_zeros: u32 = 0x3030_302e

// Parses `text[start..end]`, times `10^power`. It loads eight bytes at a time, so it's faster if
// the text goes on past `end`.
pub inline fn parse(text: [u8], start: Size, end: Size, power: UnitPower = 0) -> F64? {
  require start < end <= text.size
  claim if result is some(value) { is_scaled_number(text, start, end, power, value.bits()) }
  claim never panics

  (is_negative, first) = read_sign(text, start)
  (digits, exponent) = try (read_short(text, first, end) else read_parts(text, first, end))
  rounding.with_sign(try rounding.quick_nearest(digits, exponent + power), is_negative)
}

// The compiler takes a failure to be rare, as it doesn't a none, and so keeps the code that handles
// this one out of the caller's loop.
pub data Declined {}

pub spec fn has_three_places(text: [u8]) -> Bool {
  5 <= text.size <= 8
    and byte_at(text, text.size - 4) == '.'
    and are_digits(text, Int(byte_at(text, 0) == '-'), text.size - 4)
    and are_digits(text, text.size - 3, text.size)
}

// Parses text such as -12.345, with three places and at most eight bytes. That's how the PDB format
// defines a coordinate, and with the point in a known place there's nothing to search for.
pub inline fn parse_three_places(text: [u8]) -> F64 fails Declined {
  claim if succeeds { syntax.reading_of(text, 0, text.size).is_complete() }
  claim if succeeds and floats.are_ieee() { is_number(text, 0, text.size, result.bits()) }
  claim succeeds == has_three_places(text)
  claim never panics

  if not 5 <= text.size <= 8 or text[text.size - 4] != '.' { fail Declined {} }

  // A minus becomes a leading zero, and the shift drops the bytes that both loads have.
  is_negative = text[0] == '-'
  first = text.load_le32(0) +% ('0' - '-') * u32(is_negative)
  whole = (first ^ four_zeros) <<% (64 - 8 * text.size)
  values = with_places(u64(whole), text)
  proof three_places_are_checked(text, values)
  if packed.above_nine(values) != 0 { fail Declined {} }
  proof three_places_are_read(text, values, 0)
  round_ten_thousandths(packed.combine(values), is_negative, 0)
}

// This counts up to three spaces at the start of a text.
pub spec fn padding_of(text: [u8]) -> Int {
  if byte_at(text, 0) != ' ' { return 0 }
  if byte_at(text, 1) != ' ' { return 1 }
  if byte_at(text, 2) != ' ' { 2 } else { 3 }
}

// Parses the same kind of number with spaces before it, in all eight of a PDB file's columns, and
// returns it times `10^power`. It finds the whole part in its own way for speed: if it trimmed the
// text for `parse_three_places`, the loads would have to wait for the spaces to be counted.
pub inline fn parse_padded(text: [u8], power: UnitPower) -> F64 fails Declined {
  spec start = padding_of(text)
  require text.size == 8
  claim if succeeds and floats.are_ieee() {
    is_scaled_number(text[start..], 0, 8 - start, power, result.bits())
  }

  claim succeeds == has_three_places(text[start..])
  claim never panics

  if text[4] != '.' { fail Declined {} }

  // The spaces and a minus become leading zeros.
  first = text.load_le32(0)
  padding = (first ^ four_spaces).trailing_zeros() & 24
  is_negative = (first >> padding) & 0xff == '-'
  whole = u64(first ^ four_zeros) & (u64.max_value() <<% (padding + 8 * Int(is_negative)))
  values = with_places(whole, text)
  proof {
    prove padding == 8 * start or (padding == 0 and text[0] == ' ' and text[start] == ' ')
    padding_is_masked(text, padding / 8, is_negative, values)
    three_places_are_checked(text[padding / 8..], values)
  }

  if packed.above_nine(values) != 0 { fail Declined {} }
  proof three_places_are_read(text[padding / 8..], values, power)
  round_ten_thousandths(packed.combine(values), is_negative, power)
}

// Adds the values of a text's three places to the four of its whole part. They go over the point,
// which leaves a zero in the eighth byte. So -12.345 gives 00123450, a count of ten-thousandths.
inline fn with_places(whole: u64, text: [u8]) -> u64 {
  require text.size >= 4

  whole | (u64(text.load_le32(text.size - 4) ^ point_and_zeros) << 24)
}

// Returns the double that's nearest to such a count, times `10^power`.
inline fn round_ten_thousandths(digits: u64, is_negative: Bool, power: UnitPower) -> F64 {
  spec is_covered = floats.are_ieee() and digits < 100_000_000 and digits % 10 == 0
  claim if is_covered {
    result.bits() == nearest_signed(is_negative, digits, power - 4)
  }

  claim never panics

  if power == 0 { return rounding.three_places(digits, is_negative) }

  // The digits have four places: the three that were written, and the zero after them. With a power
  // the rounding can be in doubt, and may even be a tie.
  exponent = power - 4
  rounding.nearest_by_float(digits, exponent, is_negative) catch _ {
    rounding.with_sign(significand.nearest_to_group(digits, exponent), is_negative)
  }
}

// Returns the digits and the power of ten of a number such as 123.456, which has a point and fits
// in eight bytes. Most coordinates do, and with the point out, their digits are combined at once.
inline fn read_short(text: [u8], start: Size, end: Size) -> (u64, Int)? {
  require start <= end <= text.size
  claim if result is some((digits, exponent)) { is_unsigned(text, start, end, digits, exponent) }
  claim never panics

  count = end - start - 1
  if not 1 <= count < 8 { return none }
  word = packed.load(text, start)
  point = packed.digit_count(word)
  if point > count or text[start + point] != '.' { return none }
  joined = packed.without_byte(word, point)
  if packed.digit_count(joined) < count { return none }
  proof point_is_taken_out(text, start, word, point, joined, count)
  (packed.leading_value(joined, count), point - count)
}

// Returns the same for a number of any shape, by reading its parts in turn.
inline fn read_parts(text: [u8], start: Size, end: Size) -> (u64, Int)? {
  require start <= text.size, end <= text.size
  claim if result is some((digits, exponent)) { is_unsigned(text, start, end, digits, exponent) }
  claim never panics

  var digits = u64(0), exponent = 0
  var at = read_digits(text, start, edit digits)
  spec point = at
  var digit_count = at - start
  if at < end and text[at] == '.' {
    fraction_end = read_digits(text, at + 1, edit digits)
    places = fraction_end - (at + 1)
    digit_count += places
    exponent -= places
    at = fraction_end
  }

  if not 1 <= digit_count <= group_size { return none }
  proof digits_fit(text, start, point, at)
  if at != end { exponent += try read_exponent(text, at, end) }
  proof unsigned_number(text, start, point, at, end)
  (digits, exponent)
}

// Returns the value of an exponent, such as e-12, that reaches just to `end`.
inline fn read_exponent(text: [u8], start: Size, end: Size) -> Int? {
  require end <= text.size
  claim if result is some(value) {
    is_exponent(text, start, end) and value == exponent_value(text, start, end)
  }

  claim if result is some(value) { -100_000_000 < value < 100_000_000 }
  claim never panics

  if end - start < 2 or text[start] is not 'e' | 'E' { return none }
  (is_negative, first) = read_sign(text, start + 1)
  count = end - first
  word = packed.load(text, first)
  if not 1 <= count <= packed.digit_count(word) { return none }
  proof {
    packed.leading_digits(word, text, first, count)
    pow10_grows(count, 8)
    prove value_of(text, start, start + 1) == 0
    numerals.value_joins(text, start, first, end)
  }

  Int(packed.leading_value(word, count)) * (1 - 2 * Int(is_negative))
}

// Returns whether there's a minus, and the position after any sign. Signs come at random, so this
// has no branch.
inline fn read_sign(text: [u8], at: Size) -> (Bool, Size) {
  is_negative = text[at] == '-'
  (is_negative, at + Int(is_negative | (text[at] == '+')))
}

// Appends a run of digits, and returns where it ends. `digits` wraps if there are more than 19 in
// all, and the caller then declines the number.
inline fn read_digits(text: [u8], start: Size, edit digits: u64) -> Size {
  spec exact_value = followed_by(old digits, text, start, result)
  require start <= text.size
  claim start <= result <= text.size, are_digits(text, start, result)
  claim if exact_value < 1 << 64 { digits == exact_value }
  claim never panics

  var at = start
  loop {
    spec so_far = followed_by(old digits, text, start, at)

    invariant start <= at <= text.size, are_digits(text, start, at)
    invariant if so_far < 1 << 64 { digits == so_far }

    word = packed.load(text, at)
    count = packed.digit_count(word)
    proof {
      packed.leading_digits(word, text, at, count)
      packed.power_of_ten(count)
      numerals.value_grows(old digits, text, start, at, at + count)
      mul_monotonic(1, pow10(count), so_far)
    }

    digits = digits *% packed.powers_of_ten[count] +% packed.leading_value(word, count)
    if count < 8 { return at + count }
    at += 8
  }
}
