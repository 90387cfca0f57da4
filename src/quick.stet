// The common path, for a well-formed number of at most 19 digits that's all in one slice. It
// declines anything else, and leaves the Scanner to round it or to say what's wrong with it.

import ./rounding
import ./significand { group_size }
import ./words

// An exponent with more digits is either far out of range or padded with zeros.
const max_exponent_digits = 3

// Returns the number that starts at a position, and where it ends.
pub inline fn read(text: [u8], start: Size) -> (F64, Size)? {
  require start < text.size

  (is_negative, first_digit) = read_sign(text, start)
  var digits = u64(0), exponent = 0
  var at = read_digits(text, first_digit, edit digits)
  var digit_count = at - first_digit
  if text.get(at) == '.' {
    end = read_digits(text, at + 1, edit digits)
    exponent = at + 1 - end
    digit_count -= exponent
    at = end
  }

  if not 1 <= digit_count <= group_size { return none }
  if at + 1 < text.size and text[at] is 'e' | 'E' {
    (is_exponent_negative, exponent_start) = read_sign(text, at + 1)
    word = words.load(text, exponent_start)
    count = words.digit_count(word)
    if not 1 <= count <= max_exponent_digits { return none }
    written = Int(words.leading_value(word, count))
    exponent += written * (1 - 2 * Int(is_exponent_negative))
    at = exponent_start + count
  }

  (rounding.with_sign(try rounding.quick_nearest(digits, exponent), is_negative), at)
}

// Returns whether there's a minus, and the position after any sign. Signs come at random, so this
// has no branch.
inline fn read_sign(text: [u8], at: Size) -> (Bool, Size) {
  is_negative = text[at] == '-'
  (is_negative, at + Int(is_negative | (text[at] == '+')))
}

// Appends a run of digits, and returns where it ends. `digits` wraps if there are more than 19 in
// all, and the caller then declines the number.
inline fn read_digits(text: [u8], start: Size, edit digits: u64) -> Size {
  var at = start
  loop {
    word = words.load(text, at)
    count = words.digit_count(word)
    digits = digits *% words.powers_of_ten[count] +% words.leading_value(word, count)
    if count < 8 { return at + count }
    at += 8
  }
}
