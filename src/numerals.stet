// Says what a run of decimal digits is worth. None of this runs.

// A position outside the text has a zero, which no number can have.
pub spec fn byte_at(text: [u8], at: Int) -> Int {
  claim 0 <= result <= 255

  if 0 <= at < text.size { text[at] } else { 0 }
}

pub spec fn is_digit(byte: Int) -> Bool { '0' <= byte <= '9' }

pub spec fn are_digits(text: [u8], from: Int, to: Int) -> Bool {
  every at in from..to { is_digit(byte_at(text, at)) }
}

// Writes a digit after a number. Any other byte, such as a sign or a point, leaves it as it was.
pub spec fn with_digit(number: Int, byte: Int) -> Int {
  if is_digit(byte) { 10 * number + (byte - '0') } else { number }
}

// This is the whole number that a range's digits make, so it's 12345 for -12.345.
pub spec fn value_of(text: [u8], from: Int, to: Int) -> Int {
  decreases to - from
  claim result >= 0

  if to <= from {
    0
  } else {
    with_digit(value_of(text, from, to - 1), byte_at(text, to - 1))
  }
}

pub proof fn value_joins(text: [u8], from: Int, middle: Int, to: Int) {
  require from <= middle <= to, are_digits(text, middle, to)
  decreases to - middle
  claim value_of(text, from, to)
    == value_of(text, from, middle) * pow10(to - middle) + value_of(text, middle, to)
  claim value_of(text, middle, to) < pow10(to - middle)

  if middle < to { value_joins(text, from, middle, to - 1) }
}

pub proof fn only_zeros_are_zero(text: [u8], from: Int, to: Int) {
  require are_digits(text, from, to)
  decreases to - from
  claim (value_of(text, from, to) == 0) == every at in from..to { byte_at(text, at) == '0' }

  if from < to { only_zeros_are_zero(text, from, to - 1) }
}

// Reading digits a few at a time comes to the same number.
pub proof fn value_grows(number: Int, text: [u8], from: Int, middle: Int, to: Int) {
  require from <= middle <= to, are_digits(text, middle, to)
  claim followed_by(followed_by(number, text, from, middle), text, middle, to)
    == followed_by(number, text, from, to)

  value_joins(text, from, middle, to)
  pow10_of_sum(middle - from, to - middle)
}

// Writes a run of digits after a number.
pub spec fn followed_by(number: Int, text: [u8], from: Int, to: Int) -> Int {
  number * pow10(to - from) + value_of(text, from, to)
}

// Lets a proof keep a number that's too long for the code to.
pub spec data Written { value: Int }

pub proof fn nothing_before_counts(text: [u8], from: Int, middle: Int, to: Int) {
  require from <= middle <= to, value_of(text, from, middle) == 0
  decreases to - middle
  claim value_of(text, from, to) == value_of(text, middle, to)

  if middle < to { nothing_before_counts(text, from, middle, to - 1) }
}
