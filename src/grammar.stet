// States README.md's grammar by where a number's parts lie, which is how the fast readers find
// them, and proves that it's the same syntax as `syntax.stet` reads. None of this runs.
//
//   number = [sign] (digits ["." [digits]] | "." digits) [("e" | "E") [sign] digits]

import ./exact { nearest_signed }
import ./numerals { are_digits, byte_at, is_digit, value_of }
import ./syntax { Reading, is_e, is_number, is_sign, reading_of }

pub spec fn after_sign(text: [u8], at: Int) -> Int { at + Int(is_sign(byte_at(text, at))) }

// `point` is where the whole part ends, even if there's no point.
pub spec fn is_mantissa(text: [u8], start: Int, point: Int, end: Int) -> Bool {
  first = after_sign(text, start)
  first <= point <= end
    and are_digits(text, first, point)
    and (point == end or byte_at(text, point) == '.')
    and are_digits(text, point + 1, end)
    and (first < point or point + 1 < end)
}

// It may be left out, and then `start` is `end`.
pub spec fn is_exponent(text: [u8], start: Int, end: Int) -> Bool {
  first = after_sign(text, start + 1)
  start == end or (is_e(byte_at(text, start)) and first < end and are_digits(text, first, end))
}

pub spec fn exponent_value(text: [u8], start: Int, end: Int) -> Int {
  size = value_of(text, start, end)
  if byte_at(text, start + 1) == '-' { -size } else { size }
}

pub spec fn places(point: Int, end: Int) -> Int { max(end - point - 1, 0) }

// Whatever the grammar allows is a number, and is worth its digits times a power of ten.
pub proof fn is_accepted(text: [u8], start: Int, point: Int, e: Int, end: Int) {
  spec tens = exponent_value(text, e, end) - places(point, e)
  spec is_negative = byte_at(text, start) == '-'

  require is_mantissa(text, start, point, e), is_exponent(text, e, end)

  claim is_number(text, start, end, nearest_signed(is_negative, value_of(text, start, e), tens))
  claim reading_of(text, start, end).is_written(is_negative, value_of(text, start, e), tens)

  reads_mantissa(text, start, point, e)
  if e != end {
    spec first = after_sign(text, e + 1)
    syntax.reads_byte(Reading {}, text, start, e)
    syntax.reads_digits(Reading {}, text, start, first, end)
    prove value_of(text, e, e + 1) == 0
    numerals.value_joins(text, e, first, end)
  }
}

proof fn reads_mantissa(text: [u8], start: Int, point: Int, end: Int) {
  require is_mantissa(text, start, point, end)
  claim reading_of(text, start, end) == Reading {
    stage: if point == end { :whole } else { :fraction },
    is_negative: byte_at(text, start) == '-',
    digits: value_of(text, start, end),
    places: places(point, end),
  }

  spec first = after_sign(text, start)
  syntax.reads_nothing(Reading {}, text, start)
  syntax.reads_byte(Reading {}, text, start, start)
  syntax.reads_digits(Reading {}, text, start, first, point)
  prove value_of(text, start, first) == 0
  numerals.value_joins(text, start, first, point)
  prove reading_of(text, start, point).digits == value_of(text, start, point)
  if point < end {
    syntax.reads_byte(Reading {}, text, start, point)
    syntax.reads_digits(Reading {}, text, start, point + 1, end)
    prove value_of(text, start, point + 1) == value_of(text, start, point)
    numerals.value_joins(text, start, point + 1, end)
  }
}

// Nothing else is a number.
pub proof fn nothing_else_is_accepted(text: [u8], start: Int, end: Int) {
  spec point = part_ends(text, start, end).0
  spec e = part_ends(text, start, end).1

  require start <= end, reading_of(text, start, end).is_complete()

  claim is_mantissa(text, start, point, e), is_exponent(text, e, end)

  stage_has_its_shape(text, start, end)
}

// Returns where the whole part and the mantissa end, so far.
pub spec fn part_ends(text: [u8], start: Int, end: Int) -> (Int, Int) {
  decreases end - start

  if end <= start { return (start, start) }
  (point, e) = part_ends(text, start, end - 1)
  match reading_of(text, start, end).stage {
    :sign | :whole => (end, end)
    :bare_point | :fraction => (point, end)
    else => (point, e)
  }
}

spec fn has_shape(
  stage: syntax.Stage,
  text: [u8],
  start: Int,
  point: Int,
  e: Int,
  end: Int,
) -> Bool {
  first = after_sign(text, start)
  has_e = is_mantissa(text, start, point, e) and is_e(byte_at(text, e))
  match stage {
    :start => start == point == e == end
    :sign => start < first and first == point == e == end
    :bare_point => point == first and byte_at(text, point) == '.' and point + 1 == e == end
    :whole => is_mantissa(text, start, point, e) and point == e == end
    :fraction => is_mantissa(text, start, point, e) and point < e == end
    :e => has_e and end == e + 1
    :exponent_sign => has_e and end == e + 2 == after_sign(text, e + 1)
    :exponent => has_e and e < end and is_exponent(text, e, end)
    :wrong => true
  }
}

proof fn stage_has_its_shape(text: [u8], start: Int, end: Int) {
  spec point = part_ends(text, start, end).0
  spec e = part_ends(text, start, end).1

  require start <= end
  decreases end - start

  claim has_shape(reading_of(text, start, end).stage, text, start, point, e, end)

  if start < end { stage_has_its_shape(text, start, end - 1) }
}
