// Why the digits that these readers find are those of the grammar's number.

part of quick

// Says that a range is a number after its sign, whichever sign that is.
spec fn is_unsigned(text: [u8], first: Int, end: Int, digits: Int, tens: Int) -> Bool {
  opaque

  every start in first - 1..=first {
    if after_sign(text, start) == first {
      syntax.reading_of(text, start, end).is_written(byte_at(text, start) == '-', digits, tens)
    }
  }
}

spec fn has_digits_around(text: [u8], first: Int, point: Int, end: Int) -> Bool {
  first <= point <= end
    and are_digits(text, first, point)
    and (point == end or byte_at(text, point) == '.')
    and are_digits(text, point + 1, end)
}

proof fn unsigned_number(text: [u8], first: Int, point: Int, e: Int, end: Int) {
  spec digits = value_of(text, first, e)
  spec tens = exponent_value(text, e, end) - grammar.places(point, e)

  require has_digits_around(text, first, point, e), first < point or point + 1 < e
  require is_exponent(text, e, end)

  claim is_unsigned(text, first, end, digits, tens)

  prove every start in first - 1..=first {
    if after_sign(text, start) == first {
      syntax.reading_of(text, start, end).is_written(byte_at(text, start) == '-', digits, tens)
    }
  } by {
    grammar.is_accepted(text, start, point, e, end)
    numerals.nothing_before_counts(text, start, first, e)
  }
}

proof fn digits_fit(text: [u8], first: Int, point: Int, end: Int) {
  spec whole = value_of(text, first, point)

  require has_digits_around(text, first, point, end)
  require point - first + grammar.places(point, end) <= group_size

  claim whole <= value_of(text, first, end) < pow10(group_size)
  claim if point < end {
    value_of(text, first, end) == followed_by(whole, text, point + 1, end)
  }

  numerals.value_joins(text, first, first, point)
  pow10_grows(point - first + grammar.places(point, end), group_size)
  if point < end {
    spec places = end - point - 1
    numerals.value_joins(text, first, point + 1, end)
    pow10_of_sum(point - first, places)
  }
}

proof fn value_without_point(word: u64, point: Int, joined: u64, count: Int) {
  require 0 <= point < 8, 0 <= count < 8, byte(word, point) == '.'
  require every k in 0..8 {
    byte(joined, k) == byte(word, if k < point { k } else { k + 1 })
  }

  decreases count
  claim written_value(joined, 0, count) == written_value(word, 0, count + Int(count >= point))

  if count > 0 { value_without_point(word, point, joined, count - 1) }
}

proof fn point_is_taken_out(
  text: [u8],
  first: Int,
  word: u64,
  point: Int,
  joined: u64,
  count: Int,
) {
  require 0 <= first <= text.size, is_word_at(word, text, first), 1 <= count < 8
  require point == packed.digit_count(word), point <= count, byte_at(text, first + point) == '.'
  require joined == packed.without_byte(word, point), packed.digit_count(joined) >= count
  claim is_unsigned(text, first, first + count + 1, written_value(joined, 0, count), point - count)

  spec end = first + count + 1
  prove every at in first + point + 1..end { is_digit(byte_at(text, at)) } by {
    prove is_digit(byte(joined, at - first - 1))
  }

  value_without_point(word, point, joined, count)
  packed.word_has_value(word, text, first, 0, count + 1)
  unsigned_number(text, first, first + point, end, end)
}

// This spells out its own constants, so that a slip in the code's can't change both.
spec fn three_place_values(text: [u8]) -> u64 {
  require 5 <= text.size <= 8

  first = text.load_le32(0) +% ('0' - '-') * u32(text[0] == '-')
  whole = (first ^ 0x3030_3030) <<% (64 - 8 * text.size)
  u64(whole) | (u64(text.load_le32(text.size - 4) ^ 0x3030_302e) << 24)
}

// This is the byte of the text that ends up in a byte of the word, or a zero where none does.
spec fn three_place_byte(text: [u8], k: Int) -> Int {
  at = text.size - 8 + k + Int(k >= 4)
  if at < 0 or k == 7 or (at == 0 and byte_at(text, 0) == '-') { '0' } else { byte_at(text, at) }
}

proof fn three_places_are_checked(text: [u8], values: u64) {
  require 5 <= text.size <= 8, text[text.size - 4] == '.', values == three_place_values(text)
  claim every k in 0..8 { byte(values, k) == three_place_byte(text, k) ^ '0' }
  claim (packed.above_nine(values) == 0) == has_three_places(text)
  claim if packed.above_nine(values) == 0 {
    every k in 0..8 { byte(values, k) <= 9 }
  }

  prove every k in 0..8 { byte(values, k) == three_place_byte(text, k) ^ '0' }

  prove (packed.above_nine(values) == 0) == every k in 0..8 { byte(values, k) <= 9 } by bits
  prove every k in 0..8 {
    (byte(values, k) <= 9) == is_digit(three_place_byte(text, k))
  }
}

proof fn three_places_are_read(text: [u8], values: u64, power: Int) {
  spec digits = packed.decimal_value(values)

  require has_three_places(text), every k in 0..8 { byte(values, k) <= 9 }
  require every k in 0..8 { byte(values, k) == three_place_byte(text, k) ^ '0' }

  claim digits < 100_000_000, digits % 10 == 0
  claim is_scaled_number(
    text,
    0,
    text.size,
    power,
    nearest_signed(text[0] == '-', digits, power - 4),
  )

  prove every k in 0..8 {
    is_digit(three_place_byte(text, k)) and byte(values, k) == three_place_byte(text, k) - '0'
  }

  prove digits == 10 * value_of(text, 0, text.size)

  grammar.is_accepted(text, 0, text.size - 4, text.size, text.size)
  exact.nearest_moves_tens(value_of(text, 0, text.size), power - 4, 1)
}

// Once its spaces and minus are masked, padded text has the values that it would have if trimmed.
proof fn padding_is_masked(text: [u8], spaces: Int, is_negative: Bool, values: u64) {
  spec first = text.load_le32(0)
  spec whole = u64(first ^ 0x3030_3030) & (u64.max_value() <<% (8 * spaces + 8 * Int(is_negative)))

  require text.size == 8, 0 <= spaces <= 3, is_negative == ((first >> (8 * spaces)) & 0xff == '-')
  require values == whole | (u64(text.load_le32(4) ^ 0x3030_302e) << 24)

  claim is_negative == (text[spaces] == '-') by { cases spaces }
  claim values == three_place_values(text[spaces..])
}
