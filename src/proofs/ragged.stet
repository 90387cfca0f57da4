// Says what each of a lane's three words has, and why together they're a number of the grammar.

part of ragged

// This is how many bytes a mask covers.
spec fn size_of(mask: u64) -> Int { mask.count_ones() / 8 }

spec fn is_size(mask: u64) -> Bool {
  mask.count_ones() % 8 == 0 and is_full(mask) == (mask.count_ones() == 64)
}

// `point` is where the whole part ends, even if there's no point.
spec fn has_mantissa(word: u64, point: Int, size: Int) -> Bool {
  first = Int(syntax.is_sign(byte(word, 0)))
  first < point < 8
    and point <= size <= 8
    and has_digits(word, first, point)
    and (size == point or byte(word, point) == '.')
    and has_digits(word, point + 1, size)
}

spec fn is_first(word: u64, whole: u64, kept: u64, digits: u64) -> Bool {
  opaque

  (point, size) = (size_of(whole), size_of(kept))
  is_size(whole)
    and is_size(kept)
    and has_mantissa(word, point, size)
    and digits == written_value(word, 0, size) * pow10(8 - max(size, point + 1))
    and digits < 10_000_000
}

// This is the digit that ends up in a byte, once the whole part has moved up.
spec fn joined_digit(word: u64, point: Int, size: Int, k: Int) -> Int {
  if k <= Int(syntax.is_sign(byte(word, 0))) or (k > point and k >= size) { return 0 }
  byte(word, if k <= point { k - 1 } else { k }) - '0'
}

// This is the number that a word's first `count` bytes make, each from 0 to 9.
spec fn leading_values(values: u64, count: Int) -> Int {
  if count <= 0 {
    0
  } else {
    10 * leading_values(values, count - 1) + byte(values, count - 1)
  }
}

proof fn first_so_far(word: u64, point: Int, size: Int, joined: u64, count: Int) {
  spec read = min(if count <= point { count - 1 } else { count }, size)

  require has_mantissa(word, point, size), 1 <= count <= 8
  require every k in 0..8 { byte(joined, k) == joined_digit(word, point, size, k) }
  decreases count

  claim leading_values(joined, count)
    == written_value(word, 0, read) * pow10(count - max(size, point + 1))

  prove byte(joined, count - 1) == joined_digit(word, point, size, count - 1)
  if count > 1 { first_so_far(word, point, size, joined, count - 1) }
}

proof fn first_has_value(word: u64, point: Int, size: Int, joined: u64) {
  require has_mantissa(word, point, size)
  require every k in 0..8 { byte(joined, k) == joined_digit(word, point, size, k) }
  claim are_values(joined), decimal_value(joined) < 10_000_000
  claim decimal_value(joined) == written_value(word, 0, size) * pow10(8 - max(size, point + 1))

  first_so_far(word, point, size, joined, 8)
  prove decimal_value(joined) == leading_values(joined, 8) by { unfold leading_values(joined, 8) 9 }
}

spec fn first_bytes(count: Int) -> u64 {
  if 0 <= count < 8 { (u64(1) <<% (8 * count)) -% 1 } else { u64.max_value() }
}

proof fn bytes_move_up(values: u64, point: Int, size: Int) {
  spec joined =
    lanes.blend((first_bytes(point) <<% 8) | 0xff, values <<% 8, values & first_bytes(size))

  require 0 <= point < 8, 0 <= size <= 8

  claim every k in 0..8 {
    byte(joined, k)
      == if k <= point { byte(values, k - 1) } else if k < size { byte(values, k) } else { 0 }
  } by bits
}

proof fn whole_part_moves_up(word: u64, point: Int, size: Int, joined: u64) {
  spec values = unsigned_values(word)

  require has_mantissa(word, point, size)
  require joined
    == lanes.blend((first_bytes(point) <<% 8) | 0xff, values <<% 8, values & first_bytes(size))

  claim every k in 0..8 { byte(joined, k) == joined_digit(word, point, size, k) }

  spec first = Int(syntax.is_sign(byte(word, 0)))
  prove every k in 0..8 {
    byte(values, k) == if k < first { 0 } else { byte(word, k) ^ '0' }
  } by bits

  prove every k in 0..8 {
    if k >= first and numerals.is_digit(byte(word, k)) { byte(values, k) == byte(word, k) - '0' }
  }

  bytes_move_up(values, point, size)
}

proof fn first_is_read(word: u64, stops: u64, points: u64, kept: u64, joined: u64) {
  spec values = unsigned_values(word)
  spec whole = before(stops)
  spec through_point = (whole <<% 8) | 0xff

  require flags_over_nine(stops, values), has_whole(word, whole)
  require every i in 0..8 {
    byte(points, i) == if byte(values, i) == '.' ^ '0' { 0xff } else { 0 }
  }

  require kept == before(stops & ~(points & through_point))
  require joined == lanes.blend(through_point, values <<% 8, values & kept)

  claim are_values(joined), is_first(word, whole, kept, u64(decimal_value(joined)))

  spec (point, size) = (size_of(whole), size_of(kept))
  prove is_size(whole) and is_size(kept) by bits
  prove has_mantissa(word, point, size) by bits
  prove whole == first_bytes(point) and kept == first_bytes(size) by bits
  whole_part_moves_up(word, point, size, joined)
  first_has_value(word, point, size, joined)
}

spec fn is_second(word: u64, kept: u64, digits: u64) -> Bool {
  opaque

  size = size_of(kept)
  is_size(kept)
    and has_digits(word, 0, size)
    and digits == written_value(word, 0, size) * pow10(8 - size)
    and digits < 100_000_000
}

proof fn second_so_far(word: u64, size: Int, values: u64, count: Int) {
  require 0 <= size <= 8, 0 <= count <= 8, has_digits(word, 0, size)
  require every k in 0..8 {
    byte(values, k) == if k < size { byte(word, k) - '0' } else { 0 }
  }

  decreases count
  claim leading_values(values, count)
    == written_value(word, 0, min(count, size)) * pow10(count - size)

  if count > 0 { second_so_far(word, size, values, count - 1) }
}

proof fn second_is_read(word: u64, stops: u64, kept: u64) {
  spec values = (word ^ zeros) & kept

  require flags_over_nine(stops, word ^ zeros), kept == 0 or kept == before(stops)

  claim are_values(values), is_second(word, kept, u64(decimal_value(values)))

  spec size = size_of(kept)
  prove is_size(kept) and are_values(values) and has_digits(word, 0, size) by bits
  prove every k in 0..8 {
    byte(values, k) == if k < size { byte(word, k) - '0' } else { 0 }
  } by bits

  second_so_far(word, size, values, 8)
  prove decimal_value(values) == leading_values(values, 8) by { unfold leading_values(values, 8) 9 }
}

spec fn is_third(word: u64, length: u64, digits: u64) -> Bool {
  opaque

  length % 8 == 0
    and length <= 56
    and has_digits(word, 0, length / 8)
    and digits == written_value(word, 0, length / 8)
}

proof fn third_is_read(word: u64, errors: u64, length: u64) {
  spec values = (word ^ zeros) <<% Int(56 - length) <<% 8

  require is_excess(errors, word ^ zeros, every_byte * 9)
  require length == 0 or length == u64(errors.trailing_zeros()) & 56

  claim are_values(values), is_third(word, length, u64(decimal_value(values)))

  spec size = Int(length / 8)
  prove length % 8 == 0 and are_values(values) and has_digits(word, 0, size) by bits
  prove every k in 0..8 {
    byte(values, k) == if k + size >= 8 { byte(word, k + size - 8) - '0' } else { 0 }
  } by bits

  prove decimal_value(values) == written_value(word, 0, size) by {
    unfold written_value(word, 0, size) 9
  }
}

proof fn lane_has_factor(index: Int, is_negative: Bool) {
  spec biased = with_sign_bit(factor_biased[index], is_negative)

  require 0 <= index < 16

  claim has_sign_bit(biased) == is_negative
  claim rounding.is_factor(factor_multipliers[index], biased, min_exponent + index, is_negative)
}

// This is all that was read in one lane.
spec data Parts {
  whole: u64,
  kept: u64,
  first: u64,
  second_kept: u64,
  second: u64,
  third_length: u64,
  third: u64,
}

spec fn Parts.are_from(self, row: [u64; 3]) -> Bool {
  is_first(row[0], @whole, @kept, @first)
    and is_second(row[1], @second_kept, @second)
    and is_third(row[2], @third_length, @third)
    and (is_full(@kept) or @second_kept == 0)
    and (is_full(@second_kept) or @third_length == 0)
}

spec fn Parts.size(self) -> Int { size_of(@kept) + size_of(@second_kept) + @third_length / 8 }
spec fn Parts.exponent(self) -> Int { size_of(@whole) - 15 - @third_length / 8 }

spec fn Parts.digits(self) -> Int {
  (@first * 100_000_000 + @second) * pow10(@third_length / 8) + @third
}

// Says what the three words' digits come to, if the number fills the first. Keep this apart from
// `parts_in_text`, among whose facts it takes a long search that an importer's release can miss.
proof fn three_words_have_value(parts: Parts, text: [u8], start: Int, second_size: Int) {
  spec (second, third) = (start + 8, start + 8 + second_size)
  spec end = third + parts.third_length / 8

  require 0 <= second_size <= 8, second_size == 8 or end == third, are_digits(text, second, end)
  require parts.first == value_of(text, start, second)
  require parts.second == value_of(text, second, third) * pow10(8 - second_size)
  require parts.third == value_of(text, third, end)

  claim parts.digits() == value_of(text, start, end) * pow10(8 - second_size)

  numerals.value_joins(text, start, second, third)
  numerals.value_joins(text, start, third, end)

  // The second word's digits and its trailing zeros make eight places.
  pow10_of_sum(second_size, 8 - second_size)
}

proof fn parts_in_text(row: [u64; 3], parts: Parts, text: [u8], start: Int) {
  spec is_negative = byte(row[0], 0) == '-'
  spec end = start + parts.size()

  require parts.are_from(row), are_words_at(row, text, start)

  claim is_number(text, start, end, nearest_signed(is_negative, parts.digits(), parts.exponent()))

  spec (point, size) = (size_of(parts.whole), size_of(parts.kept))
  spec (second_size, third_size) = (size_of(parts.second_kept), Int(parts.third_length / 8))
  spec padding = 16 - max(size, point + 1) - second_size
  unfold is_first(row[0], parts.whole, parts.kept, parts.first)
  unfold is_second(row[1], parts.second_kept, parts.second)
  unfold is_third(row[2], parts.third_length, parts.third)
  prove (size == 8 or second_size == 0) and (second_size == 8 or third_size == 0)
  prove byte(row[0], 0) == byte_at(text, start)
    and byte(row[0], point) == byte_at(text, start + point)
  packed.word_has_digits(row[0], text, start, Int(syntax.is_sign(byte(row[0], 0))), point)
  if size > point { packed.word_has_digits(row[0], text, start, point + 1, size) }
  packed.word_has_value(row[0], text, start, 0, size)
  packed.word_has_digits(row[1], text, start + 8, 0, second_size)
  packed.word_has_digits(row[2], text, start + 16, 0, third_size)
  grammar.is_accepted(text, start, start + point, end, end)

  prove parts.digits() == value_of(text, start, end) * pow10(padding) by {
    if size < 8 {
      pow10_of_sum(8 - max(size, point + 1), 8)
    } else {
      three_words_have_value(parts, text, start, second_size)
    }
  }

  exact.nearest_moves_tens(value_of(text, start, end), parts.exponent(), padding)
}

proof fn lane_is_found(row: [u64; 3], parts: Parts) {
  spec count = Int(parts.third_length / 8)
  spec length = parts.kept.count_ones() + parts.second_kept.count_ones() + parts.third_length
  spec bits = nearest_signed(row[0] & 0xff == '-', parts.digits(), parts.exponent())

  require parts.are_from(row), count < 8, parts.first < limits[count]

  claim row[0] != 0, length % 8 == 0
  claim min_exponent + (parts.whole.count_ones() + (56 - parts.third_length)) / 8
    == parts.exponent()
  claim u64(low_half(parts.first) * 100_000_000 + parts.second) *% scales[count] +% parts.third
    == parts.digits()
  claim finds(row, u64(length), bits)

  unfold is_second(row[1], parts.second_kept, parts.second)
  prove length == 8 * parts.size() and byte(row[0], 0) == row[0] & 0xff
  packed.written_is_small(row[2], 0, count)
  prove every text: [u8] {
    every start: Size {
      if are_words_at(row, text, start) { is_number(text, start, start + parts.size(), bits) }
    }
  } by {
    parts_in_text(row, parts, text, start)
  }
}
