// Says what a lane's head and tail are, and why together they're a number of the grammar.

part of fixed

spec fn Format.tail_places(self) -> Int { @tail_size - exponent_size * Int(@shape.has_exponent) }
spec fn Format.head_places(self) -> Int { @places - @tail_places() }

// This is where the tail starts in one of its words.
spec fn Format.first_byte(self, j: Int) -> Int {
  min(max(8 * (@shape.tail_words - j) - @tail_size, 0), 8)
}

spec fn bytes_from(first: Int) -> u64 {
  if 0 <= first < 8 { u64.max_value() <<% (8 * first) } else { 0 }
}

spec fn Format.has_fitting_sizes(self) -> Bool {
  0 <= @head_places() <= 4
    and 0 <= @tail_places() <= 18
    and @tail_size <= 8 * @shape.tail_words
    and (@shape.tail_words <= 1 or @tail_size > 12)
    and @min_head_length == 8 * (@head_places() + 2)
}

spec fn Format.has_fitting_masks(self) -> Bool {
  point = 56 - 8 * @head_places()
  24 <= point <= 56
    and @head_zeros == zeros ^ (u64('.' ^ '0') <<% point)
    and @head_nines == nines ^ (u64(9) <<% point)
    and @through_point == u64.max_value() >> (56 - point)
    and every j in 0..3 {
      j >= @shape.tail_words or @tail_masks[j] == bytes_from(@first_byte(j))
    }
}

spec fn Format.has_fitting_scales(self) -> Bool {
  @head_scale == pow10(@tail_places())
    and @head_limit == pow10(group_size - @tail_places())
    and if @shape.has_exponent {
      @biased == 0
    } else {
      @multiplier == rounding.factor(-@places).multiplier
        and @biased == rounding.factor(-@places).biased
    }
}

// Says that the bytes from `first` on are digits, apart from a point that has a digit before it.
spec fn has_point_among_digits(word: u64, first: Int, point: Int) -> Bool {
  1 <= first < point < 8
    and has_digits(word, first, point)
    and byte(word, point) == '.'
    and has_digits(word, point + 1, 8)
}

spec fn Format.is_head(self, word: u64, length: u64, digits: u64, before: u64) -> Bool {
  opaque

  first = 8 - length / 8
  length % 8 == 0
    and has_point_among_digits(word, first, 7 - @head_places())
    and digits == written_value(word, first, 8)
    and digits < 1_000_000
    and is_minus(before) == (byte(word, first - 1) == '-')
}

// This is the digit that ends up in a byte, once the whole part has moved up.
spec fn joined_digit(word: u64, first: Int, point: Int, k: Int) -> Int {
  if k <= first {
    0
  } else {
    byte(word, if k <= point { k - 1 } else { k }) - '0'
  }
}

proof fn head_has_value(word: u64, first: Int, point: Int, joined: u64) {
  require has_point_among_digits(word, first, point)
  require every k in 0..8 { byte(joined, k) == joined_digit(word, first, point, k) }
  claim are_values(joined), decimal_value(joined) < 1_000_000
  claim decimal_value(joined) == written_value(word, first, 8)
}

proof fn head_bytes(word: u64, point: Int, errors: u64, length: u64) {
  spec values = word ^ zeros ^ (u64('.' ^ '0') <<% (8 * point))
  spec first = 8 - Int(length / 8)
  spec joined = without_point(values, length, u64.max_value() >> (56 - 8 * point))

  require 3 <= point <= 7, is_excess(errors, values, nines ^ (u64(9) <<% (8 * point)))
  require length == u64(errors.leading_zeros()) & 56, first < point

  claim has_point_among_digits(word, first, point) by bits
  claim every k in 0..8 { byte(joined, k) == joined_digit(word, first, point, k) } by bits
  claim is_minus((values <<% Int(length)) >> 56) == (byte(word, first - 1) == '-') by bits
}

proof fn head_is_read(format: Format, word: u64, errors: u64, length: u64) {
  spec values = word ^ format.head_zeros
  spec joined = without_point(values, length, format.through_point)

  require is_excess(errors, values, format.head_nines)
  require length == u64(errors.leading_zeros()) & 56, length >= format.min_head_length

  claim are_values(joined)
  claim format.is_head(word, length, u64(decimal_value(joined)), (values <<% Int(length)) >> 56)

  spec point = 7 - format.head_places()
  prove length % 8 == 0
  prove values == word ^ zeros ^ (u64('.' ^ '0') <<% (8 * point))
  head_bytes(word, point, errors, length)
  head_has_value(word, 8 - length / 8, point, joined)
}

spec fn is_word_of_digits(word: u64, first: Int, value: Int) -> Bool {
  has_digits(word, first, 8) and value == written_value(word, first, 8) and 0 <= value < 100_000_000
}

proof fn digits_are_read(word: u64, first: Int, values: u64, excess: u64) {
  require 0 <= first <= 8, values == (word ^ zeros) & bytes_from(first)
  require is_excess(excess, values, nines), excess == 0
  claim are_values(values), is_word_of_digits(word, first, decimal_value(values))

  prove are_values(values) and has_digits(word, first, 8) by bits
  prove every k in 0..8 {
    byte(values, k) == if k < first { 0 } else { byte(word, k) - '0' }
  } by bits

  prove decimal_value(values) == written_value(word, first, 8) by {
    unfold written_value(word, first, 8) 9
  }
}

spec fn is_exponent_word(word: u64, first: Int, digits: Int, exponent: Int) -> Bool {
  size = written_value(word, 6, 8)
  has_digits(word, first, 4)
    and syntax.is_e(byte(word, 4))
    and syntax.is_sign(byte(word, 5))
    and has_digits(word, 6, 8)
    and digits == written_value(word, first, 4)
    and 0 <= digits < 10_000
    and exponent == if byte(word, 5) == '-' { -size } else { size }
}

proof fn exponent_word_is_read(word: u64, first: Int, differences: u64, values: u64) {
  spec size = packed.four_digits(values, 4)
  spec is_negative = has_negative_exponent(differences)

  require 0 <= first <= 4
  require differences == ((word | (0x20 << 32)) ^ 0x3030_2b65_3030_3030) & bytes_from(first)
  require values == if is_negative { differences ^ exponent_minus } else { differences }
  require is_excess(0, values, 0x0909_0000_0909_0909)

  claim are_values(values), 0 <= size < 100
  claim is_exponent_word(
    word,
    first,
    packed.four_digits(values, 0),
    if is_negative { -size } else { size },
  )

  prove are_values(values) and has_digits(word, first, 4) and has_digits(word, 6, 8) by bits
  prove syntax.is_e(byte(word, 4)) and byte(word, 5) == if is_negative { '-' } else { '+' } by bits
  prove every k in 0..8 {
    byte(values, k) == if k < first or k == 4 or k == 5 { 0 } else { byte(word, k) - '0' }
  } by bits

  prove size == written_value(word, 6, 8)
}

// Says what the tail's first `count` words come to, which have only digits.
spec fn Format.are_whole_words(self, one: u64, two: u64, count: Int, digits: Int) -> Bool {
  match count {
    0 => digits == 0
    1 => is_word_of_digits(one, @first_byte(0), digits)
    else => {
      digits >= 0
        and is_word_of_digits(one, @first_byte(0), digits / 100_000_000)
        and is_word_of_digits(two, @first_byte(1), digits % 100_000_000)
    }
  }
}

spec fn Format.is_tail(self, one: u64, two: u64, three: u64, digits: u64, exponent: Int) -> Bool {
  match @shape {
    :short | :long => @are_whole_words(one, two, @shape.tail_words, digits) and exponent == 0
    :scientific => is_exponent_word(one, @first_byte(0), digits, exponent)
    :long_scientific => {
      @are_whole_words(one, two, 2, digits / 10_000)
        and is_exponent_word(three, 0, digits % 10_000, exponent)
    }
  }
}

proof fn long_tail(
  format: Format,
  one: u64,
  two: u64,
  three: u64,
  digits: u64,
  last: u64,
  exponent: Int,
) {
  require format.shape is :long_scientific, format.are_whole_words(one, two, 2, digits)
  require is_exponent_word(three, format.first_byte(2), last, exponent)
  claim format.is_tail(one, two, three, digits *% 10_000 +% last, exponent)

  packed.written_is_small(one, format.first_byte(0), 8)
}

proof fn exponent_word_in_text(
  word: u64,
  first: Int,
  digits: Int,
  exponent: Int,
  text: [u8],
  end: Int,
) {
  require 0 <= first <= 4, is_exponent_word(word, first, digits, exponent)
  require is_word_at(word, text, end - 8)
  claim are_digits(text, end - 8 + first, end - 4),
    digits == value_of(text, end - 8 + first, end - 4)
  claim is_exponent(text, end - 4, end), exponent == exponent_value(text, end - 4, end)
}

proof fn tail_in_text(
  format: Format,
  row: [u64; 4],
  digits: u64,
  exponent: Int,
  text: [u8],
  end: Int,
) {
  spec start = end - format.tail_size
  spec e = start + format.tail_places()

  require format.is_tail(row[1], row[2], row[3], digits, exponent),
    format.are_words_at(row, text, end)

  claim are_digits(text, start, e), digits == value_of(text, start, e)
  claim is_exponent(text, e, end), exponent == exponent_value(text, e, end)

  spec first = format.first_byte(0)
  if format.shape is :long { packed.word_has_digits(row[1], text, end - 8, first, 8) }
  if format.shape is :scientific {
    exponent_word_in_text(row[1], first, digits, exponent, text, end)
  }

  if format.shape is :long_scientific {
    packed.word_has_digits(row[1], text, end - 24, first, 8)
    packed.word_has_digits(row[2], text, end - 16, format.first_byte(1), 8)
    exponent_word_in_text(row[3], 0, digits % 10_000, exponent, text, end)
    if first < 8 { numerals.value_joins(text, start, end - 16, end - 8) }
    prove value_of(text, start, end - 8) == digits / 10_000
    numerals.value_joins(text, start, end - 8, e)
  }
}

proof fn head_in_text(
  format: Format,
  word: u64,
  length: u64,
  digits: u64,
  before: u64,
  text: [u8],
  end: Int,
) {
  spec first = end - length / 8
  spec point = end - 1 - format.head_places()

  require format.is_head(word, length, digits, before), is_word_at(word, text, end - 8)

  claim first < point, are_digits(text, first, point), byte_at(text, point) == '.'
  claim are_digits(text, point + 1, end), digits == value_of(text, first, end)
  claim is_minus(before) == (byte_at(text, first - 1) == '-')

  unfold format.is_head(word, length, digits, before)
  packed.word_has_value(word, text, end - 8, 8 - length / 8, 8)
}

proof fn head_and_tail_join(text: [u8], first: Int, point: Int, middle: Int, e: Int, end: Int) {
  spec is_negative = byte_at(text, first - 1) == '-'
  spec digits = value_of(text, first, middle) * pow10(e - middle) + value_of(text, middle, e)
  spec tens = exponent_value(text, e, end) - (e - point - 1)

  require first < point < middle <= e, are_digits(text, first, point), byte_at(text, point) == '.'
  require are_digits(text, point + 1, middle),
    are_digits(text, middle, e),
    is_exponent(text, e, end)

  claim is_number(text, first - Int(is_negative), end, nearest_signed(is_negative, digits, tens))

  spec start = first - Int(is_negative)
  grammar.is_accepted(text, start, point, e, end)
  numerals.nothing_before_counts(text, start, first, e)
  numerals.value_joins(text, first, middle, e)
}

proof fn tail_fits(format: Format, row: [u64; 4], head: u64, tail: u64, exponent: Int) {
  require format.is_tail(row[1], row[2], row[3], tail, exponent), head < 1_000_000
  require format.shape.tail_words <= 1 or head < format.head_limit
  claim head * format.head_scale + tail < 1 << 64

  spec places = format.tail_places()
  if format.shape.tail_words <= 1 {
    pow10_grows(places, 8)
  } else {
    pow10_of_sum(group_size - places, places)
    mul_monotonic(head, format.head_limit, format.head_scale)
    packed.written_is_small(row[1], format.first_byte(0), 8)
  }
}

proof fn lane_is_found(
  format: Format,
  row: [u64; 4],
  length: u64,
  head: u64,
  before: u64,
  tail: u64,
  exponent: Int,
) {
  spec digits = head * format.head_scale + tail
  spec bits = nearest_signed(is_minus(before), digits, exponent - format.places)
  spec size = length / 8 + format.tail_size + Int(is_minus(before))

  require length <= 56, format.is_head(row[0], length, head, before)
  require format.is_tail(row[1], row[2], row[3], tail, exponent)
  require format.shape.tail_words <= 1 or head < format.head_limit

  claim row[0] != 0, length % 8 == 0, head *% format.head_scale +% tail == digits
  claim format.shape.tail_words > 0 or (digits == head and format.tail_size == 0)
  claim format.finds(row, u64(8 * size), bits)

  tail_fits(format, row, head, tail, exponent)
  prove every text: [u8] {
    every end: Size {
      if format.are_words_at(row, text, end) { is_number(text, end - size, end, bits) }
    }
  } by {
    spec middle = end - format.tail_size
    head_in_text(format, row[0], length, head, before, text, middle)
    tail_in_text(format, row, tail, exponent, text, end)
    head_and_tail_join(
      text,
      middle - length / 8,
      middle - 1 - format.head_places(),
      middle,
      middle + format.tail_places(),
      end,
    )
  }
}
