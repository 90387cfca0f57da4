// Bounds the error of each way to multiply by a power, and says when that settles the rounding.

part of rounding

spec fn aligned_digits(digits: u64) -> u64 { digits <<% (digits.leading_zeros() % 64) }

spec fn whole_power_of_five(exponent: powers.Exponent) -> Int {
  powers.of_five(exponent).high * (1 << 64) + powers.of_five(exponent).low
}

// A product's high word counts in units of 2 to this power.
spec fn high_unit(digits: u64, exponent: powers.Exponent) -> Int {
  powers.log2_of_ten(exponent) + 1 - digits.leading_zeros()
}

proof fn alignment(digits: u64) {
  require digits != 0
  claim digits.leading_zeros() < 64, aligned_digits(digits) >= 1 << 63
  claim aligned_digits(digits) == digits <<% digits.leading_zeros()
  claim aligned_digits(digits) == digits * pow2(digits.leading_zeros())
  claim if digits >= 1_000_000_000_000_000_000 { pow2(digits.leading_zeros()) <= 16 }

  pow2_is_shift(digits.leading_zeros())
}

proof fn outside_table(digits: u64, exponent: Int) {
  claim if digits == 0 { nearest(digits, exponent) == 0 }
  claim if exponent < powers.min_exponent {
    nearest(digits, exponent) == 0 and nearest(digits + 1, exponent) == 0
  }

  claim if digits != 0 and exponent > powers.max_exponent { nearest(digits, exponent) == infinity }

  if exponent < powers.min_exponent { exact.nearest_underflows(digits, exponent) }

  if digits != 0 and exponent > powers.max_exponent { exact.nearest_overflows(digits, exponent) }
}

// The top two words of the product are short by less than 2. With 19 digits, they're also short of
// the next number's by less than 17 in the high word.
spec fn is_wide_product(digits: u64, exponent: powers.Exponent, high: u64, low: u64) -> Bool {
  whole = high * (1 << 64) + low
  twos = high_unit(digits, exponent) - 64
  1 << 62 <= high < (1 << 64) - 1
    and is_just_above(digits, exponent, whole, 2, twos)
    and (digits < 1_000_000_000_000_000_000
      or is_just_above(digits + 1, exponent, whole, 17 * (1 << 64), twos))
}

proof fn wide_product_is_close(digits: u64, exponent: powers.Exponent, high: u64, low: u64) {
  spec whole = high * (1 << 64) + low
  spec aligned = aligned_digits(digits)
  spec power_of_five = whole_power_of_five(exponent)

  require digits != 0, 0 <= aligned * power_of_five - whole * (1 << 64) < 1 << 64

  claim is_wide_product(digits, exponent, high, low)

  spec zeros = digits.leading_zeros()
  spec twos = powers.log2_of_ten(exponent) - 127
  alignment(digits)
  powers.entry_is_right(exponent)
  product_grows(1 << 63, 1 << 127, aligned, power_of_five)
  product_grows(aligned, power_of_five, (1 << 64) - 1, 1 << 128)
  exact.product_is_close(digits, exponent, zeros, power_of_five, twos, whole, 2, 64)
  if digits >= 1_000_000_000_000_000_000 {
    product_grows(pow2(zeros), power_of_five + 1, 16, 1 << 128)
    exact.product_is_close(
      digits + 1,
      exponent,
      zeros,
      power_of_five,
      twos,
      whole,
      17 * (1 << 64),
      64,
    )
  }
}

spec fn half_bit_of(high: u64, biased: Int) -> Int {
  lowest_half_bit + Int(high >> 63) + max(1 - biased, 0)
}

// These are the bits of the high word that make the mantissa, and those that are left.
spec fn kept_bits(high: u64, half_bit: Int) -> Int {
  if 0 <= half_bit <= 63 { high >> half_bit >> 1 } else { 0 }
}

spec fn rest_bits(high: u64, half_bit: Int) -> Int {
  if not 0 <= half_bit <= 63 { return high }
  half = u64(1) << half_bit
  high & (half | (half - 1))
}

proof fn word_splits(word: u64, half_bit: Int) {
  require 0 <= half_bit <= 63
  claim word == 2 * pow2(half_bit) * kept_bits(word, half_bit) + rest_bits(word, half_bit)

  pow2_is_shift(half_bit)
}

proof fn high_word_splits(high: u64, biased: Int) {
  spec half_bit = half_bit_of(high, biased)
  spec kept = kept_bits(high, half_bit)
  spec below = (max(biased, 1) - 1) * (1 << 52) + kept

  require high >= 1 << 62

  claim high == 2 * pow2(half_bit) * kept + rest_bits(high, half_bit)
  claim 0 <= rest_bits(high, half_bit) < 2 * pow2(half_bit), pow2(half_bit) >= 512
  claim if half_bit <= 63 {
    pow2(half_bit) == u64(1) << half_bit
  } else {
    pow2(half_bit) >= 1 << 64
  }

  claim 0 <= kept < 1 << 53, biased < 1 or kept >= 1 << 52
  claim mantissa(below) == kept, scale(below) == max(biased, 1) - 1075

  if half_bit <= 63 {
    pow2_is_shift(half_bit)
    word_splits(high, half_bit)
  } else {
    pow2_grows(64, half_bit)
  }
}

proof fn product_rounds(digits: u64, exponent: powers.Exponent, high: u64, low: u64, biased: Int) {
  spec half_bit = half_bit_of(high, biased)
  spec below = (max(biased, 1) - 1) * (1 << 52) + kept_bits(high, half_bit)
  spec rest = rest_bits(high, half_bit) * (1 << 64) + low
  spec half = pow2(half_bit) * (1 << 64)
  spec bits = nearest(digits, exponent)

  require is_wide_product(digits, exponent, high, low)
  require biased == high_unit(digits, exponent) + 62 + Int(high >> 63) + exponent_bias

  claim if biased > 2 * exponent_bias { bits == infinity }
  claim if biased <= 2 * exponent_bias {
    0 <= below < infinity
      and below <= bits <= below + 1
      and (rest + 2 > half or bits == below)
      and (rest <= half or bits == below + 1)
      and (digits < 1_000_000_000_000_000_000 or nearest(digits + 1, exponent) <= below + 1)
  }

  claim if half_bit <= 63 { pow2(half_bit) == u64(1) << half_bit } else { rest + 2 <= half }

  spec whole = high * (1 << 64) + low
  spec twos = high_unit(digits, exponent) - 64
  high_word_splits(high, biased)
  pow2_of_sum(half_bit, 64)
  if biased > 2 * exponent_bias {
    exact.order_moves_twos(digits, exponent, mantissa(below), twos, half_bit + 65)
    exact.order_falls(digits, exponent, mantissa(below) * pow2(half_bit + 65), whole, twos)
    exact.nearest_at_least(digits, exponent, below)
  } else {
    exact.nearest_by_rest(digits, exponent, below, half_bit + 64, rest, 2)
    if digits >= 1_000_000_000_000_000_000 {
      exact.nearest_by_rest(digits + 1, exponent, below, half_bit + 64, rest, 17 * (1 << 64))
    }
  }
}

// If a word is less than `shortfall` below the top of the product with the power's high word, it's
// less than 1 more than that below the true one.
proof fn word_is_close(digits: u64, exponent: powers.Exponent, high: u64, shortfall: Int) {
  spec product = aligned_digits(digits) * powers.of_five(exponent).high

  require digits != 0, high * (1 << 64) <= product < (high + shortfall) * (1 << 64)

  claim is_just_above(digits, exponent, high, shortfall + 1, high_unit(digits, exponent))
  claim (1 << 62) - shortfall < high < (1 << 64) - 4

  spec aligned = aligned_digits(digits)
  spec zeros = digits.leading_zeros()
  spec power_of_five = powers.of_five(exponent)
  alignment(digits)
  powers.entry_is_right(exponent)
  product_grows(1 << 63, 1 << 63, aligned, power_of_five.high)
  product_grows(aligned, power_of_five.high, (1 << 64) - 1, (1 << 64) - 5)
  prove pow2(128) == (1 << 64) * (1 << 64)

  // The power's low word and its own error add less than 1 to the high word.
  prove aligned * (whole_power_of_five(exponent) + 1) <= (high + shortfall + 1) * pow2(128) by {
    product_grows(aligned, power_of_five.low + 1, 1 << 64, 1 << 64)
    prove aligned * whole_power_of_five(exponent)
      == product * (1 << 64) + aligned * power_of_five.low
  }

  multiply_both_sides(aligned, digits * pow2(zeros), whole_power_of_five(exponent))
  multiply_both_sides(aligned, digits * pow2(zeros), whole_power_of_five(exponent) + 1)
  exact.product_is_close(
    digits,
    exponent,
    zeros,
    whole_power_of_five(exponent),
    powers.log2_of_ten(exponent) - 127,
    high,
    shortfall + 1,
    128,
  )
}

proof fn high_word_is_close(digits: u64, exponent: powers.Exponent, high: u64) {
  require digits != 0
  require high == (digits <<% digits.leading_zeros()).mul_high(powers.of_five(exponent).high)
  claim is_just_above(digits, exponent, high, 2, high_unit(digits, exponent)), high >= 1 << 62

  word_is_close(digits, exponent, high, 1)
}

proof fn high_word_rounds(digits: u64, exponent: powers.Exponent, high: u64, biased: Int) {
  spec aligned = high >> Int(high >> 63)

  require is_just_above(digits, exponent, high, 2, high_unit(digits, exponent)), high >= 1 << 62
  require biased == high_unit(digits, exponent) + 62 + Int(high >> 63) + exponent_bias
  require 1 <= biased <= 2 * exponent_bias, (aligned + 513) % 1024 > 1

  claim nearest(digits, exponent) == (biased - 1) * (1 << 52) + (aligned + 512) / 1024

  spec half_bit = half_bit_of(high, biased)
  spec below = (biased - 1) * (1 << 52) + kept_bits(high, half_bit)
  high_word_splits(high, biased)
  exact.nearest_by_rest(digits, exponent, below, half_bit, rest_bits(high, half_bit), 2)
  cases high >> 63 == 0
}

// In these units a midpoint is a multiple of 256, and the number is a multiple of 2^46 / 125. So
// it's at least 256 / 125 away, and none lies between `high` and `high + 2`.
proof fn no_midpoint_is_near(high: Int, multiple: Int) {
  require 1 << 61 <= high < 1 << 63, 125 * high <= multiple * (1 << 46) < 125 * (high + 2)
  claim nearest(high, 0) == nearest(high + 2, 0)

  spec bits = nearest(high, 0)
  floats.large_word(high)
  floats.word_by_midpoint(high, bits)
  floats.word_by_midpoint(high + 2, bits)
  exact.nearest_grows(high, high + 2, 0)
  prove 9 <= scale(bits) <= 11

  // The midpoint has too few factors of two to be the number itself.
  spec midpoint = floats.whole_midpoint(bits)
  prove midpoint % 256 == 0 and midpoint % 2048 != 0 by {
    cases scale(bits) == 9, scale(bits) == 10
  }
}

proof fn three_places_round(digits: u64, high: u64, sign_and_biased: u64) {
  spec zeros = digits.leading_zeros()

  require floats.are_ieee(), digits < 100_000_000, digits % 10 == 0
  require high == aligned_digits(digits).mul_high(half_ten_thousandth)
  require sign_and_biased < 4096, sign_and_biased % 2048 == ten_thousandth_biased - zeros

  claim (F64(high) * F64.from_bits(sign_and_biased << 52)).bits()
    == nearest_signed(sign_and_biased >= 2048, digits, -4)

  if digits != 0 {
    alignment(digits)
    pow2_of_sum(zeros - 37, 37)
    spec multiple = digits / 10 * pow2(zeros - 37)
    no_midpoint_is_near(high, multiple)

    exact.product_is_close(digits, -4, zeros, half_ten_thousandth, -76, high, 2, 64)
    floats.scaled_word_is_nearest(digits, -4, high, 2, sign_and_biased)
  }
}

// Halving the high word drops a bit, which leaves it short of the true product by less than 2.
proof fn halved_product_rounds(
  digits: u64,
  exponent: LaneExponent,
  high: u64,
  sign_and_biased: u64,
) {
  spec whole = aligned_digits(digits).mul_high(powers.of_five(exponent).high)
  spec twos = high_unit(digits, exponent)

  require floats.are_ieee(), high == whole >> 1, digits == 0 or F64(high) == F64(high + 2)
  require sign_and_biased < 4096, sign_and_biased % 2048 == twos + 1 + exponent_bias

  claim (F64(high) * F64.from_bits(sign_and_biased << 52)).bits()
    == nearest_signed(sign_and_biased >= 2048, digits, exponent)

  if digits == 0 {
    exact.nearest_to_zero(exponent)
  } else {
    high_word_is_close(digits, exponent, whole)
    exact.order_falls(digits, exponent, 2 * high, whole, twos)
    exact.order_falls(digits, exponent, whole + 2, 2 * (high + 2), twos)
    exact.order_moves_twos(digits, exponent, high, twos, 1)
    exact.order_moves_twos(digits, exponent, high + 2, twos, 1)
    floats.converts(high)
    floats.converts(high + 2)
    floats.scaled_word_is_nearest(digits, exponent, high, 2, sign_and_biased)
  }
}

spec fn lane_product(digits: u64, multiplier: u64) -> Int {
  aligned = aligned_digits(digits)
  high_half(aligned) * high_half(multiplier)
    + high_half(high_half(aligned) * low_half(multiplier))
    + high_half(low_half(aligned) * high_half(multiplier))
}

spec fn is_lane_in_doubt(digits: u64, multiplier: u64) -> Bool {
  high = u64.wrap(lane_product(digits, multiplier))
  digits != 0 and F64(high) != F64(high +% 4)
}

spec fn lane_value(digits: u64, multiplier: u64, biased: u64) -> F64 {
  F64(u64.wrap(lane_product(digits, multiplier)))
    * F64.from_bits((biased -% u64(digits.leading_zeros())) <<% fraction_bits)
}

proof fn lane_product_is_close(digits: u64, multiplier: u64) {
  spec high = lane_product(digits, multiplier)
  claim 0 <= high * (1 << 64) <= aligned_digits(digits) * multiplier < (high + 3) * (1 << 64)

  spec aligned = aligned_digits(digits)
  spec (a, b) = (high_half(aligned), low_half(aligned))
  spec (c, d) = (high_half(multiplier), low_half(multiplier))
  prove aligned * multiplier == (a * (1 << 32) + b) * (c * (1 << 32) + d)
}

pub proof fn factor_is_right(exponent: LaneExponent) {
  claim factor(exponent).multiplier == powers.of_five(exponent).high
  claim factor(exponent).biased == powers.log2_of_ten(exponent) + 1024
}

proof fn lane_is_nearest(digits: u64, multiplier: u64, biased: u64, exponent: LaneExponent) {
  require floats.are_ieee(), not is_lane_in_doubt(digits, multiplier)
  require is_factor(multiplier, biased, exponent, has_sign_bit(biased))
  claim lane_value(digits, multiplier, biased).bits()
    == nearest_signed(has_sign_bit(biased), digits, exponent)

  spec sign_and_biased = biased -% u64(digits.leading_zeros())
  factor_is_right(exponent)
  lane_product_is_close(digits, multiplier)
  spec high = u64(lane_product(digits, multiplier))
  if digits == 0 {
    floats.scaled_zero(sign_and_biased)
    exact.nearest_to_zero(exponent)
  } else {
    word_is_close(digits, exponent, high, 3)
    floats.scaled_word_is_nearest(digits, exponent, high, 4, sign_and_biased)
  }
}

proof fn lane_is_rounded(digits: u64, multiplier: u64, biased: u64) {
  spec value = lane_value(digits, multiplier, biased)

  require floats.are_ieee(), not is_lane_in_doubt(digits, multiplier)

  claim is_rounded_lane(value, digits, multiplier, biased)

  prove every exponent: LaneExponent {
    if is_factor(multiplier, biased, exponent, has_sign_bit(biased)) {
      value.bits() == nearest_signed(has_sign_bit(biased), digits, exponent)
    }
  } by {
    lane_is_nearest(digits, multiplier, biased, exponent)
  }
}
