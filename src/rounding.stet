// Rounds `digits * 10^exponent` to a double with a multiplication by a power of five, as in the
// Eisel-Lemire method. A double is handled as its bits, without a sign. Adding 1 to those gives the
// next double up, even from the largest subnormal, or from the largest double to infinity.
//
// An `exponent` here is one of ten. A double's own, as its bits have it, is called `biased`.

part proofs/rounding

import ./exact { infinity, is_just_above, mantissa, nearest, nearest_signed, scale, wide_product }
import ./floats
import ./lanes { Row, high_half, low_half }
import ./powers

const fraction_bits = 52
const exponent_bias = 1023

// A double's sign is the bit above its biased exponent.
const sign_bit = 1 << 11

// In a product whose first 1 is at bit 62, this is the bit that follows the mantissa.
const lowest_half_bit = 61 - fraction_bits

// With these exponents, any 64-bit number but 0 gives a normal, finite double.
const min_quick_exponent = -307
const max_quick_exponent = 288

const half_ten_thousandth = powers.of_five(-4).high >> 1
const ten_thousandth_biased = powers.log2_of_ten(-4) + exponent_bias + 2

// This covers a written exponent of two digits, less a count of places.
const max_lane_exponent = 150

pub type LaneExponent = Int where -max_lane_exponent <= it <= max_lane_exponent

// A number can be multiplied by ten to such a power, to change its units. That's added to its
// exponent before it's rounded, since multiplying the double would round it a second time.
pub const max_unit_power = 30

pub type UnitPower = Int where -max_unit_power <= it <= max_unit_power

// What digits are multiplied by: `multiplier`, which is the high word of a power of five, and then
// the power of two that has this biased exponent, less the digits' leading zeros.
pub data Factor { multiplier: u64, biased: u64 }

// What was read in each lane: the number `digits * 10^exponent`, and how many bits of text it took.
// A length is 0 if there's no number, and may cover only part of a word, as it would in `1.5x`.
pub data Decimals {
  digits: Row,
  exponents: [LaneExponent; lanes.count],
  // These are the exponents' Factors, with each number's sign bit in `biased`.
  multipliers: Row,
  biased: Row,
  lengths: Row,
}

// These are the bits of a lane's nearest double.
pub spec fn Decimals.bits(self, k: lanes.Lane) -> Int {
  nearest_signed(has_sign_bit(@biased[k]), @digits[k], @exponents[k])
}

pub spec fn Decimals.has_factor(self, k: lanes.Lane) -> Bool {
  is_factor(@multipliers[k], @biased[k], @exponents[k], has_sign_bit(@biased[k]))
}

const factors: List<Factor> = List.filled_by(2 * max_lane_exponent + 1, i => {
  exponent = i - max_lane_exponent
  Factor {
    multiplier: powers.of_five(exponent).high,
    biased: u64(powers.log2_of_ten(exponent) + exponent_bias + 1),
  }
})

pub type Direction = down | up | in_doubt

// The nearest double is `below` or the next one up.
pub data Estimate { below: u64, direction: Direction }

pub spec fn Estimate.is_right_for(self, digits: Int, exponent: Int) -> Bool {
  bits = nearest(digits, exponent)
  match @direction {
    :down => bits == @below
    :up => bits == @below + 1
    :in_doubt => @below < infinity and @below <= bits <= @below + 1
  }
}

// Returns the nearest double, or none if it's in doubt.
pub fn Estimate.nearest(self) -> u64? {
  match @direction {
    :down => @below
    :up => @below + 1
    :in_doubt => none
  }
}

// It's only in doubt if the number agrees with a midpoint between two doubles for about 127 bits.
pub fn estimate(digits: u64, exponent: Int) -> Estimate {
  claim result.is_right_for(digits, exponent)
  claim if exponent < powers.min_exponent or exponent > powers.max_exponent or digits == 0 {
    result.direction is :down
  }

  // With 19 digits, adding 1 to the last is far less than the gap between doubles.
  claim if digits >= 1_000_000_000_000_000_000 { nearest(digits + 1, exponent) <= result.below + 1 }
  claim never panics

  proof outside_table(digits, exponent)
  if digits == 0 or exponent < powers.min_exponent {
    return Estimate { below: 0, direction: :down }
  }

  if exponent > powers.max_exponent { return Estimate { below: infinity, direction: :down } }

  zeros = digits.leading_zeros()
  (high, low) = leading_product(digits << zeros, powers.of_five(exponent))
  top_bit = Int(high >> 63)
  biased = biased_exponent(exponent, zeros, top_bit)
  proof wide_product_is_close(digits, exponent, high, low)
  proof product_rounds(digits, exponent, high, low, biased)
  if biased > 2 * exponent_bias { return Estimate { below: infinity, direction: :down } }

  // This bit of `high` is worth half the gap between doubles. It's higher in a subnormal.
  half_bit = lowest_half_bit + top_bit + max(1 - biased, 0)
  if half_bit > 63 { return Estimate { below: 0, direction: :down } }

  // The true product is at least (high, low), and exceeds it by less than 2.
  half = u64(1) << half_bit
  rest = high & (half | (half - 1))
  is_at_midpoint = (rest == half and low == 0) or (rest == half - 1 and low == u64.max_value())
  Estimate {
    below: assemble(max(biased, 1), high >> half_bit >> 1),
    direction: if is_at_midpoint { :in_doubt } else if rest >= half { :up } else { :down },
  }
}

// Returns the nearest double if the high word of the power of five settles it, as it does for about
// 998 numbers in 1,000. It also returns none near the ends of the range.
pub inline fn quick_nearest(digits: u64, exponent: Int) -> u64? {
  claim if result is some(bits) { bits == nearest(digits, exponent) }
  claim never panics

  if digits == 0 { return 0 }
  if not min_quick_exponent <= exponent <= max_quick_exponent { return none }

  zeros = digits.leading_zeros()
  high = (digits <<% zeros).mul_high(powers.of_five(exponent).high)
  top_bit = Int(high >> 63)

  // The true product is at least `high`, and exceeds it by less than 2. So it may be on either side
  // of a midpoint if `high` is at one or just below. Dropping a bit only declines more.
  aligned = high >> top_bit
  half = u64(1) << lowest_half_bit
  if (aligned + half + 1) % (2 * half) <= 1 { return none }
  proof high_word_is_close(digits, exponent, high)
  proof high_word_rounds(digits, exponent, high, biased_exponent(exponent, zeros, top_bit))
  assemble(biased_exponent(exponent, zeros, top_bit), (aligned + half) / (2 * half))
}

// Returns the double that's nearest to `digits / 10,000`, for eight digits that end in a zero. It's
// never in doubt. A number with three places is at least 1/250 of the gap between doubles from any
// midpoint. That's more than 2 in `high`, which is short of the true product by less than 2.
//
// This is a copy of `nearest_by_float` for one exponent, and is kept for speed. It has no test for
// doubt, which takes a second conversion, and it halves a constant and not each product.
pub inline fn three_places(digits: u64, is_negative: Bool) -> F64 {
  spec is_covered = floats.are_ieee() and digits < 100_000_000 and digits % 10 == 0
  claim if is_covered { result.bits() == nearest_signed(is_negative, digits, -4) }
  claim never panics

  // With the power halved, the product fits in an Int, and converting that rounds its top bits.
  zeros = digits.leading_zeros()
  high = (digits <<% (zeros % 64)).mul_high(half_ten_thousandth)
  sign_and_biased = sign_bit * Int(is_negative) + ten_thousandth_biased - zeros
  proof if is_covered { three_places_round(digits, high, u64(sign_and_biased)) }
  F64(Int.wrap(high)) * F64.from_bits(u64(sign_and_biased) << fraction_bits)
}

pub data InDoubt {}

// Rounds as `three_places` does, but with any exponent, so about 3 numbers in 1,000 are in doubt.
pub inline fn nearest_by_float(digits: u64, exponent: LaneExponent, is_negative: Bool) -> F64
    fails InDoubt {
  claim if succeeds and floats.are_ieee() {
    result.bits() == nearest_signed(is_negative, digits, exponent)
  }

  claim never panics

  Factor { multiplier, biased } = factor(exponent)
  proof factor_is_right(exponent)
  proof if digits != 0 {
    word_is_close(digits, exponent, aligned_digits(digits).mul_high(multiplier), 1)
  }

  zeros = digits.leading_zeros()
  high = (digits <<% (zeros % 64)).mul_high(multiplier) >> 1
  rounded = F64(Int.wrap(high))
  if rounded != F64(Int.wrap(high + 2)) and digits != 0 { fail InDoubt {} }
  sign_and_biased = sign_bit * u64(is_negative) + biased + 1 - u64(zeros)
  proof if floats.are_ieee() {
    halved_product_rounds(digits, exponent, high, sign_and_biased)
  }

  rounded * F64.from_bits(sign_and_biased <<% fraction_bits)
}

pub inline fn factor(exponent: LaneExponent) -> Factor { factors[exponent + max_lane_exponent] }

pub inline fn has_sign_bit(biased: u64) -> Bool { biased >= sign_bit }

pub spec fn is_only_sign(biased: u64) -> Bool { biased == 0 or biased == sign_bit }

pub inline fn with_sign_bit(biased: u64, is_negative: Bool) -> u64 {
  if is_negative { biased | sign_bit } else { biased }
}

// Says that a lane has this exponent's Factor, with a sign bit in `biased`.
pub spec fn is_factor(
  multiplier: u64,
  biased: u64,
  exponent: LaneExponent,
  is_negative: Bool,
) -> Bool {
  multiplier == factor(exponent).multiplier
    and biased == with_sign_bit(factor(exponent).biased, is_negative)
}

// Says that a value is the nearest double, for whichever sign and exponent the lane was given.
pub spec fn is_rounded_lane(value: F64, digits: u64, multiplier: u64, biased: u64) -> Bool {
  opaque

  every exponent: LaneExponent {
    if is_factor(multiplier, biased, exponent, has_sign_bit(biased)) {
      value.bits() == nearest_signed(has_sign_bit(biased), digits, exponent)
    }
  }
}

// Rounds eight numbers side by side, given each one's Factor, with its sign bit in `biased`. Also
// returns a bit for each lane that's in doubt, as about 3 in 1,000 are. Those have the right sign.
pub inline fn nearest_in_lanes(
  digits: Row,
  multipliers: Row,
  biased: Row,
) -> ([F64; lanes.count], u64) {
  claim every k in 0..lanes.count {
    if floats.are_ieee() and not has_bit(result.1, k) {
      is_rounded_lane(result.0[k], digits[k], multipliers[k], biased[k])
    }
  }

  claim never panics

  zeros = lanes.row(k => u64(digits[k].leading_zeros()))

  // Vectors only multiply halves. Without the lowest of the four products, and the bits that are
  // shifted out of two more, this is short of the true product by less than 4.
  high = lanes.row(k => {
    aligned = digits[k] <<% Int(zeros[k] % 64)
    high_half(aligned) * high_half(multipliers[k])
      + high_half(high_half(aligned) * low_half(multipliers[k]))
      + high_half(low_half(aligned) * high_half(multipliers[k]))
  })

  prove every k in 0..lanes.count { high[k] == lane_product(digits[k], multipliers[k]) }

  // Converting a word rounds its top bits, and multiplying by a power of two is exact. Only a lane
  // that holds no number can wrap.
  var values = [0.0; lanes.count], doubts = u64(0)
  for k in 0..lanes.count {
    values[k] = F64(high[k]) * F64.from_bits((biased[k] -% zeros[k]) <<% fraction_bits)
  }

  for k in 0..lanes.count {
    invariant every j in 0..k {
      has_bit(doubts, j) or not is_lane_in_doubt(digits[j], multipliers[j])
    }

    is_in_doubt = (digits[k] != 0) & (F64(high[k]) != F64(high[k] +% 4))
    doubts |= if is_in_doubt { u64(1) << k } else { 0 }
  }

  prove every k in 0..lanes.count {
    if floats.are_ieee() and not has_bit(doubts, k) {
      is_rounded_lane(values[k], digits[k], multipliers[k], biased[k])
    }
  } by {
    lane_is_rounded(digits[k], multipliers[k], biased[k])
  }

  (values, doubts)
}

// Returns the point halfway from a finite double to the next, as `(odd, twos)` for `odd * 2^twos`.
pub fn midpoint_above(bits: u64) -> (u64, Int) {
  require bits < infinity
  claim result.0 == 2 * mantissa(bits) + 1, result.1 == scale(bits) - 1
  claim never panics

  biased = max(Int(bits >> fraction_bits), 1)
  (2 * (bits - assemble(biased, 0)) + 1, biased - exponent_bias - fraction_bits - 1)
}

pub inline fn with_sign(bits: u64, is_negative: Bool) -> F64 {
  claim if bits <= infinity {
    result.bits() == bits + if is_negative { 1 << 63 } else { 0 }
  }

  F64.from_bits(bits | (u64(is_negative) << 63))
}

// Returns the top two words of the 192-bit product.
fn leading_product(digits: u64, power_of_five: powers.Power) -> (u64, u64) {
  spec product = digits * (power_of_five.high * (1 << 64) + power_of_five.low)
  claim 0 <= product - (result.0 * (1 << 64) + result.1) * (1 << 64) < 1 << 64
  claim never panics

  carried = digits.mul_high(power_of_five.low)
  low = digits *% power_of_five.high +% carried
  (digits.mul_high(power_of_five.high) + u64(low < carried), low)
}

// Returns the double's biased exponent, as if that had no limits. The digits were shifted left by
// `zeros`, and their product's first 1 is at bit `62 + top_bit` of its high word.
inline fn biased_exponent(exponent: powers.Exponent, zeros: Int, top_bit: Int) -> Int {
  powers.log2_of_ten(exponent) + 63 - zeros + top_bit + exponent_bias
}

// A normal mantissa's leading 1 is added to the biased exponent. A subnormal has none, and so its
// biased exponent of 1 is stored as 0.
inline fn assemble(biased: Int, mantissa_bits: u64) -> u64 {
  (u64(biased - 1) << fraction_bits) + mantissa_bits
}
