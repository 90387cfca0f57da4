// Says what it means to round `digits * 10^tens` to the nearest double. None of this runs, so its
// whole numbers have no limit. A double is its bits, without a sign.

part proofs/exact

pub const infinity: u64 = 0x7ff0_0000_0000_0000

// Returns -1, 0 or 1, as `digits * 10^tens` is less than, equal to or greater than
// `whole * 2^twos`. `pow10` and `pow2` are 1 for a negative exponent, so such a power only counts
// on the other side.
pub spec fn order(digits: Int, tens: Int, whole: Int, twos: Int) -> Int {
  opaque

  claim -1 <= result <= 1

  sign_of(digits * pow10(tens) * pow2(-twos) - whole * pow2(twos) * pow10(-tens))
}

pub spec fn sign_of(n: Int) -> Int {
  if n < 0 { -1 } else if n > 0 { 1 } else { 0 }
}

// IEEE 754 defines a finite double as `mantissa * 2^scale`. The next one up, whose bits are greater
// by 1, is `(mantissa + 1) * 2^scale`. For rounding, infinity counts as the one after the largest.
pub spec fn mantissa(bits: Int) -> Int {
  if bits < 1 << 52 { bits } else { (1 << 52) + bits % (1 << 52) }
}

pub spec fn scale(bits: Int) -> Int { max(bits / (1 << 52), 1) - 1075 }

// Compares the number with the point halfway from a double to the next.
pub spec fn versus_midpoint(digits: Int, tens: Int, bits: Int) -> Int {
  order(digits, tens, 2 * mantissa(bits) + 1, scale(bits) - 1)
}

// A tie leaves an odd double for the even one above it.
pub spec fn rounds_past(digits: Int, tens: Int, bits: Int) -> Bool {
  side = versus_midpoint(digits, tens, bits)
  side > 0 or (side == 0 and bits % 2 == 1)
}

// Counts up through the doubles from zero, and stops at the first that the number doesn't pass.
pub spec fn nearest(digits: Int, tens: Int) -> Int {
  opaque

  claim 0 <= result <= infinity

  first_not_passed(digits, tens, 0)
}

// These are all 64 bits of the answer. A zero keeps its sign too.
pub spec fn nearest_signed(is_negative: Bool, digits: Int, tens: Int) -> Int {
  nearest(digits, tens) + if is_negative { 1 << 63 } else { 0 }
}

spec fn first_not_passed(digits: Int, tens: Int, from: Int) -> Int {
  require 0 <= from <= infinity
  decreases Int(infinity) - from
  claim from <= result <= infinity
  claim result == infinity or not rounds_past(digits, tens, result)
  claim result == from or rounds_past(digits, tens, result - 1)

  if from == infinity or not rounds_past(digits, tens, from) { return from }
  first_not_passed(digits, tens, from + 1)
}

// This is how far a double is from the number, in a unit that only depends on `tens`.
spec fn distance(digits: Int, tens: Int, bits: Int) -> Int {
  (digits * pow10(tens) * pow2(1075) - units(bits) * pow10(-tens)).abs()
}

spec fn units(bits: Int) -> Int { mantissa(bits) * pow2(scale(bits) + 1075) }

// This checks `nearest` without its midpoints. No double is closer, and if one is as close, the
// answer is the even one.
pub proof fn no_double_is_closer(digits: Int, tens: Int, other: Int) {
  spec bits = nearest(digits, tens)

  require 0 <= other <= infinity, other != bits

  claim distance(digits, tens, bits) <= distance(digits, tens, other)
  claim if distance(digits, tens, bits) == distance(digits, tens, other) { bits % 2 == 0 }

  if other > bits {
    midpoint_is_halfway(digits, tens, bits)
    units_rise(bits + 1, other)
  } else {
    midpoint_is_halfway(digits, tens, bits - 1)
    nearest_by_midpoint(digits, tens, bits - 1)
    units_rise(other, bits - 1)
  }
}

// These are well known: 1, 0.1, a tie, the smallest double, and each side of an overflow.
pub proof fn known_answers() {
  claim nearest(1, 0) == 0x3ff0_0000_0000_0000
  claim nearest(1, -1) == 0x3fb9_9999_9999_999a
  claim nearest(9007199254740993, 0) == 0x4340_0000_0000_0000
  claim nearest(5, -324) == 1
  claim nearest(17976931348623158, 292) == infinity - 1
  claim nearest(17976931348623159, 292) == infinity

  check_answer(1, 0, 0x3ff0_0000_0000_0000)
  check_answer(1, -1, 0x3fb9_9999_9999_999a)
  check_answer(9007199254740993, 0, 0x4340_0000_0000_0000)
  check_answer(17976931348623158, 292, infinity - 1)
  check_answer(17976931348623159, 292, infinity)
}
