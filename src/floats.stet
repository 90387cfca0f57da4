// The fastest paths round by converting a word to a double, and then scale that by a power of two.
// Stet defines both as IEEE 754 does, but its prover can't follow them to the last bit. So every
// claim that rests on them starts with `if floats.are_ieee()`, and floats.tests tries both.

import ./exact { infinity, is_just_above, mantissa, nearest, nearest_signed, order, scale }
import ./significand

// Converting a word gives the nearest double, and scaling it is exact.
pub spec fn are_ieee() -> Bool {
  opaque

  (every word: u64 { converts_to_nearest(word) }) and every x: F64 {
    every sign_and_biased: u64 { scales_exactly(x, sign_and_biased) }
  }
}

// If this were false, the claims that rest on it would still be proved, and would say nothing.
pub proof fn supposed_facts_hold() { tested claim are_ieee() }

// `nearest` is far too slow for a test to run. `nearest_to_group` is proved to agree with it, and
// uses no floats.
fn converts_to_nearest(word: u64) -> Bool {
  F64(word).bits() == significand.nearest_to_group(word, 0)
}

// If a positive double, a power of two and their product are all normal, multiplying them only adds
// the power's sign and exponent to the double's bits.
fn scales_exactly(x: F64, sign_and_biased: u64) -> Bool {
  own = Int(x.bits() >> 52)
  added = Int(sign_and_biased % 2048)
  are_normal = 1 <= own <= 2046 and 1 <= added <= 2046 and 1 <= own + added - 1023 <= 2046
  if sign_and_biased >= 4096 or not are_normal { return true }
  (x * F64.from_bits(sign_and_biased << 52)).bits()
    == x.bits() +% (sign_and_biased << 52) -% (1023 << 52)
}

pub proof fn converts(word: u64) {
  require are_ieee()
  claim F64(word).bits() == nearest(word, 0)
}

proof fn scales(x: F64, sign_and_biased: u64) {
  require are_ieee()
  claim scales_exactly(x, sign_and_biased)
}

// Words from 2^61 on round to doubles whose midpoints are multiples of 256.
pub proof fn large_word(word: Int) {
  require 1 << 61 <= word <= 1 << 64
  claim (1023 + 61) << 52 <= nearest(word, 0) <= (1023 + 64) << 52
  claim if word <= 1 << 63 { nearest(word, 0) <= (1023 + 63) << 52 }

  exact.check_answer(1 << 61, 0, (1023 + 61) << 52)
  exact.check_answer(1 << 63, 0, (1023 + 63) << 52)
  exact.check_answer(1 << 64, 0, (1023 + 64) << 52)
  exact.nearest_grows(1 << 61, word, 0)
  exact.nearest_grows(word, 1 << 64, 0)
  if word <= 1 << 63 { exact.nearest_grows(word, 1 << 63, 0) }
}

pub spec fn whole_midpoint(bits: Int) -> Int { (2 * mantissa(bits) + 1) * pow2(scale(bits) - 1) }

pub proof fn word_by_midpoint(word: Int, bits: Int) {
  require (1023 + 60) << 52 <= bits < infinity
  claim (nearest(word, 0) > bits)
    == (word > whole_midpoint(bits) or (word == whole_midpoint(bits) and bits % 2 == 1))

  exact.nearest_by_midpoint(word, 0, bits)
  prove pow2(1 - scale(bits)) == 1
}

// Scaling by a power of two moves a midpoint to that of the double with the scaled exponent.
proof fn scaled_by_midpoint(digits: Int, tens: Int, bits: Int, twos: Int) {
  spec scaled = bits + twos * (1 << 52)
  spec side = order(digits, tens, whole_midpoint(bits), twos)

  require (1023 + 60) << 52 <= bits, 1 << 52 <= scaled < infinity

  claim (nearest(digits, tens) > scaled) == (side > 0 or (side == 0 and bits % 2 == 1))

  exact.nearest_by_midpoint(digits, tens, scaled)
  exact.order_moves_twos(digits, tens, 2 * mantissa(bits) + 1, twos, scale(bits) - 1)
}

// If both ends of the error round alike, so does the number between them.
pub proof fn scaled_word_is_nearest(
  digits: Int,
  tens: Int,
  word: u64,
  error: Int,
  sign_and_biased: u64,
) {
  spec twos = sign_and_biased % 2048 - 1023

  require are_ieee(), sign_and_biased < 4096, -900 <= twos <= 900, word >= 1 << 61
  require is_just_above(digits, tens, word, error, twos)
  require nearest(word, 0) == nearest(word + error, 0)

  claim (F64(word) * F64.from_bits(sign_and_biased << 52)).bits()
    == nearest_signed(sign_and_biased >= 2048, digits, tens)

  spec bits = nearest(word, 0)
  large_word(word)
  word_by_midpoint(word, bits - 1)
  scaled_by_midpoint(digits, tens, bits - 1, twos)

  word_by_midpoint(word + error, bits)
  exact.order_falls(digits, tens, word + error, whole_midpoint(bits), twos)
  scaled_by_midpoint(digits, tens, bits, twos)

  scales(F64(word), sign_and_biased)
}

pub proof fn scaled_zero(sign_and_biased: u64) {
  require sign_and_biased < 4096, 1 <= sign_and_biased % 2048 <= 2046
  claim (F64(u64(0)) * F64.from_bits(sign_and_biased << 52)).bits()
    == if sign_and_biased >= 2048 { 1 << 63 } else { 0 }
}
