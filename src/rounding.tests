import random
import ../tests/plain

test "an estimate is right at every exponent" (seed: u64) {
  var rng = random.new(seed)
  for exponent in powers.min_exponent - 2 + rng.below(16)..=powers.max_exponent + 2 by 16 {
    digits = rng.next() >> rng.below(64)
    expected = plain.bits("{digits}e{exponent}")
    guess = estimate(digits, exponent)
    expect guess.below <= expected <= guess.below + 1
    if guess.nearest() is some(bits) { expect bits == expected }
  }
}

test "the table reaches as far as any digits can" {
  expect plain.bits("{u64.max_value()}e{powers.min_exponent - 1}") == 0
  expect plain.bits("1e{powers.max_exponent + 1}") == infinity
}

test "the ends of the range need no long arithmetic" {
  expect estimate(24703282292062327, -340).nearest() == 0
  expect estimate(24703282292062328, -340).nearest() == 1
  expect estimate(22250738585072011, -324).nearest() == 0x000f_ffff_ffff_ffff
  expect estimate(22250738585072012, -324).nearest() == 0x0010_0000_0000_0000
  expect estimate(17976931348623158, 292).nearest() == infinity - 1
  expect estimate(17976931348623159, 292).nearest() == infinity
}

test "a tie is in doubt, whether or not its power is exact, and its neighbors aren't" {
  two_to_53: u64 = 0x4340_0000_0000_0000
  for (tie, exponent) in [(u64(9007199254740993), 0), (9007199254740993_000, -3)] {
    expect estimate(tie, exponent) == Estimate { below: two_to_53, direction: :in_doubt }
    expect estimate(tie - 1, exponent).nearest() == two_to_53
    expect estimate(tie + 1, exponent).nearest() == two_to_53 + 1
  }
}

expect midpoint_above(0) == (1, -1075)
expect midpoint_above(F64(1).bits()) == ((1 << 53) + 1, -53)
expect midpoint_above(infinity - 1) == ((1 << 54) - 1, 970)

test "the high word is only trusted away from a midpoint" (seed: u64) {
  var rng = random.new(seed)
  for _ in 0..5 {
    // A midpoint's first 19 digits are as near to it as any that fit in a word.
    (midpoint, places) = plain.near_midpoint(rng.next() % infinity, 0, 19).cut('e')
    first_digits = midpoint[..19].to_u64() else panic("it's a number")
    exponent = midpoint.size - 19 + (places?.to_int() else panic("it's a number"))
    for digits in first_digits - 2..=first_digits + 2 {
      if quick_nearest(digits, exponent) is some(bits) {
        expect bits == plain.bits("{digits}e{exponent}")
      }
    }
  }
}

test "the quick range has no subnormal and no overflow" {
  expect quick_nearest(1, min_quick_exponent) == plain.bits("1e-307")
  expect quick_nearest(u64.max_value(), max_quick_exponent) == plain.bits("{u64.max_value()}e288")
  expect quick_nearest(1, -308) is none
}

// Returns how many lanes were in doubt.
fn expect_lanes_as_plain(digits: Row, exponent: LaneExponent, is_negative: Bool) -> Int {
  multipliers = [factor(exponent).multiplier; lanes.count]
  biased = [with_sign_bit(factor(exponent).biased, is_negative); lanes.count]
  (values, doubts) = nearest_in_lanes(digits, multipliers, biased)
  for k, value in values {
    expect value.bits() >> 63 == u64(is_negative)
    if doubts & (1 << k) == 0 {
      expect value.abs().bits() == plain.bits("{digits[k]}e{exponent}")
    }
  }

  doubts.count_ones()
}

test "lanes are rounded as the plain method does, and are seldom in doubt" {
  var rng = random.new(1), doubt_count = 0
  for exponent in -max_lane_exponent..=max_lane_exponent {
    digits = lanes.row(k => if k == 0 { 0 } else { rng.next() >> rng.below(64) })
    doubt_count += expect_lanes_as_plain(digits, exponent, rng.chance(0.5))
  }

  expect doubt_count < 20
}

test "a lane is only trusted away from a midpoint" (seed: u64) {
  var rng = random.new(seed)
  below = F64(rng.next() | 1).ldexp(rng.between(-300, 300)).bits()
  (midpoint, places) = plain.near_midpoint(below, 0, 19).cut('e')
  first_digits = midpoint[..19].to_u64() else panic("it's a number")
  exponent = midpoint.size - 19 + (places?.to_int() else panic("it's a number"))
  digits = lanes.row(k => first_digits + u64(k) - 3)
  _ = expect_lanes_as_plain(digits, exponent, false)
}

test "converting a word rounds as the plain method does, and is seldom in doubt" {
  var rng = random.new(1), doubt_count = 0
  for exponent in -max_lane_exponent..=max_lane_exponent {
    for digits in [0, rng.next() >> rng.below(64), rng.next() % 100_000_000] {
      value = nearest_by_float(digits, exponent, true) catch _ {
        doubt_count += 1
        continue
      }

      expect value.bits() == plain.bits("-{digits}e{exponent}")
    }
  }

  expect doubt_count < 10
}

expect nearest_by_float(3000010, 14, false) fails InDoubt {}
