// The leading 128 bits of each power of five that a double can need, computed at build time.

import ./exact { is_just_above }
import ./natural { Natural }

// With a smaller exponent, every 64-bit number rounds to zero. With a larger one, even 1 overflows.
pub const min_exponent = -342
pub const max_exponent = 308

pub type Exponent = Int where min_exponent <= it <= max_exponent

// The top bit of `high` is set. The bits after `low` are cut off, and never rounded up.
pub data Power { high: u64, low: u64 }

const powers_of_five: List<Power> =
  List.filled_by(max_exponent - min_exponent + 1, i => compute(min_exponent + i))

pub inline fn of_five(exponent: Exponent) -> Power { powers_of_five[exponent - min_exponent] }

// Returns log2(10^exponent), rounded down. The factor is log2(10) with 16 bits after the point.
pub inline fn log2_of_ten(exponent: Exponent) -> Int { (exponent * 217_706) >> 16 }

// Every entry is the first 128 bits of its power of ten, at the scale that `log2_of_ten` gives.
pub proof fn entry_is_right(exponent: Exponent) {
  spec power = of_five(exponent)
  claim 1 << 63 <= power.high < (1 << 64) - 4
  claim is_just_above(
    1,
    exponent,
    power.high * (1 << 64) + power.low,
    1,
    log2_of_ten(exponent) - 127,
  )

  spec whole = power.high * (1 << 64) + power.low
  spec twos = log2_of_ten(exponent) - 127

  // The prover works this out for each entry in turn.
  prove whole * pow2(twos) * pow10(-exponent)
      <= pow10(exponent) * pow2(-twos)
      < (whole + 1) * pow2(twos) * pow10(-exponent) by {
    cases exponent
  }
}

fn compute(exponent: Exponent) -> Power {
  var power = Natural(1)
  if exponent >= 0 {
    power.multiply_by_power_of_five(exponent)
  } else {
    // Each division takes fewer than three bits, so at least 128 are left.
    power.shift_left(128 - 3 * exponent)
    for _ in exponent..0 { power.divide(5) }
  }

  (high, low) = power.leading_bits()
  Power { high, low }
}
