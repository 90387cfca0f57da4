// The laws of `order` and `nearest` that the proofs of rounding use.

part of exact

pub proof fn sign_of_multiple(n: Int, factor: Int) {
  require factor > 0
  claim sign_of(n * factor) == sign_of(n)
}

// Any powers that make both sides whole give the same answer.
pub proof fn order_as_wholes(digits: Int, tens: Int, whole: Int, twos: Int, up10: Int, up2: Int) {
  require up10 >= 0, up2 >= 0, tens + up10 >= 0, twos + up2 >= 0
  claim order(digits, tens, whole, twos)
    == sign_of(digits * pow10(tens + up10) * pow2(up2) - whole * pow2(twos + up2) * pow10(up10))

  spec more10 = up10 - max(-tens, 0)
  spec more2 = up2 - max(-twos, 0)
  spec difference = digits * pow10(tens) * pow2(-twos) - whole * pow2(twos) * pow10(-tens)
  prove pow10(tens + up10) == pow10(tens) * pow10(more10) by { pow10_of_sum(max(tens, 0), more10) }
  prove pow10(up10) == pow10(-tens) * pow10(more10) by { pow10_of_sum(max(-tens, 0), more10) }
  prove pow2(twos + up2) == pow2(twos) * pow2(more2) by { pow2_of_sum(max(twos, 0), more2) }
  prove pow2(up2) == pow2(-twos) * pow2(more2) by { pow2_of_sum(max(-twos, 0), more2) }
  sign_of_multiple(difference, pow10(more10) * pow2(more2))
}

pub proof fn order_moves_twos(digits: Int, tens: Int, whole: Int, twos: Int, count: Int) {
  require count >= 0
  claim order(digits, tens, whole * pow2(count), twos) == order(digits, tens, whole, twos + count)

  spec up10 = max(-tens, 0)
  spec up2 = max(-twos, 0)
  order_as_wholes(digits, tens, whole * pow2(count), twos, up10, up2)
  order_as_wholes(digits, tens, whole, twos + count, up10, up2)
  pow2_of_sum(count, twos + up2)
}

pub proof fn order_moves_tens(digits: Int, tens: Int, whole: Int, twos: Int, count: Int) {
  require count >= 0
  claim order(digits * pow10(count), tens, whole, twos) == order(digits, tens + count, whole, twos)

  spec up10 = max(-tens, 0)
  spec up2 = max(-twos, 0)
  order_as_wholes(digits * pow10(count), tens, whole, twos, up10, up2)
  order_as_wholes(digits, tens + count, whole, twos, up10, up2)
  pow10_of_sum(count, tens + up10)
}

pub proof fn order_of_multiples(digits: Int, tens: Int, whole: Int, twos: Int, factor: Int) {
  require factor > 0
  claim order(digits * factor, tens, whole * factor, twos) == order(digits, tens, whole, twos)
}

pub proof fn order_falls(digits: Int, tens: Int, small: Int, large: Int, twos: Int) {
  require small <= large
  claim order(digits, tens, large, twos) <= order(digits, tens, small, twos)
  claim if small < large {
    order(digits, tens, large, twos) < 0 or order(digits, tens, small, twos) > 0
  }
}

// Midpoints rise, so a number that reaches one is beyond the one before it.
proof fn midpoints_rise(digits: Int, tens: Int, bits: Int) {
  require bits >= 0
  claim versus_midpoint(digits, tens, bits + 1) < 0 or versus_midpoint(digits, tens, bits) > 0

  if scale(bits + 1) != scale(bits) {
    prove scale(bits + 1) == scale(bits) + 1 and 2 * mantissa(bits + 1) == mantissa(bits) + 1
  }
}

proof fn earlier_are_passed(digits: Int, tens: Int, low: Int, high: Int) {
  require 0 <= low <= high, rounds_past(digits, tens, high)
  decreases high - low
  claim rounds_past(digits, tens, low)

  if low < high {
    earlier_are_passed(digits, tens, low + 1, high)
    midpoints_rise(digits, tens, low)
  }
}

// One comparison with a midpoint says which side of it the answer is on.
pub proof fn nearest_by_midpoint(digits: Int, tens: Int, bits: Int) {
  require 0 <= bits < infinity
  claim (nearest(digits, tens) > bits) == rounds_past(digits, tens, bits)

  spec found = first_not_passed(digits, tens, 0)
  if found > bits { earlier_are_passed(digits, tens, bits, found - 1) }
}

// A larger number never gives a smaller double.
pub proof fn nearest_grows(low: Int, high: Int, tens: Int) {
  require low <= high
  claim nearest(low, tens) <= nearest(high, tens)

  spec bits = nearest(high, tens)
  if bits < infinity {
    nearest_by_midpoint(low, tens, bits)
    nearest_by_midpoint(high, tens, bits)
  }
}

// Trailing zeros can move into the exponent.
pub proof fn nearest_moves_tens(digits: Int, tens: Int, count: Int) {
  require count >= 0
  claim nearest(digits * pow10(count), tens) == nearest(digits, tens + count)

  spec bits = min(nearest(digits * pow10(count), tens), nearest(digits, tens + count))
  if bits < infinity {
    nearest_by_midpoint(digits * pow10(count), tens, bits)
    nearest_by_midpoint(digits, tens + count, bits)
    order_moves_tens(digits, tens, 2 * mantissa(bits) + 1, scale(bits) - 1, count)
  }
}

pub proof fn nearest_to_zero(tens: Int) { claim nearest(0, tens) == 0 }

// Even the largest word is too small to count at such an exponent.
pub proof fn nearest_underflows(digits: Int, tens: Int) {
  require 0 <= digits <= 1 << 64, tens <= -343
  claim nearest(digits, tens) == 0

  nearest_by_midpoint(digits, tens, 0)
  pow10_grows(343, -tens)
  prove (1 << 64) * pow2(1075) < pow10(343)
  unfold order(digits, tens, 1, -1075)
}

pub proof fn nearest_overflows(digits: Int, tens: Int) {
  require digits >= 1, tens >= 309
  claim nearest(digits, tens) == infinity

  nearest_grows(1, digits, tens)
  nearest_by_midpoint(1, tens, infinity - 1)
  pow10_grows(309, tens)
}

// A number that's at least some double never rounds to less, even if that one is past the largest.
pub proof fn nearest_at_least(digits: Int, tens: Int, bits: Int) {
  require bits >= 0, order(digits, tens, mantissa(bits), scale(bits)) >= 0
  claim nearest(digits, tens) >= min(bits, Int(infinity))

  if bits > 0 {
    spec odd = 2 * mantissa(bits - 1) + 1
    spec steps = 1 + scale(bits) - scale(bits - 1)
    prove steps == 1 or steps == 2
    prove mantissa(bits) * pow2(steps) == odd + 1
    order_moves_twos(digits, tens, mantissa(bits), scale(bits - 1) - 1, steps)
    earlier_are_passed(digits, tens, min(bits, Int(infinity)) - 1, bits - 1)
    nearest_by_midpoint(digits, tens, min(bits, Int(infinity)) - 1)
  }
}

// Says that the number is at least `whole * 2^twos`, and exceeds it by less than `error * 2^twos`.
pub spec fn is_just_above(digits: Int, tens: Int, whole: Int, error: Int, twos: Int) -> Bool {
  order(digits, tens, whole, twos) >= 0 and order(digits, tens, whole + error, twos) < 0
}

// Multiplying by `aligned`, which is the digits shifted left, scales the error along with the
// power. The product is then cut to `whole`, by dropping its last bits.
pub proof fn product_is_close(
  digits: Int,
  tens: Int,
  zeros: Int,
  power: Int,
  twos: Int,
  whole: Int,
  error: Int,
  dropped: Int,
) {
  spec aligned = digits * pow2(zeros)

  require digits > 0, zeros >= 0, dropped >= 0, is_just_above(1, tens, power, 1, twos)
  require whole * pow2(dropped) <= aligned * power
  require aligned * (power + 1) <= (whole + error) * pow2(dropped)

  claim is_just_above(digits, tens, whole, error, twos + dropped - zeros)

  order_moves_twos(digits, tens, power * digits, twos - zeros, zeros)
  order_moves_twos(digits, tens, whole, twos - zeros, dropped)

  order_of_multiples(1, tens, power + 1, twos, digits)
  order_moves_twos(digits, tens, (power + 1) * digits, twos - zeros, zeros)
  order_moves_twos(digits, tens, whole + error, twos - zeros, dropped)
}

// Every quick method finds the number to within `error`, in a unit that's `half_bit + 1` bits finer
// than the gap between doubles. That's `rest` above the double `below`, and settles the rounding
// unless the error could carry it across the midpoint.
pub proof fn nearest_by_rest(
  digits: Int,
  tens: Int,
  below: Int,
  half_bit: Int,
  rest: Int,
  error: Int,
) {
  spec half = pow2(half_bit)
  spec whole = 2 * half * mantissa(below) + rest
  spec twos = scale(below) - 1 - half_bit

  require 0 <= below < infinity, half_bit >= 0, 0 <= rest, rest + error <= 3 * half
  require is_just_above(digits, tens, whole, error, twos)

  claim below <= nearest(digits, tens) <= below + 1
  claim if rest + error <= half { nearest(digits, tens) == below }
  claim if rest > half { nearest(digits, tens) == below + 1 }

  spec start = 2 * half * mantissa(below)
  prove nearest(digits, tens) >= below by {
    order_moves_twos(digits, tens, mantissa(below), twos, half_bit + 1)
    nearest_at_least(digits, tens, below)
  }

  prove versus_midpoint(digits, tens, below) == order(digits, tens, start + half, twos) by {
    order_moves_twos(digits, tens, 2 * mantissa(below) + 1, twos, half_bit)
  }

  nearest_by_midpoint(digits, tens, below)
  if rest + error <= half { order_falls(digits, tens, whole + error, start + half, twos) }
  if rest > half { order_falls(digits, tens, start + half, whole, twos) }

  if below + 1 < infinity {
    order_falls(digits, tens, whole + error, start + 3 * half, twos)
    order_moves_twos(digits, tens, 2 * mantissa(below) + 3, twos, half_bit)
    if scale(below + 1) != scale(below) {
      prove scale(below + 1) == scale(below) + 1 and 2 * mantissa(below + 1) == mantissa(below) + 1
      order_moves_twos(digits, tens, 2 * mantissa(below + 1) + 1, scale(below) - 1, 1)
    }

    nearest_by_midpoint(digits, tens, below + 1)
  }
}

pub proof fn check_answer(digits: Int, tens: Int, bits: Int) {
  require 0 < bits <= infinity, rounds_past(digits, tens, bits - 1)
  require bits == infinity or not rounds_past(digits, tens, bits)
  claim nearest(digits, tens) == bits

  nearest_by_midpoint(digits, tens, bits - 1)
}

proof fn units_rise(low: Int, high: Int) {
  require 0 <= low <= high
  decreases high - low
  claim units(low) <= units(high)

  if low < high { units_rise(low + 1, high) }
}

proof fn midpoint_is_halfway(digits: Int, tens: Int, bits: Int) {
  spec below = units(bits) * pow10(-tens)
  spec above = units(bits + 1) * pow10(-tens)

  require bits >= 0

  claim below < above
  claim versus_midpoint(digits, tens, bits)
    == sign_of(2 * (digits * pow10(tens) * pow2(1075)) - below - above)

  spec odd = 2 * mantissa(bits) + 1
  multiply_both_sides(units(bits) + units(bits + 1), odd * pow2(scale(bits) + 1075), pow10(-tens))
  prove pow10(tens + max(-tens, 0)) == pow10(tens) and pow10(max(-tens, 0)) == pow10(-tens)
  order_as_wholes(digits, tens, odd, scale(bits) - 1, max(-tens, 0), 1076)
}

pub proof fn wide_product(a: u64, b: u64) {
  claim a * b == a.mul_high(b) * (1 << 64) + (a *% b)
  claim a * b <= ((1 << 64) - 1) * b
}
