// Holds a number's digits, however many there are, in a fixed amount of memory, and rounds them
// exactly.

import ./natural { Natural }
import ./rounding
import ./words

// A word holds any number of this many digits.
pub const group_size = 19

// No midpoint between two doubles has more than 768 significant digits. So the digits after these
// can only break a tie, and all that matters is whether any of them isn't zero.
const group_count = 41
const max_kept = group_count * group_size

const decimal_digits = ascii_set("0123456789")

pub type Significand {
  // The digits in order, from the first that isn't zero. The last group may not be full.
  groups: [u64; group_count] = [0; group_count],
  // This includes those that weren't kept.
  digit_count: Size = 0,
  has_dropped_nonzero: Bool = false,
}

pub fn Significand.new() -> Significand { Significand {} }

// Returns the bits of the double that's nearest to `digits * 10^exponent`, for up to 19 digits.
pub fn nearest_to_group(digits: u64, exponent: Int) -> u64 {
  if rounding.estimate(digits, exponent).nearest() is some(bits) { return bits }
  var significand = Significand { digit_count: group_size }
  significand.groups[0] = digits
  significand.nearest(exponent)
}

// Adds the run of digits that starts at a position, and returns where it ends.
pub fn Significand.append(edit self, text: [u8], start: Size) -> Size {
  require start <= text.size
  claim start <= result <= text.size

  var at = if @digit_count == 0 { text.skip(start, "0") } else { start }
  while @digit_count < max_kept {
    word = words.load(text, at)
    count = min(words.digit_count(word), group_size - @digit_count % group_size)
    if count == 0 { return at }
    edit group = @groups[@digit_count / group_size]
    group = group * words.powers_of_ten[count] + words.leading_value(word, count)
    @digit_count += count
    at += count
  }

  end = text.skip(at, decimal_digits)
  if text.skip(at, "0") < end { @has_dropped_nonzero = true }
  @digit_count += end - at
  end
}

// Returns the bits of the double that's nearest to the digits, as a whole number, times a power of
// ten.
pub fn Significand.nearest(self, exponent: Int) -> u64 {
  later_digits = max(@digit_count - group_size, 0)
  lower = rounding.estimate(@groups[0], exponent + later_digits)

  // Later digits add less than 1 to the first group. That's far less than the gap between doubles,
  // so the answer is still `lower.below` or the next one up.
  upper = if later_digits == 0 {
    lower
  } else {
    rounding.estimate(@groups[0] + 1, exponent + later_digits)
  }

  if lower.nearest() is some(bits) and upper.nearest() == bits { return bits }
  match @compare_with_midpoint(exponent, lower.below) {
    -1 => lower.below
    0 => lower.below + lower.below % 2
    else => lower.below + 1
  }
}

// Returns -1, 0 or 1, as the number is less than, equal to or greater than the point halfway from
// `below` to the next double. The number has to be close to that point, or it may not fit.
fn Significand.compare_with_midpoint(self, exponent: Int, below: u64) -> Int {
  kept = min(@digit_count, max_kept)
  var number = Natural(0)
  for start in 0..kept by group_size {
    scale = words.powers_of_ten[min(kept - start, group_size)]
    number.multiply_add(scale, @groups[start / group_size])
  }

  // This compares `number * 10^tens` with `midpoint * 2^twos`. A negative power moves to the other
  // side, so that both stay whole.
  tens = exponent + (@digit_count - kept)
  (odd, twos) = rounding.midpoint_above(below)
  var midpoint = Natural(odd)
  number.multiply_by_power_of_five(max(tens, 0))
  midpoint.multiply_by_power_of_five(max(-tens, 0))
  number.shift_left(max(tens - twos, 0))
  midpoint.shift_left(max(twos - tens, 0))

  order = number.compare(midpoint)
  if order == 0 and @has_dropped_nonzero { 1 } else { order }
}
