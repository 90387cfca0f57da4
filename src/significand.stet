// Holds a number's digits, however many there are, in a fixed amount of memory, and rounds them
// exactly.

part proofs/significand

import ./exact { infinity, versus_midpoint }
import ./natural { Natural }
import ./numerals { Written, are_digits, byte_at, followed_by, is_digit, value_of }
import ./packed
import ./powers
import ./rounding

// A 64-bit word holds any number of this many digits.
pub const group_size = 19

// No midpoint between two doubles has more than 768 significant digits. So the digits after these
// can only break a tie, and all that matters is whether any of them isn't zero.
const group_count = 41
const max_kept = group_count * group_size

const decimal_digits = ascii_set("0123456789")

// The exponent of the last digit that's kept has this range, if the rounding is ever in doubt.
type KeptExponent = Int
  where powers.min_exponent - (max_kept - group_size) <= it <= powers.max_exponent

pub type Significand {
  // The digits in order, from the first that isn't zero. The last group may not be full.
  groups: [u64; group_count] = [0; group_count],
  // This includes those that weren't kept.
  pub readonly digit_count: Size = 0,
  has_dropped_nonzero: Bool = false,
  // This is the whole number that all the digits make.
  written: ProofOnly<Written> = proof_only(Written { value: 0 }),
}
  claim holds(@groups, @digit_count, @has_dropped_nonzero, @written.value)

pub spec fn Significand.value(self) -> Int { @written.value }

pub fn Significand.new() -> Significand {
  claim result.value() == 0, result.digit_count == 0

  Significand {}
}

// Returns the bits of the double that's nearest to `digits * 10^exponent`.
pub fn nearest_to_group(digits: u64, exponent: Int) -> u64 {
  claim result == exact.nearest(digits, exponent)
  claim never panics

  guess = rounding.estimate(digits, exponent)
  if guess.nearest() is some(bits) { return bits }
  settle(guess.below, compare_with_midpoint(Natural(digits), exponent, guess.below))
}

// Adds the run of digits that starts at a position, and returns where it ends.
internal fn Significand.append(edit self, text: [u8], start: Size) -> Size {
  require start <= text.size
  proved require @digit_count + (text.size - start) <= Size.largest()
  claim start <= result <= text.size
  claim are_digits(text, start, result), not is_digit(byte_at(text, result))
  claim @value() == followed_by((old self).value(), text, start, result)
  claim @digit_count <= old @digit_count + (result - start)
  claim never panics

  var at = if @digit_count == 0 { text.skip(start, "0") } else { start }
  proof numerals.only_zeros_are_zero(text, start, at)
  proof what_is_held(@groups, @digit_count, @has_dropped_nonzero, @written.value)
  while @digit_count < max_kept {
    invariant start <= at <= text.size, are_digits(text, start, at)
    invariant @digit_count > 0 or byte_at(text, at) != '0'
    invariant @written.value == followed_by(old @written.value, text, start, at)

    // The type's claim is true again after each run of digits.
    invariant holds(@groups, @digit_count, @has_dropped_nonzero, @written.value)

    word = packed.load(text, at)
    count = min(packed.digit_count(word), group_size - @digit_count % group_size)
    proof packed.leading_digits(word, text, at, count)
    if count == 0 { return at }
    proof {
      packed.power_of_ten(count)
      if @digit_count == 0 { first_digit_counts(text, at, at + count) }
      digits_are_kept(
        @groups,
        @digit_count,
        @has_dropped_nonzero,
        @written.value,
        count,
        value_of(text, at, at + count),
      )
    }

    edit group = @groups[@digit_count / group_size]
    group = group * packed.powers_of_ten[count] + packed.leading_value(word, count)
    @written = proof_only(Written { value: followed_by(@written.value, text, at, at + count) })
    @digit_count += count
    at += count
  }

  end = text.skip(at, decimal_digits)
  proof {
    numerals.value_grows(old @written.value, text, start, at, end)
    numerals.value_joins(text, at, at, end)
    numerals.only_zeros_are_zero(text, at, end)
    prove (text.skip(at, "0") < end) == (value_of(text, at, end) != 0)
    digits_are_dropped(
      @groups,
      @digit_count,
      @has_dropped_nonzero,
      @written.value,
      end - at,
      value_of(text, at, end),
    )
  }

  if text.skip(at, "0") < end { @has_dropped_nonzero = true }
  @written = proof_only(Written { value: followed_by(@written.value, text, at, end) })
  @digit_count += end - at
  end
}

// Returns the bits of the double that's nearest to the digits, as a whole number, times a power of
// ten.
internal fn Significand.nearest(self, exponent: Int) -> u64 {
  proved require exponent <= 1 << 62
  claim result == exact.nearest(@value(), exponent)
  claim never panics

  later_digits = max(@digit_count - group_size, 0)
  proof what_is_held(@groups, @digit_count, @has_dropped_nonzero, @value())
  proof first_digits_bound(@value(), @groups[0], later_digits, exponent)
  lower = rounding.estimate(@groups[0], exponent + later_digits)

  // Later digits add less than 1 to the first group. That's far less than the gap between doubles,
  // so the answer is still `lower.below` or the next one up.
  upper = if later_digits == 0 {
    lower
  } else {
    rounding.estimate(@groups[0] + 1, exponent + later_digits)
  }

  if lower.nearest() is some(bits) and (upper.nearest() == bits or bits == infinity) { return bits }
  prove powers.min_exponent <= exponent + later_digits <= powers.max_exponent
  prove lower.below <= exact.nearest(@value(), exponent) <= lower.below + 1
  proof exact.nearest_by_midpoint(@value(), exponent, lower.below)

  tens = exponent + max(@digit_count - max_kept, 0)
  side = compare_with_midpoint(@kept_digits(), tens, lower.below)
  proof kept_digits_decide(
    @value(),
    kept_value(@groups, min(@digit_count, max_kept)),
    max(@digit_count - max_kept, 0),
    exponent,
    lower.below,
  )
  settle(lower.below, if side == 0 and @has_dropped_nonzero { 1 } else { side })
}

fn Significand.kept_digits(self) -> Natural {
  claim result.value() == kept_value(@groups, min(@digit_count, max_kept))
  claim result.size <= group_count + 1
  claim never panics

  kept = min(@digit_count, max_kept)
  var number = Natural(0)
  for i in 0..kept.ceil_div(group_size) {
    invariant number.size <= i + 1, number.value() == kept_value(@groups, min(group_size * i, kept))

    size = min(kept - group_size * i, group_size)
    proof packed.power_of_ten(size)
    number.multiply_add(packed.powers_of_ten[size], @groups[i])
  }

  number
}

// Chooses between `below` and the next double, by which side of their midpoint the number is on.
fn settle(below: u64, side: Int) -> u64 {
  match side {
    -1 => below
    0 => below + below % 2
    else => below + 1
  }
}

// Returns -1, 0 or 1, as `digits * 10^tens` is less than, equal to or greater than the point
// halfway from `below` to the next double.
fn compare_with_midpoint(digits: Natural, tens: KeptExponent, below: u64) -> Int {
  require digits.size <= group_count + 1, below < infinity
  claim result == versus_midpoint(digits.value(), tens, below)
  claim never panics

  // The midpoint is `odd * 2^twos`. A negative power moves to the other side, so that both stay
  // whole.
  (odd, twos) = rounding.midpoint_above(below)
  proof order_by_fives(digits.value(), tens, odd, twos)
  var number = copy digits, midpoint = Natural(odd)
  number.multiply_by_power_of_five(max(tens, 0))
  midpoint.multiply_by_power_of_five(max(-tens, 0))
  number.shift_left(max(tens - twos, 0))
  midpoint.shift_left(max(twos - tens, 0))
  number.compare(midpoint)
}
