// Says what a Significand's fields have to do with all the digits that it was given, and why those
// that it keeps are enough.

part of significand

// This is the number that the first `count` digits in the groups make.
spec fn kept_value(groups: [u64], count: Int) -> Int {
  require groups.size == group_count, count <= max_kept
  decreases count
  claim result >= 0

  if count <= 0 { return 0 }
  last = (count - 1) / group_size
  kept_value(groups, group_size * last) * pow10(count - group_size * last) + groups[last]
}

// Says that a number is `first` and then `later` more digits.
spec fn begins_with(number: Int, first: Int, later: Int) -> Bool {
  first * pow10(later) <= number < (first + 1) * pow10(later)
}

spec fn holds(groups: [u64], count: Int, has_dropped_nonzero: Bool, written: Int) -> Bool {
  opaque

  if groups.size != group_count or count < 0 { return false }
  kept = kept_value(groups, min(count, max_kept))
  dropped = max(count - max_kept, 0)
  (every i in 0..group_count { groups[i] < pow10(min(count - group_size * i, group_size)) })
    and (count == 0 or written >= pow10(count - 1))
    and begins_with(written, groups[0], max(count - group_size, 0))
    and begins_with(written, kept, dropped)
    and has_dropped_nonzero == (written > kept * pow10(dropped))
}

proof fn last_group(groups: [u64], last: Int, size: Int) {
  require groups.size == group_count, 0 <= last < group_count, 0 <= size <= group_size
  require size > 0 or groups[last] == 0
  claim kept_value(groups, group_size * last + size)
    == kept_value(groups, group_size * last) * pow10(size) + groups[last]
}

proof fn same_groups(a: [u64], b: [u64], count: Int) {
  require a.size == group_count, b.size == group_count, 0 <= count <= group_count
  require every i in 0..count { a[i] == b[i] }
  claim kept_value(a, group_size * count) == kept_value(b, group_size * count)

  if count > 0 { same_groups(a, b, count - 1) }
}

proof fn first_digits_are_full(number: Int, first: Int, size: Int, later: Int) {
  require size >= 1,
    later >= 0,
    begins_with(number, first, later),
    number >= pow10(size + later - 1)
  claim first >= pow10(size - 1)

  pow10_of_sum(size - 1, later)
}

proof fn what_is_held(groups: [u64], count: Int, has_dropped_nonzero: Bool, written: Int) {
  spec dropped = max(count - max_kept, 0)

  require groups.size == group_count, holds(groups, count, has_dropped_nonzero, written)

  claim count != 0 or written == 0
  claim groups[0] < pow10(group_size), count <= group_size or groups[0] >= pow10(group_size - 1)
  claim begins_with(written, groups[0], max(count - group_size, 0))
  claim begins_with(written, kept_value(groups, min(count, max_kept)), dropped)
  claim has_dropped_nonzero == (written > kept_value(groups, min(count, max_kept)) * pow10(dropped))
  claim count <= max_kept or kept_value(groups, max_kept) >= pow10(max_kept - 1)

  if count > group_size {
    first_digits_are_full(written, groups[0], group_size, count - group_size)
  }

  if count > max_kept {
    first_digits_are_full(written, kept_value(groups, max_kept), max_kept, dropped)
  }
}

proof fn first_digit_counts(text: [u8], from: Int, to: Int) {
  require from < to, are_digits(text, from, to), byte_at(text, from) != '0'
  claim value_of(text, from, to) >= pow10(to - from - 1)
}

// More digits leave the first ones as they were.
proof fn still_begins_with(number: Int, first: Int, later: Int, size: Int, added: Int) {
  spec longer = number * pow10(size) + added

  require begins_with(number, first, later), later >= 0, size >= 0, 0 <= added < pow10(size)

  claim begins_with(longer, first, later + size)
  claim (longer > first * pow10(later + size)) == (number > first * pow10(later) or added != 0)

  pow10_of_sum(later, size)
}

proof fn digits_are_kept(
  groups: [u64],
  count: Int,
  has_dropped_nonzero: Bool,
  written: Int,
  size: Int,
  added: Int,
) {
  spec last = count / group_size
  spec group = groups[last] * pow10(size) + added
  spec longer = written * pow10(size) + added

  require groups.size == group_count, 0 <= count < max_kept
  require holds(groups, count, has_dropped_nonzero, written)
  require 1 <= size <= group_size - count % group_size, 0 <= added < pow10(size)
  require count > 0 or added >= pow10(size - 1)

  claim 0 <= groups[last] * pow10(size) <= group < pow10(group_size)
  claim holds(groups.with_item_at(last, u64(group)), count + size, has_dropped_nonzero, longer)

  spec used = count % group_size
  unfold holds(groups, count, has_dropped_nonzero, written)
  pow10_of_sum(used, size)
  mul_monotonic(groups[last] + 1, pow10(used), pow10(size))
  pow10_grows(used + size, group_size)
  prove 0 <= group < pow10(used + size)

  spec after = groups.with_item_at(last, u64(group))
  same_groups(groups, after, last)
  last_group(groups, last, used)
  prove kept_value(after, count + size) == longer
  prove every i in 0..group_count {
    after[i] < pow10(min(count + size - group_size * i, group_size))
  }

  if count > 0 { pow10_of_sum(count - 1, size) }

  if last > 0 {
    still_begins_with(written, groups[0], count - group_size, size, added)
  }
}

proof fn digits_are_dropped(
  groups: [u64],
  count: Int,
  has_dropped_nonzero: Bool,
  written: Int,
  size: Int,
  added: Int,
) {
  spec longer = written * pow10(size) + added

  require groups.size == group_count, count >= max_kept, size >= 0, 0 <= added < pow10(size)
  require holds(groups, count, has_dropped_nonzero, written)

  claim holds(groups, count + size, has_dropped_nonzero or added != 0, longer)

  pow10_of_sum(count - 1, size)
  still_begins_with(written, groups[0], count - group_size, size, added)
  still_begins_with(written, kept_value(groups, max_kept), count - max_kept, size, added)
}

proof fn first_digits_bound(number: Int, first: Int, later: Int, tens: Int) {
  require later >= 0, begins_with(number, first, later)
  claim exact.nearest(first, tens + later)
    <= exact.nearest(number, tens)
    <= exact.nearest(first + 1, tens + later)
  claim later > 0 or number == first

  exact.nearest_moves_tens(first + 1, tens, later)
  exact.nearest_grows(first * pow10(later), number, tens)
  exact.nearest_grows(number, (first + 1) * pow10(later), tens)
}

proof fn tens_are_fives_and_twos(count: Int) {
  claim pow10(count) == Int(5).power(count) * pow2(count)

  if count > 0 { tens_are_fives_and_twos(count - 1) }
}

// The twos that both sides have can be left out.
proof fn order_by_fives(digits: Int, tens: Int, whole: Int, twos: Int) {
  spec left = digits * Int(5).power(max(tens, 0)) * pow2(max(tens - twos, 0))
  spec right = whole * Int(5).power(max(-tens, 0)) * pow2(max(twos - tens, 0))
  claim exact.order(digits, tens, whole, twos) == exact.sign_of(left - right)

  spec (up10, down10) = (max(tens, 0), max(-tens, 0))
  spec (up2, down2) = (max(twos, 0), max(-twos, 0))
  spec shared = up10 + down2 - max(tens - twos, 0)
  exact.order_as_wholes(digits, tens, whole, twos, down10, down2)
  tens_are_fives_and_twos(up10)
  tens_are_fives_and_twos(down10)
  prove pow2(up10) * pow2(down2) == pow2(max(tens - twos, 0)) * pow2(shared) by {
    pow2_of_sum(up10, down2)
    pow2_of_sum(max(tens - twos, 0), shared)
  }

  prove pow2(down10) * pow2(up2) == pow2(max(twos - tens, 0)) * pow2(shared) by {
    pow2_of_sum(down10, up2)
    pow2_of_sum(max(twos - tens, 0), shared)
  }

  exact.sign_of_multiple(left - right, pow2(shared))
}

// A midpoint has too few digits to fall between two neighbors that have as many as are kept.
proof fn no_midpoint_between(kept: Int, tens: Int, bits: Int) {
  require kept >= pow10(max_kept - 1), tens <= 0, bits >= 0
  claim versus_midpoint(kept, tens, bits) >= 0 or versus_midpoint(kept + 1, tens, bits) <= 0

  spec odd = 2 * exact.mantissa(bits) + 1
  spec twos = exact.scale(bits) - 1
  order_by_fives(kept, tens, odd, twos)
  order_by_fives(kept + 1, tens, odd, twos)
  if twos < tens {
    power_grows_with_exponent(5, -tens, 1074)
    product_grows(odd, Int(5).power(-tens), 1 << 54, Int(5).power(1074))
    prove (1 << 54) * Int(5).power(1074) <= pow10(max_kept - 1)
  }
}

proof fn kept_digits_decide(number: Int, kept: Int, dropped: Int, tens: Int, bits: Int) {
  spec side = versus_midpoint(kept, tens + dropped, bits)

  require dropped >= 0, bits >= 0, begins_with(number, kept, dropped)
  require dropped == 0 or (kept >= pow10(max_kept - 1) and tens + dropped <= 0)

  claim versus_midpoint(number, tens, bits)
    == if side == 0 and number > kept * pow10(dropped) { 1 } else { side }

  spec odd = 2 * exact.mantissa(bits) + 1
  spec twos = exact.scale(bits) - 1
  if dropped > 0 {
    no_midpoint_between(kept, tens + dropped, bits)
    exact.order_moves_tens(kept, tens, odd, twos, dropped)
    exact.order_moves_tens(kept + 1, tens, odd, twos, dropped)
  }
}

// No count of digits can make up for an exponent that's this far out.
pub proof fn far_exponents_agree(significand: Significand, a: Int, b: Int) {
  spec lowest = -400 - significand.digit_count

  require min(a, b) >= 309 or max(a, b) <= lowest

  claim exact.nearest(significand.value(), a) == exact.nearest(significand.value(), b)

  spec number = significand.value()
  spec first = significand.groups[0]
  spec later = max(significand.digit_count - group_size, 0)
  if a >= 309 {
    exact.nearest_to_zero(a)
    if number != 0 { exact.nearest_overflows(number, a) }
  } else {
    first_digits_bound(number, first, later, a)
    first_digits_bound(number, first, later, b)
    exact.nearest_underflows(first + 1, a + later)
    exact.nearest_underflows(first + 1, b + later)
  }
}
