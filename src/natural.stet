// Long whole numbers that live on the stack, with just the arithmetic that exact rounding needs.

part proofs/natural

import ./exact { sign_of, wide_product }

// The largest numbers come from comparing 779 digits with a midpoint, and have about 2,620 bits.
// This is room for every step of that to add all the limbs it could, so that no value has to be
// known.
pub const capacity = 80

// This is the largest power of five that fits in a limb.
pub const fives_in_limb = 27

// The lowest limb comes first.
pub type Natural { limbs: [u64; capacity], pub readonly size: Size } where 1 <= size <= capacity
  claim every i in @size..capacity { @limbs[i] == 0 }

pub spec fn Natural.value(self) -> Int { value_below(@limbs, @size) }

spec fn value_below(limbs: [u64], count: Int) -> Int {
  require count <= limbs.size
  claim result >= 0

  if count <= 0 {
    0
  } else {
    value_below(limbs, count - 1) + limbs[count - 1] * weight(count - 1)
  }
}

spec fn weight(place: Int) -> Int {
  claim result > 0

  if place <= 0 { 1 } else { (1 << 64) * weight(place - 1) }
}

pub fn Natural.new(value: u64) -> Natural {
  claim result.value() == value, result.size == 1

  var limbs = [u64(0); capacity]
  limbs[0] = value
  Natural { limbs, size: 1 }
}

// Replaces the number with `self * factor + addend`.
pub fn Natural.multiply_add(edit self, factor: u64, addend: u64) {
  require @size < capacity
  claim @value() == (old self).value() * factor + addend, @size <= old @size + 1
  claim never panics

  var carry = addend
  for i in 0..@size {
    invariant value_below(@limbs, i) + carry * weight(i)
      == value_below(old @limbs, i) * factor + addend

    spec (before, carried) = (@limbs, carry)
    proof wide_product(@limbs[i], factor)
    low = @limbs[i] *% factor +% carry
    carry = @limbs[i].mul_high(factor) + u64(low < carry)
    @limbs[i] = low
    proof same_limbs(before, @limbs, i)
    proof multiply_both_sides(
      low + carry * (1 << 64),
      (old @limbs)[i] * factor + carried,
      weight(i),
    )
  }

  if carry != 0 {
    spec before = @limbs
    @limbs[@size] = carry
    proof same_limbs(before, @limbs, @size)
    @size += 1
  }
}

pub fn Natural.multiply_by_power_of_five(edit self, exponent: Size) {
  require @size + exponent / fives_in_limb < capacity
  claim @value() == (old self).value() * Int(5).power(exponent)
  claim @size <= old @size + exponent / fives_in_limb + 1
  claim never panics

  for i in 0..exponent / fives_in_limb {
    invariant @value() == (old self).value() * Int(5).power(fives_in_limb * i)

    proof power_of_sum(5, fives_in_limb * i, fives_in_limb)
    @multiply_add(u64(5).pow(fives_in_limb), 0)
  }

  proof power_of_sum(5, fives_in_limb * (exponent / fives_in_limb), exponent % fives_in_limb)
  proof power_grows_with_exponent(5, exponent % fives_in_limb, fives_in_limb)
  @multiply_add(u64(5).pow(exponent % fives_in_limb), 0)
}

pub fn Natural.shift_left(edit self, bits: Size) {
  require @size + bits / 64 < capacity
  claim @value() == (old self).value() * pow2(bits), @size <= old @size + bits / 64 + 1
  claim never panics

  @multiply_add(u64(1) << (bits % 64), 0)
  whole_limbs = bits / 64
  spec before = @limbs
  for i in reverse 0..@size { @limbs[i + whole_limbs] = @limbs[i] }

  for i in 0..whole_limbs { @limbs[i] = 0 }
  proof {
    moved_limbs(before, @limbs, whole_limbs, @size)
    pow2_is_shift(bits % 64)
    pow2_of_sum(bits % 64, 64 * whole_limbs)
    weight_is_power(whole_limbs)
  }

  @size += whole_limbs
}

// Divides the number, and drops the remainder.
pub fn Natural.divide(edit self, divisor: u64) {
  require divisor > 0

  var remainder = u64(0)
  for i in reverse 0..@size {
    (quotient, left_over) = remainder.div_wide(@limbs[i], divisor)
    @limbs[i] = quotient
    remainder = left_over
  }
}

// Returns -1, 0 or 1, as this number is less than, equal to or greater than the other.
pub fn Natural.compare(self, other: Natural) -> Int {
  claim result == sign_of(@value() - other.value())
  claim never panics

  for i in reverse 0..max(@size, other.size) {
    invariant @value() - other.value() == value_below(@limbs, i) - value_below(other.limbs, i)

    if @limbs[i] != other.limbs[i] {
      proof top_limb_decides(@limbs, other.limbs, i)
      proof top_limb_decides(other.limbs, @limbs, i)
      return if @limbs[i] < other.limbs[i] { -1 } else { 1 }
    }
  }

  0
}

// Returns the first 128 bits from the highest 1 down, as a high word and a low one.
pub fn Natural.leading_bits(self) -> (u64, u64) {
  require @size + 1 < capacity

  top = @limbs.find_last_where(limb => limb != 0) else return (0, 0)
  var aligned = copy self
  aligned.shift_left(64 + @limbs[top].leading_zeros())
  (aligned.limbs[top + 1], aligned.limbs[top])
}
