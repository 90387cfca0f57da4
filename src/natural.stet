// Long whole numbers that live on the stack, with just the arithmetic that exact rounding needs.

// The largest numbers come from comparing 779 digits with a midpoint, and have about 2,620 bits.
const capacity = 44

// This is the largest power of five that fits in a limb.
const fives_in_limb = 27

// The lowest limb comes first, and those from `size` on are zero. Overflow is a bug, and panics.
pub type Natural { limbs: [u64; capacity], size: Size } where 1 <= size <= capacity

pub fn Natural.new(value: u64) -> Natural {
  var limbs = [u64(0); capacity]
  limbs[0] = value
  Natural { limbs, size: 1 }
}

// Replaces the number with `self * factor + addend`.
pub fn Natural.multiply_add(edit self, factor: u64, addend: u64) {
  var carry = addend
  for i in 0..@size {
    low = @limbs[i] *% factor +% carry
    carry = @limbs[i].mul_high(factor) + u64(low < carry)
    @limbs[i] = low
  }

  if carry != 0 {
    @limbs[@size] = carry
    @size += 1
  }
}

pub fn Natural.multiply_by_power_of_five(edit self, exponent: Size) {
  for _ in 0..exponent / fives_in_limb { @multiply_add(u64(5).pow(fives_in_limb), 0) }
  @multiply_add(u64(5).pow(exponent % fives_in_limb), 0)
}

pub fn Natural.shift_left(edit self, bits: Size) {
  @multiply_add(u64(1) << (bits % 64), 0)
  whole_limbs = bits / 64
  for i in reverse 0..@size { @limbs[i + whole_limbs] = @limbs[i] }
  for i in 0..whole_limbs { @limbs[i] = 0 }
  @size += whole_limbs
}

// Divides the number, and drops the remainder.
pub fn Natural.divide(edit self, divisor: u64) {
  require divisor > 0

  var remainder = u64(0)
  for i in reverse 0..@size {
    (quotient, left_over) = remainder.div_wide(@limbs[i], divisor)
    @limbs[i] = quotient
    remainder = left_over
  }
}

// Returns -1, 0 or 1, as this number is less than, equal to or greater than the other.
pub fn Natural.compare(self, other: Natural) -> Int {
  for i in reverse 0..max(@size, other.size) {
    if @limbs[i] != other.limbs[i] {
      return if @limbs[i] < other.limbs[i] { -1 } else { 1 }
    }
  }

  0
}

// Returns the first 128 bits from the highest 1 down, as a high word and a low one.
pub fn Natural.leading_bits(self) -> (u64, u64) {
  top = @limbs.find_last_where(limb => limb != 0) else return (0, 0)
  var aligned = copy self
  aligned.shift_left(64 + @limbs[top].leading_zeros())
  (aligned.limbs[top + 1], aligned.limbs[top])
}
