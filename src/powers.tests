import big { Nat }

test "every entry is the first 128 bits of its power of ten, at the scale that's given for it" {
  ten = Nat.from_u64(10)
  for exponent in min_exponent..=max_exponent {
    shift = 127 - log2_of_ten(exponent)
    numerator = ten.pow(max(exponent, 0)).shl(max(shift, 0))
    denominator = ten.pow(max(-exponent, 0)).shl(max(-shift, 0))
    power = of_five(exponent)
    expect numerator.div_rem(denominator)?.quotient == Nat.from_limbs([power.low, power.high])
    expect power.high.leading_zeros() == 0
  }
}

expect of_five(1) == Power { high: 0xa000_0000_0000_0000, low: 0 }
expect of_five(-1) == Power { high: 0xcccc_cccc_cccc_cccc, low: 0xcccc_cccc_cccc_cccc }
