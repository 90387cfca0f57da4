import big { Nat }

type Step = multiply_add(u64, u64) | fives(u8) | shift(u8) | divide(u64)

fn Natural.as_big(self) -> Nat { Nat.from_limbs(@limbs) }

test "arithmetic agrees with the big library" (start: u64, steps: List<Step>) {
  var number = Natural(start), model = Nat.from_u64(start)

  // Four steps can't fill the limbs.
  for step in steps.first_items(4) {
    before = copy number
    match step {
      :multiply_add(factor, addend) => {
        number.multiply_add(factor, addend)
        model = model.mul(Nat.from_u64(factor)).add(Nat.from_u64(addend))
      }
      :fives(exponent) => {
        number.multiply_by_power_of_five(exponent)
        model = model.mul(Nat.from_u64(5).pow(exponent))
      }
      :shift(bits) => {
        number.shift_left(bits)
        model = model.shl(bits)
      }
      :divide(divisor) => if model.div_rem(Nat.from_u64(divisor)) is some(division) {
        number.divide(divisor)
        model = division.quotient
      }
    }

    expect number.as_big() == model
    expect number.compare(before) == model.compare(before.as_big())
    (high, low) = number.leading_bits()
    expect Nat.from_limbs([low, high]) == model.shl(128).shr(model.bit_length())
  }
}

test "a carry runs through every limb" {
  var number = Natural(u64.max_value())
  for _ in 1..capacity - 1 {
    number.shift_left(64)
    number.multiply_add(1, u64.max_value())
  }

  number.multiply_add(1, 1)
  expect number.as_big() == Nat.from_u64(1).shl(64 * (capacity - 1))
}
