import random
import ../tests/plain
import ../tests/samples

fn value_of(text: Str, power: UnitPower) -> F64? {
  var scanner = Scanner()
  expect scanner.read(text, 0) == text.size
  scanner.value(power)
}

test "a power of ten is applied as the plain method does" (seed: u64, power: UnitPower) {
  var rng = random.new(seed)
  for _ in 0..10 {
    text = samples.number(edit rng)
    expect value_of(text, power)?.bits() == plain.bits(text, power)
  }
}

test "it's the converted number that's a tie, or just off one" (seed: u64, power: UnitPower) {
  below = seed % F64.infinity().bits()
  for (nudge, expected) in [(-1, below), (0, below + below % 2), (1, below + 1)] {
    (digits, after_e) = plain.near_midpoint(below, nudge, 1).cut('e')
    exponent = after_e?.to_int() else panic("it's a number")
    expect value_of("{digits}e{exponent - power}", power)?.bits() == expected
  }
}

test "no power brings back an exponent that's too long to keep" {
  power: UnitPower = each(-30, 30)
  expect value_of("1e" + "9".repeat(30), power) == F64.infinity()
  expect value_of("1e-" + "9".repeat(30), power) == 0.0
}
