// The slow exact method, which the package is tested against. It's written from the definition of
// a double, with one long division, and shares no code with the package.

import big { Integer, Nat }

// Returns the bits of the double that's nearest to a well-formed number times `10^tens`.
pub fn bits(text: [u8], tens: Int = 0) -> u64 {
  lower = text.lower_ascii()
  (mantissa, exponent_text) = lower.trim_start_chars(ascii_set("+-")).cut('e')
  (whole, after_point) = mantissa.cut('.')
  fraction = after_point else []
  digits = natural(concat([whole, fraction]))
  exponent = integer(exponent_text else []).sub_int(fraction.size).add_int(tens)
  sign = if text[0] == '-' { u64(1) << 63 } else { 0 }

  // These are far outside a double's range, and their powers of ten might not fit in memory.
  if digits.is_zero() or exponent.add_int(text.size + 400).negative { return sign }
  if not exponent.sub_int(400).negative { return sign | F64.infinity().bits() }

  power = exponent.to_int() else panic("the exponent is small")
  ten = Nat.from_u64(10)
  sign | nearest_to_ratio(digits.mul(ten.pow(max(power, 0))), ten.pow(max(-power, 0)))
}

// Returns the position of the first byte that no number could have there. That's the size of the
// text if it stops too soon, and none if it's a number.
pub fn refusal(text: [u8]) -> Int? {
  for size in 1..=text.size {
    // Whatever begins a number either is one, or becomes one with another digit.
    if not is_number(concat([text[..size], "0"])) { return size - 1 }
  }

  if is_number(text) { none } else { text.size }
}

// Returns the exact decimal text of the point halfway between a finite double and the next one up,
// plus `nudge` in the last of `extra_places` further decimal places.
pub fn near_midpoint(below: u64, nudge: Int, extra_places: Size) -> Text {
  biased = Int(below >> 52)
  mantissa = below % (1 << 52) + if biased == 0 { 0 } else { 1 << 52 }
  twos = max(biased, 1) - 1076
  places = max(-twos, 0) + extra_places
  scaled = Nat.from_u64(2 * mantissa + 1).mul(Nat.from_u64(5).pow(places)).shl(twos + places)
  "{scaled.to_integer().add_int(nudge).decimal()}e-{places}"
}

fn is_number(text: [u8]) -> Bool {
  lower = text.lower_ascii()
  (mantissa, exponent) = lower.cut('e')
  (whole, fraction) = unsigned(mantissa).cut('.')
  is_digits(concat([whole, fraction else []])) and is_digits(unsigned(exponent else "0".bytes))
}

fn is_digits(text: [u8]) -> Bool { text.size > 0 and text.all(byte => byte is '0'..='9') }

fn unsigned(text: [u8]) -> [u8] {
  if text is ['+' | '-', ..] { text[1..] } else { text }
}

fn natural(digits: [u8]) -> Nat {
  var total = Nat.zero()
  for digit in digits {
    total = total.mul(Nat.from_u64(10)).add(Nat.from_u64(digit - '0'))
  }

  total
}

fn integer(text: [u8]) -> Integer {
  Integer.from_sign_and_magnitude(text.starts_with("-"), natural(unsigned(text)))
}

fn nearest_to_ratio(numerator: Nat, denominator: Nat) -> u64 {
  // Find the smallest unit, a power of two, of which the ratio holds fewer than 2^53.
  var unit = max(numerator.bit_length() - denominator.bit_length() - 54, -1074)
  loop {
    divisor = denominator.shl(max(unit, 0))
    division = numerator.shl(max(-unit, 0)).div_rem(divisor) else panic("it isn't zero")
    if division.quotient.bit_length() <= 53 {
      units = division.quotient.to_u64() else panic("it has 53 bits")
      versus_half = division.remainder.shl(1).compare(divisor)
      rounds_up = versus_half > 0 or (versus_half == 0 and units % 2 == 1)
      return F64(units + u64(rounds_up)).ldexp(unit).bits()
    }

    unit += 1
  }
}

test "the plain method gives well-known answers" {
  expect bits("1") == 0x3ff0_0000_0000_0000
  expect bits("-0.0") == 0x8000_0000_0000_0000
  expect bits("0.1") == 0x3fb9_9999_9999_999a
  expect bits("1e23") == 0x44b5_2d02_c7e1_4af6
  expect bits("9007199254740993") == 0x4340_0000_0000_0000
  expect bits("9007199254740995") == 0x4340_0000_0000_0002
  expect bits("2.4703282292062327e-324") == 0
  expect bits("2.4703282292062328e-324") == 1
  expect bits("2.2250738585072011e-308") == 0x000f_ffff_ffff_ffff
  expect bits("1.7976931348623158e308") == 0x7fef_ffff_ffff_ffff
  expect bits("1.7976931348623159e308") == 0x7ff0_0000_0000_0000
}

test "the plain method moves the point by a power of ten" {
  expect bits("1", -1) == bits("0.1")
  expect bits("-12.5e3", 20) == bits("-1.25e24")
  expect bits("1e310", -10) == bits("1e300")
}

test "the plain method agrees with the standard library" (digits: u64, exponent: i8) {
  text = "{digits}e{3 * Int(exponent)}"

  // The standard library has no answer for a number that overflows.
  expected = bits(text)
  expect text.to_float().map(value => value.bits())
    == if expected == F64.infinity().bits() { none } else { expected }
}

test "a midpoint goes to the even side, unless it's nudged" (seed: u64) {
  below = seed % F64.infinity().bits()
  expect bits(near_midpoint(below, -1, 1)) == below
  expect bits(near_midpoint(below, 0, 1)) == below + below % 2
  expect bits(near_midpoint(below, 1, 1)) == below + 1
}

test refusal {
  "-1.5e+3" => none
  ".5"      => none
  "5."      => none
  ""        => 0
  "-."      => 2
  ".e1"     => 1
  "1e+"     => 3
  "1.2.3"   => 3
}
