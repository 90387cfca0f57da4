import random
import ../tests/plain
import ../tests/samples

fn parse_whole(text: [u8]) -> F64? { parse(text, 0, text.size) }

test "what it accepts, it reads as the plain method does, whatever is around it" (seed: u64) {
  var rng = random.new(seed)
  for _ in 0..40 {
    text = concat(["-", samples.damaged_number(edit rng), samples.number(edit rng)])
    end = rng.between(2, text.size)
    if parse(text, 1, end) is some(value) {
      expect plain.refusal(text[1..end]) is none
      expect value.bits() == plain.bits(text[1..end])
    }
  }
}

test "it multiplies by a power of ten before it rounds" (seed: u64, power: UnitPower) {
  var rng = random.new(seed)
  for _ in 0..10 {
    text = samples.number(edit rng)
    if parse(text, 0, text.size, power) is some(value) {
      expect value.bits() == plain.bits(text, power)
    }
  }
}

expect parse("1.1", 0, 3, 2) == 110.0

test "the usual ways to write a coordinate are all accepted" {
  for text in ["0", "-0.000", "12.500", "+7", "-123.456789", "1.5E-03", "123.4567890123456789"] {
    expect parse_whole(text)?.bits() == plain.bits(text)
  }
}

test "twenty digits are declined, even if they wrap to a small number" {
  expect parse_whole("18446744073709551617") is none
  expect parse_whole("1844674407.3709551616") is none
}

test "the point can be anywhere in a short number" {
  for count in 1..8 {
    for point in 0..=count {
      digits = "9876543"[..count]
      text = "{digits[..point]}.{digits[point..]}"
      expect read_short(text, 0, text.size)
        == (digits.to_u64() else panic("it's a number"), point - count)
    }
  }
}

test "a PDB coordinate of any width is accepted" {
  for text in ["0.000", "-0.000", "-.125", "7.001", "-7.001", "12.345", "-999.999", "9999.999"] {
    expect parse_three_places(text).bits() == plain.bits(text)
  }
}

test "a PDB coordinate with any byte changed is read as the plain method does, or declined" {
  for coordinate in ["1.234", "-1.234", "-12.345", "-123.456"] {
    for at in 0..coordinate.size {
      for byte in 0..256 {
        var text = copy coordinate.bytes
        text[at] = u8(byte)
        value = parse_three_places(text) catch _ { continue }
        expect plain.refusal(text) is none
        expect value.bits() == plain.bits(text)
      }
    }
  }
}

test "a padded coordinate is converted as the plain method does" (seed: u64, power: UnitPower) {
  var rng = random.new(seed)
  for _ in 0..20 {
    text = samples.formatted(edit rng, samples.Format { whole_digits: 3, places: 3 })
    expect parse_padded(text.pad_start(8), power).bits() == plain.bits(text, power)
  }
}

// Each count of thousandths is odd, and has 54 bits once it's multiplied by 5^15.
test "a power can make a padded coordinate a tie" {
  for text in ["300.001", "300.003", "-300.001", "-300.003"] {
    expect parse_padded(text.pad_start(8), 18).bits() == plain.bits(text, 18)
  }
}
