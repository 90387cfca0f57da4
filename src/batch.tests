import random
import ../tests/batches
import ../tests/plain
import ../tests/samples

// Returns what batches make of the text, or none if one is declined.
fn read_all(text: [u8]) -> List<u64>? {
  outcome = batches.read(text)
  if outcome.is_declined { none } else { outcome.numbers }
}

fn expect_read(text: Str) {
  expect read_all(text) == text.words().map(number => plain.bits(number))
}

// Tries every byte in every place of a number that has others of its format around it.
fn expect_only_numbers_accepted(number: Str) {
  expected = plain.bits(number)
  for at in 0..number.size {
    for byte in 0..256 {
      var changed = copy number.bytes
      changed[at] = u8(byte)
      visited = read_all(concat(["{number} ", changed, " {number}"])) else continue
      parts = changed.split_in(ascii_set(" \t\n\u{b}\u{c}\r")).filter(part => part.size > 0)
      expect parts.all(part => plain.refusal(part) is none)
      expect visited == [expected] + parts.map(part => plain.bits(part)) + [expected]
    }
  }
}

// The ragged reader would give the same answers for many of these, but takes twice as long.
fn is_read_as_fixed(text: Str) -> Bool {
  padded = batches.pad(text)
  var numbers = Batch()
  numbers.tag(padded)
  numbers.first_format(padded[margin..]) is some(format) and numbers.read_fixed(padded, format)
}

test "numbers with a fixed count of places aren't left to the slower reader" {
  var rng = random.new(4)
  for places in 0..=11 {
    format = samples.Format { whole_digits: 3, places }
    expect is_read_as_fixed(List.filled_by(40, _ => samples.formatted(edit rng, format)).join(" "))
  }
}

test "coordinates with any fixed count of places are read, in columns or not" {
  var rng = random.new(1)
  for places in 0..=11 {
    format = samples.Format { whole_digits: 3, places }
    numbers = List.filled_by(300, _ => samples.formatted(edit rng, format))
    expect_read(numbers.join("\n"))
    expect_read(numbers.map(number => number.pad_start(20)).join(""))
  }
}

test "numbers with an exponent are read, with up to 19 digits" {
  var rng = random.new(2)
  for places in 0..=18 {
    format = samples.Format { whole_digits: 1, places, has_exponent: true }
    expect_read(List.filled_by(300, _ => samples.formatted(edit rng, format)).join(" "))
  }
}

test "numbers with any counts of digits are read together" {
  var rng = random.new(3), numbers = List<Text>()
  for whole_digits in 1..=6 {
    for places in 0..=19 - whole_digits {
      for _ in 0..8 {
        numbers.push(samples.formatted(edit rng, samples.Format { whole_digits, places }))
      }
    }
  }

  rng.shuffle(edit numbers)
  expect_read(numbers.join(" "))
  expect_read("1 +2 -0 1234567 +1.5 0.00123456789012345678 -0.00012345678901234567 1234.567")
}

test "twenty digits are declined, even if they wrap to a small number" {
  expect read_all("1.000000000000000000e+00 18.446744073709551617e+00") is none
  expect read_all("18.446744073709551617") is none
  expect read_all("-184467.44073709551617") is none
}

test "a tie and its neighbors are settled exactly, in any lane" {
  expect_read(
    "9.007199254740993000e+15 -9.007199254740993001e+15 9.007199254740994999e+15 ".repeat(9)
  )
}

test "a batch can be full of the shortest numbers" {
  expect_read("7. ".repeat(1000))
  expect_read("7 ".repeat(1000))
}

test "a changed byte is never missed" {
  expect_only_numbers_accepted(each("1.5", "-123.456", "-12.345678", "-123.45678901234"))
}

test "a changed byte is never missed in a number with an exponent" {
  expect_only_numbers_accepted(each("1.e+00", "-1.23456789e+01", "-1.234567890123456789E-99"))
}

test "a changed byte is never missed among numbers of no fixed format" {
  expect_only_numbers_accepted(
    each("7", "+12", "-1234.567", "1.2345678901234", "-0.00123456789012345678")
  )
}

test "a number that's longer than its words isn't cut short" {
  for number in ["12345678.901", "--12.345", "1-12.345", "x-123.456", "1".repeat(70) + ".345"] {
    expect read_all("1.234 {number} 1.234") is none
  }
}

test "a wrong length isn't made up for by another" {
  expect read_all("1.234567 abcdef 1.234567") is none
  expect read_all("1.234 12 x1.234 34") is none
}
