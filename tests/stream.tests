import doubles { Malformed, Stream }
import random
import ./plain
import ./plain_stream { Outcome, numbers_by_model }
import ./samples

// Reads the text with a Stream. The cuts are positions in the text, in order.
fn numbers_by_package(text: [u8], cuts: [Int]) -> Outcome {
  var outcome = Outcome {}, stream = Stream(), start = 0
  {
    for end in cuts + [text.size] {
      stream.push(text[start..end], value => outcome.numbers.push(value.bits()))
      start = end
    }

    stream.finish(value => outcome.numbers.push(value.bits()))
  } catch e {
    outcome.refusal = e
  }

  outcome
}

fn cuts_every(step: Int, size: Size) -> List<Int> { List.filled_by(size / step, i => i * step) }

test "a whole text gives its numbers in order" {
  var values = List<F64>()
  doubles.parse_each("  11.104  6.134 -6.504\r\n1e3\t.5", value => values.push(value))
  expect values == [11.104, 6.134, -6.504, 1000.0, 0.5]
}

test "a whole text gives the numbers before one that's cut short" {
  (text, visited, message) = each(
    ("1 2 3e", 2, "malformed number: found the end of the input at byte 6"),
    ("1 2e 3", 1, "malformed number: found 0x20 at byte 4"),
  )

  var values = List<F64>()
  expect doubles.parse_each(text, value => values.push(value)) fails e and "{e}" == message
  expect values == [1.0, 2.0][..visited]
}

test "white space alone has no numbers" {
  for text in ["", " ", "\n".repeat(200)] { expect numbers_by_package(text, []) == Outcome {} }
}

test "a number is held back until it's known to have ended" {
  var stream = Stream(), values = List<F64>()
  stream.push("1.5 -2", value => values.push(value))
  stream.push("5e", value => values.push(value))
  stream.push("-1", value => values.push(value))
  expect values == [1.5]
  stream.finish(value => values.push(value))
  expect values == [1.5, -2.5]
}

test "a refusal counts from the start of the stream, and is final" {
  var stream = Stream(), values = List<F64>()
  stream.push("1 2", value => values.push(value))
  expect stream.push(" 3-4 5 ", value => values.push(value)) fails Malformed { position: 5, .. }
  expect stream.push("6 ", value => values.push(value)) fails Malformed { position: 5, .. }
  expect stream.finish(value => values.push(value)) fails Malformed { position: 5, .. }
  expect values == [1.0, 2.0]
}

test "any two cuts make no difference" {
  for text in [
    "-12.5e+2 +.25\n\n3. 0.000012345678901234567890123E-300",
    "1 2e+ 3",
    "1 -.e5",
    "1 2.5.5",
    "1e--5",
    "1 -+2",
    "7 1e-",
  ] {
    expected = numbers_by_model(text)
    for first in 0..=text.size {
      for second in first..=text.size {
        expect numbers_by_package(text, [first, second]) == expected
      }
    }
  }
}

test "a stream matches the plain method, however it's cut" (seed: u64, is_damaged: Bool) {
  var rng = random.new(seed)
  text = samples.numbers(edit rng, rng.below(60), if is_damaged { 0.05 } else { 0.0 })
  expected = numbers_by_model(text)
  expect numbers_by_package(text, []) == expected
  expect numbers_by_package(text, cuts_every(1, text.size)) == expected
  expect numbers_by_package(text, List.filled_by(4, _ => rng.below(text.size + 1)).sorted())
    == expected
}

test "a file in one format matches the plain method, however it's cut" (seed: u64, is_odd: Bool) {
  var rng = random.new(seed)
  text = samples.file(
    edit rng,
    rng.below([100, 100, 600][rng.below(3)]),
    if is_odd { 0.01 } else { 0.0 },
  )
  expected = numbers_by_model(text)
  expect numbers_by_package(text, []) == expected
  expect numbers_by_package(text, List.filled_by(2, _ => rng.below(text.size + 1)).sorted())
    == expected
}

test "batches go on after a stretch that they can't read" {
  text =
    "-1.250 ".repeat(300) + "7".repeat(200) + " ".repeat(9000) + "8.5e0 " + "2.125\n".repeat(900)
  expected = numbers_by_model(text + "3..1 ".repeat(100))
  for step in [500, 4096, 100_000] {
    expect numbers_by_package(text + "3..1 ".repeat(100), cuts_every(step, text.size)) == expected
  }
}

test "a long near tie is rounded alike in chunks of any size" {
  below = (u64(1) << 53) - 2
  for nudge in -1..=1 {
    text = plain.near_midpoint(below, nudge, 50)
    for step in [1, 7, 19, 64, 779] {
      expect numbers_by_package(text, cuts_every(step, text.size))
        == Outcome { numbers: [below + u64(nudge > 0)] }
    }
  }
}

test "any byte, anywhere in a line of coordinates" {
  line = "1.5 -22.25  333.125 4 ".repeat(8)
  for byte in 0..256 {
    var text = copy line.bytes
    text[byte * 7 % line.size] = u8(byte)
    expect numbers_by_package(text, []) == numbers_by_model(text)
  }
}
