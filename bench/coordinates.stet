// Makes up coordinates, and times a stream of them.

import doubles
import random { Rng }

// A sample is too large for a branch predictor to learn, and is repeated to make a longer stream.
pub const sample_size = 1_000_000

const chunk_size = 65_536

pub table Style | example: Str {
  three_places  | "-12.345"
  columns       | "   -12.345"
  six_places    | "-12.345678"
  scientific    | "-1.23456789e+01"
  shortest      | "-12.345678901234567"
  twenty_places | "-12.34567890123456789012"
}

// `checksum` covers the bits of every number, in order, as the standard library parses them.
pub data Sample { text: List<u8>, checksum: u64 }

pub fn sample(style: Style) -> Sample {
  var rng = random.new(1), text = List<u8>(), checksum = u64(0)
  for i in 0..sample_size {
    number = made_up(style, edit rng)
    checksum = mix(checksum, number.trim().to_float() else panic("it's well formed"))
    text.extend(number)
    text.push(if i % 3 == 2 { '\n' } else { ' ' })
  }

  Sample { text, checksum }
}

// Streams the sample a number of times, and returns how long that took. Panics at a wrong answer.
pub fn Sample.time(self, repeats: Int) -> Duration {
  start = Clock.monotonic()
  var stream = doubles.Stream()
  for _ in 0..repeats {
    var checksum = u64(0)
    for chunk in @text.chunks(chunk_size) {
      stream.push(chunk, value => { checksum = mix(checksum, value) })
    }

    if checksum != @checksum { panic("the stream disagrees with the standard library") }
  }

  stream.finish(_ => panic("the sample ends with white space"))
  Clock.monotonic() - start
}

inline fn mix(checksum: u64, value: F64) -> u64 { checksum.rotate_left(5) +% value.bits() }

fn made_up(style: Style, edit rng: Rng) -> Text {
  coordinate = 400.0 * rng.float() - 200.0
  match style {
    :three_places => coordinate.to_fixed(3)
    :columns => coordinate.to_fixed(3).pad_start(10)
    :six_places => coordinate.to_fixed(6)
    :scientific => "{(coordinate / 20.0).to_fixed(8)}e{if rng.chance(0.5) { "+" } else { "-" }}01"
    :shortest => "{coordinate}"
    :twenty_places => coordinate.to_fixed(20)
  }
}
