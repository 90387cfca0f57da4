// Makes up coordinates, and times the ways in which a caller reads them.

import doubles
import random { Rng }

// A sample is too large for a branch predictor to learn, and is repeated to make a longer stream.
pub const sample_size = 1_000_000

// `share` is the style's part of the usual load, in tenths. Those with none are the unusual ones.
pub table Style   | share: Int | example: Str {
  three_places    | 2          | "-12.345"
  columns         | 2          | "-12.345, in columns"
  six_places      | 1          | "-12.345678"
  scientific      | 1          | "-1.23456789e+01"
  shortest        | 1          | "-12.345678901234567"
  long_scientific | 1          | "-1.234567890123456789e+01"
  pdb             | 2          | "-12.345, in PDB lines"
  ragged          | 0          | "-12, -12.3 or -12.34"
  any_size        | 0          | "-1.2345678901234567e-123"
  twenty_places   | 0          | "-12.34567890123456789012"
  mixed           | 0          | "A different style each"
}

// A line of a PDB file has 80 columns, with x, y and z in eight each.
pub const pdb_head = "ATOM      1  CA  ALA A   1    "
pub const pdb_tail = "  1.00 20.00           C  \n"
pub const pdb_width = 8

// `checksum` covers the bits of every number, in order, as the standard library parses them.
pub data Sample { style: Style, text: List<u8>, checksum: u64 }

pub fn sample(style: Style) -> Sample {
  var rng = random.new(1), text = List<u8>(), checksum = u64(0)
  for _ in 0..sample_size.ceil_div(3) {
    numbers = List.filled_by(3, _ => made_up(style, edit rng))
    for number in numbers {
      checksum = mix(checksum, number.trim().to_float() else panic("it's well formed"))
    }

    text.extend(if style is :pdb { pdb_head + numbers.join("") } else { numbers.join(" ") })
    text.extend(if style is :pdb { pdb_tail } else { "\n" })
  }

  Sample { style, text, checksum }
}

// Reads the sample a number of times, and returns how long that took. Panics at a wrong answer.
pub fn Sample.time(self, repeats: Int, chunk_size: Size = 65_536) -> Duration {
  start = Clock.monotonic()
  for _ in 0..repeats {
    checksum = if @style is :pdb { read_pdb(@text) } else { read_stream(@text, chunk_size) }
    if checksum != @checksum { panic("the package disagrees with the standard library") }
  }

  Clock.monotonic() - start
}

fn read_stream(text: [u8], chunk_size: Size) -> u64 {
  var stream = doubles.Stream(), checksum = u64(0)
  for chunk in text.chunks(chunk_size) {
    stream.push(chunk, value => { checksum = mix(checksum, value) })
  }

  stream.finish(value => { checksum = mix(checksum, value) })
  checksum
}

fn read_pdb(text: [u8]) -> u64 {
  var checksum = u64(0)
  for line in text.chunks(pdb_head.size + 3 * pdb_width + pdb_tail.size) {
    mix_pdb_line(edit checksum, line)
  }

  checksum
}

// Slices x, y and z out of a line, as a caller would without a RecordStream.
pub inline fn mix_pdb_line(edit checksum: u64, line: [u8]) {
  for axis in 0..3 {
    start = pdb_head.size + axis * pdb_width
    checksum = mix(checksum, doubles.parse(line[start..start + pdb_width].trim()))
  }
}

pub inline fn mix(checksum: u64, value: F64) -> u64 { checksum.rotate_left(5) +% value.bits() }

fn made_up(style: Style, edit rng: Rng) -> Text {
  coordinate = 500.0 * rng.float() - 250.0
  match style {
    :three_places => coordinate.to_fixed(3)
    :columns => coordinate.to_fixed(3).pad_start(10)
    :six_places => coordinate.to_fixed(6)
    :scientific => scientific(coordinate, 8)
    :shortest => "{coordinate}"
    :long_scientific => scientific(coordinate, 18)
    :pdb => coordinate.to_fixed(3).pad_start(pdb_width)
    :ragged => coordinate.to_fixed(rng.below(3))
    :any_size => "{coordinate.ldexp(rng.between(-900, 900))}"
    :twenty_places => coordinate.to_fixed(20)
    :mixed => match rng.below(4) {
      0 => coordinate.to_fixed(rng.below(10))
      1 => scientific(coordinate, rng.below(19))
      2 => "{coordinate}"
      else => "{rng.below(100_000)}"
    }
  }
}

// Writes a coordinate as C's %e does, except that the last digit isn't rounded.
fn scientific(coordinate: F64, places: Size) -> Text {
  decimals = 40
  padded = coordinate.abs().to_fixed(decimals).replace(".", "")
  digits = padded.trim_start_chars("0")
  exponent = digits.size - decimals - 1
  sign = if coordinate < 0.0 { "-" } else { "" }
  exponent_sign = if exponent < 0 { "-" } else { "+" }
  "{sign}{digits[..1]}.{digits[1..1 + places]}e{exponent_sign}{exponent.abs().zero_pad(2)}"
}
