// Runs the built package on as much data as a user would.

import doubles
import random
import ../bench/coordinates { Style }

fn stream_coordinates() {
  for style in Style.all {
    millions = if style is :three_places { 30 } else { 2 }
    elapsed = coordinates.sample(style).time(millions)
    Console.print("{millions} million like {style.example} in {elapsed}")
    if elapsed > 30s {
      panic("tens of millions of coordinates should pass in seconds")
    }
  }
}

// Both numbers in the division are exact, so its one rounding gives the nearest double.
fn parse_every_pdb_coordinate() {
  for thousandths in -999_999..=9_999_999 {
    sign = if thousandths < 0 { "-" } else { "" }
    number = "{sign}{thousandths.abs() / 1000}.{(thousandths.abs() % 1000).zero_pad(3)}"
    if doubles.parse(number) != F64(thousandths) / 1000.0 { panic("{number} was misread") }
  }
}

// The shortest text of any finite double has to give that double back.
fn read_back_doubles() {
  var rng = random.new(2), text = "", written = List<u64>()
  for _ in 0..2_000_000 {
    value = F64.from_bits(rng.next())
    if not value.is_finite() { continue }
    number = "{value}"
    if doubles.parse(number).bits() != value.bits() { panic("{number} didn't read back") }
    text.add("{number}\n")
    written.push(value.bits())
  }

  var streamed = List<u64>()
  doubles.parse_each(text, value => streamed.push(value.bits()))
  if streamed != written { panic("a stream of doubles didn't read back") }
}

// This is a tie, and then a gigabyte of zeros, and then a 1 that breaks it.
fn stream_one_huge_number() {
  var stream = doubles.Stream(), values = List<F64>()
  zeros = "0".repeat(1_000_000)
  stream.push("9007199254740993", value => values.push(value))
  for _ in 0..1000 { stream.push(zeros, value => values.push(value)) }
  stream.push("1e-1000000001", value => values.push(value))
  stream.finish(value => values.push(value))
  if values != [9007199254740994.0] { panic("the huge number came to {values}") }
}

fn main() {
  stream_coordinates()
  parse_every_pdb_coordinate()
  read_back_doubles()
  stream_one_huge_number()
}
