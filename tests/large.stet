// Runs the built package on as much data as a user would. test/large.sh builds and runs it.

import doubles
import random { Rng }
import ../bench/coordinates { Style }
import ../src/batch { Batch }
import ../src/visits { Visits }

// A billion have to pass in minutes: five for a usual style, and half an hour for any other. Each
// limit is over ten times what's needed, so that a busy machine passes.
fn stream_coordinates() {
  for style in Style.all {
    millions = if style is :three_places { 30 } else { 2 }
    elapsed = coordinates.sample(style).time(millions)
    Console.print("{millions} million like {style.example} in {elapsed}")
    for_billion = elapsed * 1000 / millions
    limit = if style.share > 0 { 5m } else { 30m }
    if for_billion > limit {
      panic("a billion like {style.example} would take {for_billion}")
    }
  }
}

// Batches take about a third of the time with vector instructions, and longer without them. Chunks
// of 256 bytes are too small for a batch. Taking the best of several runs lets a busy machine pass.
fn check_that_batches_use_vectors() {
  sample = coordinates.sample(:three_places)
  var in_batches = 1h, singly = 1h
  for _ in 0..10 {
    in_batches = min(in_batches, sample.time(1))
    singly = min(singly, sample.time(1, chunk_size: 256))
  }

  Console.print("a million took {in_batches} in batches, and {singly} one at a time")
  if in_batches >= singly {
    panic("batches are no faster, so this build can't be using vectors")
  }
}

// Both numbers in the division are exact, so its one rounding gives the nearest double.
fn parse_every_pdb_coordinate() {
  for thousandths in -999_999..=9_999_999 {
    sign = if thousandths < 0 { "-" } else { "" }
    number = "{sign}{thousandths.abs() / 1000}.{(thousandths.abs() % 1000).zero_pad(3)}"
    if doubles.parse(number) != F64(thousandths) / 1000.0 { panic("{number} was misread") }
  }
}

fn random_digits(edit rng: Rng, count: Size) -> Text {
  choices = ["0123456789", "0123456789", "00000005", "99999994"][rng.below(4)]
  var text = ""
  for _ in 0..count { text.push_char(Char(choices[rng.below(choices.size)])) }
  text
}

// Returns a file whose numbers are of one kind, which may have a wrong byte somewhere.
fn random_file(edit rng: Rng) -> List<u8> {
  whole_digits = [1, 1, 3, 3, 4, 7][rng.below(6)]
  most_places = rng.below(21)
  kind = rng.below(3)
  var text = List<u8>()
  for _ in 0..rng.below(2000) {
    text.extend(["", "-"][rng.below(2)] + random_digits(edit rng, 1 + rng.below(whole_digits)))
    text.extend(
      "."
        + random_digits(edit rng, if kind == 0 { rng.below(most_places + 1) } else { most_places })
    )
    if kind == 1 {
      text.extend(["e+", "e-", "E+"][rng.below(3)] + random_digits(edit rng, 2))
    }

    text.extend([" ", " ", "\r\n", "\t   "][rng.below(4)])
  }

  if text.size > 0 and rng.chance(0.5) { text[rng.below(text.size)] = u8(rng.below(256)) }
  text
}

// Returns the bits of the numbers, and then the position of any refusal.
fn outcome(text: [u8], chunk_size: Size) -> (List<u64>, Size?) {
  require chunk_size > 0

  var stream = doubles.Stream(), numbers = List<u64>()
  {
    for chunk in text.chunks(chunk_size) { stream.push(chunk, value => numbers.push(value.bits())) }
    stream.finish(value => numbers.push(value.bits()))
  } catch e {
    return (numbers, e.position)
  }

  (numbers, none)
}

// Returns the bits of the numbers that batches read, until one is declined. It has no Stream, so it
// can't fall back on reading them one at a time.
fn batched(text: [u8]) -> List<u64> {
  padded = concat([" ".repeat(batch.margin), text, " ".repeat(batch.min_text_size)])
  var numbers = Batch(), at: Size = batch.margin, visited = List<u64>(), visits = Visits()
  while at + batch.min_text_size <= padded.size {
    at = numbers.read(padded, at) else break
    numbers.visit_each(edit visits, (edit record, value) => {
      record.visit(value, number => visited.push(number.bits()))
    })
  }

  visited
}

// Tests run vector code a lane at a time, so this compares the real instructions with the path that
// chunks take when they're too small for a batch.
fn compare_batches_with_single_numbers() {
  var rng = random.new(3), batched_count = 0
  for i in 0..10_000 {
    text = random_file(edit rng)
    singly = outcome(text, batch.min_text_size - 1)
    visited = batched(text)
    batched_count += visited.size
    if outcome(text, rng.between(1000, 70_000)) != singly
        or singly.0.first_items(visited.size) != visited {
      panic("batches read file {i} differently")
    }
  }

  // The files have about 10 million numbers, and many are meant to be beyond a batch.
  Console.print("{batched_count.with_commas()} numbers were compared in batches")
  if batched_count < 4_000_000 { panic("batches declined too much to be compared") }
}

// The shortest text of any finite double has to give that double back.
fn read_back_doubles() {
  var rng = random.new(2), text = "", written = List<u64>()
  for _ in 0..2_000_000 {
    value = F64.from_bits(rng.next())
    if not value.is_finite() { continue }
    number = "{value}"
    if doubles.parse(number).bits() != value.bits() { panic("{number} didn't read back") }
    text.add("{number}\n")
    written.push(value.bits())
  }

  var streamed = List<u64>()
  doubles.parse_each(text, value => streamed.push(value.bits()))
  if streamed != written { panic("a stream of doubles didn't read back") }
}

// This is a tie, and then a gigabyte of zeros, and then a 1 that breaks it.
fn stream_one_huge_number() {
  var stream = doubles.Stream(), values = List<F64>()
  zeros = "0".repeat(1_000_000)
  stream.push("9007199254740993", value => values.push(value))
  for _ in 0..1000 { stream.push(zeros, value => values.push(value)) }
  stream.push("1e-1000000001", value => values.push(value))
  stream.finish(value => values.push(value))
  if values != [9007199254740994.0] { panic("the huge number came to {values}") }
}

fn main() {
  check_that_batches_use_vectors()
  stream_coordinates()
  parse_every_pdb_coordinate()
  compare_batches_with_single_numbers()
  read_back_doubles()
  stream_one_huge_number()
}
