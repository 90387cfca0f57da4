// Runs the built package on as much data as a user would. test/large.sh builds and runs it.

import doubles { Layout, RecordStream }
import random { Rng }
import ../bench/atoms { Format }
import ../bench/coordinates { Style }
import ../src/batch
import ./batches
import ./samples

// A billion have to pass in minutes: five for a usual style, and half an hour for any other. Each
// limit is over ten times what's needed, so that a busy machine passes.
fn stream_coordinates() {
  for style in Style.all {
    millions = if style is :three_places { 30 } else { 2 }
    elapsed = coordinates.sample(style).time(millions)
    Console.print("{millions} million like {style.example} in {elapsed}")
    for_billion = elapsed * 1000 / millions
    limit = if style.share > 0 { 5m } else { 30m }
    if for_billion > limit {
      panic("a billion like {style.example} would take {for_billion}")
    }
  }
}

// Returns the best time of each of two jobs, which take turns. That lets a busy machine pass.
fn best_times<E>(
  rounds: Int,
  first: fn() -> Duration fails E,
  second: fn() -> Duration fails E,
) -> (Duration, Duration) {
  var best_first = 1h, best_second = 1h
  for _ in 0..rounds {
    best_first = min(best_first, first())
    best_second = min(best_second, second())
  }

  (best_first, best_second)
}

fn time_as_records(file: atoms.File, millions: Int = 1) -> Duration {
  file.time(millions, input => atoms.as_records(input))
}

// Batches take about a third of the time with vector instructions, and longer without them. Chunks
// of 256 bytes are too small for a batch.
fn check_that_batches_use_vectors() {
  sample = coordinates.sample(:three_places)
  (in_batches, singly) = best_times(10, () => sample.time(1), () => sample.time(1, chunk_size: 256))
  Console.print("a million took {in_batches} in batches, and {singly} one at a time")
  if in_batches >= singly {
    panic("batches are no faster, so this build can't be using vectors")
  }
}

// Both numbers in each division are exact, so its one rounding gives the nearest double.
fn parse_every_pdb_coordinate() {
  var stream = RecordStream(Layout([:columns(1, 8)]))
  var in_nanometres = RecordStream(Layout([:columns(1, 8)], power: -1))
  for thousandths in -999_999..=9_999_999 {
    sign = if thousandths < 0 { "-" } else { "" }
    number = "{sign}{thousandths.abs() / 1000}.{(thousandths.abs() % 1000).zero_pad(3)}"
    if doubles.parse(number) != F64(thousandths) / 1000.0 { panic("{number} was misread") }

    line = number.pad_start(8) + "\n"
    var in_record: F64? = none
    stream.push(line, (_, values) => { in_record = values[0] })
    if in_record != F64(thousandths) / 1000.0 { panic("{number} was misread in a record") }

    var converted: F64? = none
    in_nanometres.push(line, (_, values) => { converted = values[0] })
    if converted != F64(thousandths) / 10_000.0 { panic("{number} was misread in nanometres") }
  }
}

// Returns a file whose numbers are of one kind, which may have a wrong byte somewhere.
fn random_file(edit rng: Rng) -> List<u8> {
  whole_digits = [1, 1, 3, 3, 4, 7][rng.below(6)]
  most_places = rng.below(21)
  kind = rng.below(3)
  var text = List<u8>()
  for _ in 0..rng.below(2000) {
    text.extend(["", "-"][rng.below(2)] + samples.digits(edit rng, 1 + rng.below(whole_digits)))
    text.extend(
      "."
        + samples.digits(edit rng, if kind == 0 { rng.below(most_places + 1) } else { most_places })
    )
    if kind == 1 {
      text.extend(["e+", "e-", "E+"][rng.below(3)] + samples.digits(edit rng, 2))
    }

    text.extend([" ", " ", "\r\n", "\t   "][rng.below(4)])
  }

  if text.size > 0 and rng.chance(0.5) { text[rng.below(text.size)] = u8(rng.below(256)) }
  text
}

// Returns the bits of the numbers, and then the position of any refusal.
fn numbers_by_package(text: [u8], chunk_size: Size) -> (List<u64>, Size?) {
  require chunk_size > 0

  var stream = doubles.Stream(), numbers = List<u64>()
  {
    for chunk in text.chunks(chunk_size) { stream.push(chunk, value => numbers.push(value.bits())) }
    stream.finish(value => numbers.push(value.bits()))
  } catch e {
    return (numbers, e.position)
  }

  (numbers, none)
}

// Tests run vector code a lane at a time, so this compares the real instructions with the path that
// chunks take when they're too small for a batch.
fn compare_batches_with_single_numbers() {
  var rng = random.new(3), batched_count = 0
  for i in 0..10_000 {
    text = random_file(edit rng)
    singly = numbers_by_package(text, batch.min_text_size - 1)
    visited = batches.read(text).numbers
    batched_count += visited.size
    if numbers_by_package(text, rng.between(1000, 70_000)) != singly
        or singly.0.first_items(visited.size) != visited {
      panic("batches read file {i} differently")
    }
  }

  // The files have about 10 million numbers, and many are meant to be beyond a batch.
  Console.print("{batched_count.with_commas()} numbers were compared in batches")
  if batched_count < 4_000_000 { panic("batches declined too much to be compared") }
}

// The shortest text of any finite double has to give that double back.
fn read_back_doubles() {
  var rng = random.new(2), text = "", written = List<u64>()
  for _ in 0..2_000_000 {
    value = F64.from_bits(rng.next())
    if not value.is_finite() { continue }
    number = "{value}"
    if doubles.parse(number).bits() != value.bits() { panic("{number} didn't read back") }
    text.add("{number}\n")
    written.push(value.bits())
  }

  var streamed = List<u64>()
  doubles.parse_each(text, value => streamed.push(value.bits()))
  if streamed != written { panic("a stream of doubles didn't read back") }
}

// This is a tie, and then a gigabyte of zeros, and then a 1 that breaks it.
fn stream_one_huge_number() {
  var stream = doubles.Stream(), values = List<F64>()
  zeros = "0".repeat(1_000_000)
  stream.push("9007199254740993", value => values.push(value))
  for _ in 0..1000 { stream.push(zeros, value => values.push(value)) }
  stream.push("1e-1000000001", value => values.push(value))
  stream.finish(value => values.push(value))
  if values != [9007199254740994.0] { panic("the huge number came to {values}") }
}

// The limit is over ten times what's needed, so that a busy machine passes.
fn stream_atoms() {
  for format in Format.all {
    elapsed = time_as_records(atoms.file(format), 10)
    Console.print("10 million in {format.title} records in {elapsed}")
    if elapsed * 100 > 30m {
      panic("a billion in {format.title} records would take {elapsed * 100}")
    }
  }
}

// Records take under two thirds of the time.
fn check_that_records_beat_slicing() {
  pdb = atoms.file(:pdb)
  (as_records, by_hand) =
    best_times(30, () => time_as_records(pdb), () => pdb.time(1, atoms.pdb_by_hand))
  Console.print("a million in a PDB file took {as_records} as records, and {by_hand} by hand")
  if as_records > by_hand { panic("records are slower than slicing by hand") }
}

// Nanometres take about a seventh longer, and would take over twice as long without the shortcut.
fn check_that_a_power_costs_little() {
  (plain, scaled) = (atoms.file(:pdb), atoms.file(:pdb, power: -1))
  (angstroms, nanometres) =
    best_times(30, () => time_as_records(plain), () => time_as_records(scaled))
  Console.print("a million took {angstroms} in ångströms, and {nanometres} in nanometres")
  if nanometres > angstroms * 3 / 2 { panic("a power makes a PDB file much slower") }
}

// Lines that left the common path would give the same records, but take several times as long.
fn check_that_endings_cost_little() {
  with_feeds = atoms.file(:pdb)
  for (name, ending) in [("CR", "\r"), ("CR LF", "\r\n")] {
    text = concat(["\u{feff}", with_feeds.text.replace("\n", ending)])
    marked = atoms.File { ..with_feeds, text }
    (usual, other) =
      best_times(30, () => time_as_records(with_feeds), () => time_as_records(marked))
    Console.print("a million took {usual} with LF, and {other} with a mark and {name}")
    if other > usual * 3 / 2 { panic("{name} makes a PDB file much slower") }
  }
}

// Its one line has a gigabyte in an unwanted word, and then the huge number again.
fn stream_one_huge_line() {
  letters = "x".repeat(1_000_000)
  zeros = "0".repeat(1_000_000)
  for layout in [Layout([:word(2)]), Layout([:columns(1_000_000_001, 2_000_000_030)])] {
    var stream = RecordStream(layout), found = List<F64>()
    for (chunk, count) in [(letters, 1000), (" 9007199254740993", 1), (zeros, 1000)] {
      for _ in 0..count { stream.push(chunk, (_, values) => found.extend(values)) }
    }

    stream.push("1e-1000000001", (_, values) => found.extend(values))
    stream.finish((_, values) => found.extend(values))
    if found != [9007199254740994.0] { panic("the huge line came to {found}") }
  }
}

fn main() {
  check_that_batches_use_vectors()
  stream_coordinates()
  parse_every_pdb_coordinate()
  compare_batches_with_single_numbers()
  read_back_doubles()
  stream_one_huge_number()
  stream_atoms()
  check_that_records_beat_slicing()
  check_that_a_power_costs_little()
  check_that_endings_cost_little()
  stream_one_huge_line()
}
