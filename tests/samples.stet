// Makes up text to parse. It isn't a .tests file, since the program in large.stet uses it too.

import random { Rng }

// Returns a well-formed number. Its parts have every length around those of one and two words.
pub fn number(edit rng: Rng) -> Text {
  longest = [4, 4, 9, 22][rng.below(4)]
  var whole = digits(edit rng, rng.below(longest + 1))
  fraction = if rng.chance(0.8) { "." + digits(edit rng, rng.below(longest + 1)) } else { "" }
  if whole.is_empty() and fraction.size < 2 { whole = digits(edit rng, 1) }

  var text = sign(edit rng) + whole + fraction
  if rng.chance(0.3) {
    text.add(if rng.chance(0.5) { "e" } else { "E" })
    text.add(sign(edit rng) + rng.below([30, 350][rng.below(2)]).zero_pad(rng.below(5)))
  }

  text
}

// Returns a number with one byte added, changed or removed, which may leave it well formed.
pub fn damaged_number(edit rng: Rng) -> List<u8> { damaged(edit rng, number(edit rng)) }

fn damaged(edit rng: Rng, number_text: Str) -> List<u8> {
  var text = copy number_text.bytes
  at = rng.below(text.size)
  byte = if rng.chance(0.7) { "+-.eE/:, ".bytes[rng.below(9)] } else { u8(rng.below(256)) }
  match rng.below(3) {
    0 => text.insert(at + rng.below(2), byte)
    1 => text[at] = byte
    else => _ = text.remove(at)
  }

  text
}

// Returns numbers with white space between them. Each is damaged with the given probability.
pub fn numbers(edit rng: Rng, count: Size, damage: F64) -> List<u8> {
  var text = List<u8>()
  for i in 0..count {
    text.extend(if rng.chance(damage) { damaged_number(edit rng) } else { number(edit rng).bytes })
    if i == count - 1 and rng.chance(0.5) { break }
    gap = if rng.chance(0.7) { 1 } else { 1 + rng.below([4, 4, 4, 150][rng.below(4)]) }
    for _ in 0..gap { text.push([u8(' '), ' ', 9, 10, 11, 12, 13][rng.below(7)]) }
  }

  text
}

// How a program writes all of a file's numbers. `whole_digits` is the most that one has.
pub data Format { whole_digits: Int, places: Int, has_exponent: Bool = false }

pub fn formatted(edit rng: Rng, format: Format) -> Text {
  whole = digits(edit rng, 1 + rng.below(format.whole_digits))
  text = ["", "-"][rng.below(2)] + whole + "." + digits(edit rng, format.places)
  if not format.has_exponent { return text }
  text + ["e+", "e-", "E+", "E-"][rng.below(4)] + digits(edit rng, 2)
}

// Returns a file of numbers in one format, or with fewer places, which may be just beyond what a
// batch can read. Each has the given probability of being damaged or of another shape.
pub fn file(edit rng: Rng, count: Size, oddity: F64) -> List<u8> {
  format = Format {
    whole_digits: [1, 1, 3, 3, 4, 7][rng.below(6)],
    places: rng.below(21),
    has_exponent: rng.chance(0.4),
  }

  is_ragged = rng.chance(0.3)
  width = [0, 0, 12, 40][rng.below(4)]
  var text = List<u8>()
  for _ in 0..count {
    places = if is_ragged { rng.below(format.places + 1) } else { format.places }
    usual = formatted(edit rng, Format { ..format, places })
    text.extend(" ".repeat(max(width - usual.size, 0)))
    if not rng.chance(oddity) {
      text.extend(usual)
    } else {
      text.extend(if rng.chance(0.5) { damaged(edit rng, usual) } else { number(edit rng).bytes })
    }

    text.push([u8(' '), ' ', 9, 10, 11, 12, 13][rng.below(7)])
  }

  text
}

fn sign(edit rng: Rng) -> Text { ["", "", "-", "+"][rng.below(4)] }

// Runs of zeros and nines are common, since they lead to carries, skipped digits and near ties.
pub fn digits(edit rng: Rng, count: Size) -> Text {
  runs = ["00000001", "99999990", "00000005", "99999994"]
  choices = if rng.chance(0.5) { "0123456789" } else { runs[rng.below(runs.size)] }
  var text = ""
  for _ in 0..count { text.push_char(Char(choices[rng.below(choices.size)])) }
  text
}
