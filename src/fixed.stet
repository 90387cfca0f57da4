// Reads eight numbers side by side that all have the same count of places, as C's %f and %e write
// them. Counting back from a number's end, everything up to its whole part is then in a known
// place.
//
// A number is cut into a head and a tail. The tail is the last few places and any exponent, and the
// head is the word that ends where it starts, with the sign, the whole part, the point and any
// other places. What the words have from outside those is ignored.
//
//   -12.345                     " -12.345"
//   -12.345678                  "    -12."  "2.345678"
//   -1.23456789e+01             " -1.2345"  "6789e+01"
//   -1.234567890123456789e+01   "     -1."  "1.234567"  "89012345"  "6789e+01"

part proofs/fixed

import ./exact { nearest_signed }
import ./grammar { exponent_value, is_exponent }
import ./lanes { Row, high_half, is_excess, low_half }
import ./numerals { are_digits, byte_at, is_digit, value_of }
import ./packed {
  are_values, byte, decimal_value, every_byte, has_digits, is_word_at, written_value,
}
import ./rounding { Decimals, LaneExponent, has_sign_bit, with_sign_bit }
import ./significand { group_size }
import ./syntax { is_number }

const zeros = every_byte * '0'
const nines = every_byte * 9

// An exponent has to be written as in e+01.
const exponent_size = 4

// This is how a word that ends with e-01 differs from one that ends with e+01.
const exponent_minus = u64('+' ^ '-') << 40

// Each shape takes as many places as leave room in its head for a sign and a usual whole part.
// `per_window` is how many of its numbers usually end in 64 bytes, which only affects the speed.
pub table Shape   | has_exponent: Bool | tail_words: Int | max_places: Int | per_window: Int {
  short           | false              | 0               | 3               | 6
  long            | false              | 1               | 11              | 6
  scientific      | true               | 1               | 8               | 5
  long_scientific | true               | 3               | 18              | 3
}

type Places = Int where 0 <= it < group_size

// All but the first two fields follow from those.
pub type Format {
  pub readonly shape: Shape,
  places: Places,
  pub readonly tail_size: Int where 0 <= it <= 24,
  // These are the bytes of each tail word that belong to the tail.
  tail_masks: [u64; 3],
  // Each byte of a head is compared with `head_zeros`, and may differ by that of `head_nines`.
  head_zeros: u64,
  head_nines: u64,
  // These are a head's bytes up to and including its point.
  through_point: u64,
  // A head is at least this long, in bits, with a digit before its point.
  min_head_length: u64,
  // The head's digits are worth this much each, and have to be below the limit to fit in a word.
  head_scale: u64,
  head_limit: u64,
  // These are the numbers' Factor. They're zeros if each has its own exponent, since the caller can
  // load those factors sooner in a loop of its own.
  multiplier: u64,
  biased: u64,
}
  claim @has_fitting_sizes()
  claim @has_fitting_masks()
  claim @has_fitting_scales()

// This has each count of places without an exponent, and then with one.
const formats: List<Format?> =
  List.filled_by(2 * group_size, i => Format.compute(i % group_size, i >= group_size))

// Returns the format that a number seems to have, without checking it.
pub fn Format.of(number: [u8]) -> Format? {
  claim never panics

  has_exponent = number.get(number.size - exponent_size) is some('e' | 'E')
  places_end = if has_exponent { number.size - exponent_size } else { number.size }
  places = try Places.of(places_end - 1 - try number.find_last('.'))
  formats[places + group_size * Int(has_exponent)]
}

fn Format.compute(places: Places, has_exponent: Bool) -> Format? {
  shape =
    try Shape.all.first_where(it => it.has_exponent == has_exponent and places <= it.max_places)
  suffix_size = exponent_size * Int(has_exponent)
  tail_places = min(places, 8 * shape.tail_words - suffix_size)
  tail_size = tail_places + suffix_size
  first_word_size = tail_size - 8 * (shape.tail_words - 1)
  head_places = places - tail_places
  point = 56 - 8 * head_places
  proof packed.power_of_ten(tail_places)
  Format {
    shape,
    places,
    tail_size,
    tail_masks: [
      last_bytes(first_word_size),
      last_bytes(first_word_size + 8),
      last_bytes(first_word_size + 16),
    ],
    head_zeros: zeros ^ (u64('.' ^ '0') << point),
    head_nines: nines ^ (u64(9) << point),
    through_point: u64.max_value() >> (8 * head_places),
    min_head_length: u64(8 * (head_places + 2)),
    head_scale: packed.powers_of_ten[tail_places],
    head_limit: packed.powers_of_ten[group_size - tail_places],
    multiplier: if has_exponent { 0 } else { rounding.factor(-places).multiplier },
    biased: if has_exponent { 0 } else { rounding.factor(-places).biased },
  }
}

fn last_bytes(count: Int) -> u64 {
  if count <= 0 { 0 } else { u64.max_value() <<% (64 - 8 * min(count, 8)) }
}

// Says that if these are the words that were copied for some position of any text, then `length`
// bits before it there's a number that ends there, and whose nearest double has these bits.
pub spec fn Format.finds(self, row: [u64; 4], length: u64, bits: Int) -> Bool {
  opaque

  every text: [u8] {
    every end: Size {
      if @are_words_at(row, text, end) { is_number(text, end - length / 8, end, bits) }
    }
  }
}

pub spec fn Format.are_words_at(self, row: [u64; 4], text: [u8], end: Int) -> Bool {
  is_word_at(row[0], text, end - @tail_size - 8) and every j in 1..4 {
    j > @shape.tail_words or is_word_at(row[j], text, end - 8 * (@shape.tail_words + 1 - j))
  }
}

// Says that a lane has no length, or else is right. With an exponent, its Factor is left for later.
pub spec fn Format.is_right(self, row: [u64; 4], decimals: Decimals, k: lanes.Lane) -> Bool {
  length = decimals.lengths[k]
  has_factor = if @shape.has_exponent {
    rounding.is_only_sign(decimals.biased[k])
  } else {
    decimals.has_factor(k)
  }

  has_factor
    and length % 8 == 0
    and length <= 256
    and (length == 0 or (row[0] != 0 and @finds(row, length, decimals.bits(k))))
}

// `word` gives a lane's head, at 0, and then the words that end with its tail. `shape` is the
// format's own, and is a literal, so that each shape gets code with only what it needs.
pub inline fn Format.read(self, shape: Shape, word: fn(Int, lanes.Lane) -> u64) -> Decimals {
  require shape == @shape
  claim every k in 0..lanes.count {
    @is_right([word(0, k), word(1, k), word(2, k), word(3, k)], result, k)
  }

  head = @read_heads(lanes.row(k => word(0, k)))
  tail = @read_tails(shape, word)

  // This only wraps in a lane that doesn't fit, or isn't a number, and so gets no length.
  digits = lanes.row(k => {
    if shape.tail_words == 0 {
      head.digits[k]
    } else {
      head.digits[k] *% @head_scale +% tail.digits[k]
    }
  })

  tail_length = if shape.tail_words == 0 { 0 } else { u64(8 * @tail_size) }
  lengths = lanes.row(k => {
    fits = (shape.tail_words <= 1) | (head.digits[k] < @head_limit)
    has_tail = (shape.tail_words == 0) | (tail.errors[k] == 0)
    is_number = (head.lengths[k] >= @min_head_length) & has_tail & fits
    unsigned = head.lengths[k] + tail_length
    signed = if is_minus(head.before[k]) { unsigned + 8 } else { unsigned }
    if is_number { signed } else { 0 }
  })

  var exponents: [LaneExponent; lanes.count] = [-@places; lanes.count]
  if shape.has_exponent {
    for k in 0..lanes.count { exponents[k] = tail.exponents[k] - @places }
  }

  biased = lanes.row(k => with_sign_bit(@biased, is_minus(head.before[k])))
  decimals = Decimals {
    digits,
    exponents,
    multipliers: [@multiplier; lanes.count],
    biased,
    lengths,
  }

  prove every k in 0..lanes.count {
    @is_right([word(0, k), word(1, k), word(2, k), word(3, k)], decimals, k)
  } by {
    if lengths[k] != 0 {
      lane_is_found(
        self,
        [word(0, k), word(1, k), word(2, k), word(3, k)],
        head.lengths[k],
        head.digits[k],
        head.before[k],
        tail.digits[k],
        tail.exponents[k],
      )
    }
  }

  decimals
}

// The lengths are in bits, without a sign. `before` is the byte where a sign would be.
data Heads { digits: Row, lengths: Row, before: Row }

// Reads back from the end of each word, for as long as its bytes suit the format. That can't be
// for all eight, which counts as none.
inline fn Format.read_heads(self, heads: Row) -> Heads {
  claim every k in 0..lanes.count {
    result.lengths[k] <= 56
      and (result.lengths[k] < @min_head_length
        or @is_head(heads[k], result.lengths[k], result.digits[k], result.before[k]))
  }

  values = lanes.row(k => heads[k] ^ @head_zeros)
  errors = lanes.excess(values, @head_nines)
  lengths = lanes.row(k => u64(errors[k].leading_zeros()) & 56)
  digits = lanes.combine(lanes.row(k => without_point(values[k], lengths[k], @through_point)))
  before = lanes.row(k => (values[k] <<% Int(lengths[k])) >> 56)
  prove every k in 0..lanes.count {
    lengths[k] < @min_head_length or @is_head(heads[k], lengths[k], digits[k], before[k])
  } by {
    if lengths[k] >= @min_head_length { head_is_read(self, heads[k], errors[k], lengths[k]) }
  }

  Heads { digits, lengths, before }
}

// Keeps the last `length` bits, and moves the whole part up, over the point.
inline fn without_point(values: u64, length: u64, through_point: u64) -> u64 {
  require length < 64

  kept = values & ~(u64.max_value() >> Int(length))
  lanes.blend(through_point, kept <<% 8, kept)
}

inline fn is_minus(before: u64) -> Bool { before == '-' ^ '0' }

// A lane's `errors` is zero if its tail is well formed, and otherwise the rest means nothing.
data Tails { digits: Row, exponents: [Int; lanes.count], errors: Row }

inline fn Format.read_tails(self, shape: Shape, word: fn(Int, lanes.Lane) -> u64) -> Tails {
  proved require shape == @shape
  claim every k in 0..lanes.count { -128 < result.exponents[k] < 128 }
  claim every k in 0..lanes.count {
    if result.errors[k] == 0 or shape.tail_words == 0 {
      @is_tail(word(1, k), word(2, k), word(3, k), result.digits[k], result.exponents[k])
    }
  }

  var digits = [u64(0); lanes.count], errors = [u64(0); lanes.count]
  whole_words = shape.tail_words - Int(shape.has_exponent)
  for j in 0..whole_words {
    invariant every k in 0..lanes.count {
      if errors[k] == 0 or j == 0 { @are_whole_words(word(1, k), word(2, k), j, digits[k]) }
    }

    values = lanes.row(k => (word(1 + j, k) ^ zeros) & @tail_masks[j])
    excess = lanes.excess(values, nines)
    eights = lanes.combine(values)
    prove every k in 0..lanes.count {
      if excess[k] == 0 { is_word_of_digits(word(1 + j, k), @first_byte(j), eights[k]) }
    } by {
      digits_are_read(word(1 + j, k), @first_byte(j), values[k], excess[k])
    }

    for k in 0..lanes.count {
      invariant every i in 0..k {
        if errors[i] == 0 { @are_whole_words(word(1, i), word(2, i), j + 1, digits[i]) }
      }

      digits[k] = if j == 0 { eights[k] } else { low_half(digits[k]) * 100_000_000 + eights[k] }
      errors[k] |= excess[k]
    }
  }

  if not shape.has_exponent { return Tails { digits, exponents: [0; lanes.count], errors } }
  last = read_exponent_words(
    lanes.row(k => word(1 + whole_words, k)),
    @tail_masks[whole_words],
    proof_only(@first_byte(whole_words)),
  )

  if whole_words == 0 { return last }
  tails = Tails {
    digits: lanes.row(k => digits[k] *% 10_000 +% last.digits[k]),
    exponents: last.exponents,
    errors: lanes.row(k => errors[k] | last.errors[k]),
  }

  prove every k in 0..lanes.count {
    if tails.errors[k] == 0 {
      @is_tail(word(1, k), word(2, k), word(3, k), tails.digits[k], tails.exponents[k])
    }
  } by {
    prove errors[k] == 0 and last.errors[k] == 0
    long_tail(
      self,
      word(1, k),
      word(2, k),
      word(3, k),
      digits[k],
      last.digits[k],
      last.exponents[k],
    )
  }

  tails
}

// Reads words such as 6789e+01, leaving out any of the four digits that the mask does. It keeps
// the bytes from `first` on.
inline fn read_exponent_words(last_words: Row, mask: u64, first: ProofOnly<Int>) -> Tails {
  proved require 0 <= first <= 4, mask == bytes_from(first)
  claim every k in 0..lanes.count { -128 < result.exponents[k] < 128 }
  claim every k in 0..lanes.count {
    if result.errors[k] == 0 {
      is_exponent_word(last_words[k], first, result.digits[k], result.exponents[k])
    }
  }

  // Each is compared with 0000e+00, after an E is made lower case.
  differences = lanes.row(k => ((last_words[k] | (0x20 << 32)) ^ 0x3030_2b65_3030_3030) & mask)
  values = lanes.row(k => {
    if has_negative_exponent(differences[k]) {
      differences[k] ^ exponent_minus
    } else {
      differences[k]
    }
  })

  fours = lanes.combine_halves(values)
  var exponents = [0; lanes.count]
  for k in 0..lanes.count {
    // It's only more than 99 in a lane with errors.
    size = Int(high_half(fours[k]) % 128)
    exponents[k] = if has_negative_exponent(differences[k]) { -size } else { size }
  }

  errors = lanes.excess(values, 0x0909_0000_0909_0909)
  prove every k in 0..lanes.count {
    if errors[k] == 0 {
      is_exponent_word(last_words[k], first, low_half(fours[k]), exponents[k])
    }
  } by {
    exponent_word_is_read(last_words[k], first, differences[k], values[k])
  }

  Tails { digits: lanes.row(k => low_half(fours[k])), exponents, errors }
}

inline fn has_negative_exponent(differences: u64) -> Bool {
  differences & (0xff << 40) == exponent_minus
}
