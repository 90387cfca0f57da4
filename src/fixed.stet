// Reads eight numbers side by side that all have the same count of places, as C's %f writes them.
// Counting back from a number's end, everything up to its whole part is then in a known place.
//
// A number is cut into a head and a tail. The tail is the last few places, and the head is the word
// that ends where those start. It has the sign, the whole part, the point and any other places.
//
//   -12.345      " -12.345"
//   -12.345678   "    -12."  "2.345678"

import ./lanes { Decimals, Row, low_half }
import ./powers
import ./rounding
import ./words { every_byte }

const zeros = every_byte * '0'
const nines = every_byte * 9

// With more, a head would have no room for a sign and three digits.
pub const max_head_places = 3

pub type Places = Int where 0 <= it <= max_head_places + 8

pub data Format { places: Places }

data Heads { digits: Row, before: Row, lengths: Row }

// Returns the format that a number seems to have, without checking it.
pub fn Format.of(number: [u8]) -> Format? {
  Format { places: try Places.of(number.size - 1 - try number.find_last('.')) }
}

// Returns how many bytes of a number are in its tail, if that's given `tail_words` words.
pub inline fn Format.tail_size(self, tail_words: Size) -> Int { min(@places, 8 * tail_words) }

// `word` gives a lane's head, at 0, and then the words that end with its tail.
pub inline fn Format.read<tail_words>(self, word: fn(Int, lanes.Lane) -> u64) -> Decimals {
  tail_size = @tail_size(tail_words)
  head = read_head(lanes.row(k => word(0, k)), min(@places - tail_size, 7))
  var digits = copy head.digits, lengths = copy head.lengths
  if tail_words == 1 {
    values = lanes.row(k => (word(1, k) ^ zeros) & last_bytes(tail_size))
    errors = lanes.excess(values, nines)
    tail = lanes.combine(values)
    scale = words.powers_of_ten[tail_size]
    for k in 0..lanes.count {
      digits[k] = low_half(digits[k]) * low_half(scale) +% tail[k]
      is_number = (lengths[k] != 0) & (errors[k] == 0)
      lengths[k] = if is_number { lengths[k] +% 8 * u64(tail_size) } else { 0 }
    }
  }

  Decimals {
    digits,
    exponents: [-@places; lanes.count],
    powers: [powers.of_five(-@places).high; lanes.count],
    fields: lanes.row(k => rounding.lane_field(-@places, head.before[k] == '-' ^ '0')),
    lengths,
  }
}

// Reads the number that each word ends with, which has to have a digit before its point. A plus
// isn't counted, and neither is a digit in the first byte.
inline fn read_head(heads: Row, places: Int) -> Heads {
  require 0 <= places < 8

  // Each digit becomes its value, and the point a zero.
  point = 56 - 8 * places
  values = lanes.row(k => heads[k] ^ (zeros ^ (u64('.' ^ '0') << point)))
  errors = lanes.excess(values, nines ^ (u64(9) << point))
  unsigned_lengths = lanes.row(k => u64(errors[k].leading_zeros()) & 56)

  // The whole part moves up, over the point.
  through_point = u64.max_value() >> (8 * places)
  digits = lanes.combine(lanes.row(k => {
    kept = values[k] & ~(u64.max_value() >> Int(unsigned_lengths[k]))
    lanes.blend(through_point, kept <<% 8, kept)
  }))

  before = lanes.row(k => (values[k] <<% Int(unsigned_lengths[k])) >> 56)
  lengths = lanes.row(k => {
    length = if before[k] == '-' ^ '0' { unsigned_lengths[k] + 8 } else { unsigned_lengths[k] }
    if unsigned_lengths[k] >= 8 * u64(places + 2) { length } else { 0 }
  })

  Heads { digits, before, lengths }
}

// Returns a mask of a word's last `count` bytes. Shifting in two halves lets it be empty.
inline fn last_bytes(count: Int) -> u64 {
  half_shift = 32 - 4 * count.clamp(0, 8)
  u64.max_value() <<% half_shift <<% half_shift
}
