// Reads eight numbers side by side whose counts of places differ, as when each is written with just
// enough digits. It reads three words from each number's start. The whole part has to end in the
// first, and the number within 23 bytes, with no exponent.

import ./lanes { Row, low_half }
import ./rounding { Decimals, LaneExponent }
import ./significand { group_size }
import ./words { every_byte, powers_of_ten }

pub const word_count = 3

// This is how many such numbers usually start in 64 bytes, which only affects the speed.
pub const per_window = 4

const zeros = every_byte * '0'

// A number's digits are those of two words, less the point, and then up to seven of a third. For
// each count in the third, these have what the earlier digits are then worth, and the limit that
// the first word's have to be below, so that there are at most 19 after any leading zeros.
const scales: Row = lanes.row(count => powers_of_ten[count])
const limits: Row = lanes.row(count => powers_of_ten[group_size - 8 - count])

// These are indexed by the exponent, from the lowest that a number here can have.
const min_exponent = -22
const factor_powers: [u64; 16] = table(i => rounding.factor(min_exponent + i).power)
const factor_fields: [u64; 16] = table(i => rounding.factor(min_exponent + i).field)

fn table(entry: fn(Int) -> u64) -> [u64; 16] {
  var entries = [u64(0); 16]
  for i in 0..16 { entries[i] = entry(i) }
  entries
}

// `word` gives each of a lane's words.
pub inline fn read(word: fn(Int, lanes.Lane) -> u64) -> Decimals {
  first = read_first(lanes.row(k => word(0, k)))

  // As in the first word, whatever follows the number becomes trailing zeros.
  second = lanes.row(k => word(1, k) ^ zeros)
  second_stops = lanes.flag_bytes(second, byte => byte > 9)
  second_kept = lanes.row(k => if is_full(first.kept[k]) { before(second_stops[k]) } else { 0 })
  second_digits = lanes.combine(lanes.row(k => second[k] & second_kept[k]))

  // Trailing zeros might not fit here, so these digits move to the end of their word. Eight count
  // as none.
  third = lanes.row(k => word(2, k) ^ zeros)
  third_errors = lanes.excess(third, every_byte * 9)
  third_length = lanes.row(k => {
    if is_full(second_kept[k]) { u64(third_errors[k].trailing_zeros()) & 56 } else { 0 }
  })

  third_digits = lanes.combine(lanes.row(k => third[k] <<% Int(56 - third_length[k]) <<% 8))
  third_count = lanes.row(k => third_length[k] / 8)

  // This only wraps in a lane that doesn't fit, and so gets no length.
  digits = lanes.row(k => {
    first_two = low_half(first.digits[k]) * 100_000_000 + second_digits[k]
    first_two *% scales[Int(third_count[k])] +% third_digits[k]
  })

  lengths = lanes.row(k => {
    sign = if is_signed(word(0, k)) { u64(0xff) } else { 0 }
    has_whole = (first.whole[k] > sign) & (not is_full(first.whole[k]))
    fits = first.digits[k] < limits[Int(third_count[k])]
    length = u64(first.kept[k].count_ones()) + u64(second_kept[k].count_ones()) + third_length[k]
    if has_whole & fits { length } else { 0 }
  })

  // Each byte before the point raises the exponent, and each digit of the third word lowers it.
  index = lanes.row(k => (u64(first.whole[k].count_ones()) + (56 - third_length[k])) / 8)
  var exponents: [LaneExponent; lanes.count] = [0; lanes.count]
  for k in 0..lanes.count { exponents[k] = min_exponent + Int(index[k]) }
  powers = lanes.row(k => factor_powers[Int(index[k])])
  fields = lanes.row(k => {
    rounding.signed_field(factor_fields[Int(index[k])], word(0, k) & 0xff == '-')
  })

  Decimals { digits, exponents, powers, fields, lengths }
}

// `whole` is a mask of the sign and the whole part, and `kept` is one of all the number's bytes.
data Firsts { digits: Row, whole: Row, kept: Row }

// A sign becomes a leading zero, and the whole part moves up, over the point. Whatever follows the
// number becomes trailing zeros.
inline fn read_first(first_words: Row) -> Firsts {
  values = lanes.row(k => {
    if is_signed(first_words[k]) {
      (first_words[k] ^ zeros) & ~0xff
    } else {
      first_words[k] ^ zeros
    }
  })

  stops = lanes.flag_bytes(values, byte => byte > 9)
  points = lanes.flag_bytes(values, byte => byte == '.' ^ '0')
  whole = lanes.row(k => before(stops[k]))
  through_point = lanes.row(k => (whole[k] <<% 8) | 0xff)
  kept = lanes.row(k => before(stops[k] & ~(points[k] & through_point[k])))
  joined = lanes.row(k => lanes.blend(through_point[k], values[k] <<% 8, values[k] & kept[k]))
  Firsts { digits: lanes.combine(joined), whole, kept }
}

// A plus and a minus differ by 2.
inline fn is_signed(word: u64) -> Bool { (word -% '+') & 0xfd == 0 }

inline fn is_full(mask: u64) -> Bool { mask == u64.max_value() }

// Returns a mask of the bytes before the first that's flagged.
inline fn before(flags: u64) -> u64 { (flags -% 1) & ~flags }
