// Reads eight numbers side by side whose counts of places differ, as when each is written with just
// enough digits. It reads three words from each number's start. The whole part has to end in the
// first, and the number within 23 bytes, with no exponent.

import arrays
import ./lanes { Decimals, Row, low_half }
import ./rounding
import ./significand { group_size }
import ./words { every_byte, powers_of_ten }

pub const word_count = 3

const zeros = every_byte * '0'

// A number's digits are those of two words, less the point, and then up to seven of a third. These
// are indexed by how many the third has: what the others are then worth, and the limit below which
// the first word's leave it all fitting in 19 digits.
const scales: Row = lanes.row(count => powers_of_ten[count])
const limits: Row = lanes.row(count => powers_of_ten[group_size - 8 - count])

// These are indexed by the exponent, from the lowest that a number here can have.
const min_exponent = -22
const factor_powers: [u64; 16] = table(i => rounding.factor(min_exponent + i).power)
const factor_fields: [u64; 16] = table(i => rounding.factor(min_exponent + i).field)

fn table(entry: fn(Int) -> u64) -> [u64; 16] {
  var entries = [u64(0); 16]
  for i in 0..16 { entries[i] = entry(i) }
  entries
}

// `word` gives each of a lane's words.
pub inline fn read(word: fn(Int, lanes.Lane) -> u64) -> Decimals {
  // A sign becomes a leading zero. A plus and a minus differ by 2.
  first = lanes.row(k => {
    values = word(0, k) ^ zeros
    if is_signed(word(0, k)) { values & ~0xff } else { values }
  })

  // The whole part moves up, over the point. Whatever follows the number becomes trailing zeros.
  stops = lanes.flag_bytes(first, byte => byte > 9)
  points = lanes.flag_bytes(first, byte => byte == '.' ^ '0')
  whole = lanes.row(k => before(stops[k]))
  through_point = lanes.row(k => (whole[k] <<% 8) | 0xff)
  first_kept = lanes.row(k => before(stops[k] & ~(points[k] & through_point[k])))
  first_digits = lanes.combine(lanes.row(k => {
    lanes.blend(through_point[k], first[k] <<% 8, first[k] & first_kept[k])
  }))

  second = lanes.row(k => word(1, k) ^ zeros)
  second_stops = lanes.flag_bytes(second, byte => byte > 9)
  second_kept =
    lanes.row(k => if first_kept[k] == u64.max_value() { before(second_stops[k]) } else { 0 })
  second_digits = lanes.combine(lanes.row(k => second[k] & second_kept[k]))

  // Trailing zeros might not fit here, so these digits move to the end of their word.
  third = lanes.row(k => word(2, k) ^ zeros)
  third_errors = lanes.excess(third, every_byte * 9)
  third_length = lanes.row(k => {
    if second_kept[k] == u64.max_value() { u64(third_errors[k].trailing_zeros()) & 56 } else { 0 }
  })

  third_digits = lanes.combine(lanes.row(k => third[k] <<% Int(56 - third_length[k]) <<% 8))

  third_count = lanes.row(k => third_length[k] >> 3)
  digits = lanes.row(k => {
    first_two = low_half(first_digits[k]) * 100_000_000 +% second_digits[k]
    first_two *% scales[Int(third_count[k])] +% third_digits[k]
  })

  lengths = lanes.row(k => {
    sign = if is_signed(word(0, k)) { u64(0xff) } else { 0 }
    is_number =
      (whole[k] > sign) & (stops[k] != 0) & (first_digits[k] < limits[Int(third_count[k])])
    length = u64(first_kept[k].count_ones()) +% u64(second_kept[k].count_ones()) +% third_length[k]
    if is_number { length } else { 0 }
  })

  // Each byte before the point raises the exponent, and each digit of the third word lowers it.
  index = lanes.row(k => ((u64(whole[k].count_ones()) +% (56 - third_length[k])) >> 3) & 15)
  Decimals {
    digits,
    exponents: arrays.map(index, i => min_exponent + Int(i)),
    powers: lanes.row(k => factor_powers[Int(index[k])]),
    fields: lanes.row(
      k => rounding.signed_field(factor_fields[Int(index[k])], word(0, k) & 0xff == '-')
    ),
    lengths,
  }
}

inline fn is_signed(word: u64) -> Bool { (word -% '+') & 0xfd == 0 }

// Returns a mask of the bytes before the first that's flagged.
inline fn before(flags: u64) -> u64 { (flags -% 1) & ~flags }
