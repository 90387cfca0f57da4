// Reads eight numbers side by side whose counts of places differ, as when each is written with just
// enough digits. It reads three words from each number's start. The whole part has to end in the
// first, and the number within 23 bytes, with no exponent.

part proofs/ragged

import ./exact { nearest_signed }
import ./grammar
import ./lanes { Row, flags_over_nine, is_excess, low_half }
import ./numerals { are_digits, byte_at, value_of }
import ./packed {
  are_values, byte, decimal_value, every_byte, has_digits, is_word_at, powers_of_ten, written_value,
}
import ./rounding { Decimals, LaneExponent, has_sign_bit, with_sign_bit }
import ./significand { group_size }
import ./syntax { is_number }

pub const word_count = 3

// This is how many such numbers usually start in 64 bytes, which only affects the speed.
pub const per_window = 4

const zeros = every_byte * '0'

// A number's digits are those of two words, less the point, and then up to seven of a third. For
// each count in the third, these have what the earlier digits are then worth, and the limit that
// the first word's have to be below, so that there are at most 19 after any leading zeros.
const scales: Row = lanes.row(count => powers_of_ten[count])
const limits: Row = lanes.row(count => powers_of_ten[group_size - 8 - count])

// These are indexed by the exponent, from the lowest that a number here can have.
const min_exponent = -22
const factor_multipliers: [u64; 16] = table(i => rounding.factor(min_exponent + i).multiplier)
const factor_biased: [u64; 16] = table(i => rounding.factor(min_exponent + i).biased)

fn table(entry: fn(Int) -> u64) -> [u64; 16] {
  var entries = [u64(0); 16]
  for i in 0..16 { entries[i] = entry(i) }
  entries
}

// Says that wherever a text has these three words, its first `length` bits are a number whose
// nearest double has these bits.
pub spec fn finds(row: [u64; 3], length: u64, bits: Int) -> Bool {
  opaque

  every text: [u8] {
    every start: Size {
      if are_words_at(row, text, start) { is_number(text, start, start + length / 8, bits) }
    }
  }
}

pub spec fn are_words_at(row: [u64; 3], text: [u8], start: Int) -> Bool {
  is_word_at(row[0], text, start)
    and is_word_at(row[1], text, start + 8)
    and is_word_at(row[2], text, start + 16)
}

// Says that a lane has no length, or else is right.
pub spec fn is_right(row: [u64; 3], decimals: Decimals, k: lanes.Lane) -> Bool {
  length = decimals.lengths[k]
  decimals.has_factor(k)
    and length % 8 == 0
    and length <= 256
    and (length == 0 or (row[0] != 0 and finds(row, length, decimals.bits(k))))
}

// `word` gives each of a lane's words.
pub inline fn read(word: fn(Int, lanes.Lane) -> u64) -> Decimals {
  claim every k in 0..lanes.count { is_right([word(0, k), word(1, k), word(2, k)], result, k) }

  first = read_first(lanes.row(k => word(0, k)))

  // As in the first word, whatever follows the number becomes trailing zeros.
  second = lanes.row(k => word(1, k) ^ zeros)
  second_stops = lanes.flag_bytes(second, value => value > 9)
  second_kept = lanes.row(k => if is_full(first.kept[k]) { before(second_stops[k]) } else { 0 })
  second_digits = lanes.combine(lanes.row(k => second[k] & second_kept[k]))
  prove every k in 0..lanes.count { is_second(word(1, k), second_kept[k], second_digits[k]) } by {
    second_is_read(word(1, k), second_stops[k], second_kept[k])
  }

  // Trailing zeros might not fit here, so these digits move to the end of their word. Eight count
  // as none.
  third = lanes.row(k => word(2, k) ^ zeros)
  third_errors = lanes.excess(third, every_byte * 9)
  third_length = lanes.row(k => {
    if is_full(second_kept[k]) { u64(third_errors[k].trailing_zeros()) & 56 } else { 0 }
  })

  third_digits = lanes.combine(lanes.row(k => third[k] <<% Int(56 - third_length[k]) <<% 8))
  third_count = lanes.row(k => third_length[k] / 8)
  prove every k in 0..lanes.count { is_third(word(2, k), third_length[k], third_digits[k]) } by {
    third_is_read(word(2, k), third_errors[k], third_length[k])
  }

  // This only wraps in a lane that doesn't fit, and so gets no length.
  digits = lanes.row(k => {
    first_two = low_half(first.digits[k]) * 100_000_000 + second_digits[k]
    first_two *% scales[Int(third_count[k])] +% third_digits[k]
  })

  lengths = lanes.row(k => {
    fits = first.digits[k] < limits[Int(third_count[k])]
    length = u64(first.kept[k].count_ones()) + u64(second_kept[k].count_ones()) + third_length[k]
    if has_whole(word(0, k), first.whole[k]) & fits { length } else { 0 }
  })

  // Each byte before the point raises the exponent, and each digit of the third word lowers it.
  index = lanes.row(k => (u64(first.whole[k].count_ones()) + (56 - third_length[k])) / 8)
  var exponents: [LaneExponent; lanes.count] = [0; lanes.count]
  for k in 0..lanes.count { exponents[k] = min_exponent + Int(index[k]) }
  multipliers = lanes.row(k => factor_multipliers[Int(index[k])])
  biased = lanes.row(k => {
    with_sign_bit(factor_biased[Int(index[k])], word(0, k) & 0xff == '-')
  })

  decimals = Decimals { digits, exponents, multipliers, biased, lengths }
  prove every k in 0..lanes.count {
    is_right([word(0, k), word(1, k), word(2, k)], decimals, k)
  } by {
    lane_has_factor(index[k], word(0, k) & 0xff == '-')
    prove exponents[k] == min_exponent + index[k]
    prove decimals.has_factor(k)
    if lengths[k] != 0 {
      lane_is_found([word(0, k), word(1, k), word(2, k)], Parts {
        whole: first.whole[k],
        kept: first.kept[k],
        first: first.digits[k],
        second_kept: second_kept[k],
        second: second_digits[k],
        third_length: third_length[k],
        third: third_digits[k],
      })

      prove lengths[k] % 8 == 0 and lengths[k] <= 256
      prove finds([word(0, k), word(1, k), word(2, k)], lengths[k], decimals.bits(k))
    }
  }

  decimals
}

// `whole` is a mask of the sign and the whole part, and `kept` is one of all the number's bytes.
data Firsts { digits: Row, whole: Row, kept: Row }

// A sign becomes a leading zero, and the whole part moves up, over the point. Whatever follows the
// number becomes trailing zeros.
inline fn read_first(first_words: Row) -> Firsts {
  claim every k in 0..lanes.count {
    if has_whole(first_words[k], result.whole[k]) {
      is_first(first_words[k], result.whole[k], result.kept[k], result.digits[k])
    }
  }

  values = lanes.row(k => unsigned_values(first_words[k]))
  stops = lanes.flag_bytes(values, value => value > 9)
  points = lanes.flag_bytes(values, value => value == '.' ^ '0')
  whole = lanes.row(k => before(stops[k]))
  through_point = lanes.row(k => (whole[k] <<% 8) | 0xff)
  kept = lanes.row(k => before(stops[k] & ~(points[k] & through_point[k])))
  joined = lanes.row(k => lanes.blend(through_point[k], values[k] <<% 8, values[k] & kept[k]))
  digits = lanes.combine(joined)
  prove every k in 0..lanes.count {
    if has_whole(first_words[k], whole[k]) {
      is_first(first_words[k], whole[k], kept[k], digits[k])
    }
  } by {
    first_is_read(first_words[k], stops[k], points[k], kept[k], joined[k])
  }

  Firsts { digits, whole, kept }
}

inline fn unsigned_values(word: u64) -> u64 {
  if is_signed(word) { (word ^ zeros) & ~0xff } else { word ^ zeros }
}

// The whole part needs a digit, and has to end in the first word.
inline fn has_whole(word: u64, whole: u64) -> Bool {
  sign = if is_signed(word) { u64(0xff) } else { 0 }
  (whole > sign) & (not is_full(whole))
}

// A plus and a minus differ by 2.
inline fn is_signed(word: u64) -> Bool { (word -% '+') & 0xfd == 0 }

inline fn is_full(mask: u64) -> Bool { mask == u64.max_value() }

// Returns a mask of the bytes before the first that's flagged.
inline fn before(flags: u64) -> u64 { (flags -% 1) & ~flags }
