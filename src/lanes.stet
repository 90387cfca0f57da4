// Works on eight 64-bit words side by side, one for each of eight numbers. Inside a `simd fn`, each
// loop here becomes a vector instruction or two.

import ./packed { are_values, byte, decimal_value, four_digits }

pub const count = 8

pub type Lane = Int where 0 <= it < count
pub type Row = [u64; count]

pub inline fn row(word_in: fn(Lane) -> u64) -> Row {
  var words = [u64(0); count]
  for k in 0..count { words[k] = word_in(k) }
  words
}

pub inline fn low_half(word: u64) -> u64 { word & 0xffff_ffff }
pub inline fn high_half(word: u64) -> u64 { word >> 32 }

// Takes the bits of `inside` where the mask is set, and those of `outside` elsewhere.
pub inline fn blend(mask: u64, inside: u64, outside: u64) -> u64 {
  (inside & mask) | (outside & ~mask)
}

// Sets every bit of the bytes that pass a test, and clears the rest.
pub inline fn flag_bytes(words: Row, is_flagged: fn(u8) -> Bool) -> Row {
  claim every k in 0..count {
    every i in 0..8 {
      byte(result[k], i) == if is_flagged(u8(byte(words[k], i))) { 0xff } else { 0 }
    }
  }

  var bytes = to_bytes(words)
  for i in 0..8 * count {
    bytes[i] = if is_flagged(bytes[i]) { 0xff } else { 0 }
  }

  from_bytes(bytes)
}

pub spec fn flags_over_nine(flags: u64, values: u64) -> Bool {
  every i in 0..8 {
    byte(flags, i) == if byte(values, i) > 9 { 0xff } else { 0 }
  }
}

// Returns by how much each byte is more than the one at its place in `limits`, or else zero.
pub inline fn excess(words: Row, limits: u64) -> Row {
  claim every k in 0..count { is_excess(result[k], words[k], limits) }

  var bytes = to_bytes(words)
  limit_bytes = to_bytes([limits; count])
  for i in 0..8 * count { bytes[i] = bytes[i].saturating_sub(limit_bytes[i]) }
  from_bytes(bytes)
}

pub spec fn is_excess(excess: u64, word: u64, limits: u64) -> Bool {
  every i in 0..8 { byte(excess, i) == max(byte(word, i) - byte(limits, i), 0) }
}

// Returns the number whose eight decimal digits are each word's bytes, as `packed.combine` does.
pub inline fn combine(values: Row) -> Row {
  claim every k in 0..count {
    if are_values(values[k]) { result[k] == decimal_value(values[k]) }
  }

  halves = combine_halves(values)
  row(k => low_half(halves[k]) * 10_000 + high_half(halves[k]))
}

// Turns each half of each word into the number whose four decimal digits are its bytes.
pub inline fn combine_halves(values: Row) -> Row {
  claim every k in 0..count {
    if are_values(values[k]) { are_halves(result[k], values[k]) }
  }

  var bytes = to_bytes(values), pairs = [i16(0); 4 * count]
  for i in 0..4 * count {
    pairs[i] = i16((bytes.load_le16(2 * i) *% (10 * 0x100 + 1)) >> 8)
  }

  prove every k in 0..count {
    every i in 0..4 {
      pairs[4 * k + i] == (10 * byte(values[k], 2 * i) + byte(values[k], 2 * i + 1)) % 256
    }
  }

  for i in 0..2 * count {
    invariant every j in 0..i {
      bytes.load_le32(4 * j) == 100 * Int(pairs[2 * j]) + pairs[2 * j + 1]
    }

    bytes.store_le32(4 * i, u32(i32(pairs[2 * i]) * 100 + i32(pairs[2 * i + 1])))
  }

  prove every k in 0..count {
    if are_values(values[k]) { are_halves(bytes.load_le64(8 * k), values[k]) }
  } by {
    prove pairs[4 * k] == 10 * byte(values[k], 0) + byte(values[k], 1)
    prove pairs[4 * k + 1] == 10 * byte(values[k], 2) + byte(values[k], 3)
    prove pairs[4 * k + 2] == 10 * byte(values[k], 4) + byte(values[k], 5)
    prove pairs[4 * k + 3] == 10 * byte(values[k], 6) + byte(values[k], 7)
  }

  from_bytes(bytes)
}

pub spec fn are_halves(halves: u64, values: u64) -> Bool {
  low_half(halves) == four_digits(values, 0) and high_half(halves) == four_digits(values, 4)
}

inline fn to_bytes(words: Row) -> [u8; 8 * count] {
  claim are_bytes_of(result, words)

  var bytes = [u8(0); 8 * count]
  for k in 0..count { bytes.store_le64(8 * k, words[k]) }
  bytes
}

inline fn from_bytes(bytes: [u8; 8 * count]) -> Row {
  claim are_bytes_of(bytes, result), every k in 0..count { result[k] == bytes.load_le64(8 * k) }

  row(k => bytes.load_le64(8 * k))
}

spec fn are_bytes_of(bytes: [u8; 8 * count], words: Row) -> Bool {
  every k in 0..count {
    every i in 0..8 { bytes[8 * k + i] == byte(words[k], i) }
  }
}
