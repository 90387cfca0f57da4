// Works on eight 64-bit words side by side, one for each of eight numbers. Inside a `simd fn`, each
// loop here becomes a vector instruction or two.

pub const count = 8

pub type Lane = Int where 0 <= it < count
pub type Row = [u64; count]

pub inline fn row(word_in: fn(Lane) -> u64) -> Row {
  var words = [u64(0); count]
  for k in 0..count { words[k] = word_in(k) }
  words
}

pub inline fn low_half(word: u64) -> u64 { word & 0xffff_ffff }
pub inline fn high_half(word: u64) -> u64 { word >> 32 }

// Takes the bits of `inside` where the mask is set, and those of `outside` elsewhere.
pub inline fn blend(mask: u64, inside: u64, outside: u64) -> u64 {
  (inside & mask) | (outside & ~mask)
}

// Sets every bit of the bytes that pass a test, and clears the rest.
pub inline fn flag_bytes(words: Row, is_flagged: fn(u8) -> Bool) -> Row {
  var bytes = to_bytes(words)
  for i in 0..8 * count {
    bytes[i] = if is_flagged(bytes[i]) { 0xff } else { 0 }
  }

  from_bytes(bytes)
}

// Returns by how much each byte is more than the one at its place in `limits`, or else zero.
pub inline fn excess(words: Row, limits: u64) -> Row {
  var bytes = to_bytes(words)
  limit_bytes = to_bytes([limits; count])
  for i in 0..8 * count { bytes[i] = bytes[i].saturating_sub(limit_bytes[i]) }
  from_bytes(bytes)
}

// Returns the number whose eight decimal digits are each word's bytes, as `words.combine` does.
pub inline fn combine(values: Row) -> Row {
  halves = combine_halves(values)
  row(k => low_half(halves[k]) * 10_000 + high_half(halves[k]))
}

// Turns each half of each word into the number whose four decimal digits are its bytes.
pub inline fn combine_halves(values: Row) -> Row {
  var bytes = to_bytes(values), pairs = [i16(0); 4 * count]
  for i in 0..4 * count {
    pairs[i] = i16((bytes.load_le16(2 * i) *% (10 * 0x100 + 1)) >> 8)
  }

  for i in 0..2 * count {
    bytes.store_le32(4 * i, u32(i32(pairs[2 * i]) * 100 + i32(pairs[2 * i + 1])))
  }

  from_bytes(bytes)
}

inline fn to_bytes(words: Row) -> [u8; 8 * count] {
  var bytes = [u8(0); 8 * count]
  for k in 0..count { bytes.store_le64(8 * k, words[k]) }
  bytes
}

inline fn from_bytes(bytes: [u8; 8 * count]) -> Row { row(k => bytes.load_le64(8 * k)) }
