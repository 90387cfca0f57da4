import random
import ../tests/plain

fn expect_converted(word: u64) {
  expect converts_to_nearest(word)
  expect F64(word).bits() == plain.bits("{word}")
}

test "converting a word is right around every power of two, and at the ends of the range" {
  for bit in 0..64 {
    for offset in u64(0)..5 { expect_converted((u64(1) << bit) +% offset -% 2) }
  }
}

test "converting a word gives the nearest double" (word: u64) { expect_converted(word) }

test "converting a word turns at a midpoint, at every size" (seed: u64) {
  var rng = random.new(seed)
  for half_bit in 0..=10 {
    midpoint = ((rng.next() >> 10) | (1 << 53) | 1) << half_bit
    for word in [midpoint - 1, midpoint, midpoint + 1] { expect_converted(word) }
  }
}

test "every power of two scales a double exactly" (bits: u64) {
  for sign_and_biased in u64(0)..4096 {
    expect scales_exactly(F64.from_bits(bits >> 1), sign_and_biased)
    expect scales_exactly(F64(bits), sign_and_biased)
  }
}
