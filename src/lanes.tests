test "each lane's digits have the value that they're written with" (numbers: [u32; count]) {
  expected = row(k => u64(numbers[k]) * 7919 % 100_000_000)
  values = row(k => expected[k].zero_pad(8).bytes.load_le64(0) ^ 0x3030_3030_3030_3030)
  expect combine(values) == expected
  expect combine_halves(values) == row(k => (expected[k] / 10_000) | ((expected[k] % 10_000) << 32))
}

expect combine([0x0909_0909_0909_0909; count]) == [99_999_999; count]

test "each byte is compared with its own limit" (words: Row, limits: u64) {
  for k, word in excess(words, limits) {
    for i, byte in word.le_bytes() {
      expect Int(byte) == max(Int(words[k].le_bytes()[i]) - Int(limits.le_bytes()[i]), 0)
    }
  }
}
