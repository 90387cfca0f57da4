test "a run of digits ends at any other byte, in any position" {
  for at in 0..8 {
    for other in 0..256 {
      var text = copy "90817263".bytes
      text[at] = u8(other)
      expect digit_count(load(text, 0)) == if text[at].is_digit() { 8 } else { at }
    }
  }
}

test "the leading digits have the value that they're written with" (number: u32, count: ByteCount) {
  text = Int(number % 100_000_000).zero_pad(8)
  expect leading_value(load(text, 0), count) == "0{text[..count]}".to_u64()
}

expect leading_value(load("99999999", 0), 8) == 99_999_999
expect digit_count(load("1234567890", 7)) == 3
expect digit_count(load("12", 2)) == 0
