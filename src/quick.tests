import random
import ../tests/plain
import ../tests/samples

test "what it accepts, it reads as the plain method does" (seed: u64) {
  var rng = random.new(seed)
  for _ in 0..40 {
    text = concat([samples.damaged_number(edit rng), " "])
    if read(text, 0) is some((value, end)) {
      expect plain.refusal(text[..end]) is none
      expect value.bits() == plain.bits(text[..end])
    }
  }
}

test "the usual ways to write a coordinate are all accepted" {
  for text in ["0", "-0.000", "12.500", "+7", "-123.456789", "1.5E-03", "123.4567890123456789"] {
    expect read(text, 0) == (F64.from_bits(plain.bits(text)), text.size)
  }
}

test "twenty digits are declined, even if they wrap to a small number" {
  expect read("18446744073709551617", 0) is none
  expect read("1844674407.3709551616", 0) is none
}
