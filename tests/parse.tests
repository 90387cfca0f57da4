import doubles { Malformed, parse }
import random
import ./plain
import ./samples

fn expect_as_plain(text: [u8]) {
  if plain.refusal(text) is some(position) {
    expect parse(text) fails Malformed { position: at, found }
      and at == position
      and found == text.get(position)
  } else {
    expect parse(text).bits() == plain.bits(text)
  }
}

fn refusal_text(text: [u8]) -> Text {
  "{parse(text)}" catch e { "{e}" }
}

test "well-known numbers" {
  expect parse("0.1") == 0.1
  expect parse("-12.345") == -12.345
  expect parse("+.5") == 0.5
  expect parse("5.") == 5.0
  expect parse("007") == 7.0
  expect parse("6.02214076E+23") == 6.02214076e23
  expect parse("9007199254740993") == 9007199254740992.0
  expect parse("9007199254740993.0000000000000000000000001") == 9007199254740994.0
  expect parse("4.9e-324") == F64.from_bits(1)
  expect parse("1.7976931348623158e308") == F64.max_value()
  expect parse("1.7976931348623159e308") == F64.infinity()
  expect parse("-1e999") == -F64.infinity()
}

test "zero keeps its sign" {
  for text in ["0", "0.000", "0e999", "1e-999", "2.4703282292062327e-324"] {
    expect parse(text).bits() == 0
    expect parse("-{text}").bits() == 1 << 63
  }
}

test refusal_text {
  ""      => "malformed number: found the end of the input at byte 0"
  "1e+"   => "malformed number: found the end of the input at byte 3"
  "1.2.3" => "malformed number: found '.' at byte 3"
  "1,5"   => "malformed number: found ',' at byte 1"
  "nan"   => "malformed number: found 'n' at byte 0"
  "-inf"  => "malformed number: found 'i' at byte 1"
  "0x10"  => "malformed number: found 'x' at byte 1"
  "1 "    => "malformed number: found 0x20 at byte 1"
  "−1"    => "malformed number: found 0xe2 at byte 0"
}

test "numbers of every shape match the plain method" (seed: u64) {
  var rng = random.new(seed)
  for _ in 0..40 { expect_as_plain(samples.number(edit rng)) }
}

test "damaged numbers are refused where the plain method refuses them" (seed: u64) {
  var rng = random.new(seed)
  for _ in 0..40 { expect_as_plain(samples.damaged_number(edit rng)) }
}

test "every text of up to five bytes, from one of each kind" {
  kinds = "07.e+-x".bytes
  for size in 0..=5 {
    for code in 0..kinds.size.pow(size) {
      expect_as_plain(List.filled_by(size, i => kinds[code / kinds.size.pow(i) % kinds.size]))
    }
  }
}

test "an exponent can have any length" {
  nines = "9".repeat(40)
  for text in ["1e{nines}", "1e-{nines}", "0e{nines}", "1e{"0".repeat(40)}5"] {
    expect_as_plain(text)
  }

  // These would be 1 if the exponent wrapped around.
  expect parse("1e4294967296") == F64.infinity()
  expect parse("1e18446744073709551616") == F64.infinity()
}

test "a long run of zeros can make up for a large exponent" {
  zeros = "0".repeat(100_000)
  expect parse("0.{zeros}25e100001") == 2.5
  expect parse("25{zeros}e-100001") == 2.5
}

test "one digit at the far end of a long number breaks a tie" {
  tie = "9007199254740993." + "0".repeat(100_000)
  expect parse(tie) == 9007199254740992.0
  expect parse(tie + "1") == 9007199254740994.0
}
