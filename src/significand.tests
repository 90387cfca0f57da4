import ./exact
import ../tests/plain

// Rounds text of the form that `plain.near_midpoint` writes.
fn round(text: Str) -> u64 {
  var significand = Significand()
  end = significand.append(text, 0)
  significand.nearest(text[end + 1..].to_int() else panic("an exponent follows the digits"))
}

fn expect_turn_at_midpoint(below: u64, extra_places: Size) {
  expect round(plain.near_midpoint(below, -1, extra_places)) == below
  expect round(plain.near_midpoint(below, 0, extra_places)) == below + below % 2
  expect round(plain.near_midpoint(below, 1, extra_places)) == below + 1
}

test "rounding turns exactly at a midpoint" (biased: u16, fraction: u64, extra_places: u8) {
  below = (u64(biased % 2047) << 52) + fraction % (1 << 52)
  expect_turn_at_midpoint(below, 1 + Int(extra_places))
}

test "the midpoints with the most digits, and those at the ends of the range" {
  smallest_normal = u64(1) << 52
  for below in [0, 1, smallest_normal - 1, 2 * smallest_normal - 2, exact.infinity - 1] {
    // These put the deciding digit on each side of the last one that's kept.
    for extra_places in [1, 10, 11, 12, 13, 27, 28, 470, 471, 1000] {
      expect_turn_at_midpoint(below, extra_places)
    }
  }
}

test "leading zeros take no room" {
  expect round("0".repeat(2000) + "90071992547409930000000001e-10") == 0x4340_0000_0000_0001
}

test "a first group of nines can carry" { expect round("9".repeat(40) + "e-40") == F64(1).bits() }
