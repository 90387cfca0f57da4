// Converts decimal text to correctly rounded doubles.
//
// A number has an optional sign, digits with an optional point, and an optional exponent, as in
// `-12.5`, `.5`, `5.` and `6.02E+23`. It may have any length. The result is the nearest double,
// with ties going to the even one. A number that's too large gives an infinity, and one that's too
// small gives a zero, each with the number's sign.

pub module

import ./src/scanner { Scanner }

// `position` counts bytes from 0, to the first one that no number could have there. `found` is that
// byte, or none if the input ended while a digit was still needed.
pub data Malformed { position: Size, found: u8? }

Malformed is Shown {
  fn text(self) -> Text {
    found = match @found {
      none => "the end of the input"
      some(byte) if byte is '!'..='~' => "'{Char(byte)}'"
      some(byte) => "0x{byte.hex(2)}"
    }

    "malformed number: found {found} at byte {@position}"
  }
}

// Parses text that's exactly one number, with no white space around it.
pub fn parse(text: [u8]) -> F64 fails Malformed {
  var scanner = Scanner()
  end = scanner.read(text, 0)
  if end == text.size and scanner.value() is some(value) { return value }
  fail Malformed { position: end, found: text.get(end) }
}
