// Reads one number, which may arrive in pieces. This defines the syntax:
//
//   number   = [sign] (digits ["." [digits]] | "." digits) [("e" | "E") [sign] digits]
//   sign     = "+" | "-"

import ./rounding
import ./significand { Significand }

// An exponent stops growing here, which changes no result. It would take more than the 2^56 digits
// that a Size can count to bring such a number back into a double's range.
const exponent_limit = 100_000_000_000_000_000

// The part of the number that the next byte would belong to.
type Part = sign | whole | fraction | exponent_sign | exponent

pub type Scanner {
  part: Part = :sign,
  // Whether there's a digit yet: before the `e` at first, and then after it.
  has_digit: Bool = false,
  is_negative: Bool = false,
  significand: Significand = Significand(),
  decimal_places: Size = 0,
  is_exponent_negative: Bool = false,
  exponent: Int = 0,
} where 0 <= exponent <= exponent_limit

pub fn Scanner.new() -> Scanner { Scanner {} }

// Reads from a position until the text ends or a byte can't continue the number, and returns where
// it stopped. If that's the end of the text, the next call can go on with more.
pub fn Scanner.read(edit self, text: [u8], start: Size) -> Size {
  require start <= text.size
  claim start <= result <= text.size

  var at = start
  if @part is :sign and at < text.size {
    @is_negative = text[at] == '-'
    at += Int(text[at] is '+' | '-')
    @part = :whole
  }

  if @part is :whole {
    at = @read_digits(text, at)
    if text.get(at) == '.' {
      @part = :fraction
      at += 1
    }
  }

  if @part is :fraction {
    end = @read_digits(text, at)
    @decimal_places += end - at
    at = end
  }

  if @part is :whole | :fraction and @has_digit and text.get(at) is some('e' | 'E') {
    @part = :exponent_sign
    @has_digit = false
    at += 1
  }

  if @part is :exponent_sign and at < text.size {
    @is_exponent_negative = text[at] == '-'
    at += Int(text[at] is '+' | '-')
    @part = :exponent
  }

  if @part is :exponent { @read_exponent(text, at) } else { at }
}

// Returns the number that has been read, or none if it still needs a digit.
pub fn Scanner.value(self) -> F64? {
  if not @has_digit { return none }
  exponent = if @is_exponent_negative { -@exponent } else { @exponent }
  rounding.with_sign(@significand.nearest(exponent - @decimal_places), @is_negative)
}

fn Scanner.read_digits(edit self, text: [u8], start: Size) -> Size {
  require start <= text.size
  claim start <= result <= text.size

  end = @significand.append(text, start)
  if end > start { @has_digit = true }
  end
}

fn Scanner.read_exponent(edit self, text: [u8], start: Size) -> Size {
  require start <= text.size
  claim start <= result <= text.size

  for at in start..text.size {
    digit = text[at].to_digit(10) else return at
    @exponent = min(10 * @exponent + digit, exponent_limit)
    @has_digit = true
  }

  text.size
}
