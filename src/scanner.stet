// Reads one number, which may arrive in pieces, as `syntax.stet` says to.

import ./numerals { Written, are_digits, byte_at, followed_by, is_digit }
import ./rounding { UnitPower }
import ./significand { Significand, far_exponents_agree }
import ./syntax { Reading, Stage, is_sign, next_stage, reads_byte, reads_digits }

// An exponent stops growing here, which changes no result. It would take more than the 2^56 digits
// that a Size can count to bring such a number back into a double's range.
const exponent_limit = 100_000_000_000_000_000

// The part of the number that the next byte would belong to.
type Part = sign | whole | fraction | exponent_sign | exponent

pub type Scanner {
  part: Part = :sign,
  // Whether there's a digit yet: before the `e` at first, and then after it.
  has_digit: Bool = false,
  is_negative: Bool = false,
  significand: Significand = Significand(),
  decimal_places: Size = 0,
  is_exponent_negative: Bool = false,
  exponent: Int = 0,
  written_exponent: ProofOnly<Written> = proof_only(Written { value: 0 }),
} where 0 <= exponent <= exponent_limit
  claim @exponent == min(@written_exponent.value, exponent_limit)
  claim if @part is :sign | :exponent_sign { not @has_digit }
  claim if @is_negative { @part is not :sign }
  claim if @is_exponent_negative { @part is :exponent }

// This is what the syntax would have made of the same bytes.
pub spec fn Scanner.reading(self) -> Reading {
  stage: Stage = match @part {
    :sign => :start
    :whole => if @has_digit { :whole } else { :sign }
    :fraction => if @has_digit { :fraction } else { :bare_point }
    :exponent_sign => :e
    :exponent => if @has_digit { :exponent } else { :exponent_sign }
  }

  Reading {
    stage,
    is_negative: @is_negative,
    digits: @significand.value(),
    places: @decimal_places,
    is_exponent_negative: @is_exponent_negative,
    exponent: @written_exponent.value,
  }
}

// Says that it stands for a reading that has got as far as a position. It may be past the place for
// a sign, if the next byte isn't one.
spec fn Scanner.is_at(self, reading: Reading, text: [u8], at: Int) -> Bool {
  lacks_sign = at < text.size and not is_sign(byte_at(text, at))
  @reading() == reading
    or (lacks_sign
      and reading.stage is :start
      and @reading() == Reading { ..reading, stage: :sign })
    or (lacks_sign
      and reading.stage is :e
      and @reading() == Reading { ..reading, stage: :exponent_sign })
}

// This is its largest count, which grows by at most 1 for each byte.
pub fn Scanner.count(self) -> Size { max(@significand.digit_count, @decimal_places) }

pub fn Scanner.new() -> Scanner {
  claim result.reading() == Reading {}, result.count() == 0

  Scanner {}
}

// Reads from a position until the text ends or a byte can't continue the number, and returns where
// it stopped. If that's the end of the text, the next call can go on with more.
pub fn Scanner.read(edit self, text: [u8], start: Size) -> Size {
  spec before = (old self).reading()
  spec after = before.read(text, start, result)
  require start <= text.size
  require @count() + (text.size - start) <= Size.largest()
  claim start <= result <= text.size
  claim @count() <= (old self).count() + (result - start)
  claim after.stage is not :wrong, @reading().is_complete() == after.is_complete()
  claim if result == text.size or after.is_complete() { @reading() == after }
  claim result == text.size or next_stage(after.stage, byte_at(text, result)) is :wrong
  claim never panics

  var at = start
  proof syntax.reads_nothing(before, text, start)
  if @part is :sign and at < text.size {
    proof reads_byte(before, text, start, at)
    @is_negative = text[at] == '-'
    at += Int(text[at] is '+' | '-')
    @part = :whole
  }

  if @part is :whole {
    end = @read_digits(text, at)
    proof reads_digits(before, text, start, at, end)
    at = end
    if text.get(at) == '.' {
      @part = :fraction
      at += 1
    }
  }

  prove @is_at(before.read(text, start, at), text, at)
  if @part is :fraction {
    end = @read_digits(text, at)
    proof reads_digits(before, text, start, at, end)
    @decimal_places += end - at
    at = end
  }

  prove @is_at(before.read(text, start, at), text, at)
  if @part is :whole | :fraction and @has_digit and text.get(at) is some('e' | 'E') {
    proof reads_byte(before, text, start, at)
    @part = :exponent_sign
    @has_digit = false
    at += 1
  }

  if @part is :exponent_sign and at < text.size {
    proof reads_byte(before, text, start, at)
    @is_exponent_negative = text[at] == '-'
    at += Int(text[at] is '+' | '-')
    @part = :exponent
  }

  prove @is_at(before.read(text, start, at), text, at)
  if @part is :exponent {
    end = @read_exponent(text, at)
    proof reads_digits(before, text, start, at, end)
    at = end
  }

  prove @is_at(before.read(text, start, at), text, at)
  at
}

// Says that what has been read needs no more digits to be a number.
pub fn Scanner.is_complete(self) -> Bool {
  claim result == @reading().is_complete()

  @has_digit
}

// Returns the number that has been read, times `10^power`, or none if it still needs a digit.
pub fn Scanner.value(self, power: UnitPower = 0) -> F64? {
  claim (result is not none) == @reading().is_complete()
  claim if result is some(value) { value.bits() == @reading().scaled_bits(power) }
  claim never panics

  if not @has_digit { return none }
  exponent = if @is_exponent_negative { -@exponent } else { @exponent }
  spec written = if @is_exponent_negative {
    -@written_exponent.value
  } else {
    @written_exponent.value
  }

  shift = power - @decimal_places
  proof if written != exponent {
    far_exponents_agree(@significand, exponent + shift, written + shift)
  }

  rounding.with_sign(@significand.nearest(exponent + shift), @is_negative)
}

fn Scanner.read_digits(edit self, text: [u8], start: Size) -> Size {
  require start <= text.size
  proved require @part is :whole | :fraction, @count() + (text.size - start) <= Size.largest()
  claim start <= result <= text.size
  claim are_digits(text, start, result), not is_digit(byte_at(text, result))
  claim @significand.value() == followed_by((old self).significand.value(), text, start, result)
  claim @significand.digit_count <= old @significand.digit_count + (result - start)
  claim @has_digit == (old @has_digit or result > start)
  claim never panics

  end = @significand.append(text, start)
  if end > start { @has_digit = true }
  end
}

fn Scanner.read_exponent(edit self, text: [u8], start: Size) -> Size {
  require start <= text.size
  proved require @part is :exponent
  claim start <= result <= text.size
  claim are_digits(text, start, result), not is_digit(byte_at(text, result))
  claim @written_exponent.value == followed_by(old @written_exponent.value, text, start, result)
  claim @has_digit == (old @has_digit or result > start)
  claim never panics

  for at in start..text.size {
    invariant @written_exponent.value == followed_by(old @written_exponent.value, text, start, at)

    digit = text[at].to_digit(10) else return at
    @exponent = min(10 * @exponent + digit, exponent_limit)
    @written_exponent = proof_only(Written { value: 10 * @written_exponent.value + digit })
    @has_digit = true
  }

  text.size
}
