// Says which texts are numbers, and what each is worth, by reading a byte at a time. None of this
// runs. `grammar.stet` proves that it accepts just what README.md's grammar does.

part proofs/syntax

import ./exact { nearest_signed }
import ./numerals { are_digits, byte_at, followed_by, is_digit, with_digit }

// This is what came last. `bare_point` is a point with no digit before it.
pub type Stage = start | sign | bare_point | whole | fraction | e | exponent_sign | exponent | wrong

pub spec fn is_sign(byte: Int) -> Bool { byte == '+' or byte == '-' }
pub spec fn is_e(byte: Int) -> Bool { byte == 'e' or byte == 'E' }

pub spec fn next_stage(stage: Stage, byte: Int) -> Stage {
  match stage {
    :start if is_sign(byte) => :sign
    :start | :sign | :whole if is_digit(byte) => :whole
    :start | :sign if byte == '.' => :bare_point
    :whole if byte == '.' => :fraction
    :bare_point | :fraction if is_digit(byte) => :fraction
    :whole | :fraction if is_e(byte) => :e
    :e if is_sign(byte) => :exponent_sign
    :e | :exponent_sign | :exponent if is_digit(byte) => :exponent
    else => :wrong
  }
}

// This is as much of a number as has been read. Its Ints have no limit.
pub spec data Reading {
  stage: Stage = :start,
  is_negative: Bool = false,
  digits: Int = 0,
  places: Int = 0,
  is_exponent_negative: Bool = false,
  exponent: Int = 0,
}

pub spec fn Reading.next(self, byte: Int) -> Reading {
  stage = next_stage(@stage, byte)
  match stage {
    :sign => Reading { ..self, stage, is_negative: byte == '-' }
    :whole => Reading { ..self, stage, digits: with_digit(@digits, byte) }
    :fraction if is_digit(byte) => {
      Reading { ..self, stage, digits: with_digit(@digits, byte), places: @places + 1 }
    }
    :exponent_sign => Reading { ..self, stage, is_exponent_negative: byte == '-' }
    :exponent => Reading { ..self, stage, exponent: with_digit(@exponent, byte) }
    else => Reading { ..self, stage }
  }
}

pub spec fn Reading.read(self, text: [u8], from: Int, to: Int) -> Reading {
  opaque

  decreases to - from

  if to <= from { self } else { @read(text, from, to - 1).next(byte_at(text, to - 1)) }
}

pub spec fn Reading.is_complete(self) -> Bool { @stage is :whole | :fraction | :exponent }

// The number is its digits times ten to this power.
pub spec fn Reading.tens(self) -> Int {
  (if @is_exponent_negative { -@exponent } else { @exponent }) - @places
}

// These are the bits of the nearest double.
pub spec fn Reading.bits(self) -> Int { nearest_signed(@is_negative, @digits, @tens()) }

// These are the bits of the double that's nearest to the number times `10^power`.
pub spec fn Reading.scaled_bits(self, power: Int) -> Int {
  nearest_signed(@is_negative, @digits, @tens() + power)
}

// Says that it's a number that was written with this sign, these digits and this power of ten.
pub spec fn Reading.is_written(self, is_negative: Bool, digits: Int, tens: Int) -> Bool {
  @is_complete() and @is_negative == is_negative and @digits == digits and @tens() == tens
}

pub spec fn reading_of(text: [u8], from: Int, to: Int) -> Reading {
  Reading {}.read(text, from, to)
}

// Says that a range of the text is one whole number, and that these are its nearest double's bits.
pub spec fn is_number(text: [u8], from: Int, to: Int, bits: Int) -> Bool {
  reading_of(text, from, to).is_complete() and reading_of(text, from, to).bits() == bits
}

pub spec fn is_scaled_number(text: [u8], from: Int, to: Int, power: Int, bits: Int) -> Bool {
  reading_of(text, from, to).is_complete() and reading_of(text, from, to).scaled_bits(power) == bits
}

// Says that some number starts with the text's first `size` bytes.
pub spec fn begins_number(text: [u8], size: Int) -> Bool {
  reading_of(text, 0, size).stage is not :wrong
}

// These two show that `begins_number` means what it says.
pub proof fn one_digit_completes_a_beginning(text: [u8]) {
  require begins_number(text, text.size)
  claim reading_of(text + ['0'], 0, text.size + 1).is_complete()
}

pub proof fn every_number_has_begun(text: [u8], size: Int) {
  require 0 <= size <= text.size, reading_of(text, 0, text.size).is_complete()
  claim begins_number(text, size)

  stays_wrong(Reading {}, text, 0, size, text.size)
}
