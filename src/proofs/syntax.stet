// Lets a proof read a number a part at a time.

part of syntax

pub proof fn reads_nothing(reading: Reading, text: [u8], at: Int) {
  claim reading.read(text, at, at) == reading
}

pub proof fn reads_byte(reading: Reading, text: [u8], from: Int, at: Int) {
  require from <= at
  claim reading.read(text, from, at + 1) == reading.read(text, from, at).next(byte_at(text, at))
}

pub spec fn Reading.after_digits(self, text: [u8], from: Int, to: Int) -> Reading {
  if to <= from { return self }
  digits = followed_by(@digits, text, from, to)
  match @stage {
    :start | :sign | :whole => Reading { ..self, stage: :whole, digits }
    :bare_point | :fraction => {
      Reading { ..self, stage: :fraction, digits, places: @places + (to - from) }
    }
    :e | :exponent_sign | :exponent => {
      Reading { ..self, stage: :exponent, exponent: followed_by(@exponent, text, from, to) }
    }
    :wrong => self
  }
}

pub proof fn reads_digits(reading: Reading, text: [u8], from: Int, at: Int, to: Int) {
  require from <= at <= to, are_digits(text, at, to)
  decreases to - at
  claim reading.read(text, from, to) == reading.read(text, from, at).after_digits(text, at, to)

  if at < to { reads_digits(reading, text, from, at, to - 1) }
}

pub proof fn stays_wrong(reading: Reading, text: [u8], from: Int, at: Int, to: Int) {
  require from <= at <= to
  decreases to - at
  claim if reading.read(text, from, at).stage is :wrong {
    reading.read(text, from, to).stage is :wrong
  }

  if at < to { stays_wrong(reading, text, from, at, to - 1) }
}

pub proof fn same_bytes_read_alike(a: [u8], a_from: Int, b: [u8], b_from: Int, size: Int) {
  require size >= 0
  require every at in a_from..a_from + size { byte_at(a, at) == byte_at(b, at - a_from + b_from) }
  decreases size
  claim reading_of(a, a_from, a_from + size) == reading_of(b, b_from, b_from + size)

  if size > 0 { same_bytes_read_alike(a, a_from, b, b_from, size - 1) }
}
