// Says what one field of a line holds, by reading the line a byte at a time. None of this runs.

part proofs/findings

import ./field_reader { Flaw }
import ./layouts { Field }
import ./numerals { byte_at }
import ./spacing { are_spaces, is_space }
import ./syntax { Reading, reading_of }
import ./word_finder { Context }

// `count` is how many words have begun.
pub spec data Words { count: Int = 0, context: Context = :gap }

pub spec fn Words.next(self, byte: u8) -> Words {
  context: Context = match @context {
    :gap | :bare_word | :closing_quote(_) if is_space(byte) => :gap
    :gap if byte == '\'' or byte == '"' => :quoted_word(byte)
    :gap | :bare_word => :bare_word
    :quoted_word(quote) | :closing_quote(quote) if byte == quote => :closing_quote(quote)
    :quoted_word(quote) | :closing_quote(quote) => :quoted_word(quote)
  }

  Words { count: @count + Int(@context is :gap and not is_space(byte)), context }
}

pub spec fn Words.read(self, text: [u8], from: Int, to: Int) -> Words {
  opaque

  decreases to - from

  if to <= from { self } else { @read(text, from, to - 1).next(u8(byte_at(text, to - 1))) }
}

// This is how far the field's number has got. `refused` has a position in the line, and any byte
// that's named.
pub spec type Finding = before(Words) | within(Reading) | after(Reading) | refused(Int, u8?)

// Takes the byte that's at a position in the line.
pub spec fn Finding.next(self, field: Field, at: Int, byte: u8) -> Finding {
  if field is :columns(first, last) and not first <= at + 1 <= last { return self }
  match self {
    :before(words) if field is :word(place) and words.next(byte).count < place => {
      :before(words.next(byte))
    }
    :before(_) if not is_space(byte) => next_in_number(Reading {}, at, byte)
    :within(reading) if is_space(byte) and reading.is_complete() => :after(reading)
    :within(_) if is_space(byte) and field is :word(_) => :refused(at, none)
    :within(reading) => next_in_number(reading, at, byte)
    :after(_) if field is :columns(_, _) and not is_space(byte) => :refused(at, byte)
    else => self
  }
}

spec fn next_in_number(reading: Reading, at: Int, byte: u8) -> Finding {
  if reading.next(byte).stage is :wrong { :refused(at, byte) } else { :within(reading.next(byte)) }
}

// The text starts at `offset` in the line.
pub spec fn Finding.read(
  self,
  field: Field,
  offset: Int,
  text: [u8],
  from: Int,
  to: Int,
) -> Finding {
  opaque

  decreases to - from

  if to <= from { return self }
  @read(field, offset, text, from, to - 1).next(field, offset + to - 1, u8(byte_at(text, to - 1)))
}

// A number is as it was written. No power has a part in this, so none can change a flaw.
pub spec type Answer = number(Reading) | flawed(Flaw, Int)

// Says that the value is the double that's nearest to the field's number times `10^power`.
pub spec fn Answer.gives(self, value: F64, power: Int) -> Bool {
  self is :number(reading) and reading.scaled_bits(power) == value.bits()
}

// This is what the field holds, if the line ends at this size.
pub spec fn Finding.answer(self, field: Field, size: Int) -> Answer {
  match self {
    :refused(at, found) => :flawed(:malformed(found), at)
    _ if field is :columns(_, last) and size < last => :flawed(:missing, size)
    :before(_) if field is :word(_) => :flawed(:missing, size)
    :after(reading) => :number(reading)
    :within(reading) if reading.is_complete() => :number(reading)
    else => :flawed(:malformed(none), if field is :columns(_, last) { last } else { size })
  }
}

pub spec fn finding_of(field: Field, line: [u8], size: Int) -> Finding {
  Finding.before(Words {}).read(field, 0, line, 0, size)
}

pub spec fn answer_of(field: Field, line: [u8]) -> Answer {
  opaque

  finding_of(field, line, line.size).answer(field, line.size)
}

// The rest check `Finding` against what a user expects, without its steps. This says that a range
// of the line is all that a field has, apart from white space around it.
pub spec fn fills(field: Field, line: [u8], start: Int, end: Int) -> Bool {
  match field {
    :columns(first, last) => {
      0 <= first - 1 <= start < end <= last <= line.size
        and are_spaces(line, first - 1, start)
        and are_spaces(line, end, last)
    }
    :word(place) => {
      0 <= start < end <= line.size
        and Words {}.read(line, 0, start) == Words { count: place - 1 }
        and (end == line.size or is_space(byte_at(line, end)))
    }
  }
}

// A number that fills its field is read just as `parse` reads it.
pub proof fn number_is_read(field: Field, line: [u8], start: Int, end: Int) {
  require fills(field, line, start, end), reading_of(line, start, end).is_complete()
  claim answer_of(field, line) == :number(reading_of(line, start, end))

  spec fresh = Finding.before(Words {})
  if field is :columns(first, _) {
    skips(fresh, field, 0, line, 0, first - 1)
    skips(fresh, field, 0, line, first - 1, start)
  } else {
    counts_words(Words {}, field, 0, line, start)
  }

  spacing.within_number(spacing.Progress {}, line, start, end)
  within_number(finding_of(field, line, start), field, 0, line, start, end)
  joins(fresh, field, 0, line, start, end)

  spec field_end = if field is :columns(_, last) { last } else { line.size }
  if end < field_end { skips(fresh, field, 0, line, end + 1, field_end) }

  skips(fresh, field, 0, line, field_end, line.size)
}

// Nothing else is read as a number, so none can come from outside its field.
pub proof fn number_is_fields_own(field: Field, line: [u8], reading: Reading) {
  require field.is_valid(), answer_of(field, line) == :number(reading)
  claim reading.is_complete()
  claim any start in 0..line.size {
    any end in 0..=line.size {
      fills(field, line, start, end) and reading_of(line, start, end) == reading
    }
  }

  span_explains(field, line, line.size)
}
