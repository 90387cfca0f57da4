// Says which lines of a file are records, and where their numbers are.

import ./lines
import ./rounding { UnitPower, max_unit_power }
import ./white_space { white_space_set }

pub const max_fields = 16

// Columns are a first and a last byte of the line, and a word is a place in it. All count from 1.
pub type Field = columns(Int, Int) | word(Int)

Field is Shown {
  fn text(self) -> Text {
    match self {
      :columns(first, last) => "columns {first}-{last}"
      :word(place) => "word {place}"
    }
  }
}

internal fn Field.first(self) -> Int {
  match self {
    :columns(first, _) | :word(first) => first
  }
}

internal fn Field.last(self) -> Int {
  match self {
    :columns(_, last) | :word(last) => last
  }
}

pub spec fn Field.is_valid(self) -> Bool { 1 <= @first() <= @last() }

pub type BadLayout =
  | field_count(Size)
  | mixed_kinds
  | before_line(Field)
  | backward(Field)
  | overlap(Field, Field)
  | empty_beginning
  | line_break_in_beginning
  | negative_skip
  | power_out_of_range(Int)

BadLayout is Shown {
  fn text(self) -> Text {
    reason = match self {
      :field_count(count) => "it wants {count} fields, and has to want 1 to {max_fields}"
      :mixed_kinds => "it wants both columns and words"
      :before_line(field) => "it wants {field}, but they count from 1"
      :backward(field) => "{field} run backward"
      :overlap(a, b) => if a == b { "it wants {a} twice" } else { "{a} overlap {b}" }
      :empty_beginning => "a beginning is empty"
      :line_break_in_beginning => "a beginning holds a line feed or a carriage return"
      :negative_skip => "it skips a negative count of lines"
      :power_out_of_range(power) => {
        "its power is {power}, and has to be from -{max_unit_power} to {max_unit_power}"
      }
    }

    "bad layout: {reason}"
  }
}

pub type Layout {
  pub readonly fields: List<Field>,
  pub readonly beginnings: List<List<u8>>,
  pub readonly skip: Int,
  pub readonly power: UnitPower,
} where 1 <= fields.size <= max_fields
  claim every field in @fields { field.is_valid() }

spec fn are_allowed(fields: [Field], beginnings: [[u8]], skip: Int, power: Int) -> Bool {
  1 <= fields.size <= 16
    and (every i in 0..fields.size { fits_with_earlier(fields, i) })
    and (every beginning in beginnings { can_begin_line(beginning) })
    and skip >= 0
    and -30 <= power <= 30
}

spec fn fits_with_earlier(fields: [Field], i: Int) -> Bool {
  field = fields.get(i) else return false
  field.is_valid() and every k in 0..i {
    match (fields[k], field) {
      (:word(a), :word(b)) => a != b
      (:columns(a_first, a_last), :columns(b_first, b_last)) => a_last < b_first or b_last < a_first
      else => false
    }
  }
}

spec fn can_begin_line(bytes: [u8]) -> Bool {
  bytes.size > 0 and every byte in bytes { byte != '\n' and byte != '\r' }
}

// A record's numbers come in the order of `fields`. If there are any `beginnings`, a record has to
// start with one of them, though in a layout of words it may be indented first. The first `skip`
// lines aren't records. Each number is multiplied by `10^power` before it's rounded, so -1 turns
// ångströms into nanometres.
pub fn Layout.new(fields: [Field], beginnings: [[u8]] = [], skip: Int = 0, power: Int = 0) -> Layout
    fails BadLayout {
  claim succeeds == are_allowed(fields, beginnings, skip, power)
  claim if succeeds {
    result.fields == fields
      and result.skip == skip
      and result.power == power
      and result.beginnings.size == beginnings.size
      and every i, beginning in beginnings { result.beginnings[i] == beginning }
  }

  if not 1 <= fields.size <= max_fields { fail :field_count(fields.size) }
  for i, field in fields {
    invariant every k in 0..i { fits_with_earlier(fields, k) }

    if (field is :word(_)) != (fields[0] is :word(_)) { fail :mixed_kinds }
    if field.first() < 1 { fail :before_line(field) }
    if field.last() < field.first() { fail :backward(field) }
    for other in fields[..i] {
      if other.first() <= field.last() and field.first() <= other.last() {
        fail :overlap(other, field)
      }
    }
  }

  for beginning in beginnings {
    if beginning.is_empty() { fail :empty_beginning }
    if beginning.has('\n') or beginning.has('\r') { fail :line_break_in_beginning }
  }

  if skip < 0 { fail :negative_skip }
  if not -max_unit_power <= power <= max_unit_power { fail :power_out_of_range(power) }
  Layout { fields, beginnings: beginnings.map(beginning => copy beginning), skip, power }
}

// Says that a line has one of the beginnings, or that there are none. It only needs the line's
// first bytes, and the first after its indent. Those are asked for last, since finding them takes
// time.
internal inline fn Layout.allows_head(self, head: [u8], unindented_head: fn() -> [u8]) -> Bool {
  // An indent would move a line's columns, but it doesn't change its words.
  @beginnings.is_empty() or @begins(head) or (@fields[0] is :word(_) and @begins(unindented_head()))
}

// Says the same of a line that's all in one slice.
pub inline fn Layout.allows_beginning(self, line: [u8]) -> Bool {
  claim result == lines.has_beginning(self, line)

  @allows_head(line, () => line[line.skip(0, white_space_set)..])
}

// Says that the text starts with one of the beginnings.
inline fn Layout.begins(self, text: [u8]) -> Bool {
  claim result == lines.starts_with_beginning(self, text)

  @beginnings.any(beginning => text.starts_with(beginning))
}
