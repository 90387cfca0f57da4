// Says what a layout makes of one whole line. None of this runs.

import ./exact
import ./field_reader { Flaw }
import ./findings { answer_of }
import ./layouts { Field, Layout }
import ./spacing { is_space }
import ./syntax { Reading }

pub spec fn is_blank(line: [u8]) -> Bool {
  every byte in line { is_space(byte) }
}

// This is how many bytes of white space the line starts with.
pub spec fn indent_of(line: [u8]) -> Int {
  line.find_where(byte => not is_space(byte)) else line.size
}

pub spec fn starts_with_beginning(layout: Layout, text: [u8]) -> Bool {
  any beginning in layout.beginnings { beginning.is_prefix_of(text) }
}

pub spec fn has_beginning(layout: Layout, line: [u8]) -> Bool {
  layout.beginnings.size == 0
    or starts_with_beginning(layout, line)
    or (layout.fields[0] is :word(_) and starts_with_beginning(layout, line[indent_of(line)..]))
}

// This leaves out whether the line is one of the first ones, which are skipped.
pub spec fn is_record(layout: Layout, line: [u8]) -> Bool {
  opaque

  not is_blank(line) and has_beginning(layout, line)
}

pub spec data FieldFault { field: Field, flaw: Flaw, at: Int }

// This is the fault that a line is refused for, among the first `count` fields.
pub spec fn first_fault(fields: [Field], count: Int, line: [u8]) -> FieldFault? {
  opaque

  decreases count

  if not 0 < count <= fields.size { return none }
  earlier = first_fault(fields, count - 1, line)
  field = fields[count - 1]
  :flawed(flaw, at) = answer_of(field, line) else return earlier
  if earlier is some(fault) and fault.is_no_later(field, at) { return earlier }
  FieldFault { field, flaw, at }
}

pub spec fn FieldFault.is_no_later(self, field: Field, at: Int) -> Bool {
  @at < at or (@at == at and @field.first() <= field.first())
}

// These are the bits of a record's numbers, if it has no fault.
pub spec fn numbers_of(layout: Layout, line: [u8]) -> [Int] {
  layout.fields.map(field => {
    if answer_of(field, line) is :number(reading) { reading.scaled_bits(layout.power) } else { 0 }
  })
}

pub spec fn bits_of(values: [F64]) -> [Int] { values.map(value => Int(value.bits())) }

// Says that each of the first `count` fields gives the value that's in its place.
pub spec fn hold_values(layout: Layout, count: Int, line: [u8], values: [F64]) -> Bool {
  count <= layout.fields.size and count <= values.size and every i in 0..count {
    answer_of(layout.fields[i], line).gives(values[i], layout.power)
  }
}

// The first fault is one of the fields', no field has an earlier one, and none to its left has one
// as early. If there's none, every field holds a number.
pub proof fn first_fault_is_first(fields: [Field], count: Int, line: [u8]) {
  spec first = first_fault(fields, count, line)

  require 0 <= count <= fields.size
  decreases count

  claim if first is some(fault) {
    fields[..count].has(fault.field)
      and answer_of(fault.field, line) == :flawed(fault.flaw, fault.at)
  }

  claim every i in 0..count {
    if answer_of(fields[i], line) is :flawed(_, at) {
      first is some(fault) and fault.is_no_later(fields[i], at)
    }
  }

  if count > 0 { first_fault_is_first(fields, count - 1, line) }
}

pub proof fn values_make_record(layout: Layout, line: [u8], values: [F64]) {
  spec fields = layout.fields

  require hold_values(layout, fields.size, line, values)

  claim first_fault(fields, fields.size, line) is none
  claim numbers_of(layout, line) == bits_of(values[..fields.size])
  claim not is_blank(line)

  if is_blank(line) { findings.spaces_start_nothing(fields[0], line, line.size) }
}

// White space before a row of words doesn't lose it, change its numbers or get it refused.
pub proof fn indent_loses_nothing(layout: Layout, indent: [u8], row: [u8]) {
  spec fields = layout.fields

  require every field in fields { field is :word(_) }
  require is_blank(indent), row.size > 0, not is_space(row[0]), is_record(layout, row)

  claim is_record(layout, indent + row)
  claim numbers_of(layout, indent + row) == numbers_of(layout, row)
  claim (first_fault(fields, fields.size, indent + row) is none)
    == (first_fault(fields, fields.size, row) is none)

  prove every field in fields {
    answer_of(field, indent + row) == answer_of(field, row).moved(indent.size)
  } by {
    findings.indent_moves_word(field, indent, row, row.size)
  }

  first_fault_is_first(fields, fields.size, row)
  first_fault_is_first(fields, fields.size, indent + row)
}

// This checks `numbers_of` without `scaled_bits`. Whichever field a number is in, it comes to what
// `parse` would give if zeros were added to its digits, or if its point were moved to the left.
pub proof fn each_number_is_converted(layout: Layout, line: [u8], i: Int, written: Reading) {
  spec bits = numbers_of(layout, line)[i]
  spec power = layout.power

  require 0 <= i < layout.fields.size, answer_of(layout.fields[i], line) == :number(written)

  claim if power == 0 { bits == written.bits() }
  claim if power > 0 {
    bits == Reading { ..written, digits: written.digits * pow10(power) }.bits()
  }

  claim if power < 0 {
    bits == Reading { ..written, places: written.places - power }.bits()
  }

  // No power changes a sign, or makes something of a zero.
  claim (bits >= 1 << 63) == written.is_negative
  claim if written.digits == 0 { bits % (1 << 63) == 0 }

  if power > 0 {
    exact.nearest_moves_tens(written.digits, written.tens(), power)
  }

  exact.nearest_to_zero(written.tens() + power)
}
