// Reads a line in two pieces, with a reader that has been left in the middle of another.
fn value_in(line: [u8], field: Field, power: UnitPower = 0) -> F64 {
  var reader = FieldReader(field)
  reader.read("7 -8e")
  reader.start_line()
  reader.read(line[..line.size / 2])
  reader.read(line[line.size / 2..])
  reader.value(power)
}

fn fault_in(line: Str, field: Field) -> (Flaw, Size)? {
  _ = value_in(line, field) catch fault { return (fault.flaw, fault.at) }
  none
}

test "columns hold one number, with optional white space around it" {
  expect value_in(each("99-1.5  99", "xx -1.5\tx", "..  -1.5", "1e-15e-1e"), :columns(3, 8)) == -1.5
}

test "a word is one number" {
  expect value_in(each("9 -1.5", " x\t-1.5 9", "'1 2' -15e-1 '"), :word(2)) == -1.5
}

test "a number is converted once, whether or not white space has ended it" {
  expect value_in(each("1.1", "1.1 "), each(Field.word(1), Field.columns(1, 3)), 2) == 110.0
}

test fault_in {
  "1 2 ", :columns(1, 4)  => (:malformed('2'), 2)
  "1e  ", :columns(1, 4)  => (:malformed(' '), 2)
  "  1e5", :columns(1, 4) => (:malformed(none), 4)
  "    5", :columns(1, 4) => (:malformed(none), 4)
  " x", :columns(1, 4)    => (:malformed('x'), 1)
  "12 ", :columns(1, 4)   => (:missing, 3)
  "C 1x", :word(2)        => (:malformed('x'), 3)
  "C '1'", :word(2)       => (:malformed('\''), 2)
  "C - 1", :word(2)       => (:malformed(none), 3)
  "C -", :word(2)         => (:malformed(none), 3)
  "1  ", :word(2)         => (:missing, 3)
}
