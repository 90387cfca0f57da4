// A stream gives the same answers if every line is declined, so only these tests see that it isn't.

fn values_in(line: Str, fields: [Field]) -> List<F64>? {
  var values = [0.0; max_fields]
  if store_values(Layout(fields), 0, line, edit values) { values[..fields.size] } else { none }
}

test "ordinary lines are read, and faulty ones declined" {
  expect values_in("-123.456   -.500", [:columns(9, 16), :columns(1, 8)]) == [-0.5, -123.456]
  expect values_in("   1.500 +2e1\t  ", [:columns(1, 8), :columns(9, 16)]) == [1.5, 20.0]
  expect values_in("12", [:columns(1, 1), :columns(2, 2)]) == [1.0, 2.0]
  expect values_in("'a b' 1.5 ? -2", [:word(2), :word(4)]) == [1.5, -2.0]
  expect values_in("'a b' 1.5 ? -2", [:word(4), :word(2)]) == [-2.0, 1.5]
  expect values_in(" 1 1.500", [:columns(1, 8)]) == none
  expect values_in("C 1", [:word(2), :word(3)]) == none
}

test "a PDB coordinate takes the shortcut, with any power" {
  number = each("0.000", "-1.500", "12.345", "-12.345", "123.456", "-123.456", "1234.567")
  for power in -30..=30 {
    expect read_pdb_coordinate("7" + number.pad_start(8), :columns(2, 9), power)
      == "{number}e{power}".to_float()
  }
}
