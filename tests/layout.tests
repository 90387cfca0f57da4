import doubles { Field, Layout }

fn first_words(count: Size) -> List<Field> { List.filled_by(count, i => Field.word(i + 1)) }

fn message(fields: [Field], beginnings: [[u8]] = [], skip: Int = 0) -> Text {
  _ = Layout(fields, beginnings, skip) catch e { return "{e}" }
  "accepted"
}

test "a layout wants one to sixteen fields, of one kind" {
  expect Layout([]) fails :field_count(0)
  expect Layout(first_words(17)) fails :field_count(17)
  expect Layout([:word(1), :columns(5, 8)]) fails :mixed_kinds
  expect Layout([:columns(5, 8), :word(1)]) fails :mixed_kinds
  for count in [1, 16] {
    expect Layout(first_words(count)).fields == first_words(count)
  }
}

test "fields count from 1, and run forward" {
  low = each(0, -1, Int.min_value())
  expect Layout([:word(low)]) fails :before_line(_)
  expect Layout([:columns(low, 4)]) fails :before_line(_)
  expect Layout([:columns(4, low)]) fails :backward(_)
  expect Layout([:columns(8, 5)]) fails :backward(:columns(8, 5))
}

test "fields may touch, in any order, but not overlap" {
  expect Layout([:word(2), :word(2)]) fails :overlap(:word(2), :word(2))
  expect Layout([:columns(1, 8), :columns(8, 12)]) fails :overlap(_, _)
  expect Layout([:columns(4, 5), :columns(20, 21), :columns(1, 9)]) fails :overlap(_, _)
  expect message([:columns(1, 1), :columns(2, 2)]) == "accepted"
  expect message([:columns(9, Int.max_value()), :columns(1, 8)]) == "accepted"
}

test "a beginning is any bytes that a line can start with" {
  expect Layout([:word(1)], ["ATOM", ""]) fails :empty_beginning
  expect Layout([:word(1)], [each("A\n", "\r", "A\rB")]) fails :line_break_in_beginning
  expect Layout([:word(1)], [" ", " ", [0, 0xff]]).beginnings.size == 3
}

expect Layout([:word(1)], skip: -1) fails :negative_skip

test "a power is from -30 to 30, and is 0 if it's left out" {
  expect Layout([:word(1)]).power == 0
  for power in -30..=30 { expect Layout([:word(1)], power: power).power == power }
  for power in [31, -31, Int.max_value(), Int.min_value()] {
    expect Layout([:word(1), :word(2)], power: power) fails e
      and e == :power_out_of_range(power)
      and "{e}" == "bad layout: its power is {power}, and has to be from -30 to 30"
  }
}

test message {
  []                                => "bad layout: it wants 0 fields, and has to want 1 to 16"
  [:word(0)]                        => "bad layout: it wants word 0, but they count from 1"
  [:word(2), :word(2)]              => "bad layout: it wants word 2 twice"
  [:columns(8, 5)]                  => "bad layout: columns 8-5 run backward"
  [:columns(1, 8), :columns(8, 12)] => "bad layout: columns 1-8 overlap columns 8-12"
}

test "a layout's other faults are put in words too" {
  expect message([:word(1), :columns(5, 8)]) == "bad layout: it wants both columns and words"
  expect message([:word(1)], [""]) == "bad layout: a beginning is empty"
  expect message([:word(1)], ["A\r"])
    == "bad layout: a beginning holds a line feed or a carriage return"
  expect message([:word(1)], skip: -1) == "bad layout: it skips a negative count of lines"
}
