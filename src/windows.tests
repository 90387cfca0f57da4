// Returns the numbers that were visited, and the text that was left.
fn read_all(text: Str) -> (List<F64>, Text) {
  var values = List<F64>(), visits = Visits()
  stop = read_numbers(text, 0, text.size, edit visits, (_, value) => values.push(value))
  (values, text[stop..])
}

test "numbers are found at every offset in a window, and only an unended one is left" {
  for indent in 0..=2 * padded_size {
    text = " ".repeat(indent) + "-1.5 2\r\n3.25e2"
    expect read_all(text) == ([-1.5, 2.0], "3.25e2")
    expect read_all(text + "\n") == ([-1.5, 2.0, 325.0], "")
  }
}

test "a window can be full of one-digit numbers" {
  expect read_all("7 ".repeat(100)) == (List.filled(100, 7.0), "")
}

test "it stops before a number that's malformed or fills a window" {
  expect read_all("1 2x 3 ") == ([1.0], "2x 3 ")
  long = "4".repeat(window_size) + " 5 "
  expect read_all("1 " + long) == ([1.0], long)
}
