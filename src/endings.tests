test "a line's end is found wherever it is" {
  ending = each("\n", "\r", "\r\n")
  for size in 0..200 {
    expect find_end("\n" + "x".repeat(size) + ending.repeat(100), 1) == size + 1
    expect find_end("\n" + "x".repeat(size) + ending, 1) == size + 1
    expect find_end("\n" + "x".repeat(size), 1) == size + 1
  }
}
