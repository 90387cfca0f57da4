// Returns where a line's second word starts, if the line comes in two pieces.
fn second_word(line: [u8], cut: Size) -> Size {
  var finder = WordFinder {}
  at = finder.find(2, line[..cut], 0)
  if at < cut { at } else { finder.find(2, line, cut) }
}

test "a quoted word runs through the next such quote that white space follows" {
  line = each(
    "a X",
    " \t a\r\t X",
    "O5' X",
    "'' X",
    "' a' X",
    "'a b' X",
    "'C1'A B' X",
    "'a'' X",
    `"a' b" X`,
    `'a" b' X`,
  )

  for cut in 0..=line.size { expect second_word(line, cut) == line.size - 1 }
}

test "a quote that's never closed takes the rest of the line" {
  line = each("' a", "'a b", "'a'b c", `"a' b`)
  for cut in 0..=line.size { expect second_word(line, cut) == line.size }
}
