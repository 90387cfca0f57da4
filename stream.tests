// These tests look inside a stream. It gives the same answers with or without batches, so no others
// see that it uses them.

// Returns how much of a text goes through batches, as a percentage.
fn batched_share(text: [u8], chunk_size: Size) -> Int {
  var stream = Stream()
  for chunk in text.chunks(chunk_size) {
    stream.push(chunk, _ => {})
  }

  100 * stream.batched_size / text.size
}

test "nearly all of an ordinary file is read in batches, in chunks of 4 KiB or more" {
  line = each(
    "-12.345 6.134 104.250\n",
    "   -12.345     6.134   104.250\r\n",
    "-12.345678 6.134000 104.250001\n",
    "-1.23456789e+01 6.13400000e-03 1.04250000E+02\n",
    "-12.345678901234567 6.134 104.25\n",
    "-1.234567890123456789e+01 6.134000000000000341e+00\n",
  )

  text = line.repeat(20_000 / line.size)
  expect batched_share(text, 4096) >= 95
  expect batched_share(text, text.size) >= 99
}

test "batches are soon taken up again after an unusual number" {
  usual = "-12.345 ".repeat(2500)
  expect batched_share(usual + "1e-300 " + usual, each(4096, 65_536)) >= 85
}

test "batches are taken up again after a long stretch of unusual numbers" {
  text = "1e-300 ".repeat(3000) + "-12.345 ".repeat(10_000)
  expect batched_share(text, each(4096, 65_536)) >= 60
}

test "positions count right up to a stream's limit" {
  var stream = Stream { size: Size.largest() - 1003 }, count = 0
  stream.push("1.25 ".repeat(200), _ => { count += 1 })
  expect count == 200
  expect stream.push("7 x", _ => {}) fails Malformed { position, .. }
    and position == Size.largest() - 1
}
