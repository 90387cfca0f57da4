// Claims about a stream that also depend on its visitor. They can't go on the stream's own methods,
// since a caller's visitor is free to allocate, or to run forever.

import ./doubles { Stream }

pub fn sum_chunks(chunks: [List<u8>]) -> F64 {
  claim never allocates
  claim terminates

  var sum = 0.0, stream = Stream()
  for chunk in chunks {
    stream.push(chunk, value => { sum += value })
  }

  stream.finish(value => { sum += value })
  sum
}

pub fn sum_text(text: [u8]) -> F64 {
  claim never allocates
  claim terminates

  var sum = 0.0
  doubles.parse_each(text, value => { sum += value })
  sum
}
