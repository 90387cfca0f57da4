// Claims about a whole run of a stream. Some depend on its visitor, and so can't go on the stream's
// own methods, since a caller's visitor is free to allocate, to panic or to run forever.

import ./doubles { Field, Layout, RecordStream, Stream }
import ./src/floats
import ./src/spacing { progress_of }
import ./src/transcripts { transcript_of }

spec fn joined(chunks: [List<u8>], count: Int) -> [u8] {
  require count <= chunks.size

  if count <= 0 { [] } else { joined(chunks, count - 1) + chunks[count - 1] }
}

// However the input is cut, the stream has visited the numbers of the whole, and has refused the
// same byte. This goes on after a refusal, to show that later chunks change nothing.
pub fn push_all(chunks: [List<u8>]) -> Stream {
  claim if floats.are_ieee() {
    result.progress() == progress_of(joined(chunks, chunks.size))
  }

  var stream = Stream()
  proof spacing.stands_still(spacing.Progress {}, [], 0)
  for i, chunk in chunks {
    // The stream has always made the same of the chunks so far as of their joined text.
    invariant if floats.are_ieee() { stream.progress() == progress_of(joined(chunks, i)) }

    proof spacing.cuts_make_no_difference(joined(chunks, i), chunk)
    stream.push(chunk, _ => {}) catch _ {}
  }

  stream
}

pub fn sum_chunks(chunks: [List<u8>]) -> F64 {
  claim never panics except [doubles.positions_ran_out]
  claim never allocates
  claim terminates

  var sum = 0.0, stream = Stream()
  for chunk in chunks {
    stream.push(chunk, value => { sum += value })
  }

  stream.finish(value => { sum += value })
  sum
}

pub fn sum_text(text: [u8]) -> F64 {
  claim never panics
  claim never allocates
  claim terminates

  var sum = 0.0
  doubles.parse_each(text, value => { sum += value })
  sum
}

// However the input is cut, a stream of records has visited those of the whole, and has the same
// refusal. This too goes on after a refusal.
pub fn push_all_records(layout: Layout, chunks: [List<u8>]) -> RecordStream {
  claim if floats.are_ieee() {
    result.transcript() == transcript_of(layout, joined(chunks, chunks.size))
  }

  var stream = RecordStream(layout)
  proof transcripts.stands_still(stream.transcript(), [])
  for i, chunk in chunks {
    // The stream has always made the same of the chunks so far as of their joined text.
    invariant if floats.are_ieee() {
      stream.transcript() == transcript_of(layout, joined(chunks, i))
    }

    proof transcripts.cuts_make_no_difference(layout, joined(chunks, i), chunk)
    stream.push(chunk, (_, _) => {}) catch _ {}
  }

  stream
}

pub fn make_record_stream(
  fields: [Field],
  beginnings: [[u8]],
  skip: Int,
  power: Int,
) -> RecordStream {
  claim never panics
  claim terminates

  RecordStream(Layout(fields, beginnings, skip, power))
}

pub fn sum_records(take stream: RecordStream, chunks: [List<u8>]) -> F64 {
  claim never panics except [doubles.positions_ran_out]
  claim never allocates
  claim terminates

  var sum = 0.0
  for chunk in chunks { stream.push(chunk, (_, values) => add_up(edit sum, values)) }
  stream.finish((_, values) => add_up(edit sum, values))
  sum
}

fn add_up(edit sum: F64, values: [F64]) {
  for value in values { sum += value }
}
