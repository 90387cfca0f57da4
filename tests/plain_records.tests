// The slow model that a RecordStream is tested against. It has the whole text, splits it into lines
// and words, and shares only types with the package.

import doubles { BadRecord, Field, Flaw, Layout }
import ./plain

// This is all that a caller sees: each record's line and the bits of its numbers, and then perhaps
// a refusal.
pub data Outcome { records: List<(Int, List<u64>)> = [], refusal: BadRecord? = none }

type Answer = number(List<u8>) | flawed(Flaw, Int)

pub fn records_by_model(layout: Layout, text: [u8]) -> Outcome {
  var records = List<(Int, List<u64>)>()
  for i, (start, end) in lines(text) {
    line = text[start..end]
    if i < layout.skip or line.all(byte => is_space(byte)) { continue }
    if layout.beginnings.size > 0 and not has_beginning(layout, line) { continue }

    var numbers = List<u64>(), refusals = List<BadRecord>()
    for field in layout.fields {
      match answer(line, field) {
        :number(written) => numbers.push(plain.bits(written, layout.power))
        :flawed(flaw, at) =>
          refusals.push(BadRecord { line: i + 1, field, flaw, offset: start + at })
      }
    }

    if refusals.min_by(bad => (bad.offset, left_edge(bad.field))) is some(refusal) {
      return Outcome { records, refusal }
    }

    records.push((i + 1, numbers))
  }

  Outcome { records }
}

fn is_space(byte: u8) -> Bool { byte is 32 | 9 | 10 | 11 | 12 | 13 }

fn has_beginning(layout: Layout, line: [u8]) -> Bool {
  indent = if layout.fields[0] is :word(_) { words(line)[0].0 } else { 0 }
  [0, indent].any(start => layout.beginnings.any(b => line[start..].first_items(b.size) == b))
}

fn left_edge(field: Field) -> Int {
  match field {
    :columns(first, _) => first
    :word(place) => place
  }
}

// Returns where each line starts and ends.
fn lines(text: [u8]) -> List<(Int, Int)> {
  var spans = List<(Int, Int)>(), start = if text.starts_with("\u{feff}") { 3 } else { 0 }
  for at, byte in text {
    if at < start or byte is not '\n' | '\r' { continue }
    spans.push((start, at))
    start = at + if text[at..].starts_with("\r\n") { 2 } else { 1 }
  }

  spans + [(start, text.size)]
}

// Returns where each word starts and ends.
fn words(line: [u8]) -> List<(Int, Int)> {
  var spans = List<(Int, Int)>(), end = 0
  for start, first in line {
    if start < end or is_space(first) { continue }
    end = start + 1
    while end < line.size {
      is_closed = first is not '\'' | '"' or (end - 1 > start and line[end - 1] == first)
      if is_closed and is_space(line[end]) { break }
      end += 1
    }

    spans.push((start, end))
  }

  spans
}

fn answer(line: [u8], field: Field) -> Answer {
  match field {
    :columns(first, last) => answer_for_columns(line, first, last)
    :word(place) => {
      (start, end) = words(line).get(place - 1) else return :flawed(:missing, line.size)
      word = line[start..end]
      at = plain.refusal(word) else return :number(word)
      :flawed(:malformed(word.get(at)), start + at)
    }
  }
}

fn answer_for_columns(line: [u8], first: Int, last: Int) -> Answer {
  for at in first - 1..min(last, line.size) {
    // Whatever a wider field could start with either is a number, or is one with another digit.
    so_far = line[first - 1..at + 1]
    if not holds_number(so_far) and not holds_number(concat([so_far, "0"])) {
      return :flawed(:malformed(line[at]), at)
    }
  }

  if line.size < last { return :flawed(:missing, line.size) }
  text = line[first - 1..last]
  if holds_number(text) { :number(trimmed(text)) } else { :flawed(:malformed(none), last) }
}

fn holds_number(text: [u8]) -> Bool { plain.refusal(trimmed(text)) is none }

fn trimmed(text: [u8]) -> [u8] {
  first = text.find_where(byte => not is_space(byte)) else return []
  last = text.find_last_where(byte => not is_space(byte)) else first
  text[first..last + 1]
}
