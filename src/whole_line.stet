// The common path for a record, if its line is all in one slice and its numbers are ordinary. It
// declines anything else, and leaves the LineReader to read it or to say what's wrong with it.

import hint
import masks
import ./field_reader { white_space }
import ./layouts { Field, max_fields }
import ./quick
import ./windows { is_white_space }
import ./word_finder { WordFinder }

// Returns where the next line feed is, or else the end of the text. A line is too short to pay for
// the call that `find_or_end` makes.
pub inline fn find_end(text: [u8], from: Size) -> Size {
  require from <= text.size
  claim from <= result <= text.size

  var at = from
  while at + 64 <= text.size {
    window = text[at..at + 64]
    feeds = masks.bitmask_x64(k => window[k] == '\n')
    if feeds != 0 { return at + masks.first_set_bit(feeds) }
    at += 64
  }

  at + text[at..].find_or_end('\n')
}

// Stores the number in each field, or returns false if it declines the line.
pub inline fn store_values(fields: [Field], line: [u8], edit values: [F64; max_fields]) -> Bool {
  require fields.size <= max_fields

  for i, field in fields {
    values[i] = read_pdb_coordinate(line, field) catch _ {
      return store_any_values(fields, line, edit values)
    }
  }

  true
}

inline fn read_pdb_coordinate(line: [u8], field: Field) -> F64 fails quick.Declined {
  :columns(first, last) = field else fail quick.Declined {}
  if not 8 <= last <= line.size or first != last - 7 { fail quick.Declined {} }
  quick.parse_padded(line[last - 8..last])
}

// Inlined, this would take the registers that a PDB file's loop needs.
simd fn store_any_values(fields: [Field], line: [u8], edit values: [F64; max_fields]) -> Bool {
  require fields.size <= max_fields

  hint.no_inline()
  var finder = WordFinder {}, at: Size = 0
  for i, field in fields {
    value = match field {
      :columns(first, last) => read_columns(line, first, last)
      :word(place) => read_word(line, place, edit finder, edit at)
    }

    values[i] = value else return false
  }

  true
}

inline fn read_columns(line: [u8], first: Int, last: Int) -> F64? {
  if last > line.size { return none }
  text = line[..last]
  start = text.skip(first - 1, white_space)
  end = end_of_word(text, start)
  if start == end or text.skip(end, white_space) < last { return none }
  quick.parse(text, start, end)
}

// The finder has read the line up to `at`, and is left just past the word.
inline fn read_word(line: [u8], place: Int, edit finder: WordFinder, edit at: Size) -> F64? {
  if finder.count >= place { (finder, at) = (WordFinder {}, 0) }
  start = finder.find(place, line, at)
  at = end_of_word(line, start)
  if start == at { return none }
  finder = WordFinder { count: place, context: :bare_word }
  quick.parse(line, start, at)
}

inline fn end_of_word(text: [u8], start: Size) -> Size {
  for at in start..text.size {
    if is_white_space(text[at]) { return at }
  }

  text.size
}
