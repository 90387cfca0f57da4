// The common path for a record, if its line is all in one slice and its numbers are ordinary. It
// declines anything else, and leaves the LineReader to read it or to say what's wrong with it.

import ./findings { Words, answer_of }
import ./floats
import ./layouts { Field, Layout, max_fields }
import ./lines { hold_values }
import ./quick
import ./rounding { UnitPower }
import ./syntax
import ./white_space { is_white_space, white_space_set }
import ./word_finder { WordFinder }

// Stores the number in each field, or returns false if it declines the line. The layout's power
// is passed apart, so that it can be a constant.
pub inline fn store_values(
  layout: Layout,
  power: UnitPower,
  line: [u8],
  edit values: [F64; max_fields],
) -> Bool {
  require power == layout.power
  claim if result and floats.are_ieee() { hold_values(layout, layout.fields.size, line, values) }
  claim never panics

  for i, field in layout.fields {
    values[i] = read_pdb_coordinate(line, field, power) catch _ {
      return store_any_values(layout, power, line, edit values)
    }
  }

  true
}

inline fn read_pdb_coordinate(line: [u8], field: Field, power: UnitPower) -> F64
    fails quick.Declined {
  claim if succeeds and floats.are_ieee() { answer_of(field, line).gives(result, power) }
  claim never panics

  :columns(first, last) = field else fail quick.Declined {}
  if not 8 <= last <= line.size or first != last - 7 { fail quick.Declined {} }
  text = line[last - 8..last]
  value = quick.parse_padded(text, power)
  spec padding = quick.padding_of(text)
  proof if floats.are_ieee() {
    syntax.same_bytes_read_alike(text[padding..], 0, line, last - 8 + padding, 8 - padding)
    findings.number_is_read(field, line, last - 8 + padding, last)
  }

  value
}

// Does the same as `store_values`, for fields that aren't all PDB coordinates.
inline fn store_any_values(
  layout: Layout,
  power: UnitPower,
  line: [u8],
  edit values: [F64; max_fields],
) -> Bool {
  proved require power == layout.power
  claim if result { hold_values(layout, layout.fields.size, line, values) }
  claim never panics

  var finder = WordFinder {}, at: Size = 0
  for i, field in layout.fields {
    // The finder goes on from the last word, and has counted as if from the line's start.
    invariant hold_values(layout, i, line, values), has_read(finder, line, at)

    value = match field {
      :columns(first, last) => read_columns(line, first, last, power)
      :word(place) => read_word(line, place, power, edit finder, edit at)
    }

    values[i] = value else return false
  }

  true
}

inline fn read_columns(line: [u8], first: Int, last: Int, power: UnitPower) -> F64? {
  proved require 1 <= first <= last
  claim if result is some(value) { answer_of(:columns(first, last), line).gives(value, power) }
  claim never panics

  if last > line.size { return none }
  text = line[..last]
  start = text.skip(first - 1, white_space_set)
  end = end_of_word(text, start)
  if start == end or text.skip(end, white_space_set) < last { return none }
  value = try quick.parse(text, start, end, power)
  proof syntax.same_bytes_read_alike(text, start, line, start, end - start)
  proof findings.number_is_read(:columns(first, last), line, start, end)
  value
}

spec fn has_read(finder: WordFinder, line: [u8], size: Int) -> Bool {
  size <= line.size and finder.words() == Words {}.read(line, 0, size)
}

// The finder has read the line up to `at`, and is left just past the word.
inline fn read_word(
  line: [u8],
  place: Int,
  power: UnitPower,
  edit finder: WordFinder,
  edit at: Size,
) -> F64? {
  proved require place >= 1, has_read(finder, line, at)
  claim if result is some(value) {
    answer_of(:word(place), line).gives(value, power) and has_read(finder, line, at)
  }

  claim never panics

  if finder.count >= place { (finder, at) = (WordFinder {}, 0) }
  start = finder.find(place, line, at)
  proof findings.words_join(line, at, start)
  at = end_of_word(line, start)
  if start == at { return none }
  finder = WordFinder { count: place, context: :bare_word }
  value = try quick.parse(line, start, at, power)
  proof findings.number_is_read(:word(place), line, start, at)
  proof findings.number_is_one_word(line, start, at, place)
  value
}

inline fn end_of_word(text: [u8], start: Size) -> Size {
  for at in start..text.size {
    if is_white_space(text[at]) { return at }
  }

  text.size
}
