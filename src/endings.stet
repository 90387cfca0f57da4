// Finds the ending of a line: a line feed, a carriage return, or a carriage return and a line feed.

import masks
import ./numerals { byte_at }
import ./transcripts { is_break }

const line_breaks = ascii_set("\n\r")

// Returns where the next line feed or carriage return is, or else the end of the text. A line is
// too short to pay for the call that `find_in` makes.
pub inline fn find_end(text: [u8], from: Size) -> Size {
  require from <= text.size
  claim from <= result <= text.size
  claim every at in from..result { not is_break(text[at]) }
  claim result == text.size or is_break(text[result])
  claim never panics

  var at = from
  while at + 64 <= text.size {
    window = text[at..at + 64]
    breaks = masks.bitmask_x64(k => (window[k] == '\n') | (window[k] == '\r'))
    if breaks != 0 { return at + masks.first_set_bit(breaks) }
    at += 64
  }

  at + (text[at..].find_in(line_breaks) else text.size - at)
}

// Returns where the next line starts, from just past the byte that ended one. A line feed after a
// carriage return is part of the same ending.
pub inline fn skip_rest(text: [u8], at: Size, follows_return: Bool) -> Size {
  claim result == at + Int(follows_return and byte_at(text, at) == '\n')

  if follows_return and text.get(at) == '\n' { at + 1 } else { at }
}
