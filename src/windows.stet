// Reads a stream's numbers one at a time, where a Batch can't. It finds all the white space in a
// window of 64 bytes at once, so that the processor can start on each number without waiting to
// learn where the one before it ends.

import masks
import ./quick

const window_size = 64

// A word that starts in the window may reach past it.
const padded_size = window_size + 8

// This has no branch, so that it can test a whole window in a few vector instructions.
pub inline fn is_white_space(byte: u8) -> Bool {
  claim result == (byte is ' ' | '\t'..='\r')

  (byte == ' ') | (byte -% '\t' <= '\r' - '\t')
}

// Visits numbers from a position that isn't inside one, and returns another such position. If it's
// before `until`, it starts a number that's left for the Scanner: one that the common path
// declines, that fills a window or that runs up to the end.
pub simd fn read_numbers(text: [u8], from: Size, until: Size, visit: fn(F64)) -> Size {
  require until <= text.size
  claim result >= from

  var at = from, tail = [u8(0); padded_size]
  while at < until {
    rest = if at + padded_size <= text.size {
      text[at..]
    } else {
      // These zeros aren't white space, so a number that touches them is left unread.
      tail.fill(0)
      tail[..text.size - at].copy_from(text[at..])
      tail[..]
    }

    // With a fixed size, the loads below need no bounds checks.
    window = rest[..padded_size]
    filled = ~masks.bitmask_x64(k => is_white_space(window[k]))
    var starts = filled & ~(filled <<% 1), ends = ~filled & (filled <<% 1)
    while ends != 0 {
      start = masks.first_set_bit(starts)
      visit(quick.parse(window, start, masks.first_set_bit(ends)) else return at + start)
      starts = masks.clear_first_set_bit(starts)
      ends = masks.clear_first_set_bit(ends)
    }

    // The next window begins at the number that this one cuts, or else where this one ends.
    step = masks.first_set_bit(starts)
    if step == 0 { break }
    at += step
  }

  at
}
