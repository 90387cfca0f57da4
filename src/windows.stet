// Reads a stream's numbers one at a time, where a Batch can't. It finds all the white space in a
// window of 64 bytes at once, so that the processor can start on each number without waiting to
// learn where the one before it ends.

part proofs/windows

import masks
import ./numerals { byte_at }
import ./quick
import ./spacing { are_numbers, are_spaces, is_space, numbers_in }
import ./syntax { is_number }
import ./visits { Visits }
import ./white_space { is_white_space }

const window_size = 64

// A load of eight bytes that starts in the window may reach past it.
const padded_size = window_size + 8

// Visits numbers from a position that isn't inside one, and returns another such position. If it's
// before `until`, it starts a number that's left for the Scanner: one that the common path
// declines, that fills a window or that runs up to the end.
pub simd fn read_numbers(
  text: [u8],
  from: Size,
  until: Size,
  edit visits: Visits,
  visit: fn(edit Visits, F64),
) -> Size {
  require until <= text.size
  claim from <= result <= max(from, text.size)
  claim are_numbers(text, from, result, numbers_in(text, from, result))
  claim visits.numbers() == (old visits).numbers() + numbers_in(text, from, result)
  claim result == from or is_space(byte_at(text, result - 1))
  claim result >= until or not is_space(byte_at(text, result))

  var at = from, tail = [u8(0); padded_size]
  while at < until {
    invariant from <= at <= max(from, text.size), at == from or is_space(byte_at(text, at - 1))
    invariant are_numbers(text, from, at, numbers_in(text, from, at))
    invariant visits.numbers() == (old visits).numbers() + numbers_in(text, from, at)

    rest = if at + padded_size <= text.size {
      text[at..]
    } else {
      // These zeros aren't white space, so a number that touches them is left unread.
      tail.fill(0)
      tail[..text.size - at].copy_from(text[at..])
      tail[..]
    }

    // With a fixed size, the loads below need no bounds checks.
    window = rest[..padded_size]
    prove every k in 0..window_size { window[k] == byte_at(text, at + k) }
    filled = ~masks.bitmask_x64(k => is_white_space(window[k]))
    var starts = filled & ~(filled <<% 1), ends = ~filled & (filled <<% 1)
    spec var done = 0
    while ends != 0 {
      // The window's first `done` bytes have been read, and the tags that are left come after
      // them.
      invariant 0 <= done <= window_size
        and are_tags_from(filled, done, starts, ends)
        and are_numbers(text, from, at + done, numbers_in(text, from, at + done))
      invariant visits.numbers() == (old visits).numbers() + numbers_in(text, from, at + done)

      start = masks.first_set_bit(starts)
      end = masks.first_set_bit(ends)
      proof {
        next_start(text, at, filled, done, starts, ends)
        next_end(filled, done, starts, ends)
        spacing.more_spaces(text, from, at + done, at + start, numbers_in(text, from, at + done))
      }

      value = quick.parse(window, start, end) else return at + start
      proof {
        syntax.same_bytes_read_alike(window, start, text, at + start, end - start)
        spacing.one_more_number(
          text,
          from,
          at + start,
          at + end,
          numbers_in(text, from, at + start),
          value.bits(),
        )
      }

      visit(edit visits, value)
      starts = masks.clear_first_set_bit(starts)
      ends = masks.clear_first_set_bit(ends)
      spec done = end + 1
    }

    // The next window begins at the number that this one cuts, or else where this one ends.
    step = masks.first_set_bit(starts)
    proof next_start(text, at, filled, done, starts, ends)
    proof spacing.more_spaces(text, from, at + done, at + step, numbers_in(text, from, at + done))
    if step == 0 { break }
    at += step
  }

  at
}
