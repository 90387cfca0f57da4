// Says where a batch's numbers start and end, and proves that lengths which add up mean that every
// number was read whole. None of this runs.
//
// A position here counts from the batch's first window, which is `margin` bytes into its text.

import ./numerals { byte_at }
import ./spacing { are_numbers, is_space }
import ./syntax { is_number }

// The words that are copied for a number reach at most this far outside its window.
pub const margin = 32

// A tag says what a byte is. A number's end is the byte after it, and a filled byte is one that
// isn't white space.
pub type Tag = start | end | filled

pub spec fn is_filled(text: [u8], at: Int) -> Bool {
  at >= 0 and not is_space(byte_at(text, margin + at))
}

pub spec fn is_tagged(text: [u8], tag: Tag, at: Int) -> Bool {
  match tag {
    :start => is_filled(text, at) and not is_filled(text, at - 1)
    :end => not is_filled(text, at) and is_filled(text, at - 1)
    :filled => is_filled(text, at)
  }
}

pub spec fn count_before(text: [u8], tag: Tag, at: Int) -> Int {
  decreases at
  claim 0 <= result <= max(at, 0)

  if at <= 0 {
    0
  } else {
    count_before(text, tag, at - 1) + Int(is_tagged(text, tag, at - 1))
  }
}

// This is the position of the tag that has `index` others before it.
pub spec fn position(text: [u8], tag: Tag, index: Int) -> Int {
  opaque

  claim 0 <= result <= text.size

  last_with_count(text, tag, index, text.size)
}

spec fn last_with_count(text: [u8], tag: Tag, index: Int, limit: Int) -> Int {
  decreases limit
  claim 0 <= result <= max(limit, 0)

  if limit <= 0 { return 0 }
  if count_before(text, tag, limit) <= index { return limit }
  last_with_count(text, tag, index, limit - 1)
}

pub proof fn counts_grow(text: [u8], tag: Tag, from: Int, to: Int) {
  require 0 <= from <= to
  decreases to - from
  claim count_before(text, tag, from) <= count_before(text, tag, to)

  if from < to { counts_grow(text, tag, from, to - 1) }
}

pub proof fn counts_stay(text: [u8], tag: Tag, from: Int, to: Int) {
  require 0 <= from <= to, every at in from..to { not is_tagged(text, tag, at) }
  decreases to - from
  claim count_before(text, tag, from) == count_before(text, tag, to)

  if from < to { counts_stay(text, tag, from, to - 1) }
}

proof fn search_finds(text: [u8], tag: Tag, at: Int, limit: Int) {
  require 0 <= at <= limit, is_tagged(text, tag, at)
  decreases limit
  claim last_with_count(text, tag, count_before(text, tag, at), limit) == at

  if at < limit { search_finds(text, tag, at, limit - 1) }
}

pub proof fn position_of_tag(text: [u8], tag: Tag, at: Int) {
  require 0 <= at <= text.size, is_tagged(text, tag, at)
  claim position(text, tag, count_before(text, tag, at)) == at

  search_finds(text, tag, at, text.size)
}

// Says that a lane took no text, or else `length` bits beside its tag, and that those are a number
// whose nearest double has these bits. That may be only part of what's there, as in `1.5x`.
pub spec fn is_found(text: [u8], tag: Tag, index: Int, length: u64, bits: Int) -> Bool {
  opaque

  at = margin + position(text, tag, index)
  start = if tag is :start { at } else { at - length / 8 }
  length == 0 or (length % 8 == 0 and is_number(text, start, start + length / 8, bits))
}

// This is where the filled bytes that run up to a position begin.
spec fn run_start(text: [u8], at: Int) -> Int {
  decreases at
  claim if at >= 0 { 0 <= result <= at and not is_filled(text, result - 1) }
  claim every i in result..at { is_filled(text, i) }

  if is_filled(text, at - 1) { run_start(text, at - 1) } else { at }
}

// Starts and ends take turns.
pub proof fn tags_alternate(text: [u8], at: Int) {
  spec ends = count_before(text, :end, at)

  require at >= 0
  decreases at

  claim count_before(text, :start, at) == ends + Int(is_filled(text, at - 1))
  claim count_before(text, :start, run_start(text, at)) == ends

  if at > 0 { tags_alternate(text, at - 1) }
}

// A number has no white space, so a lane can't reach beyond the bytes that its tag belongs to.
proof fn lane_stays_inside(text: [u8], tag: Tag, end: Int, length: u64, bits: Int) {
  spec start = run_start(text, end)

  require tag is :start | :end, 0 <= end <= text.size, is_tagged(text, :end, end)
  require is_space(byte_at(text, margin - 1))
  require is_found(text, tag, count_before(text, :end, end), length, bits)

  claim length <= 8 * (end - start)
  claim if length == 8 * (end - start) { is_number(text, margin + start, margin + end, bits) }

  spec from = margin + if tag is :start { start } else { end - length / 8 }
  tags_alternate(text, end)
  position_of_tag(text, :start, start)
  if length != 0 {
    spacing.within_number(spacing.Progress {}, text, from, from + length / 8)
  }
}

pub spec fn are_found(text: [u8], tag: Tag, lengths: [u64], numbers: [Int]) -> Bool {
  numbers.size <= lengths.size
    and every i in 0..numbers.size { is_found(text, tag, i, lengths[i], numbers[i]) }
}

// The lanes never take more than there is, and if they take all of it, they have its numbers.
proof fn lengths_so_far(text: [u8], tag: Tag, lengths: [u64], numbers: [Int], at: Int) {
  spec count = count_before(text, :end, at)
  spec start = run_start(text, at)
  spec taken = lengths[..count].sum() + 8 * (at - start)

  require tag is :start | :end, 0 <= at <= text.size, is_space(byte_at(text, margin - 1))
  require are_found(text, tag, lengths, numbers), count <= numbers.size
  decreases at

  claim taken <= 8 * count_before(text, :filled, at)
  claim if taken == 8 * count_before(text, :filled, at) {
    are_numbers(text, margin, margin + start, numbers[..count])
  }

  if at == 0 { return }

  spec last = at - 1
  spec last_start = run_start(text, last)
  lengths_so_far(text, tag, lengths, numbers, last)
  if is_tagged(text, :end, last) {
    lane_stays_inside(text, tag, last, lengths[count - 1], numbers[count - 1])
    if taken == 8 * count_before(text, :filled, at) {
      spacing.one_more_number(
        text,
        margin,
        margin + last_start,
        margin + last,
        numbers[..count - 1],
        numbers[count - 1],
      )
    }
  }
}

// If the lengths add up to all the bytes that aren't white space, every number was read whole.
pub proof fn lengths_add_up(text: [u8], tag: Tag, lengths: [u64], numbers: [Int], size: Int) {
  require tag is :start | :end, 0 <= size <= text.size, is_space(byte_at(text, margin - 1))
  require are_found(text, tag, lengths, numbers), numbers.size == count_before(text, :end, size)
  require lengths[..numbers.size].sum() == 8 * count_before(text, :filled, size)
  claim are_numbers(text, margin, margin + size, numbers)
  claim is_space(byte_at(text, margin + size - 1))

  lengths_so_far(text, tag, lengths, numbers, size)
}

// Says that a word has a bit for each tag of the window that starts at a position.
pub spec fn is_mask(word: u64, text: [u8], tag: Tag, at: Int) -> Bool {
  every k in 0..64 { has_bit(word, k) == is_tagged(text, tag, at + k) }
}

// Says the same of what's left of it, once some of its lowest bits have been cleared.
pub spec fn is_rest_of_mask(rest: u64, text: [u8], tag: Tag, at: Int) -> Bool {
  every k in 0..64 {
    has_bit(rest, k) == (k >= rest.trailing_zeros() and is_tagged(text, tag, at + k))
  }
}

pub proof fn clearing_a_tag(rest: u64, text: [u8], tag: Tag, at: Int) {
  spec first = rest.trailing_zeros()
  spec next = rest & (rest -% 1)

  require at >= 0, rest != 0, is_rest_of_mask(rest, text, tag, at)

  claim is_tagged(text, tag, at + first), is_rest_of_mask(next, text, tag, at)
  claim next.count_ones() == rest.count_ones() - 1, next < rest
  claim count_before(text, tag, at + next.trailing_zeros())
    == count_before(text, tag, at + first) + 1

  prove every k in 0..64 { has_bit(next, k) == (has_bit(rest, k) and k != first) } by bits

  counts_stay(text, tag, at + first + 1, at + next.trailing_zeros())
}

pub proof fn rest_is_counted(rest: u64, text: [u8], tag: Tag, at: Int) {
  require at >= 0, is_rest_of_mask(rest, text, tag, at)
  decreases rest
  claim count_before(text, tag, at + rest.trailing_zeros()) + rest.count_ones()
    == count_before(text, tag, at + 64)

  if rest != 0 {
    clearing_a_tag(rest, text, tag, at)
    rest_is_counted(rest & (rest -% 1), text, tag, at)
  }
}

pub proof fn mask_is_counted(word: u64, text: [u8], tag: Tag, at: Int) {
  require at >= 0, is_mask(word, text, tag, at)
  claim is_rest_of_mask(word, text, tag, at)
  claim count_before(text, tag, at) + word.count_ones() == count_before(text, tag, at + 64)

  rest_is_counted(word, text, tag, at)
}

// A window's starts and ends follow from which of its bytes are filled, and the one before it.
pub proof fn masks_follow(filled: u64, carried: u64, text: [u8], at: Int) {
  spec follows_filled = (filled <<% 1) | carried

  require is_mask(filled, text, :filled, at), carried == Int(is_filled(text, at - 1))

  claim is_mask(filled & ~follows_filled, text, :start, at)
  claim is_mask(~filled & follows_filled, text, :end, at)
  claim filled >> 63 == Int(is_filled(text, at + 63))
}

// The filled bytes at the end of a window have no end among them.
pub proof fn cut_is_counted(filled: u64, text: [u8], at: Int) {
  spec cut = (~filled).leading_zeros()

  require at >= 0, is_mask(filled, text, :filled, at)

  claim count_before(text, :end, at + 64 - cut) == count_before(text, :end, at + 64)
  claim count_before(text, :filled, at + 64 - cut) == count_before(text, :filled, at + 64) - cut

  prove every k in 0..64 { k < 64 - cut or has_bit(filled, k) } by bits

  filled_run_is_counted(text, at + 64 - cut, at + 64)
}

proof fn filled_run_is_counted(text: [u8], from: Int, to: Int) {
  require 0 <= from <= to, every at in from..to { is_filled(text, at) }
  decreases to - from
  claim count_before(text, :filled, to) == count_before(text, :filled, from) + (to - from)

  if from < to { filled_run_is_counted(text, from, to - 1) }
}
