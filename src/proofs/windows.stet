// Why the lowest bits of `starts` and `ends` belong to the next number.

part of windows

spec fn is_filled_mask(filled: u64, text: [u8], at: Int) -> Bool {
  every k in 0..64 { has_bit(filled, k) == not is_space(byte_at(text, at + k)) }
}

// Says that the tags are those from `done` on, which is the window's start or follows white space.
spec fn are_tags_from(filled: u64, done: Int, starts: u64, ends: u64) -> Bool {
  later = if 0 <= done < 64 { u64.max_value() <<% done } else { 0 }
  not has_bit(filled, done - 1)
    and starts == filled & ~(filled <<% 1) & later
    and ends == ~filled & (filled <<% 1) & later
}

proof fn next_start(text: [u8], at: Int, filled: u64, done: Int, starts: u64, ends: u64) {
  spec start = masks.first_set_bit(starts)

  require is_filled_mask(filled, text, at),
    0 <= done <= 64,
    are_tags_from(filled, done, starts, ends)

  claim done <= start, are_spaces(text, at + done, at + start)
  claim start == 0 or is_space(byte_at(text, at + start - 1))
  claim start == 64 or not is_space(byte_at(text, at + start))

  prove every k in 0..64 {
    if done <= k < start { not has_bit(filled, k) }
  } by bits
}

proof fn next_end(filled: u64, done: Int, starts: u64, ends: u64) {
  spec end = ends.trailing_zeros()

  require 0 <= done <= 64, are_tags_from(filled, done, starts, ends), ends != 0

  claim starts.trailing_zeros() < end < 64 and not has_bit(filled, end) by bits
  claim are_tags_from(filled, end + 1, starts & (starts -% 1), ends & (ends -% 1)) by bits
}
