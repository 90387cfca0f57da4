// Says what a Batch holds after each of its loops: tags, then words, then numbers, then doubles.

part of batch

spec fn are_masks(words: [u64], count: Int, text: [u8], tag: Tag) -> Bool {
  count <= 0 or has_masks(words, count, text, tag)
}

spec fn has_masks(words: [u64], count: Int, text: [u8], tag: Tag) -> Bool {
  opaque

  count <= words.size and every i in 0..count { is_mask(words[i], text, tag, window_size * i) }
}

proof fn one_more_mask(words: [u64], count: Int, word: u64, text: [u8], tag: Tag) {
  require 0 <= count < words.size, are_masks(words, count, text, tag)
  require is_mask(word, text, tag, window_size * count)
  claim are_masks(words.with_item_at(count, word), count + 1, text, tag)
}

proof fn mask_at(words: [u64], count: Int, text: [u8], tag: Tag, index: Int) {
  require 0 <= index < count <= words.size, are_masks(words, count, text, tag)
  claim is_mask(words[index], text, tag, window_size * index)
}

spec fn Batch.has_tagged(self, text: [u8]) -> Bool {
  0 <= @size <= window_size * @window_count <= text.size - 2 * margin
    and are_masks(@starts, @window_count, text, :start)
    and are_masks(@ends, @window_count, text, :end)
    and @count == count_before(text, :end, window_size * @window_count)
    and @count == count_before(text, :end, @size)
    and @filled_size == count_before(text, :filled, @size)
}

// Says where the columns' words come from, and whether reading them finds their Factors too.
spec data Source { text: List<u8>, tag: Tag, offsets: Offsets, word_count: Int, has_factors: Bool }

spec fn Source.copies(self, offsets: Offsets, word_count: Int) -> Bool {
  @offsets == offsets and @word_count == word_count
}

spec fn Source.has_word(self, word: u64, column: Int, index: Int) -> Bool {
  opaque

  at = margin + position(@text, @tag, index)
  0 <= column < 4 and packed.is_word_at(word, @text, at + @offsets[column])
}

spec fn is_copied(source: Source, columns: Columns, i: Int) -> Bool {
  0 <= i < capacity and every j in 0..4 {
    j >= source.word_count or source.has_word(columns[j][i], j, i)
  }
}

spec fn are_copied(source: Source, columns: Columns, from: Int, to: Int) -> Bool {
  every i in from..to { is_copied(source, columns, i) }
}

spec fn are_same_rows(a: Columns, b: Columns, from: Int, to: Int) -> Bool {
  every j in 0..4 {
    every i in max(from, 0)..min(to, capacity) { a[j][i] == b[j][i] }
  }
}

// This is the window that's being copied from.
spec data Place { source: Source, start: Int }

spec fn Place.is_window(self, window: [u8]) -> Bool {
  0 <= @start <= @source.text.size - (window_size + 2 * margin)
    and window == @source.text[@start..@start + window_size + 2 * margin]
}

// Says that the tags that are left come from this index on, and all those before have been copied.
spec fn Place.is_copied_to(self, columns: Columns, index: Int, rest: u64) -> Bool {
  total = count_before(@source.text, @source.tag, @start + window_size)
  index >= 0
    and rest.count_ones() == max(total - index, 0)
    and is_rest_of_mask(rest, @source.text, @source.tag, @start)
    and are_copied(@source, columns, 0, min(index, total))
}

spec fn window_word(window: [u8], bit: Int, offset: Offset) -> u64 {
  at = margin + offset + bit
  if 0 <= at <= window.size - 8 { window.load_le64(at) } else { 0 }
}

proof fn word_is_copied(place: Place, window: [u8], bit: Int, column: Int, index: Int) {
  spec source = place.source

  require place.is_window(window), 0 <= bit < window_size, 0 <= column < 4
  require position(source.text, source.tag, index) == place.start + bit

  claim source.has_word(window_word(window, bit, source.offsets[column]), column, index)
}

proof fn one_more_is_copied(
  place: Place,
  window: [u8],
  before: Columns,
  after: Columns,
  index: Int,
  rest: u64,
) {
  spec source = place.source
  spec bit = rest.trailing_zeros()

  require place.is_window(window), place.is_copied_to(before, index, rest), index < capacity
  require are_same_rows(after, before, 0, index), source.word_count <= 4
  require every j in 0..source.word_count {
    after[j][index] == window_word(window, bit, source.offsets[j])
  }

  claim place.is_copied_to(after, index + 1, rest & (rest -% 1))

  spec total = count_before(source.text, source.tag, place.start + window_size)
  prove are_copied(source, after, 0, min(index, total))
  prove (rest == 0) == (rest.count_ones() == 0) by bits
  if rest != 0 {
    tags.rest_is_counted(rest, source.text, source.tag, place.start)
    tags.clearing_a_tag(rest, source.text, source.tag, place.start)
    tags.position_of_tag(source.text, source.tag, place.start + bit)
    prove every j in 0..4 {
      j >= source.word_count or source.has_word(after[j][index], j, index)
    } by {
      word_is_copied(place, window, bit, j, index)
    }
  }
}

spec fn number_at(columns: Columns, exponents: Exponents, i: Int) -> Int {
  if not 0 <= i < capacity { return 0 }
  nearest_signed(has_sign_bit(columns[biased_column][i]), columns[digits_column][i], exponents[i])
}

spec fn numbers_in(columns: Columns, exponents: Exponents, count: Int) -> [Int] {
  opaque

  decreases count
  claim result.size == max(count, 0)
  claim every i in 0..count { result[i] == number_at(columns, exponents, i) }

  if count <= 0 { return [] }
  numbers_in(columns, exponents, count - 1) + [number_at(columns, exponents, count - 1)]
}

spec fn has_factor(columns: Columns, exponents: Exponents, i: Int) -> Bool {
  if not 0 <= i < capacity { return false }
  biased = columns[biased_column][i]
  rounding.is_factor(columns[multipliers_column][i], biased, exponents[i], has_sign_bit(biased))
}

spec fn have_factors(columns: Columns, exponents: Exponents, from: Int, to: Int) -> Bool {
  every i in from..to { has_factor(columns, exponents, i) }
}

spec fn have_only_signs(columns: Columns, from: Int, to: Int) -> Bool {
  every i in from..to {
    0 <= i < capacity and rounding.is_only_sign(columns[biased_column][i])
  }
}

// Says that a lane's length and number are right for its tag, if it was given that tag's words.
spec fn is_right_lane(
  source: Source,
  columns: Columns,
  i: Int,
  decimals: Decimals,
  k: lanes.Lane,
) -> Bool {
  length = decimals.lengths[k]
  0 <= i < capacity
    and length <= 256
    and (length == 0 or columns[0][i] != 0)
    and (if source.has_factors {
      decimals.has_factor(k)
    } else {
      rounding.is_only_sign(decimals.biased[k])
    })
    and (not is_copied(source, columns, i)
      or is_found(source.text, source.tag, i, length, decimals.bits(k)))
}

spec fn is_right_row(source: Source, columns: Columns, at: Int, decimals: Decimals) -> Bool {
  every k in 0..lanes.count { is_right_lane(source, columns, at + k, decimals, k) }
}

proof fn fixed_lane_is_right(
  format: Format,
  source: Source,
  columns: Columns,
  i: Int,
  decimals: Decimals,
  k: lanes.Lane,
) {
  spec row = [columns[0][i], columns[1][i], columns[2][i], columns[3][i]]

  require 0 <= i < capacity, source.suits(format), format.is_right(row, decimals, k)

  claim is_right_lane(source, columns, i, decimals, k)

  spec end = margin + position(source.text, :end, i)
  spec length = decimals.lengths[k]
  if length != 0 and is_copied(source, columns, i) {
    prove format.are_words_at(row, source.text, end)
  }
}

spec fn Source.suits(self, format: Format) -> Bool {
  @tag is :end
    and @text.size <= Size.max_items()
    and @word_count == 1 + format.shape.tail_words
    and @has_factors != format.shape.has_exponent
    and @offsets[0] == -8 - format.tail_size
    and every j in 1..4 { @offsets[j] == 8 * (j - @word_count) }
}

proof fn fixed_row_is_right(
  format: Format,
  source: Source,
  columns: Columns,
  at: Int,
  decimals: Decimals,
) {
  require 0 <= at <= capacity - lanes.count, source.suits(format)
  require every k in 0..lanes.count {
    format.is_right(
      [columns[0][at + k], columns[1][at + k], columns[2][at + k], columns[3][at + k]],
      decimals,
      k,
    )
  }

  claim is_right_row(source, columns, at, decimals)

  prove every k in 0..lanes.count { is_right_lane(source, columns, at + k, decimals, k) } by {
    fixed_lane_is_right(format, source, columns, at + k, decimals, k)
  }
}

spec fn Source.suits_ragged(self) -> Bool {
  @tag is :start
    and @text.size <= Size.max_items()
    and @has_factors
    and @copies([0, 8, 16, 24], ragged.word_count)
}

proof fn ragged_row_is_right(source: Source, columns: Columns, at: Int, decimals: Decimals) {
  require 0 <= at <= capacity - lanes.count, source.suits_ragged()
  require every k in 0..lanes.count {
    ragged.is_right([columns[0][at + k], columns[1][at + k], columns[2][at + k]], decimals, k)
  }

  claim is_right_row(source, columns, at, decimals)
}

// A row of the columns has its words until it's read, and then its number. Past the last number, it
// has a zero, and takes no text.
spec fn is_row_so_far(
  source: Source,
  count: Int,
  columns: Columns,
  exponents: Exponents,
  taken: [u64],
  i: Int,
) -> Bool {
  if not 0 <= i < capacity { return false }
  if i >= taken.size {
    return if i < count { is_copied(source, columns, i) } else { columns[0][i] == 0 }
  }

  if i >= count { return taken[i] == 0 }
  is_found(source.text, source.tag, i, taken[i], number_at(columns, exponents, i))
    and if source.has_factors {
      has_factor(columns, exponents, i)
    } else {
      rounding.is_only_sign(columns[biased_column][i])
    }
}

spec fn is_read_so_far(
  source: Source,
  count: Int,
  columns: Columns,
  exponents: Exponents,
  taken: [u64],
) -> Bool {
  opaque

  every i in 0..count + lanes.count { is_row_so_far(source, count, columns, exponents, taken, i) }
}

spec fn row_total(row: Row) -> Int {
  row[0] + row[1] + row[2] + row[3] + row[4] + row[5] + row[6] + row[7]
}

spec fn is_tally_of(lengths: Row, taken: [u64]) -> Bool {
  row_total(lengths) == taken.sum() and row_total(lengths) <= 256 * taken.size
}

spec fn Batch.is_partly_read(self, source: Source, tally: Tally) -> Bool {
  tally.taken.size < @count + lanes.count
    and is_read_so_far(source, @count, @columns, @exponents, tally.taken)
    and is_tally_of(tally.lengths, tally.taken)
}

spec fn Batch.has_read(self, text: [u8]) -> Bool {
  not is_space(byte_at(text, margin - 1))
    or (are_numbers(text, margin, margin + @size, @numbers())
      and is_space(byte_at(text, margin + @size - 1)))
}

proof fn nothing_is_read_yet(
  source: Source,
  count: Count,
  copied: Columns,
  columns: Columns,
  exponents: Exponents,
) {
  require are_copied(source, copied, 0, count), are_same_rows(columns, copied, 0, count)
  require every i in count..count + lanes.count { columns[0][i] == 0 }
  claim is_read_so_far(source, count, columns, exponents, [])
}

proof fn row_is_stored(
  source: Source,
  count: Count,
  before: Columns,
  exponents_before: Exponents,
  taken: [u64],
  decimals: Decimals,
  columns: Columns,
  exponents: Exponents,
) {
  spec at = taken.size

  require at < count, is_read_so_far(source, count, before, exponents_before, taken)
  require is_right_row(source, before, at, decimals)
  require are_same_rows(columns, before, 0, at),
    are_same_rows(columns, before, at + lanes.count, capacity)
  require every i in 0..at { exponents[i] == exponents_before[i] }
  require every i in at..at + lanes.count {
    columns[digits_column][i] == decimals.digits[i - at]
      and exponents[i] == decimals.exponents[i - at]
      and columns[multipliers_column][i] == decimals.multipliers[i - at]
      and columns[biased_column][i] == decimals.biased[i - at]
  }

  claim is_read_so_far(source, count, columns, exponents, taken + decimals.lengths)
}

proof fn row_is_tallied(before: Row, taken: [u64], added: Row, after: Row) {
  require taken.size <= capacity, is_tally_of(before, taken)
  require every k in 0..lanes.count { added[k] <= 256 and after[k] == before[k] +% added[k] }
  claim is_tally_of(after, taken + added)

  prove added.sum() == row_total(added)
}

proof fn all_is_read(
  source: Source,
  count: Count,
  columns: Columns,
  exponents: Exponents,
  taken: [u64],
  size: Int,
) {
  spec text = source.text

  require source.tag is :start | :end,
    0 <= size <= text.size,
    count == count_before(text, :end, size)
  require count <= taken.size <= count + lanes.count,
    is_read_so_far(source, count, columns, exponents, taken)

  claim if source.has_factors {
    have_factors(columns, exponents, 0, count)
  } else {
    have_only_signs(columns, 0, count)
  }

  claim if is_space(byte_at(text, margin - 1))
      and taken.sum() == 8 * count_before(text, :filled, size) {
    are_numbers(text, margin, margin + size, numbers_in(columns, exponents, count))
      and is_space(byte_at(text, margin + size - 1))
  }

  spec numbers = numbers_in(columns, exponents, count)

  if is_space(byte_at(text, margin - 1)) and taken.sum() == 8 * count_before(text, :filled, size) {
    tags.lengths_add_up(text, source.tag, taken, numbers, size)
  }
}

proof fn sign_takes_factor(sign: u64, exponent: LaneExponent) {
  spec biased = sign | rounding.factor(exponent).biased

  require rounding.is_only_sign(sign)

  claim has_sign_bit(biased) == has_sign_bit(sign)
  claim rounding.is_factor(
    rounding.factor(exponent).multiplier,
    biased,
    exponent,
    has_sign_bit(biased),
  )
}

spec fn Batch.is_rounded(self, i: Int) -> Bool {
  0 <= i < capacity and @values[i].bits() == number_at(@columns, @exponents, i)
}

spec fn Batch.are_rounded(self, from: Int, to: Int) -> Bool {
  every i in from..min(to, @count) { @is_rounded(i) }
}

proof fn lane_is_rounded(columns: Columns, exponents: Exponents, i: Int, value: F64) {
  spec (digits, multiplier, biased) =
    (columns[digits_column][i], columns[multipliers_column][i], columns[biased_column][i])

  require has_factor(columns, exponents, i),
    rounding.is_rounded_lane(value, digits, multiplier, biased)

  claim value.bits() == number_at(columns, exponents, i)
}
