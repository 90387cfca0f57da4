// The hot path of a stream. It takes a few hundred numbers through four short loops, none of which
// has a branch that depends on one number:
//
// 1. Tag where the numbers start and end, 64 bytes at a time.
// 2. Copy a few words of each into arrays, so that a vector can hold the same word of eight.
// 3. Check and combine their digits, eight numbers at a time.
// 4. Round and visit them, eight at a time.
//
// A lane never counts white space in its number's length, and so can't reach into another number.
// If the lengths add up to all the bytes that aren't white space, every number was therefore read
// whole. If they don't, the batch is declined before anything has been visited. tags.stet
// proves that.

part proofs/batch

import masks
import ./exact { nearest_signed }
import ./fixed { Format, Shape }
import ./floats
import ./lanes { Row }
import ./numerals { byte_at }
import ./packed
import ./ragged
import ./rounding { Decimals, LaneExponent, has_sign_bit }
import ./significand
import ./spacing { are_numbers, is_space }
import ./tags { Tag, count_before, is_filled, is_found, is_mask, is_rest_of_mask, position }
import ./visits { Visits }
import ./white_space { is_white_space }

const window_size = 64
const max_windows = 128
const prefetch_distance = 4096

pub const margin = tags.margin

// A batch needs this much text from where it starts.
pub const min_text_size = window_size + margin

// No window is added once there are this many numbers.
const enough = 256

// The last window takes the count past `enough`, and rounding runs two rows ahead.
const capacity = enough + window_size + 2 * lanes.count

// Once the words in the columns have been read, these take their place.
const digits_column = 0
const multipliers_column = 1
const biased_column = 2

type Columns = [[u64; capacity]; 4]
type Exponents = [LaneExponent; capacity]
type Count = Int where 0 <= it < enough + window_size
type WindowCount = Int where 0 <= it <= max_windows

// These say where each column's word starts, from a number's tag.
type Offset = Int where -margin <= it <= margin - 8
type Offsets = [Offset; 4]

pub type Batch {
  window_count: WindowCount = 0,
  // Each has a bit for each byte of a window. A number's end is the byte after it.
  starts: [u64; max_windows] = [0; max_windows],
  ends: [u64; max_windows] = [0; max_windows],
  count: Count = 0,
  // This is the size of the windows, without a number that they cut.
  size: Int = 0,
  // This is how many of those bytes aren't white space.
  filled_size: Int = 0,
  // Each holds the same word of every number.
  columns: Columns = [[0; capacity]; 4],
  exponents: Exponents = [0; capacity],
  values: [F64; capacity] = [0.0; capacity],
}

pub fn Batch.new() -> Batch { Batch {} }

// These are the bits of the nearest double to each number that has been read.
pub spec fn Batch.numbers(self) -> [Int] { numbers_in(@columns, @exponents, @count) }

pub spec fn Batch.is_ready(self) -> Bool { have_factors(@columns, @exponents, 0, @count) }

// Reads the next numbers from a position that follows white space, and returns another such
// position. Returns none if any of them is malformed, or only unusual.
pub fn Batch.read(edit self, text: [u8], from: Size) -> Size? {
  require margin <= from, from + min_text_size <= text.size
  claim if result is some(end) { from < end <= text.size and @is_ready() }
  claim if result is some(end) and is_space(byte_at(text, from - 1)) {
    are_numbers(text, from, end, @numbers()) and is_space(byte_at(text, end - 1))
  }

  claim never panics

  padded = text[from - margin..]
  @tag(padded)
  if @size <= 0 { return none }
  proof spacing.same_bytes_go_alike(spacing.Progress {}, padded, margin, text, from, @size)
  if @first_format(text[from..]) is some(format) and @read_fixed(padded, format) {
    return from + @size
  }

  if @read_ragged(padded) { from + @size } else { none }
}

// Visits the numbers of a `read` that succeeded. The visitor's work is in the same loop as the
// rounding of later numbers, so that the processor can do both at once.
pub simd fn Batch.visit_each(edit self, edit visits: Visits, visit: fn(edit Visits, F64)) {
  spec is_covered = floats.are_ieee() and (old self).is_ready()
  spec numbers = (old self).numbers()
  claim if is_covered { visits.numbers() == (old visits).numbers() + numbers }

  count = @count
  @round(0)
  @round(lanes.count)
  var at: Size = 0
  while at + lanes.count <= count {
    invariant if is_covered { @are_rounded(at, at + 2 * lanes.count) }
    invariant if is_covered { visits.numbers() == (old visits).numbers() + numbers[..at] }

    @round(at + 2 * lanes.count)
    for k in 0..lanes.count {
      invariant if is_covered {
        visits.numbers() == (old visits).numbers() + numbers[..at + k]
      }

      visit(edit visits, @values[at + k])
    }

    at += lanes.count
  }

  for i in at..count {
    invariant if is_covered { visits.numbers() == (old visits).numbers() + numbers[..i] }

    visit(edit visits, @values[i])
  }
}

inline fn Batch.round(edit self, at: Size) {
  require at + lanes.count <= capacity
  claim if floats.are_ieee() and @is_ready() { @are_rounded(at, at + lanes.count) }
  claim every i in 0..at { identical(@values[i], (old @values)[i]) }
  claim never panics

  (values, doubts) = rounding.nearest_in_lanes(
    lanes.row(k => @columns[digits_column][at + k]),
    lanes.row(k => @columns[multipliers_column][at + k]),
    lanes.row(k => @columns[biased_column][at + k]),
  )

  for k in 0..lanes.count { @values[at + k] = values[k] }
  prove every i in at..min(at + lanes.count, @count) {
    if floats.are_ieee() and @is_ready() and not has_bit(doubts, i - at) { @is_rounded(i) }
  } by {
    lane_is_rounded(@columns, @exponents, i, values[i - at])
  }

  if doubts != 0 { @settle(at, doubts) }
}

// Rounds exactly each of a row's lanes that has a bit in `doubts`.
fn Batch.settle(edit self, at: Size, doubts: u64) {
  claim every i in 0..capacity {
    if i < @count and has_bit(doubts, i - at) {
      @is_rounded(i)
    } else {
      identical(@values[i], (old @values)[i])
    }
  }

  claim never panics

  var rest = doubts
  while rest != 0 {
    invariant every k in 0..64 { has_bit(doubts, k) or not has_bit(rest, k) }
    invariant every i in 0..capacity {
      if i < @count and has_bit(doubts, i - at) and not has_bit(rest, i - at) {
        @is_rounded(i)
      } else {
        identical(@values[i], (old @values)[i])
      }
    }

    i = at + masks.first_set_bit(rest)
    if i >= @count { return }
    rest = masks.clear_first_set_bit(rest)
    bits = significand.nearest_to_group(@columns[digits_column][i], @exponents[i])
    @values[i] = rounding.with_sign(bits, has_sign_bit(@columns[biased_column][i]))
  }
}

// Tags as many whole windows as it needs. `padded` starts `margin` bytes before the first.
simd fn Batch.tag(edit self, padded: [u8]) {
  require padded.size >= margin + min_text_size
  claim @has_tagged(padded)
  claim never panics

  text = padded[margin..padded.size - margin]
  var window_count: WindowCount = 0, count: Count = 0, filled_size = 0, filled = u64(0)
  while window_count < min(text.size / window_size, max_windows) and count < enough {
    spec at = window_size * window_count

    invariant at <= text.size, count == count_before(padded, :end, at)
    invariant filled_size == count_before(padded, :filled, at)

    // Each window so far has its tags, and the last one's top bit is carried into the next.
    invariant are_masks(@starts, window_count, padded, :start)
      and are_masks(@ends, window_count, padded, :end)
      and filled >> 63 == Int(is_filled(padded, at - 1))

    text.prefetch(window_size * window_count + prefetch_distance)
    var window = [u8(0); window_size]
    for i in 0..window_size { window[i] = text[window_size * window_count + i] }
    carried = filled >> 63
    filled = masks.bitmask_x64(i => not is_white_space(window[i]))
    follows_filled = (filled <<% 1) | carried
    ends = ~filled & follows_filled
    proof {
      tags.masks_follow(filled, carried, padded, at)
      tags.mask_is_counted(filled, padded, :filled, at)
      tags.mask_is_counted(ends, padded, :end, at)
      one_more_mask(@starts, window_count, filled & ~follows_filled, padded, :start)
      one_more_mask(@ends, window_count, ends, padded, :end)
    }

    @starts[window_count] = filled & ~follows_filled
    @ends[window_count] = ends
    count += ends.count_ones()
    filled_size += filled.count_ones()
    window_count += 1
  }

  proof tags.cut_is_counted(filled, padded, window_size * (window_count - 1))
  cut_size = (~filled).leading_zeros()
  @window_count = window_count
  @count = count
  @size = window_size * window_count - cut_size
  @filled_size = filled_size - cut_size
}

fn Batch.first_format(self, text: [u8]) -> Format? {
  claim never panics

  Format.of(try text.slice(masks.first_set_bit(@starts[0]), masks.first_set_bit(@ends[0])))
}

// This and `read_ragged` return whether each tag had one whole number.
simd fn Batch.read_fixed(edit self, padded: [u8], format: Format) -> Bool {
  proved require @has_tagged(padded)
  claim if result { @has_read(padded) and @is_ready() }
  claim never panics

  match format.shape {
    :short => @read_shape(padded, format, :short)
    :long => @read_shape(padded, format, :long)
    :scientific => @read_shape(padded, format, :scientific)
    :long_scientific => @read_shape(padded, format, :long_scientific)
  }
}

inline fn Batch.read_shape(edit self, padded: [u8], format: Format, shape: Shape) -> Bool {
  proved require @has_tagged(padded), shape == format.shape
  claim if result { @has_read(padded) and @is_ready() }
  claim never panics

  word_count = 1 + shape.tail_words
  offsets: Offsets = [
    -8 - format.tail_size,
    8 - 8 * word_count,
    16 - 8 * word_count,
    24 - 8 * word_count,
  ]
  spec source = Source {
    text: padded,
    tag: :end,
    offsets,
    word_count,
    has_factors: not shape.has_exponent,
  }

  @copy_words(padded, :end, shape.per_window, word_count, offsets, proof_only(source))

  var tally = Tally.new()
  for at in 0..@count by lanes.count {
    // The rows before `at` hold numbers, and the rest still hold words.
    invariant tally.taken.size == at, @is_partly_read(source, tally)

    row: Count = at  // A closure's proof only knows the types of what it captures.
    decimals = format.read(shape, (j, k) => @columns[j][row + k])
    proof fixed_row_is_right(format, source, @columns, at, decimals)
    @store(at, decimals, edit tally, proof_only(source))
  }

  is_read = @adds_up(tally, proof_only(source))
  if shape.has_exponent { @look_up_factors() }
  is_read
}

// Fills in each number's Factor, keeping its sign bit.
inline fn Batch.look_up_factors(edit self) {
  proved require have_only_signs(@columns, 0, @count)
  claim @is_ready(), @numbers() == (old self).numbers()
  claim never panics

  for at in 0..@count by lanes.count {
    invariant have_factors(@columns, @exponents, 0, min(at, @count)),
      have_only_signs(@columns, at, @count)

    var multipliers = [u64(0); lanes.count], biased = [u64(0); lanes.count]
    for k in 0..lanes.count {
      factor = rounding.factor(@exponents[at + k])
      (multipliers[k], biased[k]) = (factor.multiplier, factor.biased)
    }

    spec before = @columns
    for k in 0..lanes.count { @columns[multipliers_column][at + k] = multipliers[k] }
    for k in 0..lanes.count { @columns[biased_column][at + k] |= biased[k] }
    prove every i in at..min(at + lanes.count, @count) {
      has_factor(@columns, @exponents, i)
        and has_sign_bit(@columns[biased_column][i]) == has_sign_bit(before[biased_column][i])
    } by {
      sign_takes_factor(before[biased_column][i], @exponents[i])
    }
  }
}

simd fn Batch.read_ragged(edit self, padded: [u8]) -> Bool {
  proved require @has_tagged(padded)
  claim if result { @has_read(padded) and @is_ready() }
  claim never panics

  offsets: Offsets = [0, 8, 16, 24]
  spec source = Source {
    text: padded,
    tag: :start,
    offsets,
    word_count: ragged.word_count,
    has_factors: true,
  }

  @copy_words(padded, :start, ragged.per_window, ragged.word_count, offsets, proof_only(source))

  var tally = Tally.new()
  for at in 0..@count by lanes.count {
    // The rows before `at` hold numbers, and the rest still hold words.
    invariant tally.taken.size == at, @is_partly_read(source, tally)

    decimals = ragged.read((j, k) => @columns[j][at + k])
    proof ragged_row_is_right(source, @columns, at, decimals)
    @store(at, decimals, edit tally, proof_only(source))
  }

  @adds_up(tally, proof_only(source))
}

// Each lane adds up the lengths of its numbers. Proofs also see every one of them, in order.
data Tally { lengths: Row, taken: ProofOnly<List<u64>> }

inline fn Tally.new() -> Tally { Tally { lengths: [0; lanes.count], taken: proof_only([]) } }

// Replaces the words of eight numbers with what was read from them.
inline fn Batch.store(
  edit self,
  at: Size,
  decimals: Decimals,
  edit tally: Tally,
  source: ProofOnly<Source>,
) {
  proved require at == tally.taken.size, at < @count, @is_partly_read(source, tally)
  proved require is_right_row(source, @columns, at, decimals)
  claim tally.taken.size == at + lanes.count, @is_partly_read(source, tally)
  claim never panics

  for k in 0..lanes.count { @columns[digits_column][at + k] = decimals.digits[k] }
  for k in 0..lanes.count { @exponents[at + k] = decimals.exponents[k] }
  for k in 0..lanes.count {
    @columns[multipliers_column][at + k] = decimals.multipliers[k]
  }

  for k in 0..lanes.count { @columns[biased_column][at + k] = decimals.biased[k] }

  // A lane's length is at most 256, so these sums never wrap.
  for k in 0..lanes.count { tally.lengths[k] +%= decimals.lengths[k] }
  tally.taken = proof_only(tally.taken + decimals.lengths)
  proof row_is_stored(
    source,
    @count,
    old @columns,
    old @exponents,
    old tally.taken,
    decimals,
    @columns,
    @exponents,
  )
  proof row_is_tallied(old tally.lengths, old tally.taken, decimals.lengths, tally.lengths)
}

inline fn Batch.adds_up(self, tally: Tally, source: ProofOnly<Source>) -> Bool {
  proved require @has_tagged(source.text), source.tag is :start | :end
  proved require @count <= tally.taken.size <= capacity, @is_partly_read(source, tally)
  claim if result { @has_read(source.text) }
  claim if source.has_factors { @is_ready() } else { have_only_signs(@columns, 0, @count) }
  claim never panics

  var total = u64(0)
  for length in tally.lengths { total +%= length }
  proof all_is_read(source, @count, @columns, @exponents, tally.taken, @size)
  prove total == row_total(tally.lengths)
  total == 8 * @filled_size
}

// Copies some words from near each start or each end. A window's first `usual_count` are copied
// whether it has that many or not, since a branch on how many it has would be mispredicted.
inline fn Batch.copy_words(
  edit self,
  padded: [u8],
  tag: Tag,
  usual_count: Int,
  word_count: Int,
  offsets: Offsets,
  source: ProofOnly<Source>,
) {
  require padded.size >= window_size * @window_count + 2 * margin
  proved require @has_tagged(padded),
    tag is :start | :end,
    0 <= usual_count <= 8,
    1 <= word_count <= 4
  proved require source.text == padded, source.tag == tag, source.copies(offsets, word_count)
  claim is_read_so_far(source, @count, @columns, @exponents, [])
  claim never panics

  proof tags.tags_alternate(padded, window_size * @window_count)
  var count: Size = 0
  for index in 0..@window_count {
    invariant count == count_before(padded, tag, window_size * index),
      are_copied(source, @columns, 0, count)

    window = padded[window_size * index..][..window_size + 2 * margin]
    var rest = if tag is :start { @starts[index] } else { @ends[index] }, at = count
    proof {
      prove is_mask(rest, padded, tag, window_size * index) by {
        mask_at(if tag is :start { @starts } else { @ends }, @window_count, padded, tag, index)
      }

      tags.mask_is_counted(rest, padded, tag, window_size * index)
      tags.counts_grow(padded, tag, window_size * index + window_size, window_size * @window_count)
    }

    count += rest.count_ones()
    spec place = Place { source, start: window_size * index }
    copy_next(
      edit @columns,
      at,
      window,
      edit rest,
      usual_count,
      word_count,
      offsets,
      proof_only(place),
    )
    at += usual_count
    while rest != 0 {
      invariant place.is_copied_to(@columns, at, rest)
      decreases rest

      copy_next(edit @columns, at, window, edit rest, 3, word_count, offsets, proof_only(place))
      at += 3
    }
  }

  // The lanes after the last number get a word in which nothing can be read.
  spec copied = @columns
  for k in 0..lanes.count { @columns[0][@count + k] = 0 }
  proof nothing_is_read_yet(source, @count, copied, @columns, @exponents)
}

inline fn copy_next(
  edit columns: Columns,
  at: Size,
  window: [u8],
  edit rest: u64,
  tag_count: Int,
  word_count: Int,
  offsets: Offsets,
  place: ProofOnly<Place>,
) {
  proved require tag_count >= 0, at + tag_count <= capacity, 0 <= word_count <= 4
  proved require place.source.copies(offsets, word_count), place.is_window(window)
  proved require place.is_copied_to(columns, at, rest)
  claim place.is_copied_to(columns, at + tag_count, rest)
  claim tag_count == 0 or rest == 0 or rest < old rest
  claim never panics

  for i in 0..tag_count {
    invariant place.is_copied_to(columns, at + i, rest), i == 0 or rest == 0 or rest < old rest

    spec (before, tagged) = (columns, rest)
    bit = masks.first_set_bit(rest)
    rest = masks.clear_first_set_bit(rest)
    for j in 0..word_count {
      columns[j][at + i] = window[margin + offsets[j]..].load_le64(bit)
    }

    proof one_more_is_copied(place, window, before, columns, at + i, tagged)
  }
}
