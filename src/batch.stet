// The hot path of a stream. It takes a few hundred numbers through four short loops, none of which
// has a branch that depends on one number:
//
// 1. Mark where the numbers start and end, 64 bytes at a time.
// 2. Copy a few words of each into arrays, so that a vector can hold the same word of eight.
// 3. Check and combine their digits, eight numbers at a time.
// 4. Round and visit them, eight at a time.
//
// A lane never counts white space in its number's length, and so can't reach into another number.
// If the lengths add up to all the bytes that aren't white space, every number was therefore read
// whole. If they don't, the batch is declined before anything has been visited.

import masks
import ./fixed { Format, Layout }
import ./lanes
import ./ragged
import ./rounding { Decimals, LaneExponent }
import ./significand
import ./windows

const window_size = 64
const max_windows = 128
const prefetch_distance = 4096

// The words that are copied for a number reach at most this far outside its window.
pub const margin = 32

// A batch needs this much text from where it starts.
pub const min_text_size = window_size + margin

// No window is added once there are this many numbers.
const enough = 256

// The last window takes the count past `enough`, and rounding runs two rows ahead.
const capacity = enough + window_size + 2 * lanes.count

// Once the words in the columns have been read, these take their place.
const digits_column = 0
const powers_column = 1
const fields_column = 2

type Columns = [[u64; capacity]; 4]
type Count = Int where 0 <= it < enough + window_size
type WindowCount = Int where 0 <= it <= max_windows
type Offset = Int where -margin <= it <= margin - 8

pub type Batch {
  window_count: WindowCount = 0,
  // Each has a bit for each byte of a window. A number's end is the byte after it.
  starts: [u64; max_windows] = [0; max_windows],
  ends: [u64; max_windows] = [0; max_windows],
  count: Count = 0,
  // This is how many of the bytes aren't white space.
  filled_size: Int = 0,
  // Each holds the same word of every number.
  columns: Columns = [[0; capacity]; 4],
  exponents: [LaneExponent; capacity] = [0; capacity],
  values: [F64; capacity] = [0.0; capacity],
}

pub fn Batch.new() -> Batch { Batch {} }

// Reads the next numbers from a position that isn't inside one, and returns another such position.
// Returns none if any of them is malformed, or only unusual.
pub fn Batch.read(edit self, text: [u8], from: Size) -> Size? {
  require margin <= from, from + min_text_size <= text.size
  claim if result is some(end) { end > from }

  size = @mark(text[from..text.size - margin])
  if size <= 0 { return none }
  padded = text[from - margin..]
  if @first_format(text[from..]) is some(format) and @read_fixed(padded, format) {
    return from + size
  }

  if @read_ragged(padded) { from + size } else { none }
}

// Visits the numbers of a `read` that succeeded. The visitor's work is in the same loop as the
// rounding of later numbers, so that the processor can do both at once.
pub simd fn Batch.visit_each(edit self, visit: fn(F64)) {
  count = @count
  @round(0)
  @round(lanes.count)
  var at: Size = 0
  while at + lanes.count <= count {
    @round(at + 2 * lanes.count)
    for k in 0..lanes.count { visit(@values[at + k]) }
    at += lanes.count
  }

  for i in at..count { visit(@values[i]) }
}

inline fn Batch.round(edit self, at: Size) {
  (values, doubts) = rounding.nearest_in_lanes(
    lanes.row(k => @columns[digits_column][at + k]),
    lanes.row(k => @columns[powers_column][at + k]),
    lanes.row(k => @columns[fields_column][at + k]),
  )

  for k in 0..lanes.count { @values[at + k] = values[k] }
  if doubts != 0 { @settle(at, doubts) }
}

// Rounds exactly each of a row's lanes that has a bit in `doubts`.
fn Batch.settle(edit self, at: Size, doubts: u64) {
  var rest = doubts
  while rest != 0 {
    i = at + masks.first_set_bit(rest)
    if i >= @count { return }
    rest = masks.clear_first_set_bit(rest)
    bits = significand.nearest_to_group(@columns[digits_column][i], @exponents[i])
    @values[i] = F64.from_bits(bits).copysign(@values[i])
  }
}

// Marks as many whole windows as it needs. Returns their size, without a number that they cut.
simd fn Batch.mark(edit self, text: [u8]) -> Int {
  var window_count: WindowCount = 0, count: Count = 0, filled_size = 0, filled = u64(0)
  while window_count < min(text.size / window_size, max_windows) and count < enough {
    text.prefetch(window_size * window_count + prefetch_distance)
    var window = [u8(0); window_size]
    for i in 0..window_size { window[i] = text[window_size * window_count + i] }
    carried = filled >> 63
    filled = masks.bitmask_x64(i => not windows.is_white_space(window[i]))
    follows_filled = (filled <<% 1) | carried
    ends = ~filled & follows_filled
    @starts[window_count] = filled & ~follows_filled
    @ends[window_count] = ends
    count += ends.count_ones()
    filled_size += filled.count_ones()
    window_count += 1
  }

  cut_size = (~filled).leading_zeros()
  @window_count = window_count
  @count = count
  @filled_size = filled_size - cut_size
  window_size * window_count - cut_size
}

fn Batch.first_format(self, text: [u8]) -> Format? {
  Format.of(try text.slice(masks.first_set_bit(@starts[0]), masks.first_set_bit(@ends[0])))
}

// `padded` starts `margin` bytes before the first window.
simd fn Batch.read_fixed(edit self, padded: [u8], format: Format) -> Bool {
  match format.layout {
    :short => @read_layout(padded, format, :short)
    :long => @read_layout(padded, format, :long)
    :scientific => @read_layout(padded, format, :scientific)
    :long_scientific => @read_layout(padded, format, :long_scientific)
  }
}

inline fn Batch.read_layout(edit self, padded: [u8], format: Format, layout: Layout) -> Bool {
  head = -8 - format.tail_size
  word_count = 1 + layout.tail_words
  copy_words(edit @columns, padded, @ends[..@window_count], layout.per_window, word_count, j => {
    if j == 0 { head } else { 8 * (j - word_count) }
  })

  is_read = @read_columns((columns, at) => format.read(layout, (j, k) => columns[j][at + k]))
  if layout.has_exponent { @look_up_factors() }
  is_read
}

// Fills in each number's Factor, keeping the sign that's in its field.
inline fn Batch.look_up_factors(edit self) {
  for at in 0..@count by lanes.count {
    var powers = [u64(0); lanes.count], fields = [u64(0); lanes.count]
    for k in 0..lanes.count {
      factor = rounding.factor(@exponents[at + k])
      (powers[k], fields[k]) = (factor.power, factor.field)
    }

    for k in 0..lanes.count { @columns[powers_column][at + k] = powers[k] }
    for k in 0..lanes.count { @columns[fields_column][at + k] |= fields[k] }
  }
}

simd fn Batch.read_ragged(edit self, padded: [u8]) -> Bool {
  starts = @starts[..@window_count]
  copy_words(edit @columns, padded, starts, ragged.per_window, ragged.word_count, j => 8 * j)
  @read_columns((columns, at) => ragged.read((j, k) => columns[j][at + k]))
}

// Replaces the words in the columns with what's read from them, eight numbers at a time. Returns
// whether each was one whole number.
inline fn Batch.read_columns(edit self, read: fn(Columns, Size) -> Decimals) -> Bool {
  // The lanes after the last number get a word in which nothing can be read.
  for k in 0..lanes.count { @columns[0][@count + k] = 0 }

  // A lane's length is under 512, so these sums never wrap.
  var lengths = [u64(0); lanes.count]
  for at in 0..@count by lanes.count {
    decimals = read(@columns, at)
    for k in 0..lanes.count { @columns[digits_column][at + k] = decimals.digits[k] }
    for k in 0..lanes.count { @exponents[at + k] = decimals.exponents[k] }
    for k in 0..lanes.count { @columns[powers_column][at + k] = decimals.powers[k] }
    for k in 0..lanes.count { @columns[fields_column][at + k] = decimals.fields[k] }
    for k in 0..lanes.count { lengths[k] +%= decimals.lengths[k] }
  }

  var total = u64(0)
  for length in lengths { total +%= length }
  total == 8 * @filled_size
}

// Copies some words from near each mark. A window's first `usual_count` marks are copied whether it
// has that many or not, since a branch on how many it has would be mispredicted.
inline fn copy_words(
  edit columns: Columns,
  padded: [u8],
  marks: [u64],
  usual_count: Int,
  word_count: Int,
  offset: fn(Int) -> Offset,
) {
  require padded.size >= window_size * marks.size + 2 * margin

  var count: Size = 0
  for start in 0..window_size * marks.size by window_size {
    window = padded[start..][..window_size + 2 * margin]
    var rest = marks[start / window_size], at = count
    count += rest.count_ones()
    copy_next(edit columns, at, window, edit rest, usual_count, word_count, offset)
    at += usual_count
    while rest != 0 {
      copy_next(edit columns, at, window, edit rest, 3, word_count, offset)
      at += 3
    }
  }
}

inline fn copy_next(
  edit columns: Columns,
  at: Size,
  window: [u8],
  edit marks: u64,
  mark_count: Int,
  word_count: Int,
  offset: fn(Int) -> Offset,
) {
  for i in 0..mark_count {
    mark = masks.first_set_bit(marks)
    marks = masks.clear_first_set_bit(marks)
    for j in 0..word_count {
      columns[j][at + i] = window[margin + offset(j)..].load_le64(mark)
    }
  }
}
