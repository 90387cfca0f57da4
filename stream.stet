// Reads a stream of plain numbers: in batches where it can, and otherwise one at a time.

part of doubles

// In a smaller chunk, setting up a batch takes longer than it saves.
const min_batched_size = 384

// These are in bytes. Text that suits no batch soon wastes almost no time on trying them.
const min_backoff = 2048
const max_backoff = 262_144

// Parses numbers that are separated by white space, from chunks that may be cut anywhere. It takes
// the same small amount of memory, however long a number is.
pub unique type Stream {
  // This is how many bytes have been pushed, including all of the current chunk.
  size: Size = 0,
  // This is a number that ran up to the end of the last chunk.
  unfinished: Scanner? = none,
  refusal: Malformed? = none,
  // After a batch is declined, this many bytes are read singly before another is tried. It doubles
  // each time, until one succeeds.
  backoff: Size = 0,
  // This is the offset at which those bytes end.
  next_batch: Int = 0,
  // This is how many bytes were read in batches. No answer shows that, so tests look here.
  batched_size: Size = 0,
  visits: Visits = Visits(),
} where next_batch >= 0
  claim if @unfinished is some(scanner) {
    scanner.count() <= @size and scanner.reading().stage is not :start and @refusal is none
  }

  claim if @refusal is some(refusal) { refusal.found is not none }

// This is what the stream has made of its input. Its numbers are those that have been visited.
internal spec fn Stream.progress(self) -> Progress { @progress_at(@size) }

spec fn Stream.progress_at(self, size: Int) -> Progress {
  numbers = @visits.numbers()
  if @refusal is some(refusal) {
    return Progress { size: refusal.position, numbers, refused: refusal.found }
  }

  if @unfinished is some(scanner) {
    return Progress { size, numbers, reading: scanner.reading() }
  }

  Progress { size, numbers }
}

pub fn Stream.new() -> Stream {
  claim result.progress() == Progress {}, result.size == 0

  Stream {}
}

// Calls `visit` with each number that the chunk completes. If it fails, all the numbers before the
// malformed one have been visited, and every later call fails in the same way. A position counts
// from the start of the first chunk.
pub fn Stream.push(edit self, chunk: [u8], visit: fn(F64)) fails Malformed {
  spec before = (old self).progress()
  claim if floats.are_ieee() { @progress() == before.read(chunk, 0, chunk.size) }
  claim fails == (@progress().refused is not none)
  claim if fails malformed { malformed.is_fault_of(@progress()) }
  claim fails == (@refusal is not none)
  claim if old @refusal is not none { @refusal == old @refusal }

  // It only gives up once it has been given more bytes than a position can count.
  claim @size <= old @size + chunk.size
  claim before positions_ran_out { old @size + chunk.size > 1 << 56 }

  if @refusal is some(refusal) { fail refusal }
  if chunk.size > Size.largest() - @size { positions_ran_out() }
  @size += chunk.size
  @read_chunk(chunk, proof_only(before), (edit visits, value) => visits.visit(value, visit))
}

// Ends the input. If no white space followed the last number, it's only visited now.
pub fn Stream.finish(take self, visit: fn(F64)) fails Malformed {
  claim succeeds == @progress().can_finish()
  claim if fails malformed { malformed.is_fault_of(@progress()) }
  claim if old @refusal is not none { fails }
  claim positions_ran_out never called

  // The last number is neither lost nor given twice.
  spec last = (old self).progress().reading
  claim Visits.visit.calls.size == Int(last.is_complete())
  claim before Visits.visit(_, value) { value.bits() == last.bits() }

  @visit_last(visit)
}

// This is apart from `finish`, so that it can say what has been visited in the end.
fn Stream.visit_last(edit self, visit: fn(F64)) fails Malformed {
  spec before = (old self).progress()
  claim succeeds == before.can_finish(), @visits.numbers() == before.all_numbers()
  claim if fails malformed { malformed.is_fault_of(before) }

  if @refusal is some(refusal) { fail refusal }
  scanner = @unfinished else return
  @visits.visit(scanner.value() else fail Malformed { position: @size, found: none }, visit)
}

// Each of the functions below is given the progress from `before` the chunk. This says that the
// stream has gone on from that as far as a position.
spec fn Stream.has_reached(self, before: Progress, chunk: [u8], at: Int) -> Bool {
  not floats.are_ieee() or @progress_at(@size - chunk.size + at) == before.read(chunk, 0, at)
}

// Says that it's between numbers, unless the chunk has ended.
spec fn Stream.can_go_on(self, chunk: [u8], at: Int) -> Bool {
  @refusal is none
    and at <= chunk.size <= @size
    and (at == chunk.size
      or (@unfinished is none and (at == 0 or is_space(byte_at(chunk, at - 1)))))
}

// Visits the numbers that a chunk completes. `size` already counts the chunk.
inline fn Stream.read_chunk(
  edit self,
  chunk: [u8],
  before: ProofOnly<Progress>,
  visit: fn(edit Visits, F64),
) {
  proved require @refusal is none, chunk.size <= @size, @has_reached(before, chunk, 0)
  proved require if @unfinished is some(scanner) { scanner.count() <= @size - chunk.size }
  claim @has_reached(before, chunk, chunk.size)
  claim if fails malformed { @refusal == malformed } else { @refusal is none }

  var at: Size = 0
  if @unfinished.take() is some(scanner) { at = @scan(scanner, chunk, 0, before, visit) }
  if chunk.size >= min_batched_size { at = @read_batches(chunk, at, before, visit) }
  _ = @read_singly(chunk, at, chunk.size, before, visit)
}

// Visits the numbers from a position that isn't inside one, and returns where it stopped, which is
// near the end of the chunk.
fn Stream.read_batches(
  edit self,
  chunk: [u8],
  from: Size,
  before: ProofOnly<Progress>,
  visit: fn(edit Visits, F64),
) -> Size {
  require chunk.size >= batch.margin
  proved require @can_go_on(chunk, from), @has_reached(before, chunk, from)
  claim if succeeds {
    @can_go_on(chunk, result) and @has_reached(before, chunk, result)
  }

  claim if fails malformed {
    @refusal == malformed and @has_reached(before, chunk, chunk.size)
  }

  var numbers = Batch()
  offset = @size - chunk.size
  first_batch = (@next_batch - offset).clamp(batch.margin, chunk.size)
  var at = @read_singly(chunk, from, first_batch, before, visit)
  while at + batch.min_text_size <= chunk.size {
    invariant at >= batch.margin, @can_go_on(chunk, at), @has_reached(before, chunk, at)

    if numbers.read(chunk, at) is some(end) {
      proof if floats.are_ieee() {
        spacing.takes_numbers(before, chunk, 0, at, end, numbers.numbers())
      }

      numbers.visit_each(edit @visits, visit)
      @batched_size.add_capped(end - at)
      at = end
      @backoff = 0
    } else {
      @backoff = (2 * @backoff).clamp(min_backoff, max_backoff)
      @next_batch = offset + at + @backoff
      at = @read_singly(chunk, at, min(at + @backoff, chunk.size), before, visit)
    }
  }

  at
}

// Visits the numbers from a position that isn't inside one, at least as far as `until`. Returns
// where it stopped.
fn Stream.read_singly(
  edit self,
  chunk: [u8],
  from: Size,
  until: Size,
  before: ProofOnly<Progress>,
  visit: fn(edit Visits, F64),
) -> Size {
  require until <= chunk.size
  proved require @can_go_on(chunk, from), @has_reached(before, chunk, from)
  claim if succeeds { result >= until }
  claim if succeeds {
    @can_go_on(chunk, result) and @has_reached(before, chunk, result)
  }

  claim if fails malformed {
    @refusal == malformed and @has_reached(before, chunk, chunk.size)
  }

  var at = from
  while at < until {
    invariant @can_go_on(chunk, at), @has_reached(before, chunk, at)

    spec start = at
    at = windows.read_numbers(chunk, at, until, edit @visits, visit)
    proof if floats.are_ieee() {
      spacing.takes_numbers(before, chunk, 0, start, at, spacing.numbers_in(chunk, start, at))
    }

    if at < until { at = @scan(Scanner(), chunk, at, before, visit) }
  }

  at
}

// Reads the rest of one number and the byte that ends it, or as much as the chunk has. Returns the
// position after that.
fn Stream.scan(
  edit self,
  take scanner: Scanner,
  chunk: [u8],
  start: Size,
  before: ProofOnly<Progress>,
  visit: fn(edit Visits, F64),
) -> Size {
  spec reading = (old scanner).reading()
  spec so_far = Progress { ..(old self).progress_at(old @size - chunk.size + start), reading }
  require start <= chunk.size
  proved require @refusal is none, @unfinished is none, chunk.size <= @size
  proved require scanner.count() <= @size - chunk.size + start
  proved require reading.stage is not :start or (start < chunk.size and not is_space(chunk[start]))
  proved require not floats.are_ieee() or so_far == before.read(chunk, 0, start)
  claim if succeeds { result > start or result == chunk.size }
  claim if succeeds {
    @can_go_on(chunk, result) and @has_reached(before, chunk, result)
  }

  claim if fails malformed {
    @refusal == malformed and @has_reached(before, chunk, chunk.size)
  }

  end = scanner.read(chunk, start)
  proof {
    spacing.within_number(so_far, chunk, start, end)
    spacing.joins(before, chunk, 0, start, end)
    spacing.takes_byte(before, chunk, 0, end)
  }

  if end == chunk.size {
    @unfinished = scanner
    return end
  }

  if is_white_space(chunk[end]) and scanner.value() is some(value) {
    visit(edit @visits, value)
    return end + 1
  }

  proof if floats.are_ieee() { spacing.stays_refused(before, chunk, 0, end + 1, chunk.size) }
  refusal = Malformed { position: @size - chunk.size + end, found: chunk[end] }
  @refusal = refusal
  fail refusal
}
