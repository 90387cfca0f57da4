// Times made-up coordinates in each style, then in tiny chunks, and then as records. The argument
// says how many millions make a tenth of the usual load, so 30 gives 300 million.

import io
import ./atoms { Format }
import ./coordinates { Style }

fn report(label: Str, millions: Int, elapsed: Duration) {
  seconds = elapsed.float_seconds()
  nanoseconds = 1e9 * seconds / F64(millions) / F64(coordinates.sample_size)
  Console.print(
    label.pad_end(26)
      + "{"{millions}".pad_start(5)} million"
      + "{seconds.to_fixed(3).pad_start(8)} s"
      + "{nanoseconds.to_fixed(2).pad_start(8)} ns each"
  )
}

fn main() -> u8 {
  [argument] = Env.args() else return io.report(2, "usage: bench MILLIONS")
  millions = argument.to_int() else return io.report(2, "MILLIONS has to be a whole number")
  if millions < 1 { return io.report(2, "MILLIONS has to be at least 1") }

  var total = 0s
  for style in Style.all.filter(style => style.share > 0) {
    elapsed = coordinates.sample(style).time(style.share * millions)
    report(style.example, style.share * millions, elapsed)
    total += elapsed
  }

  report("The usual load", 10 * millions, total)

  Console.print("")
  few = millions.ceil_div(10)
  for style in Style.all.filter(style => style.share == 0) {
    report(style.example, few, coordinates.sample(style).time(few))
  }

  sample = coordinates.sample(:three_places)
  for chunk_size in [7, 24, 100, 500, 4096] {
    report("-12.345, {chunk_size} bytes a chunk", few, sample.time(few, chunk_size))
  }

  Console.print("")
  for format in Format.all {
    file = atoms.file(format)
    report(
      "{format.title} records",
      millions,
      file.time(millions, input => atoms.as_records(input)),
    )
    report(
      "{format.title}, 4096 bytes a chunk",
      millions,
      file.time(millions, input => atoms.as_records(input, 4096)),
    )
    if format is :pdb {
      report("PDB by hand", millions, file.time(millions, atoms.pdb_by_hand))
    }

    report(
      "{format.title} in nanometres",
      millions,
      atoms.file(format, power: -1).time(millions, input => atoms.as_records(input)),
    )
  }

  0
}
