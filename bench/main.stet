// Times a stream of made-up coordinates in each style. The argument says how many millions.

import io
import ./coordinates { Style }

fn main() -> u8 {
  [argument] = Env.args() else return io.report(2, "usage: bench MILLIONS")
  millions = argument.to_int() else return io.report(2, "MILLIONS has to be a whole number")
  if millions < 1 { return io.report(2, "MILLIONS has to be at least 1") }

  for style in Style.all {
    sample = coordinates.sample(style)
    seconds = sample.time(millions).float_seconds()
    nanoseconds = 1e9 * seconds / F64(millions) / F64(coordinates.sample_size)
    megabytes = F64(sample.text.size) * F64(millions) / 1e6
    Console.print(
      style.example.pad_start(24)
        + "{seconds.to_fixed(2).pad_start(8)} s"
        + "{nanoseconds.to_fixed(1).pad_start(7)} ns each"
        + "{(megabytes / seconds).to_fixed(0).pad_start(6)} MB/s"
    )
  }

  0
}
