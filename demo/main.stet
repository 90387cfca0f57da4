// Reads the x, y and z of each atom from standard input, and prints the box that holds them all.

import doubles
import io

const axes = ["x", "y", "z"]

type Extent {
  count: Int = 0,
  low: [F64; 3] = [F64.infinity(); 3],
  high: [F64; 3] = [-F64.infinity(); 3],
}

fn Extent.add(edit self, coordinate: F64) {
  axis = @count % 3
  @low[axis] = min(@low[axis], coordinate)
  @high[axis] = max(@high[axis], coordinate)
  @count += 1
}

fn main() -> u8 {
  var extent = Extent {}, stream = doubles.Stream()
  while io.read_stdin_chunk() is some(chunk) { stream.push(chunk, value => extent.add(value)) }
  stream.finish(value => extent.add(value))

  if extent.count % 3 != 0 { return io.report(1, "the last atom lacks a coordinate") }
  Console.print((extent.count / 3).with_noun("atom", "atoms"))
  if extent.count > 0 {
    for i, axis in axes {
      Console.print("{axis} from {extent.low[i]} to {extent.high[i]}")
    }
  }

  0
}
