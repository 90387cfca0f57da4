// Reads the x, y and z of each atom from standard input, and prints the box that holds them all.
// The arguments name the input's format, and may give a power of ten. With none, it's just numbers.

import doubles { Field, Layout, UnitPower }
import io

const axes = ["x", "y", "z"]

type Extent {
  count: Int = 0,
  low: [F64; 3] = [F64.infinity(); 3],
  high: [F64; 3] = [-F64.infinity(); 3],
}

fn Extent.add(edit self, coordinate: F64) {
  axis = @count % 3
  @low[axis] = min(@low[axis], coordinate)
  @high[axis] = max(@high[axis], coordinate)
  @count += 1
}

fn Extent.add_atom(edit self, coordinates: [F64]) {
  for coordinate in coordinates { @add(coordinate) }
}

// Returns none unless the arguments are a format, and then perhaps a power.
fn layout_for(arguments: [Str]) -> Layout? {
  [.., "power", text] = arguments else return format_layout(arguments, 0)
  power = try UnitPower.of(try text.to_int())
  format_layout(arguments[..arguments.size - 2], power)
}

fn format_layout(arguments: [Str], power: UnitPower) -> Layout? {
  match arguments {
    ["pdb"] => {
      fields = [Field.columns(31, 38), :columns(39, 46), :columns(47, 54)]
      Layout(fields, ["ATOM", "HETATM"], power: power)
    }
    ["xyz"] => Layout([:word(2), :word(3), :word(4)], skip: 2, power: power)
    ["cif", place] if place.to_int() is some(x) and 1 <= x <= Int.max_value() - 2 => {
      Layout([:word(x), :word(x + 1), :word(x + 2)], ["ATOM", "HETATM"], power: power)
    }
    else => none
  }
}

fn read_numbers() -> Extent {
  var extent = Extent {}, stream = doubles.Stream()
  while io.read_stdin_chunk() is some(chunk) { stream.push(chunk, value => extent.add(value)) }
  stream.finish(value => extent.add(value))
  extent
}

fn read_atoms(take layout: Layout) -> Extent {
  var extent = Extent {}, stream = doubles.RecordStream(layout)
  while io.read_stdin_chunk() is some(chunk) {
    stream.push(chunk, (_, atom) => extent.add_atom(atom))
  }

  stream.finish((_, atom) => extent.add_atom(atom))
  extent
}

fn main() -> u8 {
  arguments = Env.args()
  extent = if arguments.is_empty() {
    read_numbers()
  } else if layout_for(arguments.map(argument => argument[..])) is some(layout) {
    read_atoms(layout)
  } else {
    return io.report(
      2,
      "usage: demo [(pdb | xyz | cif N) [power P]], where x is word N, from 1, and P is -30 to 30",
    )
  }

  if extent.count % 3 != 0 { return io.report(1, "the last atom lacks a coordinate") }
  Console.print((extent.count / 3).with_noun("atom", "atoms"))
  if extent.count > 0 {
    for i, axis in axes {
      Console.print("{axis} from {extent.low[i]} to {extent.high[i]}")
    }
  }

  0
}
