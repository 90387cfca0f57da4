// Makes up files of atoms, and times reading them as records and by hand.

import doubles { Layout }
import random
import ./coordinates { mix, mix_pdb_line, pdb_head, pdb_tail, pdb_width, sample_size }

const atom_lines = ["ATOM".bytes, "HETATM".bytes]

pub table Format | title: Str {
  pdb            | "PDB"
  cif            | "mmCIF"
  xyz            | "XYZ"
}

pub fn Format.layout(self, power: Int) -> Layout {
  match self {
    :pdb => {
      Layout([:columns(31, 38), :columns(39, 46), :columns(47, 54)], atom_lines, power: power)
    }
    :cif => Layout([:word(11), :word(12), :word(13)], atom_lines, power: power)
    :xyz => Layout([:word(2), :word(3), :word(4)], skip: 2, power: power)
  }
}

// It has `sample_size` numbers, three to an atom, and a checksum like a Sample's. That's of the
// numbers times `10^power`.
pub data File { format: Format, power: Int, text: List<u8>, checksum: u64 }

pub fn file(format: Format, power: Int = 0) -> File {
  count = sample_size.ceil_div(3)
  var rng = random.new(1), text = copy "{count}\nMade up\n".bytes, checksum = u64(0)
  for serial in 1..=count {
    numbers = List.filled_by(
      3,
      _ => (500.0 * rng.float() - 250.0).to_fixed(if format is :xyz { 6 } else { 3 }),
    )
    for number in numbers {
      checksum = mix(checksum, "{number}e{power}".to_float() else panic("it's well formed"))
    }

    text.extend(line(format, serial, numbers))
  }

  File { format, power, text, checksum }
}

fn line(format: Format, serial: Int, numbers: [Text]) -> Text {
  match format {
    :pdb => pdb_head + numbers.map(number => number.pad_start(pdb_width)).join("") + pdb_tail
    :cif => {
      name = ["P", "OP1", `"O5'"`, "N9"][serial % 4].pad_end(5)
      position = numbers.map(number => number.pad_end(8)).join(" ")
      "ATOM   {"{serial}".pad_end(6)} O {name} . DA  A 1 12  ? {position} 1.00 20.00"
        + " ? 12  DA  A 1\n"
    }
    :xyz => "C " + numbers.map(number => number.pad_start(13)).join("") + "\n"
  }
}

// Reads the file a number of times, and returns how long that took. Panics at a wrong answer.
pub fn File.time<E>(self, repeats: Int, read: fn(File) -> u64 fails E) -> Duration {
  start = Clock.monotonic()
  for _ in 0..repeats {
    if read(self) != @checksum { panic("the package disagrees with the standard library") }
  }

  Clock.monotonic() - start
}

pub fn as_records(file: File, chunk_size: Size = 65_536) -> u64 {
  var stream = doubles.RecordStream(file.format.layout(file.power)), checksum = u64(0)
  for chunk in file.text.chunks(chunk_size) {
    stream.push(chunk, (_, values) => mix_all(edit checksum, values))
  }

  stream.finish((_, values) => mix_all(edit checksum, values))
  checksum
}

inline fn mix_all(edit checksum: u64, values: [F64]) {
  for value in values { checksum = mix(checksum, value) }
}

// This has the whole file at once, which spares it from joining lines across chunks.
pub fn pdb_by_hand(file: File) -> u64 {
  var checksum = u64(0)
  for line in file.text.split('\n') {
    if not line.starts_with("ATOM") and not line.starts_with("HETATM") { continue }
    mix_pdb_line(edit checksum, line)
  }

  checksum
}
