// Compares a RecordStream with the slow way, on made-up layouts and files.

import doubles { Field, Layout, UnitPower }
import random { Rng }
import ./plain_records { records_by_model }
import ./record_helpers { mark, records_by_package }
import ./samples

// Compares the text as it is, and then after a byte-order mark or something that's nearly one.
fn check(edit rng: Rng, layout: Layout, text: [u8]) {
  compare(edit rng, layout, text)
  var start = concat([mark, mark])
  start.truncate(if rng.chance(0.7) { 3 } else { rng.below(7) })
  if rng.chance(0.3) {
    start.insert(rng.below(start.size + 1), bytes_from(edit rng, "\r\n 1", 1)[0])
  }

  compare(edit rng, layout, concat([start, text]))
}

fn compare(edit rng: Rng, layout: Layout, text: [u8]) {
  expected = records_by_model(layout, text)
  expect records_by_package(layout, text, []) == expected
  expect records_by_package(layout, text, List.filled_by(text.size, at => at)) == expected
  cuts = List.filled_by(4, _ => rng.below(text.size + 1)).sorted()
  expect records_by_package(layout, text, cuts) == expected
}

// Returns a layout that wants some of the fields, in any order. Half of them have a power.
fn layout_of(edit rng: Rng, take fields: List<Field>, beginnings: [[u8]]) -> Layout {
  rng.shuffle(edit fields)
  wanted = fields[..1 + rng.below(min(fields.size, 16))]
  power = if rng.chance(0.5) { 0 } else { rng.below(61) - 30 }
  Layout(wanted, beginnings, [0, 0, 1, 2][rng.below(4)], power)
}

fn bytes_from(edit rng: Rng, choices: [u8], count: Size) -> List<u8> {
  List.filled_by(count, _ => choices[rng.below(choices.size)])
}

fn spaces(edit rng: Rng, count: Size) -> List<u8> {
  bytes_from(edit rng, [u8(32), 9, 11, 12][..if rng.chance(0.8) { 1 } else { 4 }], count)
}

fn number(edit rng: Rng) -> Text {
  if rng.chance(0.3) { return samples.number(edit rng) }
  samples.formatted(edit rng, samples.Format { whole_digits: 3, places: 3 })
}

// Returns a line and its ending. It may have been cut short, or have a wrong byte.
fn ended(edit rng: Rng, take line: List<u8>) -> List<u8> {
  match rng.below(12) {
    0 => line.truncate(rng.below(line.size))
    1 => line[rng.below(line.size)] = u8(rng.below(256))
    2 => line[rng.below(line.size)] = bytes_from(edit rng, " '\"-.e\r\n", 1)[0]
    3 => line = spaces(edit rng, rng.below(line.size))
    else => {}
  }

  concat([line, ["\n", "\r\n", "\r"][rng.below(3)]])
}

test "columns match the slow way, however they're cut" (seed: u64, has_beginnings: Bool) {
  var rng = random.new(seed), fields = List<Field>(), text = List<u8>()
  widths =
    List.filled_by(1 + rng.below([3, 3, 17][rng.below(3)]), _ => [1, 5, 8, 8, 12, 30][rng.below(6)])
  for i, width in widths {
    start = 2 + widths[..i].sum()
    fields.push(:columns(start + 1, start + width))
  }

  for _ in 0..rng.below(8) {
    var line = bytes_from(edit rng, "AB", 2)
    for width in widths {
      var field = number(edit rng)
      if field.size > width { field = "{rng.below(10)}" }
      after = if rng.chance(0.7) { 0 } else { rng.below(width - field.size + 1) }
      line.extend(concat([
        spaces(edit rng, width - field.size - after),
        field,
        spaces(edit rng, after),
      ]))
    }

    text.extend(ended(edit rng, line + bytes_from(edit rng, "1e. x", rng.below(3))))
  }

  layout = layout_of(edit rng, fields, ["BA".bytes, "A".bytes][..2 * Int(has_beginnings)])
  check(edit rng, layout, text.first_items(max(text.size - rng.below(2), 0)))
}

test "words match the slow way, however they're cut" (seed: u64, has_beginnings: Bool) {
  others = ["C", "O5'", "''", "' '", "'C1'A B'", `"O5' 1"`, "1.2.3", "?", "é"]
  var rng = random.new(seed), text = List<u8>()
  count = 1 + rng.below([4, 4, 24][rng.below(3)])
  fields = List.filled_by(count, i => Field.word(i + 2))
  layout = layout_of(edit rng, fields, ["BA".bytes, "A".bytes][..2 * Int(has_beginnings)])
  for _ in 0..rng.below(8) {
    var line = spaces(edit rng, [0, 0, 0, 1, 2, 70][rng.below(6)]) + bytes_from(edit rng, "AB", 2)
    for field in fields {
      line.extend(spaces(edit rng, 1 + rng.below([1, 1, 4, 4, 4, 70][rng.below(6)])))
      line.extend(
        if layout.fields.has(field) { number(edit rng) } else { others[rng.below(others.size)] }
      )
    }

    text.extend(ended(edit rng, line + spaces(edit rng, rng.below(2))))
  }

  check(edit rng, layout, text.first_items(max(text.size - rng.below(2), 0)))
}

test "short jumbles match the slow way" (seed: u64, has_words: Bool) {
  var rng = random.new(seed)
  for _ in 0..10 {
    width = 1 + rng.below(3)
    fields = List.filled_by(3, i => {
      if has_words { Field.word(i + 1) } else { Field.columns(i * width + 1, (i + 1) * width) }
    })

    beginning = bytes_from(edit rng, "1 ", 1 + rng.below(3))
    layout = layout_of(edit rng, fields, [beginning[..]][..Int(rng.chance(0.3))])
    check(edit rng, layout, bytes_from(edit rng, "111112    -.e'\"\r\n\n", rng.below(20)))
  }
}

test "any layout is refused, or reads any bytes as the slow way does" (
  fields: List<Field>,
  beginnings: List<List<u8>>,
  skip: Int,
  power: UnitPower,
  text: List<u8>,
) {
  var rng = random.new(1)
  starts = beginnings.map(beginning => beginning[..])
  layout = Layout(fields, starts, skip, power) catch _ { return }
  check(edit rng, layout, text)
}
