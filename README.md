# doubles
This Stet package turns decimal text into doubles, fast enough for a billion atom coordinates. It reads the atoms of PDB, mmCIF and XYZ files in the units that you choose, and it reads plain numbers too. Every result is the nearest double, and malformed text is refused with its position.

## Streaming the atoms of a PDB file
Add the package to your project with `stet add PATH/TO/doubles local/doubles`. This program then prints each atom of a PDB file that comes on standard input.

```stet
import io
import local/doubles

fn print_atom(line: Int, xyz: [F64]) { Console.print("line {line}: {xyz}") }

fn main() {
  // An atom's line starts with ATOM or HETATM, and has x, y and z in these columns.
  layout = doubles.Layout([:columns(31, 38), :columns(39, 46), :columns(47, 54)], ["ATOM", "HETATM"])
  var atoms = doubles.RecordStream(layout)
  while io.read_stdin_chunk() is some(chunk) { atoms.push(chunk, print_atom) }
  atoms.finish(print_atom)  // Without this, a last line with no ending would be lost.
}
```

Give it this file:

```pdb
REMARK One atom of a protein, and one of water
ATOM      1  N   ALA A   1      11.104   6.134  -6.504  1.00  0.00           N
HETATM    2  O   HOH A   2      12.345-123.456-100.001  1.00  0.00           O
END
```

It prints this:

```text
line 2: [11.104, 6.134, -6.504]
line 3: [12.345, -123.456, -100.001]
```

The layout says which lines are *records*, and which of their *fields* hold the numbers that you want. The chunks may be cut anywhere, and the stream takes the same memory however large the file is. If a coordinate is malformed or missing, `push` or `finish` fails and says where. Before you rely on the atoms, read the warnings beside [the table of layouts](#records), which also has the other formats.

## What's proved
These hold for input of any length, within the limits under "Where the proofs stop".

- **Every number is the nearest double to what was written,** with ties going to even. That includes subnormals, overflow and the sign of a zero.
- **`parse` accepts just [the syntax below](#numbers).** Otherwise it names the first byte that no number could have there, or the end of the text.
- **A stream of numbers visits each one once and in order,** up to the first that's malformed, and names the byte where that went wrong. White space never loses a number or joins two.
- **A stream of records visits each record before the first refusal, and nothing else.** Each comes once, whole and in order, with its line's number. A refusal names the line's earliest fault, and the leftmost field on a tie.
- **Each number comes from the columns or the word that the layout names,** on its own line. If they hold anything else but white space, the record is refused.
- **Cuts between chunks make no difference** to the numbers, the records or a refusal. Once a stream has refused its input, every later `push` and `finish` fails in the same way.
- **A file gives the same records whichever endings its lines have, and with one byte-order mark as with none.** Of a refusal, only the offset can differ, and a mark makes it three bytes later.
- **Indenting a record of words doesn't lose it,** change its numbers or get it refused, if it had no white space at its start.
- **A layout's power of ten converts every number exactly once,** before it's rounded. It never changes a sign, which records are visited, or a refusal.
- **A layout is refused if it breaks [the rules below](#records), and only then.** Making one never panics.
- **Reading never panics, allocates or loops forever,** except that a stream panics if it's given more than 2^56 bytes. Making a layout or a stream of records does allocate. `stet check` lists guards that stay in the code, but reading can't make one fail.
- **`parse` reads a PDB coordinate by its shortcut,** if that has three places, five to eight bytes and no plus or exponent.

### Where the proofs stop
- **Nothing checks that a layout suits your file.** If x isn't in the word that you named, you get whatever number is. A number that overflows its columns may be cut short, and a line with a stray byte before `ATOM` isn't a record, unless that's an indent or a mark that the rules below allow. You may get no refusal for any of these.
- **The numbers rest on two facts about the processor that are only tested** (src/floats.stet). Converting a 64-bit whole number gives the nearest double, and multiplying by a power of two is exact within the normal range. IEEE 754 requires both. What a stream visits and first refuses rests on them too, but what `parse` refuses doesn't, and nor do panics, allocation or ending.
- **The streams' rules are proved with this project's own visitors,** such as one that adds the numbers up. Your visitor, the function that you pass in, may still panic, allocate or run forever.
- **That nothing is allocated is checked in this project's native build,** and not in your program or for JavaScript.
- **Your own proofs can use only some of this.** `claim never panics` can be proved, and your program released, if your function reads one number with `parse`, a text with `parse_each`, a `Stream` or a `RecordStream`. From an empty cache, that release takes a minute or two. If it may push more than 2^56 bytes, as a loop over any count of chunks may, write `claim never panics except [doubles.positions_ran_out]`. A module that says `must not panic` can't call the package.

## What's only tested
- **Tests check the last step, of calling your visitor.** The proofs follow each number or record as far as a small function that calls it (src/visits.stet).
- **Tests check that quoted words and a field's faults are as described below.** The code is proved to follow a definition of them (src/findings.stet), but that definition is only tested.
- **Tests check the wording of refusals,** which reason a bad layout is given, that a power that's left out is 0, and the demo.
- **Tests check speed and real sizes,** but not the times in the tables below. stream.tests checks that ordinary numbers are read in batches, and test/large.sh times tens of millions of coordinates and reads a line of 2 GB.
- **Tests check the built vector code,** since the proofs are about the source. test/large.sh compares it with the one-at-a-time path, with and without AVX-512, as far as its machine has those instructions.
- **Scripts check that your program can be released.** test/importer.sh releases and runs both examples on this page. The scripts in slow/ release programs that claim `never panics` from an empty cache, and prove the package without its saved searches. They take minutes, so `stet test --scripts` doesn't run them.

The tests also compare answers and refusals with slow models that share no code with the package or its definitions (tests/plain*.tests). They try numbers of every shape, the midpoints between doubles, made-up layouts, damaged files and every cut of some short texts.

## Numbers
A number has this syntax, and may have any length.

    number = [sign] (digits ["." [digits]] | "." digits) [("e" | "E") [sign] digits]
    sign   = "+" | "-"

White space is a space, tab, line feed, vertical tab, form feed or carriage return. A number that's too large gives an infinity, and one that's too small gives a zero, each with its sign. `inf`, `nan`, hexadecimal and digit separators are refused. If a file also has words or fixed columns, read it as records. If it has commas, slice out each field and pass it to `parse`.

This program reads one number, and then a stream of them from chunks that are cut inside numbers.

```stet
import local/doubles

fn main() {
  Console.print("{doubles.parse("-6.504")}")
  _ = doubles.parse("1.2.3") catch e { Console.print("{e}") }

  var stream = doubles.Stream(), values = List<F64>()
  for chunk in ["11.104 6.1", "34 -6.504\n1e", "3"] {
    stream.push(chunk, value => values.push(value))
  }

  stream.finish(value => values.push(value))  // Without this, the last number would be lost.
  Console.print("{values}")
}
```
```text
-6.504
malformed number: found '.' at byte 3
[11.104, 6.134, -6.504, 1000]
```

| Call | What it does |
|-|-|
| `parse(text)` | Returns the one number that the text is, with no white space around it. |
| `parse_each(text, visit)` | Calls `visit` with each of a text's numbers, which are separated by white space. |
| `stream.push(chunk, visit)` | Does the same for the numbers that a chunk completes. |
| `stream.finish(visit)` | Ends the input, and visits the last number if no white space followed it. |

Each fails with `Malformed { position, found }`. `position` is the offset, from 0 at the start of the whole input, of the first byte that no number could have there. `found` is that byte, or none if the input ended too soon. A stream visits all the numbers before a malformed one, and then stays failed. A visitor can't fail, so it has to catch its own failures.

## Records
These calls read a few numbers from each line of a file.

| Call | What it does |
|-|-|
| `Layout(fields, beginnings, skip, power)` | Says which lines are records, where their numbers are, and what power of ten to multiply them by. The last three are optional. |
| `RecordStream(layout)` | Makes a stream, which allocates nothing after that. |
| `stream.push(chunk, visit)` | Calls `visit` for each record whose line ends in the chunk, with the line's number and the wanted numbers in the layout's order. |
| `stream.finish(visit)` | Ends the input, and reads the last line if that has no ending. |

These are the layouts of the usual formats.

| Format | Layout |
|-|-|
| PDB | `Layout([:columns(31, 38), :columns(39, 46), :columns(47, 54)], ["ATOM", "HETATM"])` |
| PDB, in nanometres | `Layout([:columns(31, 38), :columns(39, 46), :columns(47, 54)], ["ATOM", "HETATM"], power: -1)` |
| mmCIF | `Layout([:word(11), :word(12), :word(13)], ["ATOM", "HETATM"])` |
| XYZ | `Layout([:word(2), :word(3), :word(4)], skip: 2)` |

**mmCIF headers, rows that span lines and XYZ files of several frames aren't understood.** In an mmCIF file, check where `_atom_site.Cartn_x` comes among the `_atom_site` names, since x isn't always word 11.

**These give wrong or missing atoms with no refusal,** since a layout can't tell them from good input. So compare the count of records with the count that you expect. That won't show a wrong coordinate.
- **XYZ.** The count and the comment aren't read. A file that's cut short gives fewer atoms, and can end in a shortened z. Cell vectors after the atoms count as atoms, and an extra column before x is taken for x.
- **PDB.** A file's models are merged. A serial number of six digits can shift the columns into wrong coordinates.
- **mmCIF.** Rows are only known by their beginning. A table with no `group_PDB` column gives no atoms, a second row on a line is lost, and a row inside a text field is counted.
- **A compressed file** can give no atoms, so unpack it first.

### Lines
A line ends at a line feed, a carriage return, a carriage return and then a line feed, or the input's end. Endings may be mixed, and two carriage returns and then a line feed end two lines. If a chunk ends in a carriage return, that same `push` hands over the line's record or refuses it.

If the input's first three bytes are a byte-order mark (EF BB BF), they're no part of line 1, whose columns, words and beginning start after them. Offsets still count them. A mark anywhere else, a second one or part of one is ordinary bytes, and `parse` and streams of plain numbers refuse a mark.

All lines count, from 1. The first `skip` lines aren't records, and nor is one that's empty or all white space. Lines that aren't records, and the unwanted parts of records, may hold any bytes. Lines may have any length.

If there are any `beginnings`, a record starts with one, byte for byte. In a layout of words, a line is also a record if a beginning follows all the white space at its start, so mmCIF rows may be indented. A header line that starts with `ATOM`, such as `ATOMIC MODEL`, is taken for a record and refused, whether or not it's indented. To avoid that, `skip` the header's lines.

### Fields and units
A layout wants one to sixteen fields, in any order, all of one kind:
- `:columns(first, last)` are bytes of the line, from 1. They hold one number, with optional white space around it, and may touch the next field. The field is missing if the line doesn't reach `last`.
- `:word(place)` counts words from 1, with white space between them. A word that starts with `'` or `"` runs through the next such quote that white space follows, or else to the line's end. A wanted word has to be an unquoted number, and is missing if the line has too few.

Each wanted number is handed over multiplied by ten to the layout's `power`, which is a whole number from -30 to 30, or 0 if it's left out. So -1 turns ångströms into nanometres, 2 into picometres and -10 into metres. You get the double that's nearest to the exact product: `1.1` with the power 2 gives 110, where multiplying its double by 100 gives 110.00000000000001. A zero keeps its sign. `parse` and streams of plain numbers take no power.

### Refusals
`Layout` fails with a `BadLayout` if it breaks those rules, if fields are backward, overlapping or repeated, if a beginning is empty or holds a line feed or carriage return, if `skip` is negative, or if `power` is out of range.

`push` and `finish` fail with `BadRecord { line, field, flaw, offset }`, where `offset` counts from 0 in the whole input.

| `flaw` | `offset` is |
|-|-|
| `:malformed(some(byte))` | That of the first byte that the field can't have there, however wide it were. |
| `:malformed(none)` | Just past a field that ends while a digit is still needed. |
| `:missing` | The line's end. |

The earliest offset wins, and then the leftmost field. A stream visits all the records before the refused one, and then stays failed. Here too, a visitor can't fail.

## The demo
demo/main.stet streams x, y and z from standard input, and prints the box around the atoms. With `pdb`, `xyz` or `cif N` it reads that format, where x is word N, and y and z follow. After a format, `power P` prints the box in other units.

    stet build demo/main.stet -o tmp/demo
    printf '11.104 6.134 -6.504\n11.639 6.071 -5.147\n' | tmp/demo
    printf '1\nwater\nO 0 0 0.117\n' | tmp/demo xyz
    printf '1\nwater\nO 0 0 0.117\n' | tmp/demo xyz power -1

## Speed
bench/main.stet times made-up coordinates from memory, in chunks of 64 KiB. Its argument scales the load.

    stet build bench/main.stet -o tmp/bench
    tmp/bench 30

These are nanoseconds a number, which is also seconds for a billion, on one core of a Xeon at about 3 GHz. The second column is from a build with `--no-avx512`. No other kind of processor has been timed, and the vector code is likely to be slow where it's emulated, as in JavaScript.

| Numbers like | AVX-512 | AVX2 |
|-|-:|-:|
| `-12.345` | 2.3 | 5.2 |
| `-12.345`, in padded columns | 2.4 | 5.3 |
| `-12.345678` | 3.2 | 6.5 |
| `-1.23456789e+01` | 4.0 | 7.6 |
| `-12.345678901234567` | 4.9 | 14 |
| `-1.234567890123456789e+01` | 5.9 | 9.9 |
| `-12.345` from a PDB line by `parse`, of which 9 is the caller's slicing and `trim` | 12 | 12 |
| A different style for each number | 28 | 29 |
| `-1.2345678901234567e-123` | 35 | 35 |
| `-12.34567890123456789012` | 80 | 81 |

A stream is fastest in chunks of 4 KiB or more, with numbers of up to 19 digits, of which one to six are before the point. If they have exponents, they should all be as C's `%e` writes them: no leading plus, one digit, a point, the same count of places and an exponent of two digits. Other text is read one number at a time, as in the last three rows. A `push` uses about 20 KB of stack.

These are for records, in nanoseconds a number, with three numbers to an atom. They're from a Xeon that takes about a fifth longer over the table above.

| File | AVX-512 | AVX2 |
|-|-:|-:|
| PDB | 11 | 10 |
| PDB, in nanometres | 13 | 12 |
| PDB, split into lines and sliced by hand for `parse` | 17 | 17 |
| mmCIF, with three places | 61 | 60 |
| XYZ, with six places in padded columns | 51 | 51 |

Words are slower than columns, since they're counted a byte at a time, and a power adds nothing to their time that can be measured.

## How it works
The public calls are in doubles.stet and its two parts: stream.stet has `Stream`, and records.stet has `RecordStream`. The main claims are there too, and in proved.stet, src/layouts.stet and src/transcripts.stet.

| Module in src/ | Its job |
|-|-|
| batch | Finds a few hundred of a stream's numbers, has them read eight at a time, and declines them all if any is unusual. |
| fixed, ragged | Read eight numbers side by side, with the same count of places or with different ones. |
| windows | Finds a stream's numbers one at a time, where a batch is declined or doesn't fit. |
| quick | Reads one number of up to 19 digits, with a shortcut for a PDB coordinate, and declines anything unusual. |
| scanner | Reads what's left: long numbers, malformed ones and those cut by a chunk's end. |
| packed, lanes | Check and combine eight digits at a time in a 64-bit word, and in eight such words side by side. |
| rounding, powers | Multiply by a 128-bit power of five, from a table that's computed at build time, and read the double off the top bits. |
| significand, natural | Keep the first 779 digits, and settle a doubtful rounding with long integers on the stack. |
| white_space, endings | Say which bytes are white space, and find where a line ends. |
| layouts | Checks a layout, and says whether a line has one of its beginnings. |
| whole_line | Reads a record whose line is all in one chunk, and declines it if anything is unusual. |
| line_reader, field_reader | Read what's left, a piece at a time: lines that a chunk's end cuts, and those with long numbers or faults. |
| word_finder | Counts a line's words, for both of those. |

The other modules give the claims their meaning, and src/proofs/ has the lemmas. exact defines the nearest double, and numerals, syntax and grammar say which texts are numbers. spacing says what a stream of numbers makes of its bytes, and findings, lines and transcripts do so for records. tags says where a batch's numbers start and end, floats has the two facts that the proofs suppose, and visits records what a visitor has been given.
