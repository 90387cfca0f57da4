# doubles
A Stet package that converts decimal text to correctly rounded doubles, fast enough for a billion atom coordinates. Every result is the nearest double, with ties going to even, including subnormals, overflow and numbers of any length. It also reads whole atoms from PDB, mmCIF and XYZ files, in the units that you choose.

Add it to a project with `stet add PATH/TO/doubles local/doubles`, and then:

```stet
import local/doubles

fn main() {
  // This parses one number, from a Str or any slice of bytes.
  Console.print("{doubles.parse("-6.504")}")

  // A stream takes chunks that may be cut anywhere, even inside a number.
  var stream = doubles.Stream(), values = List<F64>()
  for chunk in ["11.104 6.1", "34 -6.504\n1e", "3"] {
    stream.push(chunk, value => values.push(value))
  }

  stream.finish(value => values.push(value))  // Without this, the last number would be lost.
  Console.print("{values}")

  _ = doubles.parse("1.2.3") catch e { Console.print("{e}") }

  // A stream of records gives the wanted numbers of each line together. This is an XYZ file.
  var atoms = doubles.RecordStream(doubles.Layout([:word(2), :word(3), :word(4)], skip: 2))
  for chunk in ["2\nwater\nO 0 0 0.1", "17\nH 0 0.757"] {
    atoms.push(chunk, (line, xyz) => Console.print("line {line}: {xyz}"))
  }

  atoms.finish((line, xyz) => Console.print("line {line}: {xyz}")) catch e { Console.print("{e}") }
}
```
```text
-6.504
[11.104, 6.134, -6.504, 1000]
malformed number: found '.' at byte 3
line 3: [0, 0, 0.117]
line 4, word 4: missing number: found the end of the line at offset 29
```

| Call | What it does |
|-|-|
| `parse(text)` | Returns the one number that the text is, with no white space around it. |
| `parse_each(text, visit)` | Calls `visit` with each of a text's numbers, which are separated by white space. |
| `stream.push(chunk, visit)` | Does the same for the numbers that a chunk completes. |
| `stream.finish(visit)` | Ends the input, and visits the last number if no white space followed it. |

Each fails with `Malformed { position, found }`. `position` is the offset, from 0 at the start of the whole input, of the first byte that no number could have there. `found` is that byte, or none if the input ended too soon. A stream visits all the numbers before a malformed one, and then stays failed. A visitor can't fail, so it has to catch its own failures.

## Syntax
    number = [sign] (digits ["." [digits]] | "." digits) [("e" | "E") [sign] digits]
    sign   = "+" | "-"

White space is a space, tab, line feed, vertical tab, form feed or carriage return. A number that's too large gives an infinity, and one that's too small gives a zero, each with its sign. `inf`, `nan`, hexadecimal and digit separators are refused. If a file also has words or fixed columns, read it as records. If it has commas, slice out each field and pass it to `parse`.

## Records
| Call | What it does |
|-|-|
| `Layout(fields, beginnings, skip, power)` | Says which lines are records, where their numbers are, and what power of ten to multiply them by. The last three are optional. |
| `RecordStream(layout)` | Makes a stream, which allocates nothing after that. |
| `stream.push(chunk, visit)` | Calls `visit` for each record whose line ends in the chunk, with the line's number and the wanted numbers in the layout's order. |
| `stream.finish(visit)` | Ends the input, and reads the last line if that has no ending. |

| Format | Layout |
|-|-|
| PDB | `Layout([:columns(31, 38), :columns(39, 46), :columns(47, 54)], ["ATOM", "HETATM"])` |
| PDB, in nanometres | `Layout([:columns(31, 38), :columns(39, 46), :columns(47, 54)], ["ATOM", "HETATM"], power: -1)` |
| mmCIF | `Layout([:word(11), :word(12), :word(13)], ["ATOM", "HETATM"])` |
| XYZ | `Layout([:word(2), :word(3), :word(4)], skip: 2)` |

**mmCIF headers, rows that span lines and XYZ files of several frames aren't understood.** In an mmCIF file, check where `_atom_site.Cartn_x` comes among the `_atom_site` names, since x isn't always word 11.

**These give wrong or missing atoms with no refusal,** since a layout can't tell them from good input. So compare the count of records with the count that you expect. That won't show a wrong coordinate.
- **XYZ.** The count and the comment aren't read. A file that's cut short gives fewer atoms, and can end in a shortened z. Cell vectors after the atoms count as atoms, and an extra column before x is taken for x.
- **PDB.** A file's models are merged. A serial number of six digits can shift the columns into wrong coordinates.
- **mmCIF.** Rows are only known by their beginning. A table with no `group_PDB` column gives no atoms, a second row on a line is lost, and a row inside a text field is counted.
- **A compressed file** can give no atoms, so unpack it first.

A line ends at a line feed, a carriage return, a carriage return and then a line feed, or the input's end. Endings may be mixed, and two carriage returns and then a line feed end two lines. If a chunk ends in a carriage return, that same `push` hands over the line's record or refuses it.

If the input's first three bytes are a byte-order mark (EF BB BF), they're no part of line 1, whose columns, words and beginning start after them. Offsets still count them. A mark anywhere else, a second one or part of one is ordinary bytes, and `parse` and streams of plain numbers refuse a mark.

All lines count, from 1. The first `skip` lines aren't records, and nor is one that's empty or all white space. Lines that aren't records, and the unwanted parts of records, may hold any bytes. Lines and numbers may have any length.

If there are any `beginnings`, a record starts with one, byte for byte. In a layout of words, a line is also a record if a beginning follows all the white space at its start, so mmCIF rows may be indented. A header line that starts with `ATOM`, such as `ATOMIC MODEL`, is taken for a record and refused, whether or not it's indented. To avoid that, `skip` the header's lines.

A layout wants one to sixteen fields, in any order, all of one kind:
- `:columns(first, last)` are bytes of the line, from 1. They hold one number, with optional white space around it, and may touch the next field. The field is missing if the line doesn't reach `last`.
- `:word(place)` counts words from 1, with white space between them. A word that starts with `'` or `"` runs through the next such quote that white space follows, or else to the line's end. A wanted word has to be an unquoted number, and is missing if the line has too few.

Each wanted number is handed over multiplied by ten to the layout's `power`, which is a whole number from -30 to 30, or 0 if it's left out. So -1 turns ångströms into nanometres, 2 into picometres and -10 into metres. You get the double that's nearest to the exact product: `1.1` with the power 2 gives 110, where multiplying its double by 100 gives 110.00000000000001. A zero keeps its sign. `parse` and streams of plain numbers take no power.

`Layout` fails with a `BadLayout` if it breaks those rules, if fields are backward, overlapping or repeated, if a beginning is empty or holds a line feed or carriage return, if `skip` is negative, or if `power` is out of range.

`push` and `finish` fail with `BadRecord { line, field, flaw, offset }`, where `offset` counts from 0 in the whole input.

| `flaw` | `offset` is |
|-|-|
| `:malformed(some(byte))` | That of the first byte that the field can't have there, however wide it were. |
| `:malformed(none)` | Just past a field that ends while a digit is still needed. |
| `:missing` | The line's end. |

The earliest offset wins, and then the leftmost field. A stream visits all the records before the refused one, and then stays failed. Here too, a visitor can't fail.

## The demo
demo/main.stet streams x, y and z from standard input, and prints the box around the atoms. With `pdb`, `xyz` or `cif N` it reads that format, where x is word N, and y and z follow. After a format, `power P` prints the box in other units.

    stet build demo/main.stet -o tmp/demo
    printf '11.104 6.134 -6.504\n11.639 6.071 -5.147\n' | tmp/demo
    printf '1\nwater\nO 0 0 0.117\n' | tmp/demo xyz
    printf '1\nwater\nO 0 0 0.117\n' | tmp/demo xyz power -1

## Speed
bench/main.stet reads made-up coordinates from memory: streams in chunks of 64 KiB, PDB lines a field at a time, and files of records. Its argument is how many millions make a tenth of the usual load.

    stet build bench/main.stet -o tmp/bench
    tmp/bench 30

These are nanoseconds a number, which is also seconds for a billion, on one core of a Xeon at about 3 GHz. The second column is from a build with `--no-avx512`. No other kind of processor has been timed, and the vector code is likely to be slow where it's emulated, as in JavaScript.

| Numbers like | AVX-512 | AVX2 |
|-|-:|-:|
| `-12.345` | 2.3 | 5.2 |
| `-12.345`, in padded columns | 2.4 | 5.3 |
| `-12.345678` | 3.2 | 6.5 |
| `-1.23456789e+01` | 4.0 | 7.6 |
| `-12.345678901234567` | 4.9 | 14 |
| `-1.234567890123456789e+01` | 5.9 | 9.9 |
| `-12.345` from a PDB line by `parse`, of which 9 is the caller's slicing and `trim` | 12 | 12 |
| A different style for each number | 28 | 29 |
| `-1.2345678901234567e-123` | 35 | 35 |
| `-12.34567890123456789012` | 80 | 81 |

A stream is fastest in chunks of 4 KiB or more, with numbers of up to 19 digits, of which one to six are before the point. If they have exponents, they should all be as C's `%e` writes them: no leading plus, one digit, a point, the same count of places and an exponent of two digits. Other text is read one number at a time, as in the last three rows. A `push` uses about 20 KB of stack.

These are for records, in nanoseconds a number, with three numbers to an atom. They're from a Xeon that takes about a fifth longer over the table above.

| File | AVX-512 | AVX2 |
|-|-:|-:|
| PDB | 11 | 10 |
| PDB, in nanometres | 13 | 12 |
| PDB, split into lines and sliced by hand for `parse` | 17 | 17 |
| mmCIF, with three places | 61 | 60 |
| XYZ, with six places in padded columns | 51 | 51 |

Words are slower than columns, since they're counted a byte at a time, and a power adds nothing to their time that can be measured. Slicing by hand comes down to 13 if each line's coordinates have the same widths as the last one's.

## How it works
| Module in src/ | Its job |
|-|-|
| batch | Finds a few hundred of a stream's numbers, has them read eight at a time, and declines them all if any is unusual. |
| fixed, ragged | Read eight numbers side by side, with the same count of places or with different ones. |
| windows | Finds a stream's numbers one at a time, where a batch is declined or doesn't fit. |
| quick | Reads one number of up to 19 digits, with a shortcut for a PDB coordinate, and declines anything unusual. |
| scanner | Reads what's left: long numbers, malformed ones and those cut by a chunk's end. |
| packed, lanes | Check and combine eight digits at a time in a 64-bit word, and in eight such words side by side. |
| rounding, powers | Multiply by a 128-bit power of five, from a table that's computed at build time, and read the double off the top bits. |
| significand, natural | Keep the first 779 digits, and settle a doubtful rounding with long integers on the stack. |
| layouts | Checks a layout. records.stet, beside doubles.stet, splits chunks into lines for it. |
| whole_line | Reads a record whose line is all in one chunk, and declines it if anything is unusual. |
| line_reader, field_reader | Read what's left, a piece at a time: lines that a chunk's end cuts, and those with long numbers or faults. |
| word_finder | Counts a line's words, for both of those. |

A layout's power is added to each number's exponent before that's rounded, on every path.

These modules never run. They give the claims their meaning, and src/proofs/ has the lemmas.

| Module in src/ | What it defines |
|-|-|
| exact | The nearest double to `digits * 10^tens`, in whole numbers of any size. |
| numerals, syntax, grammar | Which texts are numbers, and what each is worth. |
| spacing | What a stream makes of its bytes, one at a time. |
| findings, lines, transcripts | What a field holds, what a line gives, and what a stream of records makes of its bytes. |
| tags | Where a batch's numbers start and end, and why lengths that add up mean that each was read whole. |
| floats | The two facts about floats that the proofs suppose. |
| visits | A record, for proofs alone, of what a visitor has been given. |

## What's proved
These hold for input of any length, within the limits under "Where the proofs stop". The main claims are in doubles.stet, records.stet, proved.stet and src/layouts.stet.

One number:
- **`parse` accepts just the syntax above.** Otherwise it names the first byte that no number could have there, or the end of the text.
- **It returns the nearest double,** with ties going to even, including subnormals, overflow and the sign of a zero.
- **It reads a PDB coordinate by its shortcut,** if that has three places, five to eight bytes and no plus or exponent.

Streams:
- **A stream of numbers visits the nearest double to each,** once and in order, up to the first malformed one. It names the byte where that went wrong. White space never loses a number or joins two.
- **A stream of records visits each record before the first refusal, and nothing else.** Each comes once, whole and in order, with its line's number. A refusal names the line's earliest fault, and the leftmost field on a tie.
- **Each number comes from the columns or the word that the layout names,** on its own line. If they hold anything else but white space, the record is refused.
- **A file gives the same records whichever endings its lines have,** with the same line numbers. Of a refusal, only the offset can differ.
- **It gives the same records with one byte-order mark as with none.** A refusal is the same too, but three bytes later.
- **Indenting a record of words doesn't lose it,** change its numbers or get it refused, if it had no white space at its start.
- **Cuts between chunks make no difference,** to the numbers, the records or a refusal.
- **A stream that has refused its input stays failed.** Every later `push` and `finish` fails in the same way.

Layouts:
- **A layout is refused if it breaks the rules above, and only then.** Making one never panics.
- **A power converts every number of every record exactly once.** You get the nearest double to the written number times ten to that power, with the written sign, even for a zero. With the power 0, that's what `parse` gives.
- **A power never changes which records are visited, or a refusal.**

All reading:
- **Reading numbers or records never panics, allocates or loops forever.** Making a layout or a stream of records does allocate, and a stream panics if it's given more than 2^56 bytes. `stet check` lists guards that stay in the code, but reading can't make one fail.

### Where the proofs stop
- **Nothing checks that a layout suits your file.** If x isn't in the word that you named, you get whatever number is. A number that overflows its columns may be cut short, and a line with a stray byte before `ATOM` isn't a record, unless that's an indent or a mark that the rules above allow. You may get no refusal for any of these, or for the limits beside the table of layouts.
- **Two facts about the processor's floats are only tested** (src/floats.stet). Converting a 64-bit whole number gives the nearest double, and multiplying by a power of two is exact within the normal range. IEEE 754 requires both, but the prover can't follow them. The value that `parse` returns rests on them, and so does what a stream visits and first refuses. What `parse` refuses doesn't, and nor do panics, allocation or ending.
- **The last step, of calling your visitor, is only tested.** The proofs follow each number or record as far as a small function that calls it (src/visits.stet). Tests check that `parse_each`, `push` and `finish` pass your visitor there, and that it's called once each time.
- **The streams' rules are proved with this project's own visitors,** such as one that adds the numbers up. Yours may still panic, allocate or run forever.
- **That nothing is allocated is checked in this project's native build,** and not in your program or for JavaScript.
- **Your own proofs can use only some of this.** `claim never panics` can be proved, and your program released, if your function reads one number with `parse`, a text with `parse_each`, a `Stream` or a `RecordStream`. From an empty cache, that release takes a minute or two. If it may push more than 2^56 bytes, as a loop over any count of chunks may, write `claim never panics except [doubles.positions_ran_out]`. A module that says `must not panic` can't call the package.

## What's only tested
- **That a stream uses batches.** The proofs would still hold if it never did. doubles.tests checks that batches read at least 95% of an ordinary file, in each of six formats, and are taken up again after unusual text. src/batch.tests checks that a fixed count of places gets the faster reader.
- **The built vector code.** The proofs are about the source. test/large.sh makes optimized builds with and without AVX-512, and compares each one's batches with the one-at-a-time path on 10,000 files. It fails unless batches read at least 4 million of their numbers, and are the faster path. It can only try the instructions that its machine has.
- **Speed and real sizes.** test/large.sh reads 50 million coordinates, and fails if a billion would take over five minutes in a style from the first table's first seven rows, or half an hour in another. It also streams one number with a billion digits. For records, it reads 10 million numbers in each format, with the half-hour limit, and a line of 2 GB, and fails if a PDB file is read faster by hand, or takes over half as long again in nanometres or with other line endings. No test checks the times in the tables above, or that a layout with no power is as fast as before there were powers.
- **That quoted words and a field's faults are as described above.** The code is proved to follow a definition of them (src/findings.stet), but that definition is only tested. The tests compare streams with a slow reader that splits whole lines and words (tests/plain_records.tests), on made-up layouts and damaged files.
- **Which reason a bad layout is given,** the wording of every refusal, that a power that's left out is 0, and the demo.
- **That a program can import the package** and release the example above, without proving the package again (test/importer.sh).
- **That a program can claim `never panics` around each of the four readers,** and be released from an empty cache (slow/importer_claims.sh). An importer doesn't get the searches that are saved in proofs/found/, so slow/unaided_proofs.sh checks that no proof needs them. Each takes minutes, and `stet test --scripts` runs neither.

Apart from the proofs, the tests compare answers and refusals with a slow exact method that shares no code with the package or its definitions (tests/plain.tests). They try numbers of every shape, the midpoints between doubles, damaged numbers and every cut of some short texts.
