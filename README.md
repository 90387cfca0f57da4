# doubles
A Stet package that converts decimal text to correctly rounded doubles, fast enough for a billion atom coordinates. Every result is the nearest double, with ties going to even, including subnormals, overflow and numbers of any length.

Add it to a project with `stet add PATH/TO/doubles local/doubles`, and then:

```stet
import local/doubles

fn main() {
  // This parses one number, from a Str or any slice of bytes.
  Console.print("{doubles.parse("-6.504")}")

  // A stream takes chunks that may be cut anywhere, even inside a number.
  var stream = doubles.Stream(), values = List<F64>()
  for chunk in ["11.104 6.1", "34 -6.504\n1e", "3"] {
    stream.push(chunk, value => values.push(value))
  }

  stream.finish(value => values.push(value))  // Without this, the last number would be lost.
  Console.print("{values}")

  _ = doubles.parse("1.2.3") catch e { Console.print("{e}") }
}
```
```text
-6.504
[11.104, 6.134, -6.504, 1000]
malformed number: found '.' at byte 3
```

| Call | What it does |
|-|-|
| `parse(text)` | Returns the one number that the text is, with no white space around it. |
| `parse_each(text, visit)` | Calls `visit` with each of a text's numbers, which are separated by white space. |
| `stream.push(chunk, visit)` | Does the same for the numbers that a chunk completes. |
| `stream.finish(visit)` | Ends the input, and visits the last number if no white space followed it. |

Each fails with `Malformed { position, found }`. `position` is the offset, from 0 at the start of the whole input, of the first byte that no number could have there. `found` is that byte, or none if the input ended too soon. A stream visits all the numbers before a malformed one, and then stays failed.

## Syntax
    number = [sign] (digits ["." [digits]] | "." digits) [("e" | "E") [sign] digits]
    sign   = "+" | "-"

White space is a space, tab, line feed, vertical tab, form feed or carriage return. A number that's too large gives an infinity, and one that's too small gives a zero, each with its sign. `inf`, `nan`, hexadecimal and digit separators are refused. If a file also has words, commas or fixed columns, as PDB and mmCIF files do, slice out each field and pass it to `parse`.

## The demo
demo/main.stet streams x, y and z from standard input, and prints the box around the atoms.

    stet build demo/main.stet -o tmp/demo
    printf '11.104 6.134 -6.504\n11.639 6.071 -5.147\n' | tmp/demo

## Speed
bench/main.stet reads made-up coordinates from memory: streams in chunks of 64 KiB, and PDB lines a field at a time. Its argument is how many millions make a tenth of that load.

    stet build bench/main.stet -o tmp/bench
    tmp/bench 30

These are nanoseconds a number, which is also seconds for a billion, on one core of a Xeon at about 3 GHz. The second column is from a build with `--no-avx512`. No other kind of processor has been timed, and the vector code is likely to be slow where it's emulated, as in JavaScript.

| Numbers like | AVX-512 | AVX2 |
|-|-:|-:|
| `-12.345` | 2.3 | 5.2 |
| `-12.345`, in padded columns | 2.4 | 5.3 |
| `-12.345678` | 3.2 | 6.5 |
| `-1.23456789e+01` | 4.0 | 7.6 |
| `-12.345678901234567` | 4.9 | 14 |
| `-1.234567890123456789e+01` | 5.9 | 9.9 |
| `-12.345` from a PDB line by `parse`, of which 9 is the caller's slicing and `trim` | 12 | 12 |
| A different style for each number | 28 | 29 |
| `-1.2345678901234567e-123` | 35 | 35 |
| `-12.34567890123456789012` | 80 | 81 |

A stream is fastest in chunks of 4 KiB or more, with numbers of up to 19 digits, of which at most six are before the point. If they have exponents, they should all have one of two digits, and the same count of places, as C's `%e` writes them. Other text is read one number at a time, as in the last three rows. A `push` uses about 20 KB of stack.

## How it works
| Module in src/ | Its job |
|-|-|
| batch | Finds a few hundred of a stream's numbers, has them read eight at a time, and declines them all if any is unusual. |
| fixed, ragged | Read eight numbers side by side, with the same count of places or with different ones. |
| windows | Finds a stream's numbers one at a time, where a batch is declined or doesn't fit. |
| quick | Reads one number of up to 19 digits, with a shortcut for a PDB coordinate, and declines anything unusual. |
| scanner | Reads what's left: long numbers, malformed ones and those cut by a chunk's end. |
| words, lanes | Check and combine eight digits at a time in a 64-bit word, and in eight such words side by side. |
| rounding, powers | Multiply by a 128-bit power of five, from a table that's computed at build time, and read the double off the top bits. |
| significand, natural | Keep the first 779 digits, and settle a doubtful rounding with long integers on the stack. |

## What's proved
- Parsing never allocates and never loops forever. For a stream and `parse_each`, that's proved with a visitor that adds the numbers up (proved.stet). What your own visitor does is up to you.
- Once a stream has refused its input, every later `push` and `finish` fails too.
- For every 64-bit word, the tricks in src/words.stet count its leading digits, take out a byte and combine eight digit values correctly. Lining up fewer than eight digits is only tested, and so are the side-by-side versions that a batch uses.

## What's only tested
- **The rounding.** It's compared bit for bit with a slow exact method that shares no code with the package (tests/plain.tests), on numbers of every shape, and at and beside the midpoints between doubles. Every entry of the table is checked too, and so is every coordinate that fits a PDB field.
- **What's refused, and where.** It's compared with a plain version on damaged numbers, and on every short text made from one byte of each kind.
- **That a batch only takes well-formed numbers, and reads them rightly.** It's compared with the same plain method in every format, and with every byte in every place of a number. test/large.stet compares the built vector code with the one-at-a-time path on 10,000 files.
- **That cuts between chunks make no difference,** to the numbers or to a refusal.
- **That no input makes it panic.** Some indexes and sums, such as the room in a long integer, are checked at run time and aren't proved.
- **Real sizes.** test/large.stet reads 50 million coordinates, and streams one number with a billion digits.
