# doubles
A Stet package that converts decimal text to correctly rounded doubles, fast enough for a billion atom coordinates. Every result is the nearest double, with ties going to even, including subnormals, overflow and numbers of any length.

Add it to a project with `stet add PATH/TO/doubles local/doubles`, and then:

```stet
import local/doubles

fn main() {
  // This parses one number, from a Str or any slice of bytes.
  Console.print("{doubles.parse("-6.504")}")

  // A stream takes chunks that may be cut anywhere, even inside a number.
  var stream = doubles.Stream(), values = List<F64>()
  for chunk in ["11.104 6.1", "34 -6.504\n1e", "3"] {
    stream.push(chunk, value => values.push(value))
  }

  stream.finish(value => values.push(value))  // Without this, the last number would be lost.
  Console.print("{values}")

  _ = doubles.parse("1.2.3") catch e { Console.print("{e}") }
}
```
```text
-6.504
[11.104, 6.134, -6.504, 1000]
malformed number: found '.' at byte 3
```

| Call | What it does |
|-|-|
| `parse(text)` | Returns the one number that the text is, with no white space around it. |
| `parse_each(text, visit)` | Calls `visit` with each of a text's numbers, which are separated by white space. |
| `stream.push(chunk, visit)` | Does the same for the numbers that a chunk completes. |
| `stream.finish(visit)` | Ends the input, and visits the last number if no white space followed it. |

Each fails with `Malformed { position, found }`. `position` is the offset, from 0 at the start of the whole input, of the first byte that no number could have there. `found` is that byte, or none if the input ended too soon. A stream visits all the numbers before a malformed one, and then stays failed.

## Syntax
    number = [sign] (digits ["." [digits]] | "." digits) [("e" | "E") [sign] digits]
    sign   = "+" | "-"

White space is a space, tab, line feed, vertical tab, form feed or carriage return. A number that's too large gives an infinity, and one that's too small gives a zero, each with its sign. `inf`, `nan`, hexadecimal and digit separators are refused. If a file also has words, commas or fixed columns, as PDB and mmCIF files do, slice out each field and pass it to `parse`.

## The demo
demo/main.stet streams x, y and z from standard input, and prints the box around the atoms.

    stet build demo/main.stet -o tmp/demo
    printf '11.104 6.134 -6.504\n11.639 6.071 -5.147\n' | tmp/demo

## Speed
bench/main.stet streams made-up coordinates from memory, in chunks of 64 KiB. Its argument is how many millions.

    stet build bench/main.stet -o tmp/bench
    tmp/bench 30

These are the times for a billion, on one core of a 2.1 GHz Xeon.

| Numbers like | Seconds | MB/s |
|-|-:|-:|
| `-12.345` | 12 | 660 |
| `-12.345`, in padded columns | 12 | 910 |
| `-12.345678` | 17 | 650 |
| `-1.23456789e+01` | 26 | 600 |
| `-12.345678901234567` | 21 | 900 |
| `-12.34567890123456789012` | 84 | 300 |

## How it works
| Module in src/ | Its job |
|-|-|
| windows | Finds where a stream's numbers start and end, 64 bytes at a time. |
| quick | Reads a number of up to 19 digits, and declines anything unusual. |
| scanner | Reads what's left: long numbers, malformed ones and those cut by a chunk's end. |
| words | Checks and combines eight digits at a time in a 64-bit word. |
| rounding, powers | Multiply by a 128-bit power of five, from a table that's computed at build time, and read the double off the top bits. |
| significand, natural | Keep the first 779 digits, and settle a doubtful rounding with long integers on the stack. |

## What's proved
- Parsing never allocates and never loops forever. For a stream and `parse_each`, that's proved with a visitor that adds the numbers up (proved.stet). What your own visitor does is up to you.
- Once a stream has refused its input, every later `push` and `finish` fails too.
- For every 64-bit word, the word tricks count its leading digits, take out a byte and combine eight digit values correctly. Lining up fewer than eight digits is only tested.

## What's only tested
- **The rounding.** It's compared bit for bit with a slow exact method that shares no code with the package (tests/plain.tests), on numbers of every shape, and at and beside the midpoints between doubles. Every entry of the table is checked too.
- **What's refused, and where.** It's compared with a plain version on damaged numbers, and on every short text made from one byte of each kind.
- **That cuts between chunks make no difference,** to the numbers or to a refusal.
- **That no input makes it panic.** Some indexes and sums, such as the room in a long integer, are checked at run time and aren't proved.
- **Real sizes.** test/large.stet streams 40 million coordinates, and one number with a billion digits.
