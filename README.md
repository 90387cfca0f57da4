# doubles
A Stet package that converts decimal text to correctly rounded doubles, fast enough for a billion atom coordinates. Every result is the nearest double, with ties going to even, including subnormals, overflow and numbers of any length.

Add it to a project with `stet add PATH/TO/doubles local/doubles`, and then:

```stet
import local/doubles

fn main() {
  // This parses one number, from a Str or any slice of bytes.
  Console.print("{doubles.parse("-6.504")}")

  // A stream takes chunks that may be cut anywhere, even inside a number.
  var stream = doubles.Stream(), values = List<F64>()
  for chunk in ["11.104 6.1", "34 -6.504\n1e", "3"] {
    stream.push(chunk, value => values.push(value))
  }

  stream.finish(value => values.push(value))  // Without this, the last number would be lost.
  Console.print("{values}")

  _ = doubles.parse("1.2.3") catch e { Console.print("{e}") }
}
```
```text
-6.504
[11.104, 6.134, -6.504, 1000]
malformed number: found '.' at byte 3
```

| Call | What it does |
|-|-|
| `parse(text)` | Returns the one number that the text is, with no white space around it. |
| `parse_each(text, visit)` | Calls `visit` with each of a text's numbers, which are separated by white space. |
| `stream.push(chunk, visit)` | Does the same for the numbers that a chunk completes. |
| `stream.finish(visit)` | Ends the input, and visits the last number if no white space followed it. |

Each fails with `Malformed { position, found }`. `position` is the offset, from 0 at the start of the whole input, of the first byte that no number could have there. `found` is that byte, or none if the input ended too soon. A stream visits all the numbers before a malformed one, and then stays failed. A visitor can't fail, so it has to catch its own failures.

## Syntax
    number = [sign] (digits ["." [digits]] | "." digits) [("e" | "E") [sign] digits]
    sign   = "+" | "-"

White space is a space, tab, line feed, vertical tab, form feed or carriage return. A number that's too large gives an infinity, and one that's too small gives a zero, each with its sign. `inf`, `nan`, hexadecimal and digit separators are refused. If a file also has words, commas or fixed columns, as PDB and mmCIF files do, slice out each field and pass it to `parse`.

## The demo
demo/main.stet streams x, y and z from standard input, and prints the box around the atoms.

    stet build demo/main.stet -o tmp/demo
    printf '11.104 6.134 -6.504\n11.639 6.071 -5.147\n' | tmp/demo

## Speed
bench/main.stet reads made-up coordinates from memory: streams in chunks of 64 KiB, and PDB lines a field at a time. Its argument is how many millions make a tenth of that load.

    stet build bench/main.stet -o tmp/bench
    tmp/bench 30

These are nanoseconds a number, which is also seconds for a billion, on one core of a Xeon at about 3 GHz. The second column is from a build with `--no-avx512`. No other kind of processor has been timed, and the vector code is likely to be slow where it's emulated, as in JavaScript.

| Numbers like | AVX-512 | AVX2 |
|-|-:|-:|
| `-12.345` | 2.3 | 5.2 |
| `-12.345`, in padded columns | 2.4 | 5.3 |
| `-12.345678` | 3.2 | 6.5 |
| `-1.23456789e+01` | 4.0 | 7.6 |
| `-12.345678901234567` | 4.9 | 14 |
| `-1.234567890123456789e+01` | 5.9 | 9.9 |
| `-12.345` from a PDB line by `parse`, of which 9 is the caller's slicing and `trim` | 12 | 12 |
| A different style for each number | 28 | 29 |
| `-1.2345678901234567e-123` | 35 | 35 |
| `-12.34567890123456789012` | 80 | 81 |

A stream is fastest in chunks of 4 KiB or more, with numbers of up to 19 digits, of which one to six are before the point. If they have exponents, they should all be as C's `%e` writes them: no leading plus, one digit, a point, the same count of places and an exponent of two digits. Other text is read one number at a time, as in the last three rows. A `push` uses about 20 KB of stack.

## How it works
| Module in src/ | Its job |
|-|-|
| batch | Finds a few hundred of a stream's numbers, has them read eight at a time, and declines them all if any is unusual. |
| fixed, ragged | Read eight numbers side by side, with the same count of places or with different ones. |
| windows | Finds a stream's numbers one at a time, where a batch is declined or doesn't fit. |
| quick | Reads one number of up to 19 digits, with a shortcut for a PDB coordinate, and declines anything unusual. |
| scanner | Reads what's left: long numbers, malformed ones and those cut by a chunk's end. |
| words, lanes | Check and combine eight digits at a time in a 64-bit word, and in eight such words side by side. |
| rounding, powers | Multiply by a 128-bit power of five, from a table that's computed at build time, and read the double off the top bits. |
| significand, natural | Keep the first 779 digits, and settle a doubtful rounding with long integers on the stack. |

These modules never run. They give the claims their meaning, and src/proofs/ has the lemmas.

| Module in src/ | What it defines |
|-|-|
| exact | The nearest double to `digits * 10^tens`, in whole numbers of any size. |
| numerals, syntax, grammar | Which texts are numbers, and what each is worth. |
| spacing | What a stream makes of its bytes, one at a time. |
| marks | Where a batch's numbers start and end, and why lengths that add up mean that each was read whole. |
| floats | The two facts about floats that the proofs suppose. |
| visits | A record, for proofs alone, of what a visitor has been given. |

## What's proved
These hold for input of any length, whichever path reads it. The claims are on `parse`, `parse_each`, `push` and `finish` in doubles.stet, and in proved.stet.

- **`parse` accepts just the syntax above.** Otherwise it names the first byte that no number could have there, or the end of the text.
- **It returns the nearest double,** with ties going to even, including subnormals, overflow and the sign of a zero. That covers every entry of the table, each quick method's error, the long arithmetic and the digits that aren't kept.
- **A stream visits the nearest double to each of its numbers,** once each and in order, up to the first malformed one, and names the byte where that went wrong. That covers batches too.
- **Cuts between chunks make no difference,** to the numbers or to a refusal. Once a stream has refused its input, every later `push` and `finish` fails in the same way.
- **Parsing never panics, allocates or loops forever.** The one exception is that a stream panics if it's given more than 2^56 bytes. `stet check` still counts some guards that stay in the code, but none that parsing reaches can fail.
- **`parse` reads a PDB coordinate by its shortcut,** if it has three places, five to eight bytes and no plus.

The definitions are checked too. No double is closer than the one that's called nearest. The syntax is the grammar above, no more and no less. White space between two texts neither loses a number nor joins two.

### Where the proofs stop
- **Two facts about floats are supposed.** Converting a 64-bit word gives the nearest double, and multiplying that by a power of two is exact if nothing leaves the normal range. Stet defines both, as IEEE 754 does, but its prover can't follow them, so they're only tested, in the very words that the proofs suppose (src/floats.stet and its tests). The value that `parse` returns rests on them, and so does all that's claimed of what a stream visits and first refuses. What `parse` refuses doesn't, and nor do panics, allocation or ending.
- **A proof can't see your visitor being called,** only the record that `Visits.visit` keeps. The code that reads a chunk has no other way to reach the visitor. That `Visits.visit` calls it, and that `parse_each`, `push` and `finish` pass it there and do nothing else with it, is only tested.
- **A stream's claims are proved with this project's visitors.** For panics, allocation and ending, that's one that adds the numbers up. What your own visitor does is up to you.
- **A module that says `must not panic` can't call the package,** since that check doesn't use a package's claims. `claim never panics` on your own function that calls `parse` or `parse_each` can be proved.
- **That nothing is allocated isn't checked for JavaScript.**

## What's only tested
- **That a stream uses batches.** The proofs would still hold if it never did. doubles.tests checks that batches read at least 95% of an ordinary file, in each of six formats, and are taken up again after unusual text. src/batch.tests checks that a fixed count of places gets the faster reader.
- **The built vector code.** The proofs are about the source. test/large.sh makes optimized builds with and without AVX-512, and compares each one's batches with the one-at-a-time path on 10,000 files. It fails unless batches read at least 4 million of their numbers, and are the faster path. It can only try the instructions that its machine has.
- **Speed and real sizes.** test/large.sh reads 50 million coordinates, and fails if a billion would take over five minutes in a style from the table's first seven rows, or half an hour in another. It also streams one number with a billion digits. No test checks the times in the table above.
- **The wording of a refusal,** and the demo.
- **That a program can import the package** and release the example above, without proving the package again (test/importer.sh).

Apart from the proofs, the tests compare answers and refusals with a slow exact method that shares no code with the package or its definitions (tests/plain.tests). They try numbers of every shape, the midpoints between doubles, damaged numbers and every cut of some short texts.
