# Reviews

## 2027-01-07, at 275be46
I found one bug, and no wrong number or refusal.

### Bug: a program that claims `never panics` around `parse_each` can't be released
Make a project with `stet new importer tool empty`, add the package with `stet add PATH/TO/doubles local/doubles`, delete src/main.tests, and run `stet release` with this as src/main.stet:

    import local/doubles

    fn sum(text: [u8]) -> F64 {
      claim never panics
      var total = 0.0
      doubles.parse_each(text, value => { total += value }) catch _ {}
      total
    }

    fn main() { Console.print("{sum("1 2")}") }

**It should be released.** README.md at 275be46 says "`claim never panics` on your own function that calls `parse` or `parse_each` can be proved." The same program is released against 7676971, the last commit before the ticket on units, and that ticket says that streams of plain numbers are unchanged.

**It isn't.** With an empty cache, it ends like this after about two minutes:

    deps/local.doubles/doubles.stet:232: not proved: the step on src/proofs/ragged.stet:265 isn't proved.
    release: FAILED: the claim at deps/local.doubles/doubles.stet:232 isn't proved.

It fails with a warm cache too, and with `--thorough`. The same claim around `parse` is proved, a program with no such claim is released, and `stet prove` passes in the package itself. README.md now tells users of this, so put its promise back with the fix.

### For the owner to decide
Each of these follows README.md or NOTES.md, but loses atoms or gives a wrong coordinate with no warning. The demo exits with 0 in all of them.

1. **A byte-order mark drops the first atom.** With `pdb`, the bytes EF BB BF and then two `ATOM` lines give `1 atom`. With `cif 11`, a row with a space before `ATOM` is dropped too.
2. **An mmCIF file with x in another place gives other numbers.** `cif 11` on `ATOM 1 O O . DA A 1 1 1.5 2.5 3.5 1.00`, where x is word 10, gives 2.5, 3.5 and 1.
3. **A file that's cut short can end in a wrong number.** `xyz` on `3\nw\nO 1 2 3\nH 4 5 6.1` gives `2 atoms` and a z of 6.1, though the first line says 3. Leaving out `finish` also loses a last line that has no line feed.
4. **A file whose lines end in carriage returns alone is one line.** Three PDB atoms give `1 atom`, and an XYZ file gives `0 atoms`. A gzipped PDB file also gives `0 atoms`.
5. **A z that overflows its PDB columns is cut.** `-1002.509` from column 47 is read as -1002.5.

Two other gaps are at least refused: an XYZ file's second frame, and a line of an mmCIF header's text that starts with `ATOMIC`.

### What I tried
- **137,600 made-up cases against a model in Python,** written from README.md, in optimized builds with and without AVX-512. They covered `parse`, `parse_each` and both streams, with ties and near ties, subnormals, overflow, exponents of 25 digits, damaged text, random and empty chunks, pushes after a refusal, quoted words, CR LF, 16 fields in any order and powers from -30 to 30. Every bit and every refusal agreed.
- **Large input, through the demo:** a billion numbers and then a fault at byte 8,075,350,465 (8 s), a fault on line 4,400,000,001, and a number of 4.4 GB with a power. All were right.
- **Times.** A PDB file took 16 to 25 ns a number with each of 19 powers, and files of nothing but ties took at most 11 ns a byte. The benchmark was close to README.md's table for records, and up to 45% slower than the first one.
- **An importing program,** with layouts at the ends of `Int`, and visitors that sleep and feed another stream, in four tasks at once.
- **The demo's arguments,** and input that's slow, closed or a folder. The demo prints a negative zero as `0`, though the package keeps its sign.
- **The proofs' reach.** `stet prove --list-claims` notes that `parse`'s claims would hold if it just returned 0. I made it do so in a copy, and the claim on its value was no longer proved.

## 2027-01-07, second review, at 5de365d
I found no new bug, and no wrong number or refusal. The code is as it was for the review above, whose bug is still there.

### That bug also reaches `Stream.push`
In its program, replace the line that calls `parse_each` with these:

      var stream = doubles.Stream()
      stream.push(text, value => { total += value }) catch _ {}
      stream.finish(value => { total += value }) catch _ {}

**It should be released,** as it is against 7676971, since the ticket on units leaves streams of plain numbers unchanged. **It isn't:** `stet release` fails at the same step, src/proofs/ragged.stet:265. README.md only warns of `parse_each`. The same claim around a `RecordStream` is proved, and `stet prove deps` in an importer proves all 471 claims.

### For the owner to decide
These follow README.md's rules for lines, but give a wrong atom or lose one with no warning. The demo exits with 0 in all of them.

1. **An XYZ file's count and comment are never read.** `xyz` on `1\nwater\nO 1 2 3\nVEC1 10 0 0\nVEC2 0 10 0\nVEC3 0 0 10\n` takes the cell's vectors for atoms, and gives `4 atoms`. On `1\nProperties=species:S:1:Z:I:1:pos:R:3\nO 8 1.5 2.5 3.5\n` it gives an x of 8. A file without those two lines loses its first two atoms.
2. **A PDB file's models are merged.** One atom in each of two `MODEL`s gives `2 atoms` and one box around both. README.md warns of several frames in XYZ files alone.
3. **A PDB line that's shifted by a serial number of six digits can be misread.** `ATOM  100000  N   ALA A   1    1112.3451212.3451312.345` gives 1112.34, 51212.34 and 51312.34. With coordinates of 12.345 it's refused.
4. **An mmCIF row is any line that starts with `ATOM`.** A table with no `group_PDB` column gives `0 atoms`. A second row on the same line is lost, and a row that's quoted in a `;` text field is counted.

These two are compile errors in a user's program.

5. **A program that matches every case of `BadLayout` needs a change after the ticket on units,** which says that "programs that make layouts today need no change". One with an arm for each of the eight old cases runs against 7676971, and now stops with `match-gap`. The ticket also asks for the new refusal, so I don't count this as a bug.
6. **A user's `export fn` can't fail with `BadRecord`.** `stet build --lib python` says that its `Field` "isn't pub, or is in a private module". It works with `Malformed`, or if the function catches the failure. README.md promises nothing about other languages.

### What I tried
- **Other builds, on inputs long enough for batches.** 31,000 inputs, with 17.9 million numbers and 7,248 refusals, were compared with Python's `float`. Most had one style throughout, many were at or near midpoints, and they went through `parse` and both streams, with powers. Every bit and position agreed in a release, in plain builds with and without AVX-512, with `--dev` and `--min`, and in Wasm. So did 1,000 of them in JavaScript, and under valgrind. An arm64 build compiles, but I couldn't run it.
- **One slice of 4.48 GB,** where the review above used chunks: `parse`, `parse_each`, a single `push` of PDB lines, and a field beyond column 2^32. Each was right, and the first three took under 2 s.
- **"Without a power, nothing is slower",** which no test checks. Against 7676971, the demo runs exactly as many instructions for plain numbers, 1.1% more for PDB, 0.2% more for XYZ and 1.8% fewer for mmCIF. The benchmark's times ranged from 11% less to 19% more, even for plain numbers, so they settle nothing finer.
- **Other ways to import it:** parsing and making a layout in a `const`, one stream shared by four tasks, `must only panic explicitly`, `never allocates` and `terminates` around `parse`, and a Python library called from eight threads with stacks of 64 KiB. All worked, and so does `stet release` in the package.
- **Text that other programs write.** `1.0D+01`, `1.5(2)`, `********`, `nan` and an mmCIF row that's wrapped before x were each refused at the right byte.
