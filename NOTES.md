# Notes

## Rules that must always hold
1. I get the double that's nearest to the number I wrote, and the even one on a tie, however small, large or long the number is. A zero keeps its sign. A layout's power of ten multiplies every number of every record exactly once, before that one rounding.
2. Text that isn't a number is never read as one. I'm told the first byte at which it went wrong.
3. Each record before the first refusal reaches me once, whole and in order, and nothing else does. No number in it comes from another field or line. A layout's power never changes which records I get, or a refusal.
4. Where my input is cut into chunks makes no difference: I get the same numbers or records in the same order, and the same refusal. That holds for a cut inside a byte-order mark or a line ending too.
5. The same lines give the same records, whichever line endings my file uses, and whether or not one byte-order mark comes first.
6. Indenting a record of words, such as an mmCIF atom, doesn't lose it, change its numbers or get it refused, if it had no white space at its start.
7. No input or layout crashes or hangs the parser.
8. Parsing allocates nothing, and nor does reading records once their stream is made.
9. Tens of millions of coordinates pass in seconds, and a PDB file takes about as long in nanometres as in ångströms.
10. My program can be released, from an empty cache too, if my own function claims that it never panics and reads one number, a text, a stream of numbers or records.

## Other rules
- If white space cuts a number short, as in `1e 5`, the refusal is at that white space. A stream of numbers and a field of columns name that byte. A word has ended there, so it names none.
- A record is refused when its line ends, by the call that would have handed it over, even if an earlier chunk had the bad byte.
- Skipping more lines than the input has gives no records and no refusal.
- Only the converted number has to fit in a double. `1e310` with the power -10 gives 1e300, and `1e300` with the power 10 gives an infinity, not a refusal.
- The demo's P may have a plus or leading zeros, as its N may.
- A beginning may be listed twice, may be white space, and may reach into a wanted field.
- Forgetting `finish` isn't a compile error.
- A `push` that would take a stream past its limit panics before it reads any of its chunk.
