# Notes

## Open questions
- Should a number that's too large for a double be refused? SPEC.md lists overflow among the results, so it gives an infinity, as IEEE 754 rounding does.
- Should a stream take separators other than white space? It doesn't, because `1,5` could be one number or two, and `1,,2` would lose a column without a word.
- Should forgetting `finish` be a compile error? Today it silently loses the last number, if no white space follows that. With `must finish` on Stream it couldn't be forgotten, but callers would have to catch every failure between `Stream()` and `finish`, and would need a way to abandon a stream.
- Should a visitor be able to fail, and so stop a stream early? Today it can't, so one that writes to a file has to keep its error until the `push` returns. Allowing it needs a rule for what a stream does afterward.
- Should `parse` be usable under `must not panic`? Today such a module's release is refused. About a dozen guards, mostly in the rounding of long numbers, would have to be proved without the package's claims.

## Rules that must always hold
1. I get the double that's nearest to the number I wrote, and the even one on a tie, however small, large or long the number is.
2. Text that isn't a number is never read as one. I'm told the first byte at which it went wrong.
3. Where my input is cut into chunks makes no difference: I get the same numbers in the same order, and the same refusal.
4. No input crashes or hangs the parser.
5. Parsing allocates nothing, and tens of millions of coordinates pass in seconds.

## Other rules
- A byte-order mark is refused like any other stray byte.
- If white space cuts a number short in a stream, as in `1e 5`, the refusal is at that white space.
- One stream takes up to 2^56 bytes (72 PB), which is as far as a position can count. A `push` beyond that panics before it reads any of its chunk.
