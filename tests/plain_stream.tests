// The slow model that a Stream is tested against. It has the whole text, splits it at white space,
// and shares only types with the package.

import doubles { Malformed }
import ./plain

// This is all that a caller sees: the bits of each number, and then perhaps a refusal.
pub data Outcome { numbers: List<u64> = [], refusal: Malformed? = none }

pub fn numbers_by_model(text: [u8]) -> Outcome {
  var outcome = Outcome {}, start = 0
  for end in 0..=text.size {
    if end < text.size and text[end] is not 32 | 9 | 10 | 11 | 12 | 13 { continue }
    word = text[start..end]
    if word.size > 0 {
      if plain.refusal(word) is some(at) {
        outcome.refusal = Malformed { position: start + at, found: text.get(start + at) }
        break
      }

      outcome.numbers.push(plain.bits(word))
    }

    start = end + 1
  }

  outcome
}
