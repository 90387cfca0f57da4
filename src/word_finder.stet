// Counts the words of a line, which may arrive in pieces, with mmCIF's rule for quotes.

import ./findings { Words }
import ./white_space { is_white_space }

// This is what came last. After a `closing_quote`, the word only ends if white space is next.
pub type Context = gap | bare_word | quoted_word(u8) | closing_quote(u8)

// `count` is how many words have begun.
pub data WordFinder { count: Int = 0, context: Context = :gap }

pub spec fn WordFinder.words(self) -> Words { Words { count: @count, context: @context } }

// Reads from a position up to the first byte of the word at a place in the line, and returns where
// that is. If it's the end of the text, the next call can go on with more.
pub inline fn WordFinder.find(edit self, place: Int, text: [u8], from: Size) -> Size {
  require from <= text.size, @count < place
  claim from <= result <= text.size, @count < place
  claim @words() == (old self).words().read(text, from, result)
  claim if result < text.size {
    @words() == Words { count: place - 1 } and not is_white_space(text[result])
  }

  claim never panics

  for at in from..text.size {
    byte = text[at]
    match @context {
      :gap => if not is_white_space(byte) {
        if @count + 1 == place { return at }
        @count += 1
        @context = if byte is '\'' | '"' { :quoted_word(byte) } else { :bare_word }
      }
      :bare_word | :closing_quote(_) if is_white_space(byte) => @context = :gap
      :bare_word => {}
      :quoted_word(quote) | :closing_quote(quote) => {
        @context = if byte == quote { :closing_quote(quote) } else { :quoted_word(quote) }
      }
    }
  }

  text.size
}
