// Says which bytes are white space. The claims have a definition of their own, in spacing.stet.

// This has no branch, so that it can test a whole window in a few vector instructions.
pub inline fn is_white_space(byte: u8) -> Bool {
  claim result == (byte is ' ' | '\t'..='\r')

  (byte == ' ') | (byte -% '\t' <= '\r' - '\t')
}

pub const white_space_set = ascii_set_where(byte => is_white_space(byte))
