// Converts decimal text to correctly rounded doubles.

pub module
