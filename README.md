# doubles
A Stet package that converts decimal text to correctly rounded doubles.
