# codewords

A Stet package that decides whether a table of codewords can always be decoded in one way.
