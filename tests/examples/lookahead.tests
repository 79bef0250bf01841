// How far a sound code's decoder has to look ahead.
import codewords { Lookahead }
import ./helpers { code_of }

fn lookahead_of(texts: [Text]) -> Lookahead { code_of(texts).lookahead }

test lookahead_of {
  []                            => :bounded(0)
  ["0", "10", "11"]             => :bounded(0)
  ["0", "01"]                   => :bounded(1)
  ["a", "aaaab"]                => :bounded(4)
  ["a", "abcd", "bcx"]          => :bounded(3)
  ["a", "ab", "bc", "cd", "de"] => :bounded(4)
  ["0", "01", "11"]             => :unbounded
  ["a", "ab", "bc", "cb"]       => :unbounded
}

expect "{Lookahead.bounded(1)}, {Lookahead.bounded(2)}, {Lookahead.unbounded}"
  == "1 symbol, 2 symbols, unbounded"
