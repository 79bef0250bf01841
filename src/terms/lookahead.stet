// What it means for a limit to allow a table, and for a code's lookahead to be exact.
part of lookahead

// Whether these words are sound, and need no more lookahead than this limit.
pub spec fn Lookahead.allows<T: Key + Copy + Owned>(self, words: [List<T>]) -> Bool {
  is_sound(words) and if self is :bounded(symbols) { is_enough_lookahead(words, symbols) }
}

// Whether this is the least lookahead that's enough for these words, or none is enough.
pub spec fn Lookahead.is_exact_for<T: Key + Copy + Owned>(self, words: [List<T>]) -> Bool {
  match self {
    :bounded(symbols) => is_enough_lookahead(words, symbols)
      and every fewer in 0..symbols { not is_enough_lookahead(words, fewer) }
    :unbounded => every symbols: Size { not is_enough_lookahead(words, symbols) }
  }
}
