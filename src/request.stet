// A request for new words, its answer, and the ways that it can fail.

import ./lookahead { Lookahead }
import ./terms/codes { is_over, is_without_repeats }
import ./verdict { Code }

part terms/request

// A few seconds' work.
pub const default_effort: Size = 500_000_000

pub data Request<T: Key + Copy + Owned> {
  // All of the symbols that words may use, in order of preference.
  alphabet: List<T>,

  // How many words are wanted, and the most symbols that one may have.
  count: Size,
  longest: Size,

  // Every new word starts with this, and may equal it.
  beginning: List<T> = [],

  // The most lookahead that the grown code may need. `:unbounded` is no limit, and none is the
  // code's present lookahead.
  lookahead_limit: Lookahead? = none,

  // How many steps the search may take before it gives up.
  effort: Size = default_effort,
}

// The new words, and a code whose table is the old words and then those.
pub data Suggestion<T: Key + Copy + Owned> { words: List<List<T>>, code: Code<T> }

// The first of these that applies is given. `limit_too_low` has the code's present lookahead.
// `gave_up` has the length that was being searched, and no shorter one gives enough words.
pub type SuggestError<T: Key + Copy + Owned> =
  | empty_alphabet
  | repeated_symbol(T)
  | missing_symbol(T)
  | limit_too_low(Lookahead)
  | table_full
  | none_fits
  | gave_up(Size)

SuggestError<T: Key + Copy + Owned + Shown> is Shown {
  fn text(self) -> LogLine {
    match self {
      :empty_alphabet => "the alphabet is empty"
      :repeated_symbol(symbol) => "the alphabet repeats the symbol {symbol}"
      :missing_symbol(symbol) => "the alphabet lacks the symbol {symbol}"
      :limit_too_low(:bounded(1)) => "the limit is below the code's lookahead of 1 symbol"
      :limit_too_low(:bounded(most)) => "the limit is below the code's lookahead of {most} symbols"
      :limit_too_low(:unbounded) => "the limit is below the code's lookahead, which is unbounded"
      :table_full => "the table is full for this alphabet"
      :none_fits => "no length up to the longest gives enough words"
      :gave_up(length) => "the search ran out of effort at length {length}"
    }
  }
}

// Returns the first thing that's wrong with the alphabet, for a table of these words.
internal fn Request.alphabet_error(self, words: [List<T>]) -> SuggestError<T>? {
  claim (result is none) == @has_good_alphabet(words)

  if @alphabet.is_empty() { return :empty_alphabet }
  var symbols = Set<T>()
  for at, symbol in @alphabet {
    invariant is_without_repeats(@alphabet[..at])
    invariant every other: T { symbols.has(other) == @alphabet[..at].has(other) }

    if not symbols.add(symbol) { return :repeated_symbol(symbol) }
  }

  for word in words {
    for symbol in word {
      if not symbols.has(symbol) { return :missing_symbol(symbol) }
    }
  }

  for symbol in @beginning {
    if not symbols.has(symbol) { return :missing_symbol(symbol) }
  }

  none
}
