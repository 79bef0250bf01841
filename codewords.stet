// Decides whether a table of codewords can always be decoded in one way.
//
// A word is a list of symbols, of any type that can be a Map's key. Results refer to a word by its
// position in the table, starting at 0.

pub module

import ./src/lookahead
import ./src/search { follow_leftovers }
import ./src/trie { Trie }

pub type Verdict<T: Key + Copy + Owned> = sound(Code<T>) | ambiguous(Ambiguity<T>)

// A table that `check` has found sound.
pub type Code<T: Key + Copy + Owned> {
  pub readonly words: List<List<T>>,
  pub readonly lookahead: Lookahead,
}

pub type Lookahead = lookahead.Lookahead

// A shortest string that can be read in two ways, and two different sequences of words that spell
// it. `first` is the one that begins with the earlier word of the table.
pub data Ambiguity<T: Key + Copy + Owned> {
  symbols: List<T>,
  first: List<Size>,
  second: List<Size>,
}

// Says whether every message that these words can spell has only one reading. A table that repeats
// a word, or has an empty one, is ambiguous.
pub fn check<T: Key + Copy + Owned>(words: [List<T>]) -> Verdict<T> {
  if words.find_where(word => word.is_empty()) is some(empty) {
    return :ambiguous(Ambiguity { symbols: [], first: [], second: [empty] })
  }

  trie = Trie<T>.new(words)
  outcome = follow_leftovers(words, trie)
  tie = outcome.tie
    else return :sound(Code { words, lookahead: lookahead.measure(words, trie, outcome) })

  (one, other) = outcome.tied_readings(words, tie)
  (first, second) = if one[0] < other[0] { (one, other) } else { (other, one) }
  :ambiguous(Ambiguity { symbols: encode(words, first), first, second })
}

// Returns the string that a sequence of words spells.
pub fn encode<T: Key + Copy + Owned>(words: [List<T>], message: [Size]) -> List<T> {
  require message.all(word => word < words.size)

  var symbols = List<T>()
  for word in message { symbols.extend(words[word]) }
  symbols
}

// Makes a table whose symbols are the characters of these texts.
pub fn from_texts(texts: [Str]) -> List<List<Char>> { texts.map(text => text.char_list()) }
