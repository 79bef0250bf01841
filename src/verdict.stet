// Checks a table, and returns either a code that can decode or an ambiguity.

import ./decoder { DecodeError, Decoder }
import ./effort { steps_per_word }
import ./limits { too_many_symbols }
import ./lookahead { Lookahead }
import ./proofs/spellings { spelling_after_push }
import ./search { follow_leftovers }
import ./terms/codes { Message, collide, is_sound, is_sound_below, spelling, spells }
import ./trie { Trie }

pub type Verdict<T: Key + Copy + Owned> = sound(Code<T>) | ambiguous(Ambiguity<T>)

// A table that `check` has found sound.
pub type Code<T: Key + Copy + Owned> {
  pub readonly words: List<List<T>>,
  pub readonly lookahead: Lookahead,
  internal readonly trie: Frozen<Trie<T>>,
}
  claim is_sound(@words), @trie.words() == @words
  claim @lookahead.is_exact_for(@words)

// A shortest string that can be read in two ways, and two different sequences of words that spell
// it. `first` is the one that begins with the earlier word of the table.
pub data Ambiguity<T: Key + Copy + Owned> {
  symbols: List<T>,
  first: List<Size>,
  second: List<Size>,
}

pub fn check<T: Key + Copy + Owned>(words: [List<T>]) -> Verdict<T> {
  claim if result is :sound(code) { is_sound(words) and code.words == words }
  claim if result is :ambiguous(found) {
    collide(words, found.first, found.second)
      and found.symbols == spelling(words, found.first)
      and is_sound_below(words, found.symbols.size)
  }

  claim terminates
  claim never panics except [too_many_symbols]

  check_paying(words, _ => {})
}

// Checks a table. `pay` is told the steps of each piece of work before it's done, and may fail to
// stop the check.
internal fn check_paying<T: Key + Copy + Owned, E>(
  words: [List<T>],
  pay: fn(Int) fails E,
) -> Verdict<T> fails E {
  claim if succeeds and result is :sound(code) { is_sound(words) and code.words == words }
  claim if succeeds and result is :ambiguous(found) {
    collide(words, found.first, found.second)
      and found.symbols == spelling(words, found.first)
      and is_sound_below(words, found.symbols.size)
  }

  for word in words { pay(steps_per_word(word.size)) }
  if words.find_where(word => word.is_empty()) is some(empty) {
    return :ambiguous(Ambiguity { symbols: [], first: [], second: [empty] })
  }

  trie = Trie<T>.new(words)
  outcome = follow_leftovers(words, trie, pay)
  tie = outcome.tie else return :sound(Code {
    words,
    lookahead: lookahead.measure(words, trie, outcome),
    trie: Frozen.of(trie),
  })

  (one, other) = outcome.tied_readings(words, tie)
  (first, second) = if one[0] < other[0] { (one, other) } else { (other, one) }

  // allow(slow-guard): encoding goes over the same words anyway.
  :ambiguous(Ambiguity { symbols: encode(words, first), first, second })
}

// Returns a decoder for a stream. It shares the code's tables, so it's cheap to make, and may
// outlive the code.
pub fn Code.decoder(self) -> Decoder<T> {
  claim result.words() == @words, result.input().size == 0, result.decoded().size == 0

  decoder.for_sound_code(@trie)
}

// Returns the words of a whole message.
pub fn Code.decode(self, symbols: [T]) -> List<Size> fails DecodeError {
  claim if succeeds { spells(@words, result, symbols) }
  claim if fails {
    every message: Message { not spells(@words, message.words, symbols) }
  }

  claim if fails error { error.is_true_of(@words, symbols) }
  claim terminates
  claim never panics except [too_many_symbols]

  var stream = @decoder()
  stream.push_all(symbols)
  stream.finish()
}

pub fn encode<T: Key + Copy + Owned>(words: [List<T>], message: [Size]) -> List<T> {
  require message.all(word => word < words.size)
  claim result == spelling(words, message)

  var symbols = List<T>()
  for at, word in message {
    proof spelling_after_push(words, message[..at], word)
    symbols.extend(words[word])
  }

  symbols
}
