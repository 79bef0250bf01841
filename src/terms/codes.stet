// What it means for a message to spell a string, for a code to be sound, and for a word to be
// settled. The other terms in this folder are built on these.

import ../proofs/spellings

// A sequence of words for `every` and `any` to range over. Unlike a List, it can be of any length,
// as a stream can.
pub spec data Message { words: List<Size> }

// Whether each of these is the position of a word in the table.
pub spec fn is_message<T: Key + Copy + Owned>(words: [List<T>], message: [Size]) -> Bool {
  every word in message { 0 <= word < words.size }
}

// The string that a message spells.
pub spec fn spelling<T: Key + Copy + Owned>(words: [List<T>], message: [Size]) -> [T] {
  require is_message(words, message)

  if message.size == 0 { [] } else { words[message[0]] + spelling(words, message[1..]) }
}

pub spec fn spells<T: Key + Copy + Owned>(words: [List<T>], message: [Size], symbols: [T]) -> Bool {
  is_message(words, message) and spelling(words, message) == symbols
}

// Whether some message spells these symbols.
pub spec fn is_spelled<T: Key + Copy + Owned>(words: [List<T>], symbols: [T]) -> Bool {
  any message: Message { spells(words, message.words, symbols) }
}

// Whether these are two different messages that spell the same string.
pub spec fn collide<T: Key + Copy + Owned>(words: [List<T>], a: [Size], b: [Size]) -> Bool {
  is_message(words, a)
    and is_message(words, b)
    and a != b
    and spelling(words, a) == spelling(words, b)
}

// Whether every message can be read in only one way.
pub spec fn is_sound<T: Key + Copy + Owned>(words: [List<T>]) -> Bool {
  every a: Message {
    every b: Message { not collide(words, a.words, b.words) }
  }
}

// Whether every string that can be read in two ways has at least this many symbols.
pub spec fn is_sound_below<T: Key + Copy + Owned>(words: [List<T>], length: Int) -> Bool {
  every a: List<Size> {
    every b: List<Size> {
      if collide(words, a, b) { spelling(words, a).size >= length }
    }
  }
}

// Whether some word begins with these symbols, or is these symbols.
pub spec fn begins_word<T: Key + Copy + Owned>(words: [List<T>], symbols: [T]) -> Bool {
  any word in words { symbols.is_prefix_of(word) }
}

// Whether some word begins with these symbols, and has more.
pub spec fn is_partial_word<T: Key + Copy + Owned>(words: [List<T>], symbols: [T]) -> Bool {
  any word in words { symbols.is_prefix_of(word) and symbols.size < word.size }
}

pub spec fn is_word<T: Key + Copy + Owned>(words: [List<T>], symbols: [T]) -> Bool {
  any word in words { word == symbols }
}

// Whether a stream that has had these symbols could turn out to be this message.
pub spec fn could_be<T: Key + Copy + Owned>(words: [List<T>], input: [T], message: [Size]) -> Bool {
  is_message(words, message) and input.is_prefix_of(spelling(words, message))
}

pub spec fn begins_message<T: Key + Copy + Owned>(words: [List<T>], input: [T]) -> Bool {
  any message: Message { could_be(words, input, message.words) }
}

// Whether the input has all of these words, and no continuation could change them.
pub spec fn is_settled<T: Key + Copy + Owned>(
  words: [List<T>],
  input: [T],
  first_words: [Size],
) -> Bool {
  is_message(words, first_words)
    and spelling(words, first_words).is_prefix_of(input)
    and every message: Message {
      if could_be(words, input, message.words) { first_words.is_prefix_of(message.words) }
    }
}

// Whether two strings both have this many symbols, and those are the same.
pub spec fn agree_for<T: Key + Copy + Owned>(a: [T], b: [T], symbols: Int) -> Bool {
  0 <= symbols <= min(a.size, b.size) and a[..symbols] == b[..symbols]
}

// Whether two messages begin with different words, but look alike for this many symbols past the
// end of a's.
pub spec fn are_rivals<T: Key + Copy + Owned>(
  words: [List<T>],
  a: [Size],
  b: [Size],
  symbols: Int,
) -> Bool {
  is_message(words, a)
    and is_message(words, b)
    and a.size > 0
    and b.size > 0
    and a[0] != b[0]
    and agree_for(spelling(words, a), spelling(words, b), words[a[0]].size + symbols)
}

// Whether this many symbols past the end of a word always tell it from every other.
pub spec fn is_enough_lookahead<T: Key + Copy + Owned>(words: [List<T>], symbols: Int) -> Bool {
  every a: Message {
    every b: Message { not are_rivals(words, a.words, b.words, symbols) }
  }
}

pub spec fn is_without_repeats<T: Key + Copy + Owned>(alphabet: [T]) -> Bool {
  every i in 0..alphabet.size {
    every j in 0..i { alphabet[i] != alphabet[j] }
  }
}

// Whether the alphabet has all of these symbols.
pub spec fn is_over<T: Key + Copy + Owned>(alphabet: [T], symbols: [T]) -> Bool {
  every symbol in symbols { alphabet.has(symbol) }
}
