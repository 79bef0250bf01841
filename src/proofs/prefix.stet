// Prefix codes are exactly the sound codes that need no lookahead.

import ../terms/codes {
  Message, are_rivals, collide, is_enough_lookahead, is_message, is_sound, spelling,
}
import ./spellings { no_empty_word }

// Whether no word is empty, or begins another.
pub spec fn is_prefix_code<T: Key + Copy + Owned>(words: [List<T>]) -> Bool {
  every i, word in words {
    word.size > 0 and every j, other in words { i == j or not word.is_prefix_of(other) }
  }
}

pub proof fn is_prefix_code_if_no_lookahead<T: Key + Copy + Owned>(words: [List<T>]) {
  require words.size <= Size.largest(), is_sound(words), is_enough_lookahead(words, 0)
  claim is_prefix_code(words)

  prove every i, word in words { word.size > 0 } by { no_empty_word(words, Size(i)) }
  prove every i, word in words {
    every j, other in words { i == j or not word.is_prefix_of(other) }
  } by {
    prove not are_rivals(
      words,
      Message { words: [Size(i)] }.words,
      Message { words: [Size(j)] }.words,
      0,
    )
  }
}

pub proof fn prefix_code_needs_no_lookahead<T: Key + Copy + Owned>(words: [List<T>]) {
  require is_prefix_code(words)
  claim is_sound(words), is_enough_lookahead(words, 0)

  prove every a: Message {
    every b: Message { not collide(words, a.words, b.words) }
  } by {
    never_collide(words, a.words, b.words)
  }
}

proof fn never_collide<T: Key + Copy + Owned>(words: [List<T>], a: [Size], b: [Size]) {
  require is_prefix_code(words)
  claim not collide(words, a, b)

  if not collide(words, a, b) or a.size == 0 or b.size == 0 { return }
  never_collide(words, a[1..], b[1..])
}
