// Facts about what messages spell, which many of the proofs use.

import ../terms/codes { is_message, is_sound, spelling }

pub proof fn spelling_after_push<T: Key + Copy + Owned>(
  words: [List<T>],
  message: [Size],
  word: Size,
) {
  require is_message(words, message), word < words.size
  claim spelling(words, message + [word]) == spelling(words, message) + words[word]

  if message.size > 0 { spelling_after_push(words, message[1..], word) }
}

pub proof fn spelling_splits<T: Key + Copy + Owned>(words: [List<T>], message: [Size], at: Int) {
  require is_message(words, message), 0 <= at <= message.size
  claim spelling(words, message) == spelling(words, message[..at]) + spelling(words, message[at..])

  if at > 0 { spelling_splits(words, message[1..], at - 1) }
}

pub proof fn only_reading<T: Key + Copy + Owned>(words: [List<T>], a: [Size], b: [Size]) {
  require is_sound(words), is_message(words, a), is_message(words, b)
  require spelling(words, a) == spelling(words, b)
  claim a == b
}

pub proof fn no_empty_word<T: Key + Copy + Owned>(words: [List<T>], word: Size) {
  require is_sound(words), word < words.size
  claim words[word].size > 0

  if words[word].size == 0 { only_reading(words, [], [word]) }
}

// A message is spelled the same way after words are added to the table.
pub proof fn spelling_after_growth<T: Key + Copy + Owned>(
  words: [List<T>],
  grown: [List<T>],
  message: [Size],
) {
  require words.is_prefix_of(grown), is_message(words, message)
  claim spelling(grown, message) == spelling(words, message)

  if message.size > 0 { spelling_after_growth(words, grown, message[1..]) }
}
