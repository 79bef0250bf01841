// Why the strings that the general search skips have no safe word.
part of general_search

// A word that begins with another, and then `most` symbols of a third, is their rival for too long.
proof fn clash_is_unsafe<T: Key + Copy + Owned>(
  words: [List<T>],
  added: List<T>,
  size: Size,
  most: Size,
) {
  require words.size < Size.largest(), size + most <= added.size, is_word(words, added[..size])
  require most == 0 or begins_word(words, added[size..size + most])
  claim not is_enough_lookahead(words + [added], most)

  first = Size(words.find_where(word => word == added[..size]) else never)
  next = words.find_where(word => added[size..size + most].is_prefix_of(word))
  rival = Message { words: if next is some(second) { [first, Size(second)] } else { [first] } }
  alone = Message { words: [Size(words.size)] }
  prove are_rivals(words + [added], rival.words, alone.words, most)
}

spec fn is_unsafe_start<T: Key + Copy + Owned>(
  words: [List<T>],
  limit: Lookahead,
  start: [T],
) -> Bool {
  every word: List<T> {
    if start.is_prefix_of(word) { not limit.allows(words + [word]) }
  }
}

// Whether the code is within this limit, and each of its unsafe starts really is unsafe.
spec fn Limit.is_for(self, code: Code<T>) -> Bool {
  code.lookahead.is_within(@lookahead)
    and every start in @unsafe_starts { is_unsafe_start(code.words, @lookahead, start) }
}

// A word that starts as a longer word goes on makes the shorter one its rival for too long.
proof fn continuation_is_unsafe<T: Key + Copy + Owned>(
  words: [List<T>],
  short: Size,
  long: Size,
  most: Size,
) {
  require words.size < Size.largest(), short < words.size, long < words.size, most > 0
  require overlap(words[long], words[short]), words[short].size + most <= words[long].size
  claim is_unsafe_start(
    words,
    :bounded(most),
    words[long][words[short].size..words[short].size + most],
  )

  prove every added: List<T> {
    if words[long][words[short].size..words[short].size + most].is_prefix_of(added) {
      not is_enough_lookahead(words + [added], most)
    }
  } by {
    (pair, alone) = (Message { words: [short, Size(words.size)] }, Message { words: [long] })
    prove are_rivals(words + [added], pair.words, alone.words, most)
  }
}
