// Why a decoder releases and refuses at the right times. Each message that the stream could turn
// out to be goes through one of the readings, and each reading can be completed to such a message.
// So the readings agree on a word exactly if the messages do.
part of decoder

// Whether these words, and perhaps the start of one more, spell the input.
spec fn is_reading<T: Key + Copy + Owned>(words: [List<T>], input: [T], history: [Size]) -> Bool {
  if not is_message(words, history) { return false }
  whole = spelling(words, history)
  whole.is_prefix_of(input)
    and (whole.size == input.size or is_partial_word(words, input[whole.size..]))
}

spec fn has_every_reading<T: Key + Copy + Owned>(tree: Tree<T>) -> Bool {
  every history: Message {
    if is_reading(tree.words(), tree.input(), history.words) {
      tree.has_reading[spelling(tree.words(), history.words).size]
    }
  }
}

// Each earlier reading that starts before `limit` goes on if it can, and has ended its word if it
// can.
spec fn carries_on<T: Key + Copy + Owned>(earlier: Tree<T>, later: Tree<T>, limit: Int) -> Bool {
  later.position == earlier.position + 1 and every start in 0..later.position {
    if start < limit and earlier.has_reading[start] {
      (later.has_reading[start] or not is_partial_word(later.words(), later.input()[start..]))
        and (later.has_reading[later.position]
          or not is_word(later.words(), later.input()[start..]))
    }
  }
}

proof fn reading_is_held<T: Key + Copy + Owned>(tree: Tree<T>, history: [Size]) {
  require is_sound(tree.words()),
    has_every_reading(tree),
    is_reading(tree.words(), tree.input(), history)

  spec start = spelling(tree.words(), history).size

  claim tree.has_reading[start],
    tree.histories[start] == history,
    tree.settled().is_prefix_of(history)

  reading_is_true(tree, start)

  // The code is sound, so the tree's way to that position is this one.
  only_reading(tree.words(), tree.histories[start], history)
}

proof fn keeps_every_reading<T: Key + Copy + Owned>(earlier: Tree<T>, later: Tree<T>, symbol: T) {
  require is_sound(earlier.words()),
    has_every_reading(earlier),
    carries_on(earlier, later, later.position)
  require later.words() == earlier.words(), later.input() == earlier.input() + [symbol]
  claim has_every_reading(later)

  prove every history: Message {
    if is_reading(later.words(), later.input(), history.words) {
      later.has_reading[spelling(later.words(), history.words).size]
    }
  } by {
    reading_is_held(
      earlier,
      reading_before(earlier.words(), earlier.input(), symbol, history.words),
    )
  }
}

// What a reading was before its last symbol.
spec fn reading_before<T: Key + Copy + Owned>(
  words: [List<T>],
  input: [T],
  symbol: T,
  history: [Size],
) -> [Size] {
  opaque

  require is_sound(words), is_reading(words, input + [symbol], history)
  claim is_reading(words, input, result)
  claim if spelling(words, history).size <= input.size {
    result == history
  } else {
    is_word(words, (input + [symbol])[spelling(words, result).size..])
  }

  if spelling(words, history).size <= input.size { return history }
  earlier = history[..history.size - 1]
  last = history[history.size - 1]
  proof no_empty_word(words, last)
  proof spelling_after_push(words, earlier, last)
  prove earlier + [last] == history
  prove words[last] == (input + [symbol])[spelling(words, earlier).size..]
  prove input[spelling(words, earlier).size..].is_prefix_of(words[last])
  earlier
}

// The words of a message that the input has all of.
spec fn whole_words<T: Key + Copy + Owned>(
  words: [List<T>],
  input: [T],
  message: [Size],
) -> [Size] {
  opaque

  require could_be(words, input, message)
  decreases message.size
  claim is_reading(words, input, result), result.is_prefix_of(message)

  if spelling(words, message).size == input.size { return message }
  earlier = message[..message.size - 1]
  last = message[message.size - 1]
  proof spelling_after_push(words, earlier, last)
  prove earlier + [last] == message
  if spelling(words, earlier).size >= input.size { return whole_words(words, input, earlier) }
  prove input[spelling(words, earlier).size..].is_prefix_of(words[last])
  earlier
}

// A message that finishes the word that the input has after this history.
spec fn completion<T: Key + Copy + Owned>(
  words: [List<T>],
  input: [T],
  history: [Size],
) -> Message {
  opaque

  require words.size <= Size.largest(),
    is_message(words, history),
    spelling(words, history).is_prefix_of(input)
  require begins_word(words, input[spelling(words, history).size..])
  claim could_be(words, input, result.words)

  rest = input[spelling(words, history).size..]
  word = Size(words.find_where(symbols => rest.is_prefix_of(symbols)) else never)
  proof spelling_after_push(words, history, word)
  Message { words: history + [word] }
}

// A settled word is one that every reading has.
proof fn reading_has_settled<T: Key + Copy + Owned>(
  words: [List<T>],
  input: [T],
  history: [Size],
  settled: [Size],
) {
  require words.size <= Size.largest(),
    is_reading(words, input, history),
    is_settled(words, input, settled)
  claim settled.is_prefix_of(history)

  rest = input[spelling(words, history).size..]
  if rest.size == 0 { return }

  word = Size(
    words.find_where(symbols => rest.is_prefix_of(symbols) and rest.size < symbols.size) else never
  )
  spelling_after_push(words, history, word)
}

proof fn settles_exactly<T: Key + Copy + Owned>(trie: Trie<T>, tree: Tree<T>, readings: [Reading]) {
  require is_sound(trie.words()), tree.words() == trie.words(), tree.is_undecided()
  require lists_readings(trie, tree, readings), has_every_reading(tree)
  claim is_settled(tree.words(), tree.input(), tree.settled())
  claim every word: Size {
    not is_settled(tree.words(), tree.input(), tree.settled() + [word])
  } by {
    rival = tree.rival_of(word)
    reading_is_true(tree, rival)
    reading_has_settled(tree.words(), tree.input(), tree.histories[rival], tree.settled() + [word])
  }

  prove every message: Message {
    if could_be(tree.words(), tree.input(), message.words) {
      tree.settled().is_prefix_of(message.words)
    }
  } by {
    reading_is_held(tree, whole_words(tree.words(), tree.input(), message.words))
  }
}

proof fn accepts_exactly<T: Key + Copy + Owned>(
  trie: Trie<T>,
  tree: Tree<T>,
  readings: [Reading],
  symbol: T,
) {
  require is_sound(trie.words()), tree.words() == trie.words()
  require lists_readings(trie, tree, readings), has_every_reading(tree)
  claim begins_message(tree.words(), tree.input() + [symbol])
    == any reading in readings { accepts(trie, reading, symbol) }

  input = tree.input() + [symbol]
  if readings.first_where(each => accepts(trie, each, symbol)) is some(reading) {
    prove could_be(
      tree.words(),
      input,
      completion(tree.words(), input, tree.histories[reading.start]).words,
    )
  } else {
    prove every message: Message { not could_be(tree.words(), input, message.words) } by {
      history = reading_before(
        tree.words(),
        tree.input(),
        symbol,
        whole_words(tree.words(), input, message.words),
      )
      reading_is_held(tree, history)
      start = spelling(tree.words(), history).size
      prove input[start..] == tree.input()[start..] + [symbol]
      prove begins_word(tree.words(), input[start..])
    }
  }
}
