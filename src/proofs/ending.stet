// Why the search ends. A rivalry is only queued if it's new or has got shorter, and each new one
// has a different ending of a word as its leftover.
part of search

spec fn is_ending<T: Key + Copy + Owned>(words: [List<T>], leftover: [T]) -> Bool {
  opaque

  any word in words {
    leftover.size <= word.size and word[word.size - leftover.size..] == leftover
  }
}

proof fn leaves_ending<T: Key + Copy + Owned>(
  words: [List<T>],
  before: [T],
  word: Size,
  after: [T],
) {
  require word < words.size, leaves(before, words[word], after)
  require before.size == 0 or is_ending(words, before)
  claim is_ending(words, after)
}

// How many endings of these words aren't yet any rivalry's leftover.
spec fn unseen_endings<T: Key + Copy + Owned>(words: [List<T>], ids: Map<[T], Size>) -> Int {
  claim result >= 0

  if words.size == 0 {
    0
  } else {
    unseen_endings_of(words[0], ids) + unseen_endings(words[1..], ids)
  }
}

spec fn unseen_endings_of<T: Key + Copy + Owned>(word: [T], ids: Map<[T], Size>) -> Int {
  claim result >= 0

  if word.size == 0 { 0 } else { Int(not ids.has(word)) + unseen_endings_of(word[1..], ids) }
}

spec fn Search.total_length(self) -> Int {
  claim result >= 0

  @rivalries.sum(rivalry => rivalry.length)
}

// Whether the search has found an ending or shortened a rivalry, or else has queued nothing.
spec fn Search.has_no_more_work(self, words: [List<T>], earlier: Search<T>) -> Bool {
  found = unseen_endings(words, earlier.ids) - unseen_endings(words, @ids)
  saved = earlier.total_length() - @total_length()
  found > 0
    or (found == 0
      and (saved > 0 or (saved == 0 and @queue.items().size <= earlier.queue.items().size)))
}

spec fn adds_key<T: Key + Copy + Owned>(
  earlier: Map<[T], Size>,
  later: Map<[T], Size>,
  added: [T],
) -> Bool {
  later.has(added) and (every key, _ in earlier { later.has(key) })
}

proof fn fewer_unseen<T: Key + Copy + Owned>(
  words: [List<T>],
  earlier: Map<[T], Size>,
  later: Map<[T], Size>,
  added: [T],
) {
  require adds_key(earlier, later, added), added.size > 0
  claim unseen_endings(words, later)
    <= unseen_endings(words, earlier) - Int(not earlier.has(added) and is_ending(words, added))

  if words.size == 0 { return }
  fewer_unseen_of(words[0], earlier, later, added)
  fewer_unseen(words[1..], earlier, later, added)
}

proof fn fewer_unseen_of<T: Key + Copy + Owned>(
  word: [T],
  earlier: Map<[T], Size>,
  later: Map<[T], Size>,
  added: [T],
) {
  require adds_key(earlier, later, added), added.size > 0
  claim unseen_endings_of(word, later)
    <= unseen_endings_of(word, earlier) - Int(
      not earlier.has(added) and added.size <= word.size and word[word.size - added.size..] == added
    )

  if word.size > 0 { fewer_unseen_of(word[1..], earlier, later, added) }
}
