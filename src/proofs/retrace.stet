// Why retracing a tie gives two real readings. Each rivalry follows from an earlier one by its last
// move, so readings that end level from it also end level from that one, and so on back to an
// opening.
part of search

spec fn are_reachable<T: Key + Copy + Owned>(words: [List<T>], rivalries: [Rivalry<T>]) -> Bool {
  words.size <= rivalries.size
    and every id, rivalry in rivalries { is_reachable(words, rivalries, id, rivalry) }
}

// The rivalry is an opening, or follows from another by its last move.
spec fn is_reachable<T: Key + Copy + Owned>(
  words: [List<T>],
  rivalries: [Rivalry<T>],
  id: Int,
  rivalry: Rivalry<T>,
) -> Bool {
  0 < rivalry.leftover.size <= rivalry.length
    and is_ending(words, rivalry.leftover)
    and if rivalry.last_move is some(move) {
      id >= words.size
        and is_legal(words, rivalries, move)
        and follows(rivalries[move.rivalry], words[move.word], rivalry)
    } else {
      0 <= id < words.size and rivalry.leftover == words[id] and rivalry.length == words[id].size
    }
}

spec fn is_legal<T: Key + Copy + Owned>(
  words: [List<T>],
  rivalries: [Rivalry<T>],
  move: Move,
) -> Bool {
  move.rivalry < rivalries.size
    and move.word < words.size
    and move.word != move.rivalry
    and overlap(words[move.word], rivalries[move.rivalry].leftover)
}

spec fn is_tie<T: Key + Copy + Owned>(
  words: [List<T>],
  rivalries: [Rivalry<T>],
  move: Move,
) -> Bool {
  is_legal(words, rivalries, move) and words[move.word] == rivalries[move.rivalry].leftover
}

// Taking this word gives the later rivalry's leftover, with a string that's within its length.
spec fn follows<T: Key + Copy + Owned>(before: Rivalry<T>, word: [T], after: Rivalry<T>) -> Bool {
  if word.size > before.leftover.size {
    word == before.leftover + after.leftover and before.length + after.leftover.size <= after.length
  } else {
    before.leftover == word + after.leftover and before.length <= after.length
  }
}

spec fn Search.is_valid(self, words: [List<T>]) -> Bool {
  are_reachable(words, @rivalries)
    and are_true_links(words, @rivalries, @links)
    and (every entry in @queue.items() { entry.rivalry < @rivalries.size })
    and every leftover, id in @ids {
      words.size <= id < @rivalries.size and @rivalries[id].leftover == leftover
    }
}

// From this rivalry, these further words bring the two readings level within `limit` symbols.
spec fn end_level<T: Key + Copy + Owned>(
  words: [List<T>],
  rivalry: Rivalry<T>,
  leader: [Size],
  trailer: [Size],
  limit: Int,
) -> Bool {
  is_message(words, leader)
    and is_message(words, trailer)
    and rivalry.leftover + spelling(words, leader) == spelling(words, trailer)
    and rivalry.length + spelling(words, leader).size <= limit
}
