// Why retracing a tie gives two real readings. Each rivalry follows from an earlier one by its last
// move, so readings that end level from it also end level from that one, and so on back to an
// opening.
part of search

spec fn are_reachable<T: Key + Copy + Owned>(words: [List<T>], rivalries: [Rivalry<T>]) -> Bool {
  words.size <= rivalries.size
    and every id, rivalry in rivalries { is_reachable(words, rivalries, id, rivalry) }
}

// The rivalry is an opening, or follows from another by its last move.
spec fn is_reachable<T: Key + Copy + Owned>(
  words: [List<T>],
  rivalries: [Rivalry<T>],
  id: Int,
  rivalry: Rivalry<T>,
) -> Bool {
  0 < rivalry.leftover.size <= rivalry.length
    and is_ending(words, rivalry.leftover)
    and if rivalry.last_move is some(move) {
      id >= words.size
        and is_legal(words, rivalries, move)
        and follows(rivalries[move.rivalry], words[move.word], rivalry)
    } else {
      0 <= id < words.size and rivalry.leftover == words[id] and rivalry.length == words[id].size
    }
}

spec fn is_legal<T: Key + Copy + Owned>(
  words: [List<T>],
  rivalries: [Rivalry<T>],
  move: Move,
) -> Bool {
  move.rivalry < rivalries.size
    and move.word < words.size
    and move.word != move.rivalry
    and overlap(words[move.word], rivalries[move.rivalry].leftover)
}

spec fn is_tie<T: Key + Copy + Owned>(
  words: [List<T>],
  rivalries: [Rivalry<T>],
  move: Move,
) -> Bool {
  is_legal(words, rivalries, move) and words[move.word] == rivalries[move.rivalry].leftover
}

// Taking this word gives the later rivalry's leftover, with a string that's within its length.
spec fn follows<T: Key + Copy + Owned>(before: Rivalry<T>, word: [T], after: Rivalry<T>) -> Bool {
  if word.size > before.leftover.size {
    word == before.leftover + after.leftover and before.length + after.leftover.size <= after.length
  } else {
    before.leftover == word + after.leftover and before.length <= after.length
  }
}

spec fn Search.is_valid(self, words: [List<T>]) -> Bool {
  are_reachable(words, @rivalries)
    and are_true_links(words, @rivalries, @links)
    and (every entry in @queue.items() { entry.rivalry < @rivalries.size })
    and every leftover, id in @ids {
      words.size <= id < @rivalries.size and @rivalries[id].leftover == leftover
    }
}

// From this rivalry, these further words bring the two readings level within `limit` symbols.
spec fn end_level<T: Key + Copy + Owned>(
  words: [List<T>],
  rivalry: Rivalry<T>,
  leader: [Size],
  trailer: [Size],
  limit: Int,
) -> Bool {
  is_message(words, leader)
    and is_message(words, trailer)
    and rivalry.leftover + spelling(words, leader) == spelling(words, trailer)
    and rivalry.length + spelling(words, leader).size <= limit
}

// Returns a leader and a trailer that have this rivalry's leftover.
pub spec fn readings_of<T: Key + Copy + Owned>(
  words: [List<T>],
  outcome: Outcome<T>,
  id: Int,
) -> (Message, Message) {
  opaque

  require words.size <= Size.largest(), are_reachable(words, outcome.rivalries)
  require 0 <= id < outcome.rivalries.size
  decreases outcome.rivalries[id].length - outcome.rivalries[id].leftover.size
  claim is_message(words, result.0.words), is_message(words, result.1.words)
  claim result.0.words.size > 0
  claim if result.1.words.first() is some(word) {
    result.0.words[0] != word
  } else {
    result.0.words[0] == id
  }

  claim spelling(words, result.0.words)
    == spelling(words, result.1.words) + outcome.rivalries[id].leftover

  move = outcome.rivalries[id].last_move
    else return (Message { words: [Size(id)] }, Message { words: [] })

  prove outcome.rivalries[move.word].leftover.size > 0
  (leader, trailer) = readings_of(words, outcome, move.rivalry)
  proof spelling_after_push(words, trailer.words, move.word)
  moved = Message { words: trailer.words + [move.word] }
  takes_lead = words[move.word].size > outcome.rivalries[move.rivalry].leftover.size
  if takes_lead { (moved, leader) } else { (leader, moved) }
}

pub proof fn no_tie_if_sound<T: Key + Copy + Owned>(words: [List<T>], outcome: Outcome<T>) {
  require words.size <= Size.largest(), is_sound(words)
  claim if outcome.tie is some(tie) { not outcome.can_retrace(words, tie) }

  tie = outcome.tie else return
  if not outcome.can_retrace(words, tie) { return }
  (leader, trailer) = readings_of(words, outcome, tie.rivalry)
  spelling_after_push(words, trailer.words, tie.word)

  // These begin with different words, and yet would spell the same string.
  only_reading(words, leader.words, trailer.words + [tie.word])
}
