// Why the search misses no ambiguity. Every rivalry is either queued or has had all its moves
// followed. Two messages that collide make a chain of moves that ends in a tie, so the chain has to
// pass through a rivalry that's still queued, and their string is at least as long as that one's.
part of search

// If the trailer can take this word, that doesn't tie, and where it leads has been recorded.
spec fn is_followed<T: Key + Copy + Owned>(
  words: [List<T>],
  rivalries: [Rivalry<T>],
  id: Int,
  word: Int,
) -> Bool {
  require 0 <= id < rivalries.size, 0 <= word < words.size

  if word != id and overlap(words[word], rivalries[id].leftover) {
    any to in words.size..rivalries.size { records(rivalries[id], words[word], rivalries[to]) }
  }
}

// Taking this word gives the later rivalry's leftover, with a string that's at least its length.
spec fn records<T: Key + Copy + Owned>(before: Rivalry<T>, word: [T], after: Rivalry<T>) -> Bool {
  after.leftover.size > 0
    and if word.size > before.leftover.size {
      word == before.leftover + after.leftover
        and after.length <= before.length + after.leftover.size
    } else {
      before.leftover == word + after.leftover and after.length <= before.length
    }
}

spec fn is_expanded<T: Key + Copy + Owned>(
  words: [List<T>],
  rivalries: [Rivalry<T>],
  id: Int,
) -> Bool {
  require 0 <= id < rivalries.size

  every word in 0..words.size { is_followed(words, rivalries, id, word) }
}

spec fn are_expanded_below<T: Key + Copy + Owned>(
  words: [List<T>],
  rivalries: [Rivalry<T>],
  limit: Int,
) -> Bool {
  every id, rivalry in rivalries { rivalry.length >= limit or is_expanded(words, rivalries, id) }
}

spec fn Search.is_queued(self, id: Int) -> Bool {
  require 0 <= id < @rivalries.size

  any entry in @queue.items() {
    entry.rivalry == id and entry.length == @rivalries[id].length
  }
}

spec fn Search.has_lost_nothing(self, words: [List<T>]) -> Bool {
  every id in 0..@rivalries.size {
    @is_queued(id)
      or (is_expanded(words, @rivalries, id)
        and is_linked(words, @links, id, @rivalries[id].leftover))
  }
}

// Each earlier rivalry is still there, and is no longer than it was.
spec fn improves<T: Key + Copy + Owned>(earlier: [Rivalry<T>], later: [Rivalry<T>]) -> Bool {
  earlier.size <= later.size and every id, rivalry in earlier {
    later[id].leftover == rivalry.leftover and later[id].length <= rivalry.length
  }
}

// Since an earlier state, rivalries have only been added or shortened, and each of those was
// queued.
spec fn Search.extends(self, earlier: Search<T>) -> Bool {
  improves(earlier.rivalries, @rivalries)
    and earlier.links.is_prefix_of(@links)
    and (every entry in earlier.queue.items() { @queue.items().has(entry) })
    and every id, rivalry in @rivalries {
      @is_queued(id)
        or (id < earlier.rivalries.size and rivalry.length == earlier.rivalries[id].length)
    }
}

proof fn stays_followed<T: Key + Copy + Owned>(
  words: [List<T>],
  earlier: [Rivalry<T>],
  later: [Rivalry<T>],
) {
  require improves(earlier, later)
  claim every id in 0..earlier.size {
    every word in 0..words.size {
      if later[id].length == earlier[id].length and is_followed(words, earlier, id, word) {
        is_followed(words, later, id, word)
      }
    }
  }
}

// Two readings that draw level from this rivalry spell at least `limit` symbols.
proof fn no_early_tie<T: Key + Copy + Owned>(
  words: [List<T>],
  rivalries: [Rivalry<T>],
  limit: Int,
  id: Int,
  leader: [Size],
  trailer: [Size],
) {
  require are_expanded_below(words, rivalries, limit), 0 <= id < rivalries.size
  require is_message(words, leader), is_message(words, trailer), rivalries[id].leftover.size > 0
  require rivalries[id].leftover + spelling(words, leader) == spelling(words, trailer)
  require trailer.size == 0 or trailer[0] != id
  decreases leader.size + trailer.size
  claim rivalries[id].length + spelling(words, leader).size >= limit

  if rivalries[id].length >= limit { return }
  leftover = rivalries[id].leftover
  word = words[trailer[0]]
  rest = trailer[1..]
  if rivalries[words.size..].find_where(next => records(rivalries[id], word, next)) is some(at) {
    to = words.size + at
    if word.size > leftover.size {
      no_early_tie(words, rivalries, limit, to, rest, leader)
    } else {
      no_early_tie(words, rivalries, limit, to, leader, rest)
    }
  }
}

// After the words that they have in common, two messages that collide begin with an opening.
proof fn no_early_collision<T: Key + Copy + Owned>(
  words: [List<T>],
  rivalries: [Rivalry<T>],
  limit: Int,
  a: [Size],
  b: [Size],
) {
  require every word in words { word.size > 0 }
  require are_reachable(words, rivalries), are_expanded_below(words, rivalries, limit)
  require collide(words, a, b)
  decreases a.size
  claim spelling(words, a).size >= limit

  if a[0] == b[0] {
    no_early_collision(words, rivalries, limit, a[1..], b[1..])
  } else {
    no_early_tie(words, rivalries, limit, a[0], a[1..], b)
  }
}

proof fn sound_below<T: Key + Copy + Owned>(words: [List<T>], rivalries: [Rivalry<T>], limit: Int) {
  require every word in words { word.size > 0 }
  require are_reachable(words, rivalries), are_expanded_below(words, rivalries, limit)
  claim is_sound_below(words, limit)

  prove every a: List<Size> {
    every b: List<Size> {
      if collide(words, a, b) { spelling(words, a).size >= limit }
    }
  } by {
    no_early_collision(words, rivalries, limit, a, b)
  }
}

proof fn sound_when_all_expanded<T: Key + Copy + Owned>(words: [List<T>], rivalries: [Rivalry<T>]) {
  require every word in words { word.size > 0 }
  require are_reachable(words, rivalries),
    every id in 0..rivalries.size { is_expanded(words, rivalries, id) }
  claim is_sound(words)

  prove every a: Message {
    every b: Message { not collide(words, a.words, b.words) }
  } by {
    no_early_collision(words, rivalries, spelling(words, a.words).size + 1, a.words, b.words)
  }
}
