// The Sardinas-Patterson method, run as a shortest-path search.
//
// Two rival readings begin with different words. One of them, the leader, has spelled more than the
// other, the trailer, and the symbols that it's ahead by are the leftover. The trailer takes any
// word that overlaps the leftover, which leaves a new one. The code is ambiguous exactly if a word
// can use up a leftover with nothing to spare. Every leftover is the ending of a word, so the
// search ends.

import ./effort { steps_per_lookup, steps_per_record }
import ./limits { add_lengths }
import ./proofs/spellings { only_reading, spelling_after_push }
import ./terms/codes { Message, collide, is_message, is_sound, is_sound_below, spelling }
import ./trie { Trie, overlap }

part proofs/ending, proofs/links, proofs/no_miss, proofs/retrace

// The trailer of one rivalry takes a word.
pub data Move { rivalry: Size, word: Size }

// A move, and the rivalry that it leads to.
pub data Link { move: Move, to: Size }

// The shortest known way for two readings to have this leftover. `length` is the number of symbols
// that the leader has spelled. In an opening, the leader has one word and the trailer has none, so
// there's no last move.
pub data Rivalry<T: Key + Copy + Owned> { leftover: [T], length: Size, last_move: Move? }

// The first rivalries are the openings, one for each word and in the same order. `ids` finds the
// others by their leftovers.
type Search<T: Key + Copy + Owned> {
  rivalries: List<Rivalry<T>>,
  ids: Map<[T], Size>,
  links: List<Link>,
  queue: Heap<Queued>,
}

type Queued { length: Size, rivalry: Size }

// Either a move makes two readings tie, or the rivalries and links are all that there can be.
pub data Outcome<T: Key + Copy + Owned> {
  rivalries: List<Rivalry<T>>,
  links: List<Link>,
  tie: Move?,
}

// Follows leftovers from the shortest string up, so the first tie is for a shortest ambiguous
// string. `pay` is told the steps of each piece of work before it's done, and may fail to stop it.
internal fn follow_leftovers<T: Key + Copy + Owned, E>(
  words: [List<T>],
  trie: Trie<T>,
  pay: fn(Int) fails E,
) -> Outcome<T> fails E {
  from words
  proved require words.all(word => word.size > 0)
  proved require trie.words() == words
  claim if succeeds {
    if result.tie is some(tie) {
      result.can_retrace(words, tie) and is_sound_below(words, result.rivalries[tie.rivalry].length)
    } else {
      is_sound(words) and result.is_complete(words)
    }
  }

  var search = Search<T>.new(words)
  while search.queue.pop(is_shorter) is some(next) {
    invariant search.is_valid(words) and search.has_lost_nothing(words)
    invariant is_heap(search.queue.items(), is_shorter)
    decreases (unseen_endings(words, search.ids), search.total_length(), search.queue.items().size)

    // A shorter way to this rivalry was found after it was queued.
    if next.length != search.rivalries[next.rivalry].length { continue }

    // Nothing shorter is queued, so every shorter rivalry has been followed without a tie.
    prove every entry in search.queue.items() { entry.length >= next.length }
    proof sound_below(words, search.rivalries, next.length)

    spec popped = search
    if search.try_moves(words, trie, next.rivalry, pay) is some(tie) {
      return Outcome { rivalries: take search.rivalries, links: take search.links, tie }
    }

    proof stays_followed(words, popped.rivalries, search.rivalries)
    proof stays_linked(words, popped, search)
  }

  proof sound_when_all_expanded(words, search.rivalries)
  Outcome { rivalries: take search.rivalries, links: take search.links, tie: none }
}

fn is_shorter(a: Queued, b: Queued) -> Bool { a.length < b.length }

fn Search.new(words: [List<T>]) -> Search<T> {
  proved require every word in words { word.size > 0 }
  claim result.is_valid(words), result.has_lost_nothing(words)
  claim is_heap(result.queue.items(), is_shorter)

  var search = Search<T> { rivalries: [], ids: Map(), links: [], queue: Heap() }
  for id, word in words {
    invariant search.rivalries.size == id and search.ids.size == 0

    search.rivalries.push(Rivalry { leftover: word, length: word.size, last_move: none })
    search.queue.push(Queued { length: word.size, rivalry: id }, is_shorter)
  }

  search
}

// Records where each of a rivalry's moves leads, but stops at one that ties, and returns it.
fn Search.try_moves<T: Key + Copy + Owned, E>(
  edit self,
  words: [List<T>],
  trie: Trie<T>,
  id: Size,
  pay: fn(Int) fails E,
) -> Move? fails E {
  from words
  proved require trie.words() == words, @is_valid(words), id < @rivalries.size
  proved require is_heap(@queue.items(), is_shorter)
  claim @is_valid(words), @extends(old self), is_heap(@queue.items(), is_shorter)
  claim @has_no_more_work(words, old self)
  claim if succeeds {
    if result is some(tie) {
      tie.rivalry == id and is_tie(words, @rivalries, tie)
    } else {
      is_expanded(words, @rivalries, id) and is_linked(words, @links, id, @rivalries[id].leftover)
    }
  }

  Rivalry { leftover, length, .. } = @rivalries[id]

  // The leftover is looked up here, and again to measure the lookahead.
  pay(2 * steps_per_lookup * leftover.size)
  candidates = trie.overlapping_words(leftover)
  for at, word in candidates {
    invariant @is_valid(words) and id < @rivalries.size
    invariant @rivalries[id].leftover == leftover and @rivalries[id].length == length
    invariant @extends(old self) and is_heap(@queue.items(), is_shorter)
    invariant every done in candidates[..at] { is_followed(words, @rivalries, id, done) }
    invariant every done in candidates[..at] { done == id or has_link(@links, id, done) }

    // In an opening, the leader's own word would give the same reading and not a rival.
    if word == id { continue }
    move = Move { rivalry: id, word }
    symbols = words[word]
    if symbols.size == leftover.size { return move }
    next = Rivalry {
      leftover: leftover_after(leftover, symbols),
      length: add_lengths(length, max(symbols.size - leftover.size, 0)),
      last_move: move,
    }

    pay(steps_per_record + next.leftover.size)
    prove follows(@rivalries[id], symbols, next)
    proof leaves_ending(words, leftover, word, next.leftover)
    spec earlier = @rivalries
    to = @reach(next, words)
    proof stays_followed(words, earlier, @rivalries)
    @links.push(Link { move, to })
  }

  none
}

// Returns what the longer of a leftover and an overlapping word has beyond the shorter.
fn leftover_after<T: Key + Copy + Owned>(leftover: [T], word: [T]) -> [T] {
  if word.size < leftover.size { leftover[word.size..] } else { word[leftover.size..] }
}

// Queues a rivalry, unless its leftover has been reached by a string that's no longer. Returns the
// id for that leftover.
fn Search.reach(edit self, take rivalry: Rivalry<T>, words: [List<T>]) -> Size {
  proved require @is_valid(words), is_heap(@queue.items(), is_shorter)
  proved require is_reachable(words, @rivalries, words.size, rivalry)
  claim @is_valid(words), is_heap(@queue.items(), is_shorter), @links == old @links
  claim @extends(old self), @has_no_more_work(words, old self)
  claim words.size <= result < @rivalries.size
    and @rivalries[result].leftover == rivalry.leftover
    and @rivalries[result].length <= rivalry.length
  claim every id, earlier in old @rivalries {
    @rivalries[id].length >= min(earlier.length, rivalry.length)
  }

  id = @ids.get_or_insert(rivalry.leftover, @rivalries.size)
  proof fewer_unseen(words, old @ids, @ids, rivalry.leftover)
  is_new = id == @rivalries.size
  if not is_new and @rivalries[id].length <= rivalry.length { return id }
  @queue.push(Queued { length: rivalry.length, rivalry: id }, is_shorter)
  if is_new { @rivalries.push(rivalry) } else { @rivalries[id] = rivalry }
  id
}

// Whether a trailer that takes this word turns one leftover into the other.
pub spec fn leaves<T: Key + Copy + Owned>(before: [T], word: [T], after: [T]) -> Bool {
  if word.size > before.size { word == before + after } else { before == word + after }
}

// Whether the links are exactly the moves that the rivalries allow.
pub spec fn Outcome.is_complete(self, words: [List<T>]) -> Bool {
  are_reachable(words, @rivalries)
    and are_true_links(words, @rivalries, @links)
    and every id, rivalry in @rivalries { is_linked(words, @links, id, rivalry.leftover) }
}

// Whether this move is a tie, and the moves that led to it were recorded truly.
pub spec fn Outcome.can_retrace(self, words: [List<T>], tie: Move) -> Bool {
  are_reachable(words, @rivalries) and is_tie(words, @rivalries, tie)
}

// Returns the two readings that a move ties, by retracing the moves back to their opening.
internal fn Outcome.tied_readings(self, words: [List<T>], tie: Move) -> (List<Size>, List<Size>) {
  proved require @can_retrace(words, tie)
  claim result.0.size > 0, result.1.size > 0
  claim collide(words, result.0, result.1)
  claim spelling(words, result.0).size <= @rivalries[tie.rivalry].length

  spec limit = @rivalries[tie.rivalry].length
  var leader = List<Size>(), trailer: List<Size> = [tie.word], id = tie.rivalry
  while @rivalries[id].last_move is some(move) {
    invariant id < @rivalries.size and trailer.size > 0 and trailer[trailer.size - 1] != id
    invariant end_level(words, @rivalries[id], leader.reversed(), trailer.reversed(), limit)
    decreases @rivalries[id].length - @rivalries[id].leftover.size

    id = move.rivalry

    // A word that's longer than the leftover put the trailer in the lead.
    if words[move.word].size > @rivalries[id].leftover.size { swap(edit leader, edit trailer) }
    trailer.push(move.word)
  }

  leader.push(id)
  (leader.reversed(), trailer.reversed())
}
