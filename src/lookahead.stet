// Works out how far a decoder must look ahead, from the rivalries of a sound code.
//
// A word is in doubt for as long as a stream fits both its reading and a rival's. Each move takes
// the two readings some symbols further together, so the longest doubt is a longest path of moves,
// and a cycle of moves is a doubt that can last forever.

import ./limits { add_lengths }
import ./search { Link, Move, Outcome, Rivalry, leaves, link_for }
import ./terms/codes {
  Message, agree_for, are_rivals, begins_word, is_enough_lookahead, is_message, is_sound, spelling,
}
import ./trie { Trie, overlap }

part terms/lookahead, proofs/lookahead

// How many symbols past the end of a word a decoder may have to read before it can release the
// word. A bound is exact, in that some stream needs all of it, and it's 0 only for a prefix code.
pub type Lookahead = bounded(Size) | unbounded

Lookahead is Shown {
  fn text(self) -> Text {
    match self {
      :bounded(symbols) => symbols.with_noun("symbol", "symbols")
      :unbounded => "unbounded"
    }
  }
}

internal fn Lookahead.is_within(self, limit: Lookahead) -> Bool {
  :bounded(most) = limit else return true
  self is :bounded(symbols) and symbols <= most
}

internal fn measure<T: Key + Copy + Owned>(
  words: [List<T>],
  trie: Trie<T>,
  outcome: Outcome<T>,
) -> Lookahead {
  proved require trie.words() == words, outcome.is_complete(words)
  claim result.is_exact_for(words)

  doubts = longest_doubts(words, trie, outcome)

  // After a move from an opening, the trailer is a single word. One symbol more ends its doubt.
  var needed: Size = 0
  for at, link in outcome.links {
    // It's enough for the links so far, and nothing less would be.
    invariant (every done in outcome.links[..at] { outlasts(needed, doubts, done, words.size) })
      and every fewer in 0..needed { not is_enough_lookahead(words, fewer) }

    if link.move.rivalry >= words.size { continue }
    spec leftover = outcome.rivalries[link.to].leftover
    doubt = doubts[link.to]
    if doubt.open_links > 0 {
      prove every symbols: Size { not is_enough_lookahead(words, symbols) } by {
        longer = doubt_beyond(words, outcome, doubts, link.to, symbols)
        needs_more(words, link.move, leftover, longer, symbols)
      }

      return :unbounded
    }

    prove every fewer in 0..doubt.symbols + 1 { not is_enough_lookahead(words, fewer) } by {
      needs_more(words, link.move, leftover, doubt.symbols, fewer)
    }

    needed = max(needed, add_lengths(doubt.symbols, 1))
  }

  proof needs_no_more(words, outcome, doubts, needed)
  :bounded(needed)
}

// `symbols` is the most past the end of a rivalry's trailer that both readings are known to fit.
// That's final once none of the links from that rivalry is open, which means yet to be counted.
type Doubt { symbols: Size = 0, open_links: Size = 0 }

// Works back from the rivalries that have no moves. A link that leads into a cycle stays open.
fn longest_doubts<T: Key + Copy + Owned>(
  words: [List<T>],
  trie: Trie<T>,
  outcome: Outcome<T>,
) -> List<Doubt> {
  proved require trie.words() == words, outcome.is_complete(words)
  claim are_longest(words, outcome, result)

  Outcome { rivalries, links, .. } = outcome
  links_into = group_by_target(links, rivalries.size)
  var doubts = open_doubts(links, rivalries.size), ready = List<Size>()
  for at, doubt in doubts {
    invariant every id in ready { id < at }
    invariant every id in 0..doubts.size {
      ready.count_of(Size(id)) == Int(id < at and doubts[id].open_links == 0)
    }

    if doubt.open_links == 0 { ready.push(at) }
  }

  // Where each link is from, or -1 once it's counted, and which rivalries have been popped.
  spec var sources = sources_of(links)
  spec var is_done = doubts.map(_ => false)
  prove every rivalry in rivalries { can_last(words, rivalry.leftover, 0) } by {
    lasts_with(words, rivalry.leftover, [], [], 0)
  }

  while ready.pop() is some(id) {
    invariant is_worklist(ready, doubts, sources, is_done)
    invariant are_right_so_far(words, outcome, doubts, sources, is_done)
    invariant every edge, link in links { (sources[edge] < 0) == is_done[link.to] }
    decreases is_done.count_of(false)

    prove not is_done[id] and doubts[id].open_links == 0

    // Even a word that doesn't overlap the leftover keeps the trailer alive until they differ.
    leftover = rivalries[id].leftover
    matching = trie.matching_size(leftover)
    proof lasts_while_matching(words, leftover, matching)
    longest = max(doubts[id].symbols, matching)
    prove matches_at_most(words, leftover, longest)
    doubts[id].symbols = longest
    spec is_done = is_done.with_item_at(id, true)
    for at, edge in links_into[id] {
      invariant is_worklist(ready, doubts, sources, is_done) and doubts[id].symbols == longest
      invariant are_right_so_far(words, outcome, doubts, sources, is_done)
      invariant every other, link in links {
        link.to == id or (sources[other] < 0) == is_done[link.to]
      }

      invariant every i, other in links_into[id] { (sources[other] < 0) == (i < at) }

      move = links[edge].move
      prove sources[edge] == move.rivalry and sources.count_of(move.rivalry) > 0
      proof lasts_longer_before(
        words,
        rivalries[move.rivalry].leftover,
        move.word,
        leftover,
        longest,
      )
      common = min(rivalries[move.rivalry].leftover.size, words[move.word].size)
      edit earlier = doubts[move.rivalry]
      earlier.symbols = max(earlier.symbols, add_lengths(common, longest))
      earlier.open_links -= 1
      if earlier.open_links == 0 { ready.push(move.rivalry) }
      spec sources = sources.with_item_at(edge, -1)
    }
  }

  prove every id, doubt in doubts { is_done[id] == (doubt.open_links == 0) }
  prove every edge, link in links { sources[edge] < 0 or sources.count_of(link.move.rivalry) > 0 }
  prove every id, doubt in doubts {
    doubt.open_links == 0 or any link in links { stays_open(doubts, id, link) }
  } by {
    prove stays_open(doubts, id, links[sources.find(id) else never])
  }

  doubts
}

// Returns the positions of the links that lead to each rivalry.
fn group_by_target(links: [Link], rivalry_count: Size) -> List<List<Size>> {
  proved require every link in links { link.to < rivalry_count }
  claim result.size == rivalry_count, lists_links(result, links, links.size)

  var links_into = List.filled(rivalry_count, List<Size>())
  for edge, link in links { links_into[link.to].push(edge) }

  links_into
}

// Returns each rivalry's doubt before any link is counted.
fn open_doubts(links: [Link], rivalry_count: Size) -> List<Doubt> {
  proved require every link in links { link.move.rivalry < rivalry_count }
  claim result.size == rivalry_count
  claim every id, doubt in result {
    doubt.symbols == 0 and doubt.open_links == sources_of(links).count_of(id)
  }

  var doubts = List.filled(rivalry_count, Doubt {})
  for at, link in links {
    invariant every id, doubt in doubts {
      doubt.symbols == 0 and doubt.open_links == sources_of(links)[..at].count_of(id)
    }

    doubts[link.move.rivalry].open_links += 1
  }

  doubts
}
