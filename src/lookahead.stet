// Works out how far a decoder must look ahead, from the rivalries of a sound code.
//
// A word is in doubt for as long as a stream fits both its reading and a rival's. Each move takes
// the two readings some symbols further together, so the longest doubt is a longest path of moves,
// and a cycle of moves is a doubt that can last forever.

import ./search { Link, Outcome }
import ./trie { Trie }

// How many symbols past the end of a word a decoder may have to read before it can release the
// word. A bound is exact, in that some stream needs all of it, and it's 0 only for a prefix code.
pub type Lookahead = bounded(Size) | unbounded

Lookahead is Shown {
  fn text(self) -> Text {
    match self {
      :bounded(symbols) => symbols.with_noun("symbol", "symbols")
      :unbounded => "unbounded"
    }
  }
}

pub fn measure<T: Key + Copy + Owned>(
  words: [List<T>],
  trie: Trie<T>,
  outcome: Outcome<T>,
) -> Lookahead {
  require outcome.tie is none

  doubts = longest_doubts(words, trie, outcome)

  // After a move from an opening, the trailer is a single word. One symbol more ends its doubt.
  var needed: Size = 0
  for link in outcome.links {
    if link.move.rivalry >= words.size { continue }
    if doubts[link.to].open_links > 0 { return :unbounded }
    needed = max(needed, doubts[link.to].symbols + 1)
  }

  :bounded(needed)
}

// `symbols` is the most past the end of a rivalry's trailer that both readings are known to fit.
// That's final once none of the links from that rivalry is open, which means yet to be counted.
type Doubt { symbols: Size = 0, open_links: Size = 0 }

// Works back from the rivalries that have no moves. A link that leads into a cycle stays open.
fn longest_doubts<T: Key + Copy + Owned>(
  words: [List<T>],
  trie: Trie<T>,
  outcome: Outcome<T>,
) -> List<Doubt> {
  Outcome { rivalries, links, .. } = outcome
  var doubts = List.filled(rivalries.size, Doubt {})
  var links_into = List.filled(rivalries.size, List<Size>())
  for edge, link in links {
    doubts[link.move.rivalry].open_links += 1
    links_into[link.to].push(edge)
  }

  var ready = List<Size>()
  for id, doubt in doubts {
    if doubt.open_links == 0 { ready.push(id) }
  }

  while ready.pop() is some(id) {
    // Even a word that doesn't overlap the leftover keeps the trailer alive until they differ.
    longest = max(doubts[id].symbols, trie.matching_size(rivalries[id].leftover))
    doubts[id].symbols = longest
    for edge in links_into[id] {
      move = links[edge].move
      common = min(rivalries[move.rivalry].leftover.size, words[move.word].size)
      edit earlier = doubts[move.rivalry]
      earlier.symbols = max(earlier.symbols, common + longest)
      earlier.open_links -= 1
      if earlier.open_links == 0 { ready.push(move.rivalry) }
    }
  }

  doubts
}
