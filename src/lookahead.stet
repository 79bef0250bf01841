// Works out how far a decoder must look ahead, from the rivalries of a sound code.
//
// A word is in doubt for as long as a stream fits both its reading and a rival's. Each move takes
// the two readings some symbols further together, so the longest doubt is a longest path of moves,
// and a cycle of moves is a doubt that can last forever.

import graph { Network }
import ./search { Outcome }
import ./trie { Trie }

// How many symbols past the end of a word a decoder may have to read before it can release the
// word. A bound is exact, in that some stream needs all of it, and it's 0 only for a prefix code.
pub type Lookahead = bounded(Size) | unbounded

Lookahead is Shown {
  fn text(self) -> Text {
    match self {
      :bounded(symbols) => symbols.with_noun("symbol", "symbols")
      :unbounded => "unbounded"
    }
  }
}

pub fn measure<T: Key + Copy + Owned>(
  words: [List<T>],
  trie: Trie<T>,
  outcome: Outcome<T>,
) -> Lookahead {
  require outcome.tie is none

  edges = outcome.links.map(link => (Int(link.move.rivalry), Int(link.to)))
  network = Network.from_edges(outcome.rivalries.size, edges)
    else panic("a graph can't have more than 2^30 leftovers or moves")
  order = network.graph.reverse_toposort() catch graph.Cycle(_) { return :unbounded }

  // For each rivalry, the most symbols past the end of the trailer that both readings can fit.
  var doubts = List.filled(outcome.rivalries.size, Size(0))
  for id in order {
    leftover = outcome.rivalries[id].leftover

    // Even a word that doesn't overlap the leftover keeps the trailer alive until they differ.
    doubts[id] = trie.matching_size(leftover)
    for edge in network.out_edges(id) {
      link = outcome.links[edge]
      doubts[id] = max(doubts[id], min(leftover.size, words[link.move.word].size) + doubts[link.to])
    }
  }

  // After a move from an opening, the trailer is a single word. One symbol more ends its doubt.
  var needed: Size = 0
  for link in outcome.links {
    if link.move.rivalry < words.size { needed = max(needed, doubts[link.to] + 1) }
  }

  :bounded(needed)
}
