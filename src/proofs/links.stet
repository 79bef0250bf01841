// Why the links of a sound code are all of its moves, and no others. The lookahead relies on that.
part of search

spec fn are_true_links<T: Key + Copy + Owned>(
  words: [List<T>],
  rivalries: [Rivalry<T>],
  links: [Link],
) -> Bool {
  every link in links {
    is_legal(words, rivalries, link.move)
      and words.size <= link.to < rivalries.size
      and leaves(
        rivalries[link.move.rivalry].leftover,
        words[link.move.word],
        rivalries[link.to].leftover,
      )
  }
}

// Each word that this rivalry's trailer can take has a link.
spec fn is_linked<T: Key + Copy + Owned>(
  words: [List<T>],
  links: [Link],
  id: Int,
  leftover: [T],
) -> Bool {
  every word in 0..words.size {
    if word != id and overlap(words[word], leftover) { has_link(links, id, word) }
  }
}

spec fn has_link(links: [Link], id: Int, word: Int) -> Bool {
  any link in links { link.move.rivalry == id and link.move.word == word }
}

proof fn stays_linked<T: Key + Copy + Owned>(
  words: [List<T>],
  earlier: Search<T>,
  later: Search<T>,
) {
  require improves(earlier.rivalries, later.rivalries), earlier.links.is_prefix_of(later.links)
  claim every id, rivalry in earlier.rivalries {
    if is_linked(words, earlier.links, id, rivalry.leftover) {
      is_linked(words, later.links, id, later.rivalries[id].leftover)
    }
  }
}

pub spec fn link_for<T: Key + Copy + Owned>(
  words: [List<T>],
  outcome: Outcome<T>,
  id: Int,
  word: Size,
) -> Link {
  opaque

  require outcome.is_complete(words), 0 <= id < outcome.rivalries.size, word < words.size
  require word != id, overlap(words[word], outcome.rivalries[id].leftover)
  claim outcome.links.has(result), result.move.rivalry == id, result.move.word == word

  outcome.links.first_where(link => link.move.rivalry == id and link.move.word == word) else never
}
