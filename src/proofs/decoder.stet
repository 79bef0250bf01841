// How a decoder's list of readings matches its tree.
part of decoder

// The list has each of the tree's readings once, in order.
spec fn lists_readings<T: Key + Copy + Owned>(
  trie: Trie<T>,
  tree: Tree<T>,
  readings: [Reading],
) -> Bool {
  (every reading in readings { is_true_reading(trie, tree, reading) })
    and (every j in 0..readings.size {
      every i in 0..j { readings[i].start < readings[j].start }
    })
    and every start in 0..tree.position + 1 {
      if tree.has_reading[start] {
        any reading in readings { reading.start == start }
      }
    }
}

// The reading is in the tree, and its node stands for the symbols since its start.
spec fn is_true_reading<T: Key + Copy + Owned>(
  trie: Trie<T>,
  tree: Tree<T>,
  reading: Reading,
) -> Bool {
  0 <= reading.start <= tree.position
    and tree.has_reading[reading.start]
    and trie.has_node(reading.node)
    and trie.prefix(reading.node) == tree.input()[reading.start..]
    and (reading.start == tree.position
      or is_partial_word(trie.words(), tree.input()[reading.start..]))
}

spec fn accepts<T: Key + Copy + Owned>(trie: Trie<T>, reading: Reading, symbol: T) -> Bool {
  begins_word(trie.words(), trie.prefix(reading.node) + [symbol])
}

// How far into the message a loop over the readings has got.
spec fn next_start(readings: [Reading], at: Int, end: Int) -> Int {
  if 0 <= at < readings.size { readings[at].start } else { end }
}

// The word that ends at the tree's position began before this one.
spec fn ends_with_word_before<T: Key + Copy + Owned>(tree: Tree<T>, position: Int) -> Bool {
  tree.histories[tree.position].last() is some(word)
    and word < tree.words().size
    and tree.position - tree.words()[word].size < position
}

// In a sound code, words from two different starts can't end at the same position.
proof fn readings_never_merge<T: Key + Copy + Owned>(tree: Tree<T>, start: Int, word: Size) {
  require is_sound(tree.words()), 0 <= start < tree.position, tree.has_reading[start]
  require word < tree.words().size, tree.words()[word] == tree.input()[start..]
  claim not (tree.has_reading[tree.position] and ends_with_word_before(tree, start))

  if not tree.has_reading[tree.position] { return }
  spelling_after_push(tree.words(), tree.histories[start], word)

  // Both histories spell the whole input, so they're the same and end with the same word.
  only_reading(tree.words(), tree.histories[start] + [word], tree.histories[tree.position])
}

proof fn last_reading_is_settled<T: Key + Copy + Owned>(tree: Tree<T>) {
  require tree.is_undecided(), every start in 0..tree.position { not tree.has_reading[start] }
  claim spells(tree.words(), tree.settled(), tree.input())

  next = tree.histories[tree.position].get(tree.settled().size) else 0
  reading_is_true(tree, tree.rival_of(next))
  prove tree.settled() == tree.histories[tree.position]
}
