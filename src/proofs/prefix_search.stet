// Why the strings that the prefix search keeps are safe, and none of those that it skips is.
part of prefix_search

// Whether these are the nodes that a string's first symbols lead to, and no word ends at any.
spec fn is_open_path<T: Key + Copy + Owned>(trie: Trie<T>, string: [T], path: [Size]) -> Bool {
  path.size <= string.size
    and (every at, node in path {
      trie.has_node(node) and trie.prefix(node) == string[..at + 1]
    })
    and (path.size == 0 or begins_word(trie.words(), string[..path.size]))
    and every size in 1..path.size + 1 { not is_word(trie.words(), string[..size]) }
}

proof fn overlap_is_unsafe<T: Key + Copy + Owned>(words: [List<T>], string: [T], size: Int) {
  require words.size < Size.largest(), 0 <= size <= string.size
  require is_word(words, string[..size]) or (size == string.size and begins_word(words, string))
  claim rules_out(words, :bounded(0), string, size)

  prove every word: List<T> {
    if word.size == string.size and string[..size].is_prefix_of(word) {
      not Lookahead.bounded(0).allows(words + [word])
    }
  } by {
    if Lookahead.bounded(0).allows(words + [word]) {
      is_prefix_code_if_no_lookahead(words + [word])
    }
  }
}

// A word that overlaps none of the table's is safe with any others of its length.
proof fn stays_prefix_code<T: Key + Copy + Owned>(
  words: [List<T>],
  kept: [List<T>],
  added: List<T>,
) {
  require words.size + kept.size <= Size.largest(), Lookahead.bounded(0).allows(words + kept)
  require added.size > 0, every other in kept { other.size == added.size and other != added }
  require every other in words { other.size == 0 or not overlap(other, added) }
  claim Lookahead.bounded(0).allows(words + kept + [added])

  is_prefix_code_if_no_lookahead(words + kept)
  prefix_code_needs_no_lookahead(words + kept + [added])
}

// Whether these are the endings that some of the words have after the beginning, each of them once.
spec fn are_endings<T: Key + Copy + Owned>(
  words: [List<T>],
  beginning: [T],
  endings: [List<T>],
) -> Bool {
  is_prefix_code(endings) and every ending in endings {
    any word in words { word == beginning + ending }
  }
}

// What a safe word has after the beginning fits in the room that the other endings leave.
proof fn ending_fits<T: Key + Copy + Owned>(
  words: [List<T>],
  request: Request<T>,
  endings: [List<T>],
  room: Room,
  added: List<T>,
) {
  require request.has_good_alphabet(words), request.permits(added), added.size <= Size.max_items()
  require endings.size < Size.largest(), are_endings(words, request.beginning, endings)
  require is_prefix_code(words + [added])
  require room.alphabet_size == request.alphabet.size, room.is_exact_for(endings)
  claim room.fits(1, added.size - request.beginning.size)

  ending = added[request.beginning.size..]
  prove every other in endings {
    not other.is_prefix_of(ending) and not ending.is_prefix_of(other)
  }

  if ending.size == 0 {
    prove every depth: Size {
      if room.is_exact_at(endings, depth) { room.fits(1, 0) }
    }

    return
  }

  prefix_code_needs_no_lookahead(endings + [ending])
  safe_word_fits(endings, request.alphabet, room, ending)
}
