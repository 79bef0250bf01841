// Why the strings and lengths that a search skips have no safe word.
part of suggest

// Whether no word is safe that's as long as this string, and shares its first `size` symbols.
spec fn rules_out<T: Key + Copy + Owned>(
  words: [List<T>],
  limit: Lookahead,
  string: [T],
  size: Int,
) -> Bool {
  0 <= size <= string.size and every word: List<T> {
    if word.size == string.size and string[..size].is_prefix_of(word) {
      not limit.allows(words + [word])
    }
  }
}

// Whether these are the nodes that a string's first symbols lead to, and no word ends at any.
spec fn is_open_path<T: Key + Copy + Owned>(trie: Trie<T>, string: [T], path: [Size]) -> Bool {
  path.size <= string.size
    and (every at, node in path {
      trie.has_node(node) and trie.prefix(node) == string[..at + 1]
    })
    and (path.size == 0 or begins_word(trie.words(), string[..path.size]))
    and every size in 1..path.size + 1 { not is_word(trie.words(), string[..size]) }
}

proof fn overlap_is_unsafe<T: Key + Copy + Owned>(words: [List<T>], string: [T], size: Int) {
  require words.size < Size.largest(), 0 <= size <= string.size
  require is_word(words, string[..size]) or (size == string.size and begins_word(words, string))
  claim rules_out(words, :bounded(0), string, size)

  prove every word: List<T> {
    if word.size == string.size and string[..size].is_prefix_of(word) {
      not Lookahead.bounded(0).allows(words + [word])
    }
  } by {
    if Lookahead.bounded(0).allows(words + [word]) {
      is_prefix_code_if_no_lookahead(words + [word])
    }
  }
}

// A word that begins with another, and then `most` symbols of a third, is their rival for too long.
proof fn clash_is_unsafe<T: Key + Copy + Owned>(
  words: [List<T>],
  added: List<T>,
  size: Size,
  most: Size,
) {
  require words.size < Size.largest(), size + most <= added.size, is_word(words, added[..size])
  require most == 0 or begins_word(words, added[size..size + most])
  claim not is_enough_lookahead(words + [added], most)

  first = Size(words.find_where(word => word == added[..size]) else never)
  next = words.find_where(word => added[size..size + most].is_prefix_of(word))
  rival = Message { words: if next is some(second) { [first, Size(second)] } else { [first] } }
  alone = Message { words: [Size(words.size)] }
  prove are_rivals(words + [added], rival.words, alone.words, most)
}

spec fn is_unsafe_start<T: Key + Copy + Owned>(
  words: [List<T>],
  limit: Lookahead,
  start: [T],
) -> Bool {
  every word: List<T> {
    if start.is_prefix_of(word) { not limit.allows(words + [word]) }
  }
}

spec fn are_unsafe_starts<T: Key + Copy + Owned>(
  words: [List<T>],
  limit: Lookahead,
  starts: Set<[T]>,
) -> Bool {
  every start in starts { is_unsafe_start(words, limit, start) }
}

// A word that starts as a longer word goes on makes the shorter one its rival for too long.
proof fn continuation_is_unsafe<T: Key + Copy + Owned>(
  words: [List<T>],
  short: Size,
  long: Size,
  most: Size,
) {
  require words.size < Size.largest(), short < words.size, long < words.size, most > 0
  require overlap(words[long], words[short]), words[short].size + most <= words[long].size
  claim is_unsafe_start(
    words,
    :bounded(most),
    words[long][words[short].size..words[short].size + most],
  )

  prove every added: List<T> {
    if words[long][words[short].size..words[short].size + most].is_prefix_of(added) {
      not is_enough_lookahead(words + [added], most)
    }
  } by {
    (pair, alone) = (Message { words: [short, Size(words.size)] }, Message { words: [long] })
    prove are_rivals(words + [added], pair.words, alone.words, most)
  }
}

// Whether these are the endings that some of the words have after the beginning, each of them once.
spec fn are_endings<T: Key + Copy + Owned>(
  words: [List<T>],
  beginning: [T],
  endings: [List<T>],
) -> Bool {
  is_prefix_code(endings) and every ending in endings {
    any word in words { word == beginning + ending }
  }
}

// What a safe word has after the beginning fits in the room that the other endings leave.
proof fn ending_fits<T: Key + Copy + Owned>(
  words: [List<T>],
  request: Request<T>,
  endings: [List<T>],
  room: Room,
  added: List<T>,
) {
  require request.has_good_alphabet(words), request.permits(added), added.size <= Size.max_items()
  require endings.size < Size.largest(), are_endings(words, request.beginning, endings)
  require endings.size == 0 or is_prefix_code(words + [added])
  require room.alphabet_size == request.alphabet.size, room.is_exact_for(endings)
  claim room.fits(1, added.size - request.beginning.size)

  ending = added[request.beginning.size..]
  prove every other in endings {
    not other.is_prefix_of(ending) and not ending.is_prefix_of(other)
  }

  if ending.size == 0 {
    prove every depth: Size {
      if room.is_exact_at(endings, depth) { room.fits(1, 0) }
    }

    return
  }

  prefix_code_needs_no_lookahead(endings + [ending])
  safe_word_fits(endings, request.alphabet, room, ending)
}
