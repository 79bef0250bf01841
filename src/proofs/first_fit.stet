// What both searches for new words know, as they go through the strings of one length.

import ../dictionary { Cursor, distance_to_end, later_is_nearer_end, precedes, precedes_in_turn }
import ../lookahead { Lookahead }
import ../request { Request, would_do }
import ../verdict { Code }

// Whether no word is safe that's as long as this string, and shares its first `size` symbols.
pub spec fn rules_out<T: Key + Copy + Owned>(
  words: [List<T>],
  limit: Lookahead,
  string: [T],
  size: Int,
) -> Bool {
  0 <= size <= string.size and every word: List<T> {
    if word.size == string.size and string[..size].is_prefix_of(word) {
      not limit.allows(words + [word])
    }
  }
}

// Whether these are as many words as were asked for, all of this length, and the limit allows them.
pub spec fn is_fit<T: Key + Copy + Owned>(
  code: Code<T>,
  request: Request<T>,
  limit: Lookahead,
  length: Int,
  words: [List<T>],
) -> Bool {
  words.size == request.count
    and limit.allows(code.words + words)
    and every word in words { request.permits(word) and word.size == length }
}

// Whether the request is for several words, or else no word of this length would meet it.
pub spec fn has_no_word_at<T: Key + Copy + Owned>(
  code: Code<T>,
  request: Request<T>,
  limit: Lookahead,
  length: Int,
) -> Bool {
  request.count != 1 or every word: List<T> {
    if would_do(code, request, limit, word) { word.size != length }
  }
}

// Whether the kept words are safe together, too few, and all behind the cursor. If one word is
// wanted, the cursor has passed none that would do.
pub spec fn is_fit_so_far<T: Key + Copy + Owned>(
  code: Code<T>,
  request: Request<T>,
  limit: Lookahead,
  cursor: Cursor<T>,
  kept: [List<T>],
) -> Bool {
  cursor.alphabet == request.alphabet
    and cursor.beginning == request.beginning
    and kept.size < request.count
    and limit.allows(code.words + kept)
    and (every word in kept {
      request.permits(word) and precedes(request.alphabet, word, cursor.string)
    })
    and (request.count != 1 or every word: List<T> {
      if would_do(code, request, limit, word) and word.size == cursor.string.size {
        cursor.is_ahead(word)
      }
    })
}

// A step to a later string nears the end, and leaves the kept words behind.
pub proof fn moves_on<T: Key + Copy + Owned>(
  alphabet: [T],
  kept: [List<T>],
  before: [T],
  after: [T],
) {
  require precedes(alphabet, before, after)
  require every word in kept { word == before or precedes(alphabet, word, before) }
  claim distance_to_end(alphabet, after) < distance_to_end(alphabet, before)
  claim every word in kept { precedes(alphabet, word, after) }

  later_is_nearer_end(alphabet, before, after)

  // Dictionary order is transitive, so no word can be kept twice.
  prove every word in kept { precedes(alphabet, word, after) } by {
    if word != before { precedes_in_turn(alphabet, word, before, after) }
  }
}
