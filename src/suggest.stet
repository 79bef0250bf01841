// Finds words that are safe to add to a sound code. This settles what needs no search, and then
// chooses one of two: prefix_search.stet for a lookahead limit of 0, and general_search.stet for
// any other. Both are a first fit in dictionary order, from the shortest length up.

import ./general_search
import ./kraft
import ./lookahead { allowed_if_within }
import ./prefix_search
import ./proofs/mcmillan { safe_word_fits }
import ./proofs/spellings { no_empty_word }
import ./request { Request, SuggestError, Suggestion, has_no_word_below, is_true_failure, would_do }
import ./verdict { Code, check }

pub fn grow<T: Key + Copy + Owned>(code: Code<T>, request: Request<T>) -> Suggestion<T>
    fails SuggestError<T> {
  claim if succeeds { result.answers(code, request) }
  claim if succeeds and request.count == 1 {
    has_no_word_below(code, request, result.words[0].size)
  }

  claim if fails error { is_true_failure(code, request, error) }

  if request.alphabet_error(code.words) is some(error) { fail error }
  limit = request.lookahead_limit else code.lookahead
  proof allowed_if_within(code.words, code.lookahead, limit)
  if not code.lookahead.is_within(limit) { fail :limit_too_low(code.lookahead) }
  if request.count == 0 { return Suggestion { words: [], code } }

  room = kraft.room_left(code.words, request.alphabet.size)
  prove every word: List<T> {
    if would_do(code, request, limit, word) { room.fits(1, word.size) and word.size > 0 }
  } by {
    safe_word_fits(code.words, request.alphabet, room, word)
    no_empty_word(code.words + [word], code.words.size)
  }

  if room.is_full() { fail :table_full }
  shortest = room.shortest_fit(request.count, request.longest) else fail :none_fits
  words = if limit == :bounded(0) {
    prefix_search.find_words(code, request, max(shortest, 1))
  } else {
    general_search.find_words(code, request, limit, max(shortest, 1))
  }

  :sound(grown) = check(code.words + words) else never
  Suggestion { words, code: grown }
}
