// Finds words that are safe to add to a sound code, by a first fit in dictionary order.

import ./dictionary { Cursor }
import ./effort { Effort, OutOfEffort, steps_per_lookup, steps_per_node, steps_per_word }
import ./kraft
import ./lookahead { Lookahead }
import ./request { Request, SuggestError }
import ./trie { Trie, root }
import ./verdict { Code, check, check_within }

// The new words, and a code whose table is the old words and then those.
pub data Suggestion<T: Key + Copy + Owned> { words: List<List<T>>, code: Code<T> }

pub fn grow<T: Key + Copy + Owned>(code: Code<T>, request: Request<T>) -> Suggestion<T>
    fails SuggestError<T> {
  if request.alphabet_error(code.words) is some(error) { fail error }
  limit = request.lookahead_limit else code.lookahead
  if not code.lookahead.is_within(limit) { fail :limit_too_low(code.lookahead) }
  if request.count == 0 { return Suggestion { words: [], code } }

  room = kraft.room_left(code.words, request.alphabet.size)
  if room.is_full() { fail :table_full }
  shortest = room.shortest_fit(request.count, request.longest) else fail :none_fits
  with_beginning = shortest_with_beginning(code, request, limit) else fail :none_fits

  words = search_lengths(code, request, limit, max(shortest, with_beginning))
  :sound(grown) = check(code.words + words) else never
  Suggestion { words, code: grown }
}

// Returns the least length at which enough words fit after the beginning. In a prefix code, the
// words that overlap the beginning take their share of that room, and may take it all.
fn shortest_with_beginning<T: Key + Copy + Owned>(
  code: Code<T>,
  request: Request<T>,
  limit: Lookahead,
) -> Size? {
  Request { alphabet, count, longest, beginning, .. } = request
  if longest < beginning.size { return none }
  var endings = List<List<T>>()
  if limit == :bounded(0) {
    for index in code.trie.overlapping_words(beginning) {
      word = code.words[index]
      endings.push(word[min(beginning.size, word.size)..])
    }
  }

  room = kraft.room_left(endings, alphabet.size)
  beginning.size + try room.shortest_fit(count, longest - beginning.size)
}

// Returns the words of the first length, from `shortest` up, that has enough.
fn search_lengths<T: Key + Copy + Owned>(
  code: Code<T>,
  request: Request<T>,
  limit: Lookahead,
  shortest: Size,
) -> List<List<T>> fails SuggestError<T> {
  var effort = Effort { steps_left: request.effort }
  for length in max(shortest, 1)..=request.longest {
    {
      // Lookahead is only spent where it buys shorter words.
      if first_fit(code, request, length, code.lookahead, edit effort) is some(words) {
        return words
      }

      if limit != code.lookahead
          and first_fit(code, request, length, limit, edit effort) is some(words) {
        return words
      }
    } catch _ {
      fail :gave_up(length)
    }
  }

  fail :none_fits
}

// Keeps each string of this length that's safe with those kept so far, until there are enough.
fn first_fit<T: Key + Copy + Owned>(
  code: Code<T>,
  request: Request<T>,
  length: Size,
  limit: Lookahead,
  edit effort: Effort,
) -> List<List<T>>? fails OutOfEffort {
  // This pays for the beginning, which the new words will share in the grown code.
  effort.spend(steps_per_node * length)
  var cursor = Cursor<T>.new(request.alphabet, request.beginning, length), kept = List<List<T>>()
  loop {
    clash = clash_size(code.trie, cursor.string, limit, edit effort)
    if clash is none and is_safe(code, kept, cursor.string, limit, edit effort) {
      kept.push(cursor.string)
      if kept.size == request.count { return kept }
    }

    if not cursor.skip(clash else length) { return none }
  }
}

// If a string begins with a word, and then as much of another as the limit allows, a decoder
// couldn't tell it from those two in time. Returns the size of that part, since no other string
// that begins with it is safe either.
fn clash_size<T: Key + Copy + Owned>(
  trie: Trie<T>,
  string: [T],
  limit: Lookahead,
  edit effort: Effort,
) -> Size? fails OutOfEffort {
  :bounded(most) = limit else return none
  var node = root
  for at, symbol in string {
    effort.spend(steps_per_lookup)
    node = trie.child(node, symbol) else return none
    end = at + 1 + most
    if trie.word_at(node) is not none and end <= string.size {
      matching = trie.matching_size(string[at + 1..end])
      effort.spend(steps_per_lookup * matching)
      if matching == most { return end }
    }
  }

  none
}

// Returns whether the code is still sound and within the limit, with the kept words and this one,
// which has no clash.
fn is_safe<T: Key + Copy + Owned>(
  code: Code<T>,
  kept: [List<T>],
  word: List<T>,
  limit: Lookahead,
  edit effort: Effort,
) -> Bool fails OutOfEffort {
  // A prefix code needs no check. No word begins this one, and the kept words are as long as it.
  if limit == :bounded(0) {
    if code.trie.matching_size(word) == word.size { return false }

    // There may be millions of these to copy, and to check together at the end.
    effort.spend(5 * steps_per_word(word.size))
    return true
  }

  effort.spend(steps_per_node * word.size)
  var table = copy code.words
  table.extend(kept)
  table.push(word)
  check_within(table, edit effort) is :sound(grown) and grown.lookahead.is_within(limit)
}
