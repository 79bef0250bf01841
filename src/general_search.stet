// Finds new words under any lookahead limit but 0. A string that isn't plainly unsafe is tried by
// checking the whole table with it.
//
// All of the lengths share one effort. Each pass over a length pays `steps_per_branch` once, and
// then for each symbol that it looks up and each check that it makes.

import ./dictionary { Cursor, distance_to_end }
import ./effort { Effort, OutOfEffort, steps_per_branch, steps_per_lookup }
import ./kraft
import ./lookahead { Lookahead, allowed_if_within, looser_allows }
import ./prefix_search
import ./proofs/first_fit { has_no_word_at, is_fit, is_fit_so_far, moves_on, rules_out }
import ./request { Request, SuggestError, has_no_word_below, is_true_failure, would_do }
import ./terms/codes { Message, are_rivals, begins_word, is_enough_lookahead, is_word }
import ./trie { overlap, root }
import ./verdict { Code, check_paying }

part proofs/general_search

// A lookahead that the grown code mustn't exceed, and some ways that a new word therefore can't
// start.
type Limit<T: Key + Copy + Owned> { lookahead: Lookahead, unsafe_starts: Set<[T]> }

// Returns the words of the first length, from `shortest` up, that has enough.
internal fn find_words<T: Key + Copy + Owned>(
  code: Code<T>,
  request: Request<T>,
  limit: Lookahead,
  shortest: Size,
) -> List<List<T>> fails SuggestError<T> {
  proved require request.has_good_alphabet(code.words), request.count > 0
  proved require limit == (request.lookahead_limit else code.lookahead), limit != :bounded(0)
  proved require code.lookahead.is_within(limit)
  proved require shortest > 0, has_no_word_below(code, request, shortest)
  claim if succeeds { is_fit(code, request, limit, result[0].size, result) }
  claim if succeeds { has_no_word_below(code, request, result[0].size) }
  claim if fails error { is_true_failure(code, request, error) }
  claim terminates

  proof allowed_if_within(code.words, code.lookahead, limit)
  with_beginning = shortest_with_enough_strings(request) else fail :none_fits
  present = Limit<T>.new(code, code.lookahead)
  looser = if limit != code.lookahead { Limit<T>.new(code, limit) } else { none }
  var effort = Effort.new(request.effort)
  for length in max(shortest, with_beginning)..request.longest + 1 {
    invariant has_no_word_below(code, request, length)

    {
      // Lookahead is only spent where it buys shorter words, so the code's own is tried first. If
      // that's 0, the pass is the prefix search's, at its prices.
      found = if code.lookahead == :bounded(0) {
        prefix_search.first_fit(code, request, length, edit effort)
      } else {
        first_fit(code, request, length, present, edit effort)
      }

      if found is some(words) {
        proof looser_allows(code.words + words, code.lookahead, limit)
        return words
      }

      if looser is some(requested)
          and first_fit(code, request, length, requested, edit effort) is some(words) {
        return words
      }
    } catch _ {
      fail :gave_up(length)
    }
  }

  fail :none_fits
}

// Returns the least length at which as many strings have the beginning as words are wanted.
fn shortest_with_enough_strings<T: Key + Copy + Owned>(request: Request<T>) -> Size? {
  proved require request.alphabet.size > 0, request.count > 0
  claim if result is some(length) { length >= request.beginning.size }
  claim if request.count == 1 and request.beginning.size <= request.longest {
    result == request.beginning.size
  }

  Request { alphabet, count, longest, beginning, .. } = request
  if longest < beginning.size { return none }
  whole_room = kraft.room_left(List<List<T>>(), alphabet.size)
  beginning.size + try whole_room.shortest_fit(count, longest - beginning.size)
}

// The unsafe starts are each way that a word goes on from a shorter one, for as many symbols as the
// lookahead. If a new word started like that, a decoder couldn't tell in time whether it followed
// the shorter word. This takes no effort, since it's done once, and is only part of a check's work.
fn Limit.new(code: Code<T>, lookahead: Lookahead) -> Limit<T> {
  proved require code.lookahead.is_within(lookahead)
  claim result.lookahead == lookahead, result.is_for(code)

  var limit = Limit<T> { lookahead, unsafe_starts: Set() }
  :bounded(most) = lookahead else return limit
  if code.lookahead == :bounded(0) { return limit }  // No word begins another.
  for at, word in code.words {
    invariant limit.lookahead == lookahead and limit.is_for(code)

    for other in code.trie.overlapping_words(word) {
      invariant limit.lookahead == lookahead and limit.is_for(code)

      if code.words[other].size < word.size + most { continue }
      proof continuation_is_unsafe(code.words, at, other, most)
      limit.unsafe_starts.add(code.words[other][word.size..word.size + most])
    }
  }

  limit
}

// Keeps each string of this length that's safe with those kept so far, until there are enough.
fn first_fit<T: Key + Copy + Owned>(
  code: Code<T>,
  request: Request<T>,
  length: Size,
  limit: Limit<T>,
  edit effort: Effort,
) -> List<List<T>>? fails OutOfEffort {
  proved require request.has_good_alphabet(code.words), request.count > 0
  proved require max(request.beginning.size, 1) <= length <= request.longest
  proved require limit.is_for(code)
  claim if succeeds and result is some(words) {
    is_fit(code, request, limit.lookahead, length, words)
  }

  claim if succeeds and result is none { has_no_word_at(code, request, limit.lookahead, length) }

  proof allowed_if_within(code.words, code.lookahead, limit.lookahead)
  effort.spend(steps_per_branch(length))
  var cursor = Cursor<T>.new(request.alphabet, request.beginning, length), kept = List<List<T>>()
  loop {
    invariant cursor.string.size == length
      and is_fit_so_far(code, request, limit.lookahead, cursor, kept)
    decreases distance_to_end(request.alphabet, cursor.string)

    spec string = cursor.string
    clash = clash_size(code, limit, cursor.string, edit effort)
    if clash is none and can_add(code, kept, cursor.string, limit.lookahead, edit effort) {
      kept.push(cursor.string)
      if kept.size == request.count { return kept }
    }

    _ = try cursor.skip(clash else length)
    proof moves_on(request.alphabet, kept, string, cursor.string)
  }
}

// Returns how many of a string's first symbols rule it out, by being an unsafe start, or a word and
// then as much of another as the limit allows. A decoder couldn't tell it from those two in time.
fn clash_size<T: Key + Copy + Owned>(
  code: Code<T>,
  limit: Limit<T>,
  string: [T],
  edit effort: Effort,
) -> Size? fails OutOfEffort {
  proved require limit.is_for(code), code.words.size < Size.largest()
  claim if succeeds and result is some(size) {
    rules_out(code.words, limit.lookahead, string, size)
  }

  :bounded(most) = limit.lookahead else return none
  if most <= string.size and limit.unsafe_starts.has(string[..most]) {
    effort.spend(steps_per_lookup * most)
    return most
  }

  var node = root
  for at, symbol in string {
    invariant code.trie.has_node(node) and code.trie.prefix(node) == string[..at]

    effort.spend(steps_per_lookup)
    node = code.trie.child(node, symbol) else return none
    end = at + 1 + most
    if code.trie.word_at(node) is not none and end <= string.size {
      matching = code.trie.matching_size(string[at + 1..end])
      effort.spend(steps_per_lookup * matching)
      if matching == most {
        prove every word: List<T> {
          if string[..end].is_prefix_of(word) { not is_enough_lookahead(code.words + [word], most) }
        } by {
          clash_is_unsafe(code.words, word, at + 1, most)
        }

        return end
      }
    }
  }

  none
}

// Returns whether the code is still sound and within the limit, with the kept words and this one.
fn can_add<T: Key + Copy + Owned>(
  code: Code<T>,
  kept: [List<T>],
  word: List<T>,
  limit: Lookahead,
  edit effort: Effort,
) -> Bool fails OutOfEffort {
  claim if succeeds { result == limit.allows(code.words + kept + [word]) }

  // A check prices each word as if the tree had most of its nodes, and it may have none of these.
  effort.spend(steps_per_branch(word.size))
  var table = copy code.words
  table.extend(kept)
  table.push(word)
  :sound(grown) = check_paying(table, steps => effort.spend(steps)) else return false
  proof allowed_if_within(grown.words, grown.lookahead, limit)
  grown.lookahead.is_within(limit)
}
