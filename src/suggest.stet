// Finds words that are safe to add to a sound code, by a first fit in dictionary order.

import ./dictionary { Cursor, distance_to_end, later_is_nearer_end, precedes, precedes_in_turn }
import ./effort { Effort, OutOfEffort, steps_per_branch, steps_per_lookup, steps_per_new_word }
import ./kraft { Room }
import ./lookahead { Lookahead, allowed_if_within, looser_allows }
import ./proofs/mcmillan { safe_word_fits }
import ./proofs/prefix {
  is_prefix_code, is_prefix_code_if_no_lookahead, prefix_code_needs_no_lookahead,
}
import ./proofs/spellings { no_empty_word }
import ./request { Request, SuggestError, Suggestion, has_no_word_below, is_true_failure, would_do }
import ./terms/codes { Message, are_rivals, begins_word, is_enough_lookahead, is_word }
import ./trie { Trie, overlap, root }
import ./verdict { Code, check, check_paying }

part proofs/suggest

pub fn grow<T: Key + Copy + Owned>(code: Code<T>, request: Request<T>) -> Suggestion<T>
    fails SuggestError<T> {
  claim if succeeds { result.answers(code, request) }
  claim if succeeds and request.count == 1 {
    has_no_word_below(code, request, result.words[0].size)
  }

  claim if fails error { is_true_failure(code, request, error) }

  if request.alphabet_error(code.words) is some(error) { fail error }
  limit = request.lookahead_limit else code.lookahead
  proof allowed_if_within(code.words, code.lookahead, limit)
  if not code.lookahead.is_within(limit) { fail :limit_too_low(code.lookahead) }
  if request.count == 0 { return Suggestion { words: [], code } }

  room = kraft.room_left(code.words, request.alphabet.size)
  prove every word: List<T> {
    if would_do(code, request, limit, word) { room.fits(1, word.size) and word.size > 0 }
  } by {
    safe_word_fits(code.words, request.alphabet, room, word)
    no_empty_word(code.words + [word], code.words.size)
  }

  if room.is_full() { fail :table_full }
  shortest = room.shortest_fit(request.count, request.longest) else fail :none_fits
  with_beginning = shortest_with_beginning(code, request, limit) else fail :none_fits

  words = search_lengths(code, request, limit, max(shortest, with_beginning))
  :sound(grown) = check(code.words + words) else never
  Suggestion { words, code: grown }
}

// Returns the least length at which enough words fit after the beginning. In a prefix code, the
// words that overlap the beginning take their share of that room, and may take it all.
fn shortest_with_beginning<T: Key + Copy + Owned>(
  code: Code<T>,
  request: Request<T>,
  limit: Lookahead,
) -> Size? {
  proved require request.has_good_alphabet(code.words), request.count > 0, limit.allows(code.words)
  claim if result is some(length) { length >= request.beginning.size }
  claim if request.count == 1 {
    every word: List<T> {
      if would_do(code, request, limit, word) { result is some(length) and word.size >= length }
    }
  }

  Request { alphabet, count, longest, beginning, .. } = request
  if longest < beginning.size { return none }
  var endings = List<List<T>>()
  if limit == :bounded(0) {
    proof is_prefix_code_if_no_lookahead(code.words)
    prove every word: List<T> {
      if would_do(code, request, limit, word) { is_prefix_code(code.words + [word]) }
    } by {
      is_prefix_code_if_no_lookahead(code.words + [word])
    }

    for at, word in code.words {
      invariant endings.size <= at and are_endings(code.words[..at], beginning, endings)

      if beginning.starts_with(word) { return none }
      if word.strip_prefix(beginning) is some(ending) { endings.push(ending) }
    }
  }

  room = kraft.room_left(endings, alphabet.size)
  prove every word: List<T> {
    if would_do(code, request, limit, word) { room.fits(1, word.size - beginning.size) }
  } by {
    ending_fits(code.words, request, endings, room, word)
  }

  beginning.size + try room.shortest_fit(count, longest - beginning.size)
}

// Returns the words of the first length, from `shortest` up, that has enough.
fn search_lengths<T: Key + Copy + Owned>(
  code: Code<T>,
  request: Request<T>,
  limit: Lookahead,
  shortest: Size,
) -> List<List<T>> fails SuggestError<T> {
  proved require request.has_good_alphabet(code.words), request.beginning.size <= shortest
  proved require code.lookahead.is_within(limit),
    limit == (request.lookahead_limit else code.lookahead)
  proved require request.count > 0, has_no_word_below(code, request, max(shortest, 1))
  claim if succeeds {
    result.size == request.count and limit.allows(code.words + result)
  }

  claim if succeeds {
    every word in result { request.permits(word) and word.size == result[0].size }
  }

  claim if succeeds { has_no_word_below(code, request, result[0].size) }
  claim if fails error { is_true_failure(code, request, error) }
  claim terminates

  present = continuations(code, code.lookahead)
  looser = if limit != code.lookahead { continuations(code, limit) } else { Set<[T]>() }
  var effort = Effort { steps_left: request.effort }
  for length in max(shortest, 1)..request.longest + 1 {
    invariant has_no_word_below(code, request, length)

    // A prefix code doesn't pay for the lengths that fall short. They're few, since each has room
    // for at least twice as many strings as the last, and a longer word can only block one of them.
    if limit == :bounded(0) { effort.steps_left = request.effort }

    {
      // Lookahead is only spent where it buys shorter words.
      if first_fit(code, request, length, code.lookahead, present, edit effort) is some(words) {
        proof looser_allows(code.words + words, code.lookahead, limit)
        return words
      }

      if limit != code.lookahead
          and first_fit(code, request, length, limit, looser, edit effort) is some(words) {
        return words
      }
    } catch _ {
      fail :gave_up(length)
    }
  }

  fail :none_fits
}

// Returns each way that a word goes on from a shorter one, for as many symbols as the limit allows.
// A new word can't start like that, or a decoder couldn't tell in time whether it followed the
// shorter word. This takes no effort, since it's done once, and is only part of a check's work.
fn continuations<T: Key + Copy + Owned>(code: Code<T>, limit: Lookahead) -> Set<[T]> {
  proved require code.lookahead.is_within(limit)
  claim are_unsafe_starts(code.words, limit, result)

  var found = Set<[T]>()
  :bounded(most) = limit else return found
  if code.lookahead == :bounded(0) { return found }  // No word begins another.
  for at, word in code.words {
    invariant are_unsafe_starts(code.words, limit, found)

    for other in code.trie.overlapping_words(word) {
      invariant are_unsafe_starts(code.words, limit, found)

      if code.words[other].size < word.size + most { continue }
      proof continuation_is_unsafe(code.words, at, other, most)
      found.add(code.words[other][word.size..word.size + most])
    }
  }

  found
}

// Keeps each string of this length that's safe with those kept so far, until there are enough.
fn first_fit<T: Key + Copy + Owned>(
  code: Code<T>,
  request: Request<T>,
  length: Size,
  limit: Lookahead,
  unsafe_starts: Set<[T]>,
  edit effort: Effort,
) -> List<List<T>>? fails OutOfEffort {
  proved require request.has_good_alphabet(code.words), code.lookahead.is_within(limit)
  proved require max(request.beginning.size, 1) <= length <= request.longest
  proved require are_unsafe_starts(code.words, limit, unsafe_starts)
  proved require request.count > 0
  claim if succeeds and result is some(words) {
    words.size == request.count
      and limit.allows(code.words + words)
      and every word in words { request.permits(word) and word.size == length }
  }

  claim if succeeds and result is none and request.count == 1 {
    every word: List<T> {
      if would_do(code, request, limit, word) { word.size != length }
    }
  }

  // A prefix code pays only for its new words, and not for the strings that its table rules out.
  claim if fails and limit == :bounded(0) {
    old effort.steps_left < steps_per_branch(length) + request.count * steps_per_new_word(length)
  }

  proof allowed_if_within(code.words, code.lookahead, limit)

  // This pays for one string of the whole length, whether or not any is kept.
  effort.spend(steps_per_branch(length))
  var cursor = Cursor<T>.new(request.alphabet, request.beginning, length), kept = List<List<T>>()
  var path = List<Size>()
  loop {
    invariant cursor.alphabet == request.alphabet and cursor.beginning == request.beginning
    invariant cursor.string.size == length and limit.allows(code.words + kept)
    invariant every word in kept {
      request.permits(word) and precedes(request.alphabet, word, cursor.string)
    }

    invariant if request.count == 1 {
      kept.size == 0 and every word: List<T> {
        if would_do(code, request, limit, word) and word.size == length { cursor.is_ahead(word) }
      }
    }

    invariant kept.size < request.count and is_open_path(code.trie, cursor.string, path)
    invariant if limit == :bounded(0) {
      old effort.steps_left - effort.steps_left
        == steps_per_branch(length) + kept.size * steps_per_new_word(length)
    }

    decreases distance_to_end(request.alphabet, cursor.string)

    spec string = cursor.string
    clash = match limit {
      :bounded(0) => overlap_size(code.trie, cursor.string, edit path)
      :bounded(most) => clash_size(code.trie, unsafe_starts, cursor.string, most, edit effort)
      :unbounded => none
    }

    if clash is none and can_add(code, kept, cursor.string, limit, edit effort) {
      kept.push(cursor.string)
      if kept.size == request.count { return kept }
    }

    unchanged = try cursor.skip(clash else length)
    path.truncate(unchanged)
    proof later_is_nearer_end(request.alphabet, string, cursor.string)
    prove every word in kept { precedes(request.alphabet, word, cursor.string) } by {
      if word != string {
        precedes_in_turn(request.alphabet, word, string, cursor.string)
      }
    }
  }
}

// In a prefix code, a string is safe unless it overlaps a word. Returns the size of that overlap.
// `path` keeps the nodes that it has followed, so that the next string can start where it differs.
fn overlap_size<T: Key + Copy + Owned>(trie: Trie<T>, string: [T], edit path: List<Size>) -> Size? {
  proved require trie.words().size < Size.largest(),
    string.size > 0,
    is_open_path(trie, string, path)
  claim is_open_path(trie, string, path)
  claim if result is some(size) { rules_out(trie.words(), :bounded(0), string, size) }
  claim if result is none {
    every word in trie.words() { word.size == 0 or not overlap(word, string) }
  }

  for at in path.size..string.size {
    invariant path.size == at and is_open_path(trie, string, path)

    node = try trie.child(path.last() else root, string[at])
    if trie.word_at(node) is not none {
      proof overlap_is_unsafe(trie.words(), string, at + 1)
      return at + 1
    }

    path.push(node)
  }

  proof overlap_is_unsafe(trie.words(), string, string.size)
  string.size
}

// A string clashes if it has an unsafe start, or begins with a word and then as much of another as
// the limit allows, since a decoder couldn't tell it from those two in time. Returns the size of
// that part, since no other string that begins with it is safe either.
fn clash_size<T: Key + Copy + Owned>(
  trie: Trie<T>,
  unsafe_starts: Set<[T]>,
  string: [T],
  most: Size,
  edit effort: Effort,
) -> Size? fails OutOfEffort {
  proved require are_unsafe_starts(trie.words(), :bounded(most), unsafe_starts)
  proved require trie.words().size < Size.largest()
  claim effort.steps_left <= old effort.steps_left
  claim if succeeds and result is some(size) {
    rules_out(trie.words(), :bounded(most), string, size)
  }

  if most <= string.size and unsafe_starts.has(string[..most]) {
    effort.spend(steps_per_lookup * most)
    return most
  }

  var node = root
  for at, symbol in string {
    invariant trie.has_node(node) and trie.prefix(node) == string[..at]

    effort.spend(steps_per_lookup)
    node = trie.child(node, symbol) else return none
    end = at + 1 + most
    if trie.word_at(node) is not none and end <= string.size {
      matching = trie.matching_size(string[at + 1..end])
      effort.spend(steps_per_lookup * matching)
      if matching == most {
        prove every word: List<T> {
          if string[..end].is_prefix_of(word) {
            not is_enough_lookahead(trie.words() + [word], most)
          }
        } by {
          clash_is_unsafe(trie.words(), word, at + 1, most)
        }

        return end
      }
    }
  }

  none
}

// Returns whether the code is still sound and within the limit, with the kept words and this one,
// which has no clash.
fn can_add<T: Key + Copy + Owned>(
  code: Code<T>,
  kept: [List<T>],
  word: List<T>,
  limit: Lookahead,
  edit effort: Effort,
) -> Bool fails OutOfEffort {
  spec grown_words = code.words + kept + [word]

  proved require word.size > 0, limit.allows(code.words + kept)
  proved require every other in kept { other.size == word.size and other != word }
  proved require if limit == :bounded(0) {
    every other in code.words { other.size == 0 or not overlap(other, word) }
  }

  claim effort.steps_left <= old effort.steps_left
  claim if succeeds { result == limit.allows(grown_words) }
  claim if limit == :bounded(0) {
    left = old effort.steps_left - steps_per_new_word(word.size)
    if fails { left < 0 } else { effort.steps_left == left }
  }

  // A prefix code needs no check. No word overlaps this one, and the kept words are as long as it.
  if limit == :bounded(0) {
    effort.spend(steps_per_new_word(word.size))
    proof is_prefix_code_if_no_lookahead(code.words + kept)
    proof prefix_code_needs_no_lookahead(grown_words)
    return true
  }

  // The check prices each word as if the tree had most of its nodes, and it may have none of these.
  effort.spend(steps_per_branch(word.size))
  var table = copy code.words
  table.extend(kept)
  table.push(word)
  verdict = check_paying(table, steps => {
    invariant effort.steps_left <= old effort.steps_left

    effort.spend(steps)
  })

  :sound(grown) = verdict else return false
  proof allowed_if_within(grown.words, grown.lookahead, limit)
  grown.lookahead.is_within(limit)
}
