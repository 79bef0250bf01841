// Finds new words under a lookahead limit of 0, which keeps the table a prefix code. A string is
// then safe unless it overlaps a word, so the table never has to be checked again.
//
// Each length that's tried gets the request's whole effort. It pays `steps_per_branch` once, even
// if it has no word, and `steps_per_new_word` for each word that it keeps. Skipping is free.

import ./dictionary { Cursor, distance_to_end }
import ./effort { Effort, OutOfEffort, steps_per_branch, steps_per_new_word }
import ./kraft { Room }
import ./lookahead { Lookahead }
import ./proofs/first_fit { has_no_word_at, is_fit, is_fit_so_far, moves_on, rules_out }
import ./proofs/mcmillan { safe_word_fits }
import ./proofs/prefix {
  is_prefix_code, is_prefix_code_if_no_lookahead, prefix_code_needs_no_lookahead,
}
import ./request { Request, SuggestError, has_no_word_below, is_true_failure, would_do }
import ./terms/codes { begins_word, is_word }
import ./trie { Trie, overlap, root }
import ./verdict { Code }

part proofs/prefix_search

// Returns the words of the first length, from `shortest` up, that has enough.
internal fn find_words<T: Key + Copy + Owned>(
  code: Code<T>,
  request: Request<T>,
  shortest: Size,
) -> List<List<T>> fails SuggestError<T> {
  proved require request.has_good_alphabet(code.words), request.count > 0
  proved require code.lookahead == :bounded(0),
    (request.lookahead_limit else code.lookahead) == :bounded(0)
  proved require shortest > 0, has_no_word_below(code, request, shortest)
  claim if succeeds { is_fit(code, request, :bounded(0), result[0].size, result) }
  claim if succeeds { has_no_word_below(code, request, result[0].size) }
  claim if fails error { is_true_failure(code, request, error) }
  claim terminates

  with_beginning = shortest_with_beginning(code, request) else fail :none_fits
  for length in max(shortest, with_beginning)..request.longest + 1 {
    invariant has_no_word_below(code, request, length)

    // The lengths that fall short needn't share an effort. They're few, since each has room for at
    // least twice as many strings as the last, and a longer word can only block one of them.
    var effort = Effort.new(request.effort)
    found = first_fit(code, request, length, edit effort) catch _ { fail :gave_up(length) }
    if found is some(words) { return words }
  }

  fail :none_fits
}

// Returns the least length at which enough words fit after the beginning. The words that overlap
// the beginning take their share of that room, and may take it all.
fn shortest_with_beginning<T: Key + Copy + Owned>(code: Code<T>, request: Request<T>) -> Size? {
  proved require request.has_good_alphabet(code.words),
    request.count > 0,
    code.lookahead == :bounded(0)
  claim if result is some(length) { length >= request.beginning.size }
  claim if request.count == 1 {
    every word: List<T> {
      if would_do(code, request, :bounded(0), word) {
        result is some(length) and word.size >= length
      }
    }
  }

  Request { alphabet, count, longest, beginning, .. } = request
  if longest < beginning.size { return none }
  proof is_prefix_code_if_no_lookahead(code.words)
  prove every word: List<T> {
    if would_do(code, request, :bounded(0), word) { is_prefix_code(code.words + [word]) }
  } by {
    is_prefix_code_if_no_lookahead(code.words + [word])
  }

  var endings = List<List<T>>()
  for at, word in code.words {
    invariant endings.size <= at and are_endings(code.words[..at], beginning, endings)

    if beginning.starts_with(word) { return none }
    if word.strip_prefix(beginning) is some(ending) { endings.push(ending) }
  }

  room = kraft.room_left(endings, alphabet.size)
  prove every word: List<T> {
    if would_do(code, request, :bounded(0), word) { room.fits(1, word.size - beginning.size) }
  } by {
    ending_fits(code.words, request, endings, room, word)
  }

  beginning.size + try room.shortest_fit(count, longest - beginning.size)
}

// Keeps each string of this length that overlaps no word, until there are enough. They can't
// overlap each other, since they're equally long.
internal fn first_fit<T: Key + Copy + Owned>(
  code: Code<T>,
  request: Request<T>,
  length: Size,
  edit effort: Effort,
) -> List<List<T>>? fails OutOfEffort {
  proved require request.has_good_alphabet(code.words),
    request.count > 0,
    code.lookahead == :bounded(0)
  proved require max(request.beginning.size, 1) <= length <= request.longest
  claim if succeeds and result is some(words) { is_fit(code, request, :bounded(0), length, words) }
  claim if succeeds and result is none { has_no_word_at(code, request, :bounded(0), length) }
  claim if fails {
    old effort.steps_left < steps_per_branch(length) + request.count * steps_per_new_word(length)
  }

  effort.spend(steps_per_branch(length))
  var cursor = Cursor<T>.new(request.alphabet, request.beginning, length), kept = List<List<T>>()
  var path = List<Size>()
  loop {
    invariant cursor.string.size == length
      and is_fit_so_far(code, request, :bounded(0), cursor, kept)
    invariant is_open_path(code.trie, cursor.string, path)
    invariant old effort.steps_left - effort.steps_left
      == steps_per_branch(length) + kept.size * steps_per_new_word(length)
    decreases distance_to_end(request.alphabet, cursor.string)

    spec string = cursor.string
    clash = clash_size(code.trie, cursor.string, edit path)
    if clash is none {
      effort.spend(steps_per_new_word(length))
      proof stays_prefix_code(code.words, kept, cursor.string)
      kept.push(cursor.string)
      if kept.size == request.count { return kept }
    }

    unchanged = try cursor.skip(clash else length)
    path.truncate(unchanged)
    proof moves_on(request.alphabet, kept, string, cursor.string)
  }
}

// Returns how many of a string's first symbols rule it out, by being a word or, if that's all of
// them, by beginning one. `path` keeps the nodes that it has followed, so that the next string can
// start where it differs.
fn clash_size<T: Key + Copy + Owned>(trie: Trie<T>, string: [T], edit path: List<Size>) -> Size? {
  proved require trie.words().size < Size.largest(),
    string.size > 0,
    is_open_path(trie, string, path)
  claim is_open_path(trie, string, path)
  claim if result is some(size) { rules_out(trie.words(), :bounded(0), string, size) }
  claim if result is none {
    every word in trie.words() { word.size == 0 or not overlap(word, string) }
  }

  for at in path.size..string.size {
    invariant path.size == at and is_open_path(trie, string, path)

    node = try trie.child(path.last() else root, string[at])
    if trie.word_at(node) is not none {
      proof overlap_is_unsafe(trie.words(), string, at + 1)
      return at + 1
    }

    path.push(node)
  }

  proof overlap_is_unsafe(trie.words(), string, string.size)
  string.size
}
