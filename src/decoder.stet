// Decodes a stream in a sound code, holding rival readings until one survives.

import ./limits { too_many_symbols }
import ./proofs/spellings { no_empty_word, only_reading, spelling_after_push }
import ./terms/codes {
  Message, begins_message, begins_word, could_be, is_message, is_partial_word, is_settled, is_sound,
  is_spelled, is_word, spelling, spells,
}
import ./tree { Position, Stream, Tree, reading_is_true }
import ./trie { Trie, root }

part terms/decoder, proofs/decoder, proofs/settling

// `unexpected_symbol` means that no message goes on with the symbol at this position, and
// `unexpected_end` that the stream ended where every reading is in the middle of a word. A position
// counts symbols from the start of the message, beginning with 0.
pub type DecodeError = unexpected_symbol(Int) | unexpected_end(Int)

DecodeError is Shown {
  fn text(self) -> LogLine {
    match self {
      :unexpected_symbol(position) => "no codeword fits the symbol at position {position}"
      :unexpected_end(position) => "the stream ends inside a codeword, at position {position}"
    }
  }
}

// A reading has whole words up to the position `start`, and then the prefix that `node` stands for.
type Reading { start: Position, node: Size }

// Get one from `Code.decoder`. Push symbols as they arrive, take the words that have been released,
// and call `finish` at the end of the message. `position` is the number of symbols accepted so far.
pub type Decoder<T: Key + Copy + Owned> {
  trie: Frozen<Trie<T>>,
  pub readonly position: Int = 0,
  readings: List<Reading> = [Reading { start: 0, node: root }],
  tree: Tree<T>,
  released: List<Size> = [],

  // The words of this message that `take_words` has returned.
  pub readonly taken: ProofOnly<List<Size>> = proof_only([]),
}
  // Some message begins with the symbols that it has accepted.
  claim begins_message(@words(), @input())
  // It has released each word that no continuation could change, and no other.
  claim is_settled(@words(), @input(), @decoded())
  claim every word: Size { not is_settled(@words(), @input(), @decoded() + [word]) }
  // Its tables are a sound code's, and its parts agree.
  claim is_sound(@trie.words()), @tree.words() == @trie.words(), @position == @tree.position
  claim @taken + @released == @tree.settled(), @tree.is_undecided()
  claim lists_readings(@trie, @tree, @readings), has_every_reading(@tree)
  claim every pub method { @words() == (old self).words() }

internal fn for_sound_code<T: Key + Copy + Owned>(take trie: Frozen<Trie<T>>) -> Decoder<T> {
  proved require is_sound(trie.words())
  claim result.words() == trie.words(), result.input().size == 0, result.decoded().size == 0

  tree = Tree<T>.new(proof_only(Stream<T> { words: trie.words() }))
  Decoder { trie, tree }
}

// Reads one symbol. If no message can go on with it, the call fails and changes nothing.
pub fn Decoder.push(edit self, symbol: T) fails DecodeError {
  spec input = (old self).input() + [symbol]

  claim succeeds == begins_message(@words(), input)
  claim if succeeds { @input() == input and @taken == old @taken }
  claim if fails { identical(self, old self) }
  claim if fails error { error == :unexpected_symbol(@position) }
  claim terminates
  claim never panics except [too_many_symbols]

  proof accepts_exactly(@trie, @tree, @readings, symbol)

  if @readings.all(reading => @trie.child(reading.node, symbol) is none) {
    fail :unexpected_symbol(@position)
  }

  advance_readings(@trie, edit @tree, edit @readings, symbol)
  @tree.release_settled_words(edit @released)
  @position = @tree.position
  proof keeps_every_reading(old @tree, @tree, symbol)
  proof settles_exactly(@trie, @tree, @readings)
}

// Reads several symbols. If one fails, those before it stay read, and their words can still be
// taken.
pub fn Decoder.push_all(edit self, symbols: [T]) fails DecodeError {
  spec input = (old self).input() + symbols

  claim @taken == old @taken
  claim if succeeds { @input() == input }
  claim if fails error {
    error == :unexpected_symbol(@position)
      and old @position <= @position < input.size
      and @input() == input[..@position]
      and not begins_message(@words(), input[..@position + 1])
  }

  for at, symbol in symbols {
    invariant @input() == (old self).input() + symbols[..at]

    prove input[..@position + 1] == @input() + [symbol]
    @push(symbol)
  }
}

// Returns the words that have been released since the last call. A word is released as soon as it's
// complete and no continuation could change it.
pub fn Decoder.take_words(edit self) -> List<Size> {
  claim @taken == old @taken + result, @taken == (old self).decoded()
  claim @input() == (old self).input(), @decoded() == (old self).decoded()

  @taken = proof_only(@taken + @released)
  replace(edit @released, [])
}

// Returns the number of symbols that have been read since the end of the last released word.
pub fn Decoder.held_symbols(self) -> Size {
  claim spells(@words(), @decoded(), @input()[..@input().size - result])

  @tree.held_symbols()
}

// Returns whether the symbols so far are a whole message.
internal fn Decoder.can_finish(self) -> Bool {
  claim result == is_spelled(@words(), @input())

  @tree.is_at_boundary()
}

// Ends the message, and returns all of its words that haven't been taken. The decoder is then ready
// for another message. If no reading ends here, the call fails and changes nothing.
pub fn Decoder.finish(edit self) -> List<Size> fails DecodeError {
  claim if fails { identical(self, old self) }
  claim if fails error { error == :unexpected_end(@position) }
  claim if fails {
    every message: Message { not spells(@words(), message.words, @input()) }
  }

  claim if succeeds { spells(@words(), old @taken + result, (old self).input()) }
  claim if succeeds { @input().size == 0 and @decoded().size == 0 }
  claim terminates
  claim never panics

  if not @tree.is_at_boundary() { fail :unexpected_end(@position) }
  drop_unfinished_readings(proof_only(@trie), edit @tree, @readings)
  @tree.release_settled_words(edit @released)
  proof last_reading_is_settled(@tree)
  words = replace(edit @released, [])
  self = for_sound_code(@trie)
  words
}

// Moves each reading past a symbol, and starts another if a word ends with it.
fn advance_readings<T: Key + Copy + Owned>(
  trie: Trie<T>,
  edit tree: Tree<T>,
  edit readings: List<Reading>,
  symbol: T,
) {
  proved require is_sound(trie.words()),
    tree.words() == trie.words(),
    lists_readings(trie, tree, readings)
  proved require any reading in readings { accepts(trie, reading, symbol) }
  claim tree.words() == trie.words(), tree.input() == (old tree).input() + [symbol]
  claim tree.settled() == (old tree).settled()
  claim lists_readings(trie, tree, readings)
  claim carries_on(old tree, tree, tree.position)

  spec before = readings
  spec start_tree = tree
  tree.advance(symbol)
  var kept = 0
  for at in 0..readings.size {
    invariant 0 <= kept <= at and readings.size == before.size
    invariant tree.words() == trie.words() and tree.input() == start_tree.input() + [symbol]
    invariant every i in at..before.size {
      readings[i] == before[i] and tree.has_reading[before[i].start]
    }

    invariant every i in 0..kept {
      is_true_reading(trie, tree, readings[i])
        and readings[i].start < next_start(before, at, tree.position)
    }

    invariant every start in 0..tree.position {
      if tree.has_reading[start] {
        if start < next_start(before, at, tree.position) {
          any i in 0..kept { readings[i].start == start }
        } else {
          start_tree.has_reading[start]
        }
      }
    }

    // Some reading has survived, or is yet to.
    invariant kept > 0
      or tree.has_reading[tree.position]
      or any i in at..before.size { accepts(trie, before[i], symbol) }
    invariant if tree.has_reading[tree.position] {
      ends_with_word_before(tree, next_start(before, at, tree.position))
    }

    invariant carries_on(start_tree, tree, next_start(before, at, tree.position))

    reading = readings[at]
    prove trie.prefix(reading.node) + [symbol] == tree.input()[reading.start..]
    if advance_reading(trie, edit tree, reading, symbol) is some(node) {
      readings[kept] = Reading { ..reading, node }
      kept += 1
    }
  }

  readings.truncate(kept)
  if tree.is_at_boundary() { readings.push(Reading { start: tree.position, node: root }) }
}

// Moves a reading past the newest symbol, and returns its node if its word can go on from there.
inline fn advance_reading<T: Key + Copy + Owned>(
  trie: Trie<T>,
  edit tree: Tree<T>,
  reading: Reading,
  symbol: T,
) -> Size? {
  spec end = old tree.position
  spec had_reading = old tree.has_reading

  proved require is_sound(trie.words()), tree.words() == trie.words()
  proved require 0 <= reading.start < end, had_reading[reading.start], trie.has_node(reading.node)
  proved require trie.prefix(reading.node) + [symbol] == tree.input()[reading.start..]
  proved require if had_reading[end] { ends_with_word_before(tree, reading.start) }
  proved require accepts(trie, reading, symbol)
    or any other in 0..had_reading.size { other != reading.start and had_reading[other] }
  claim tree.words() == trie.words(), tree.input() == (old tree).input()
  claim tree.root() == (old tree).root(), tree.settled() == (old tree).settled()
  claim (result is not none) == is_partial_word(trie.words(), tree.input()[reading.start..])
  claim if result is some(node) {
    trie.has_node(node) and trie.prefix(node) == tree.input()[reading.start..]
  }

  claim every start in 0..end {
    tree.has_reading[start]
      == if start == reading.start { result is not none } else { had_reading[start] }
  }

  claim tree.has_reading[end]
    == (had_reading[end] or is_word(trie.words(), tree.input()[reading.start..]))
  claim if accepts(trie, reading, symbol) { result is not none or tree.has_reading[end] }
  claim if tree.has_reading[end] { ends_with_word_before(tree, reading.start + 1) }

  if trie.child(reading.node, symbol) is some(node) {
    if trie.word_at(node) is some(word) {
      proof readings_never_merge(tree, reading.start, word)
      tree.end_word(word, reading.start)
    }

    if trie.can_continue(node) { return node }
    prove tree.has_reading[tree.position]
  }

  tree.drop_reading(reading.start)
  none
}

// Leaves only the reading that has just ended a word.
fn drop_unfinished_readings<T: Key + Copy + Owned>(
  trie: ProofOnly<Trie<T>>,
  edit tree: Tree<T>,
  readings: [Reading],
) {
  proved require lists_readings(trie, tree, readings), tree.has_reading[tree.position]
  claim tree.words() == (old tree).words(), tree.input() == (old tree).input()
  claim tree.settled() == (old tree).settled()
  claim every start in 0..tree.position { not tree.has_reading[start] }

  for at, reading in readings {
    invariant tree.settled() == (old tree).settled() and tree.has_reading[tree.position]
    invariant every start in 0..tree.position {
      tree.has_reading[start]
        == ((old tree).has_reading[start] and start >= next_start(readings, at, tree.position))
    }

    if reading.start < tree.position { tree.drop_reading(reading.start) }
  }
}
