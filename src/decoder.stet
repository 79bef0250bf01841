// Decodes a stream in a sound code, holding rival readings until one survives.

import ./terms { is_sound }
import ./tree { Tree }
import ./trie { Trie, root }

// `unexpected_symbol` means that no message goes on with the symbol at this position, and
// `unexpected_end` that the stream ended where every reading is in the middle of a word. A position
// counts symbols from the start of the message, beginning with 0.
pub type DecodeError = unexpected_symbol(Int) | unexpected_end(Int)

DecodeError is Shown {
  fn text(self) -> LogLine {
    match self {
      :unexpected_symbol(position) => "no codeword fits the symbol at position {position}"
      :unexpected_end(position) => "the stream ends inside a codeword, at position {position}"
    }
  }
}

// A reading has whole words up to the position `start`, and then the prefix that `node` stands for.
type Reading { start: Int, node: Size }

// Get one from `Code.decoder`. Push symbols as they arrive, take the words that have been released,
// and call `finish` at the end of the message. `position` is the number of symbols accepted so far.
pub type Decoder<T: Key + Copy + Owned> {
  trie: Frozen<Trie<T>>,
  pub readonly position: Int = 0,
  readings: List<Reading> = [Reading { start: 0, node: root }],
  tree: Tree = Tree.new(),
  released: List<Size> = [],
}
  claim is_sound(@trie.words)
  claim every pub method { @words() == (old self).words() }

// The table that it decodes by.
pub spec fn Decoder.words(self) -> [List<T>] { @trie.words }

pub fn for_sound_code<T: Key + Copy + Owned>(take trie: Frozen<Trie<T>>) -> Decoder<T> {
  proved require is_sound(trie.words)
  claim result.words() == trie.words

  Decoder { trie }
}

// Reads one symbol. If no message can go on with it, the call fails and changes nothing.
pub fn Decoder.push(edit self, symbol: T) fails DecodeError {
  claim if fails { identical(self, old self) }

  if @readings.all(reading => @trie.child(reading.node, symbol) is none) {
    fail :unexpected_symbol(@position)
  }

  @tree.advance()
  @position = @tree.position
  @advance_readings(symbol)
  @tree.release_settled_words(edit @released)
}

// Reads several symbols. If one fails, those before it stay read, and their words can still be
// taken.
pub fn Decoder.push_all(edit self, symbols: [T]) fails DecodeError {
  for symbol in symbols { @push(symbol) }
}

// Returns the words that have been released since the last call. A word is released as soon as it's
// complete and no continuation could change it.
pub fn Decoder.take_words(edit self) -> List<Size> { replace(edit @released, []) }

// Returns the number of symbols that have been read since the end of the last released word.
pub fn Decoder.held_symbols(self) -> Size { @tree.held_symbols() }

// Ends the message, and returns all of its words that haven't been taken. The decoder is then ready
// for another message. If no reading ends here, the call fails and changes nothing.
pub fn Decoder.finish(edit self) -> List<Size> fails DecodeError {
  claim if fails { identical(self, old self) }

  if not @tree.is_at_boundary() { fail :unexpected_end(@position) }

  for reading in replace(edit @readings, []) {
    if reading.start < @position { @tree.drop_reading(reading.start) }
  }

  @tree.release_settled_words(edit @released)
  words = @take_words()
  self = for_sound_code(@trie)
  words
}

// Moves each reading past the newest symbol, and starts another if a word ends with it.
fn Decoder.advance_readings(edit self, symbol: T) {
  var kept = 0
  for at in 0..@readings.size {
    reading = @readings[at]
    if @trie.child(reading.node, symbol) is some(node) {
      if @trie.word_at(node) is some(word) { @tree.end_word(word, reading.start) }
      if @trie.can_continue(node) {
        @readings[kept] = Reading { ..reading, node }
        kept += 1
        continue
      }
    }

    @tree.drop_reading(reading.start)
  }

  @readings.truncate(kept)
  if @tree.is_at_boundary() { @readings.push(Reading { start: @position, node: root }) }
}
