// Decodes a stream in a sound code, holding rival readings until one survives.
//
// The readings form a tree, whose nodes are boundaries: the positions where some reading's word
// ends. A sound code has at most one way to reach a position, so readings never merge. The root is
// the end of the last word that was released, and the next word is released once every reading goes
// through it.

import ./trie { Trie, root }

// `unexpected_symbol` means that no message goes on with the symbol at this position, and
// `unexpected_end` that the stream ended where every reading is in the middle of a word. A position
// counts symbols from the start of the message, beginning with 0.
pub type DecodeError = unexpected_symbol(Int) | unexpected_end(Int)

DecodeError is Shown {
  fn text(self) -> LogLine {
    match self {
      :unexpected_symbol(position) => "no codeword fits the symbol at position {position}"
      :unexpected_end(position) => "the stream ends inside a codeword, at position {position}"
    }
  }
}

// A reading has whole words up to the position `start`, and then the prefix that `node` stands for.
type Reading { start: Int, node: Size }

// `word` leads here from the boundary at `start`. A branch is a reading that starts here, or a word
// that leads on to a boundary with branches of its own. `ends` is the XOR of the positions where
// those words end. So if a boundary has one branch, `ends` is where it leads, or 0 if it's a
// reading.
type Boundary { word: Size = 0, start: Int = 0, branches: Size = 0, ends: Int = 0 }

// Get one from `Code.decoder`. Push symbols as they arrive, take the words that have been released,
// and call `finish` at the end of the message. `position` is the number of symbols accepted so far.
pub type Decoder<T: Key + Copy + Owned> {
  trie: Frozen<Trie<T>>,
  pub readonly position: Int = 0,
  readings: List<Reading> = [Reading { start: 0, node: root }],

  // There's one for each position from the root up to `position`. Where no reading has a word end,
  // it has no branches.
  boundaries: Deque<Boundary> = Deque.of([Boundary { branches: 1 }]),
  released: List<Size> = [],
}

// The trie has to be that of a sound code.
pub fn for_sound_code<T: Key + Copy + Owned>(take trie: Frozen<Trie<T>>) -> Decoder<T> {
  Decoder { trie }
}

// Reads one symbol. If no message can go on with it, the call fails and changes nothing.
pub fn Decoder.push(edit self, symbol: T) fails DecodeError {
  claim if fails { identical(self, old self) }

  if @readings.all(reading => @trie.child(reading.node, symbol) is none) {
    fail :unexpected_symbol(@position)
  }

  @position += 1
  @boundaries.push_back(Boundary {})
  @advance_readings(symbol)
  @release_settled_words()
}

// Reads several symbols. If one fails, those before it stay read, and their words can still be
// taken.
pub fn Decoder.push_all(edit self, symbols: [T]) fails DecodeError {
  for symbol in symbols { @push(symbol) }
}

// Returns the words that have been released since the last call. A word is released as soon as it's
// complete and no continuation could change it.
pub fn Decoder.take_words(edit self) -> List<Size> { replace(edit @released, []) }

// Returns the number of symbols that have been read since the end of the last released word.
pub fn Decoder.held_symbols(self) -> Size { @boundaries.size - 1 }

// Ends the message, and returns all of its words that haven't been taken. The decoder is then ready
// for another message. If no reading ends here, the call fails and changes nothing.
pub fn Decoder.finish(edit self) -> List<Size> fails DecodeError {
  claim if fails { identical(self, old self) }

  if not @is_at_boundary() { fail :unexpected_end(@position) }

  for reading in replace(edit @readings, []) {
    if reading.start < @position { @drop_reading(reading) }
  }

  @release_settled_words()
  words = @take_words()
  self = for_sound_code(@trie)
  words
}

// Moves each reading past the newest symbol, and starts another if a word ends with it.
fn Decoder.advance_readings(edit self, symbol: T) {
  var kept = 0
  for at in 0..@readings.size {
    reading = @readings[at]
    if @trie.child(reading.node, symbol) is some(node) {
      if @trie.word_at(node) is some(word) { @end_word(word, reading.start) }
      if @trie.can_continue(node) {
        @readings[kept] = Reading { ..reading, node }
        kept += 1
        continue
      }
    }

    @drop_reading(reading)
  }

  @readings.truncate(kept)
  if @is_at_boundary() { @readings.push(Reading { start: @position, node: root }) }
}

// Adds a word that ends at the current position. Its one branch is the reading that will start
// there.
fn Decoder.end_word(edit self, word: Size, start: Int) {
  @boundaries[@index_of(@position)] = Boundary { word, start, branches: 1 }
  edit before = @boundaries[@index_of(start)]
  before.branches += 1
  before.ends ^= @position
}

// Removes a reading from the tree, along with the words that no other reading has.
fn Decoder.drop_reading(edit self, reading: Reading) {
  var at = reading.start, branch_end = 0
  loop {
    edit boundary = @boundaries[@index_of(at)]
    boundary.branches -= 1
    boundary.ends ^= branch_end

    // Some reading always survives, so this stops at the root or before it.
    if boundary.branches > 0 { return }
    (at, branch_end) = (boundary.start, at)
  }
}

// Moves the root forward for as long as its only branch is a whole word.
fn Decoder.release_settled_words(edit self) {
  while @boundaries[0].branches == 1 and @boundaries[0].ends != 0 {
    word_size = @index_of(@boundaries[0].ends)
    for _ in 0..word_size { @boundaries.pop_front() }
    @released.push(@boundaries[0].word)
  }
}

// Returns whether the symbols so far are a whole number of words.
fn Decoder.is_at_boundary(self) -> Bool { @boundaries[@index_of(@position)].branches > 0 }

// Returns the index in `boundaries` for a position in the message.
fn Decoder.index_of(self, position: Int) -> Int { @held_symbols() - (@position - position) }
