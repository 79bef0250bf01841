// Fills a message out to whole blocks, and takes the fill off again.
//
// Nothing marks where the fill begins, so even in a sound code two messages can be padded to the
// same string. Such a string is refused, since any answer would be wrong for one of them.

import ./decoder { DecodeError, Decoder }
import ./limits { too_many_symbols }
import ./proofs/spellings { no_empty_word, spelling_splits }
import ./search { Outcome, follow_leftovers, link_for, no_tie_if_sound, readings_of }
import ./terms/codes { Message, begins_message, is_message, is_spelled, spelling, spells }
import ./verdict { Code }

part terms/padding, proofs/padding

// `block_size` counts symbols. The table may or may not use `fill`.
pub data Padding<T: Key + Copy + Owned> { block_size: Size, fill: T }

// `partial_block` has the string's length. `ambiguous_fill` has the first two positions in the
// padded string where a message could end.
pub type PaddingError = zero_block_size | partial_block(Size) | ambiguous_fill(Int, Int)

PaddingError is Shown {
  fn text(self) -> LogLine {
    match self {
      :zero_block_size => "the block size is 0"
      :partial_block(length) => "a length of {length} isn't a whole number of blocks"
      :ambiguous_fill(first, second) =>
        "the fill can't be told from the message, which could end at position {first} or {second}"
    }
  }
}

// Two messages are padded alike only if one's string is the other's and then less than a block of
// fill. Any such pair is enough, since the same words can be put before both to make the longer one
// whole blocks. What one reading can have beyond another is a leftover, so only those are tried.
pub fn is_safe_padding<T: Key + Copy + Owned>(code: Code<T>, padding: Padding<T>) -> Bool
    fails PaddingError {
  claim if padding.block_size == 0 {
    fails :zero_block_size
  } else {
    succeeds and result == padding.is_safe_for(code.words)
  }

  claim terminates
  claim never panics except [too_many_symbols]

  if padding.block_size == 0 { fail :zero_block_size }
  prove every at, word in code.words { word.size > 0 } by { no_empty_word(code.words, Size(at)) }
  outcome = follow_leftovers(code.words, code.trie, _ => {})
  proof no_tie_if_sound(code.words, outcome)
  proof safe_unless_fill_is_left(code.words, outcome, padding)
  not outcome.rivalries.any(rivalry => padding.could_be_fill(rivalry.leftover))
}

fn Padding.could_be_fill(self, symbols: [T]) -> Bool {
  claim result == @is_fill_from(symbols, 0)

  symbols.size < @block_size and symbols.all(symbol => symbol == @fill)
}

pub fn encode<T: Key + Copy + Owned>(code: Code<T>, message: [Size], padding: Padding<T>) -> List<T>
    fails PaddingError {
  require message.all(word => word < code.words.size)
  claim if succeeds { padding.pads_only(code.words, message, result) }
  claim if fails error { padding.is_encoding_failure(code.words, message, error) }
  claim fails == (padding.block_size == 0 or padding.shares_string(code.words, message))

  if padding.block_size == 0 { fail :zero_block_size }
  var symbols = verdict.encode(code.words, message)
  symbols.grow_to(symbols.size.round_up(padding.block_size), padding.fill)
  prove symbols == padding.added_to(spelling(code.words, message))

  // A message that couldn't be read back is refused now, before it's stored and lost.
  _ = decode(code, symbols, padding) catch DecodeError(_) { never }
  symbols
}

pub fn decode<T: Key + Copy + Owned>(code: Code<T>, symbols: [T], padding: Padding<T>) -> List<Size>
    fails PaddingError | DecodeError {
  claim if succeeds { padding.pads_only(code.words, result, symbols) }
  claim if fails PaddingError(error) { padding.is_decoding_failure(code.words, symbols, error) }
  claim if fails DecodeError(error) {
    padding.is_whole_blocks(symbols)
      and error.is_true_of(code.words, symbols)
      and every other: Message { not padding.pads(code.words, other.words, symbols) }
  }

  claim terminates
  claim never panics except [too_many_symbols]

  if padding.block_size == 0 { fail :zero_block_size }
  if symbols.size % padding.block_size != 0 { fail :partial_block(symbols.size) }

  // If the message can't end anywhere in the fill, this reads the whole string and so fails just as
  // plain decoding does.
  var stream = code.decoder()
  earliest = padding.earliest_end(symbols)
  stream.push_all(symbols[..earliest])
  while stream.position < symbols.size and not stream.can_finish() {
    invariant stream.words() == code.words and stream.taken.size == 0
    invariant earliest <= stream.position <= symbols.size
      and stream.input() == symbols[..stream.position]
    invariant every end in earliest..stream.position { not is_spelled(code.words, symbols[..end]) }
    decreases symbols.size - stream.position

    stream.push(symbols[stream.position])
  }

  if next_end(stream, symbols) is some(rival) { fail :ambiguous_fill(stream.position, rival) }
  stream.finish()
}

// Returns the first position that has only fill after it, and less than a block of that.
fn Padding.earliest_end(self, symbols: [T]) -> Size {
  require @block_size > 0
  claim @is_fill_from(symbols, result), not @is_fill_from(symbols, result - 1)

  var end = symbols.size
  while end > 0 and symbols[end - 1] == @fill and symbols.size - end + 1 < @block_size { end -= 1 }
  end
}

// Returns the next position where a message could end, after the symbols that have been read.
fn next_end<T: Key + Copy + Owned>(stream: Decoder<T>, symbols: [T]) -> Int? {
  proved require stream.input().is_prefix_of(symbols)
  claim if result is some(end) {
    stream.position < end <= symbols.size and is_spelled(stream.words(), symbols[..end])
  }

  claim if result is none {
    every end in stream.position + 1..symbols.size + 1 {
      not is_spelled(stream.words(), symbols[..end])
    }
  }

  var ahead = copy stream
  while ahead.position < symbols.size {
    invariant ahead.words() == stream.words()
    invariant stream.position <= ahead.position <= symbols.size
      and ahead.input() == symbols[..ahead.position]
    invariant every end in stream.position + 1..ahead.position + 1 {
      not is_spelled(stream.words(), symbols[..end])
    }

    decreases symbols.size - ahead.position

    ahead.push(symbols[ahead.position]) catch _ { return none }
    if ahead.can_finish() { return ahead.position }
  }

  none
}
