// Fills a message out to whole blocks, and takes the fill off again.
//
// Nothing marks where the fill begins, so even in a sound code two messages can be padded to the
// same string. Such a string is refused, since any answer would be wrong for one of them.

import ./decoder { DecodeError, Decoder }
import ./verdict { Code }

// `block_size` counts symbols. The table may or may not use `fill`.
pub data Padding<T: Key + Copy + Owned> { block_size: Size, fill: T }

// `partial_block` has the string's length. `ambiguous_fill` has the first two positions in the
// padded string where a message could end.
pub type PaddingError = zero_block_size | partial_block(Size) | ambiguous_fill(Int, Int)

PaddingError is Shown {
  fn text(self) -> LogLine {
    match self {
      :zero_block_size => "the block size is 0"
      :partial_block(length) => "a length of {length} isn't a whole number of blocks"
      :ambiguous_fill(first, second) =>
        "the fill can't be told from the message, which could end at position {first} or {second}"
    }
  }
}

pub fn encode<T: Key + Copy + Owned>(code: Code<T>, message: [Size], padding: Padding<T>) -> List<T>
    fails PaddingError {
  require message.all(word => word < code.words.size)

  if padding.block_size == 0 { fail :zero_block_size }
  var symbols = verdict.encode(code.words, message)
  symbols.grow_to(symbols.size.round_up(padding.block_size), padding.fill)

  // A message that couldn't be read back is refused now, before it's stored and lost.
  _ = decode(code, symbols, padding) catch DecodeError(_) { never }
  symbols
}

pub fn decode<T: Key + Copy + Owned>(code: Code<T>, symbols: [T], padding: Padding<T>) -> List<Size>
    fails PaddingError | DecodeError {
  if padding.block_size == 0 { fail :zero_block_size }
  if symbols.size % padding.block_size != 0 { fail :partial_block(symbols.size) }

  // If the message can't end anywhere in the fill, this reads the whole string and so fails just as
  // plain decoding does.
  var stream = code.decoder()
  stream.push_all(symbols[..padding.earliest_end(symbols)])
  while stream.position < symbols.size and not stream.can_finish() {
    stream.push(symbols[stream.position])
  }

  if next_end(stream, symbols) is some(rival) { fail :ambiguous_fill(stream.position, rival) }
  stream.finish()
}

// Returns the first position that has only fill after it, and less than a block of that.
fn Padding.earliest_end(self, symbols: [T]) -> Size {
  var end = symbols.size
  while end > 0 and symbols[end - 1] == @fill and symbols.size - end + 1 < @block_size { end -= 1 }
  end
}

// Returns the next position where a message could end, after the symbols that have been read.
fn next_end<T: Key + Copy + Owned>(stream: Decoder<T>, symbols: [T]) -> Int? {
  var ahead = copy stream
  while ahead.position < symbols.size {
    ahead.push(symbols[ahead.position]) catch _ { return none }
    if ahead.can_finish() { return ahead.position }
  }

  none
}
