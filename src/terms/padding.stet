// What it means for a string to be a padded message, and for a refusal to be right.
part of padding

// Whether the symbols from `end` on are all fill, and less than a block.
spec fn Padding.is_fill_from(self, symbols: [T], end: Int) -> Bool {
  0 <= end <= symbols.size
    and symbols.size - end < @block_size
    and every at in end..symbols.size { symbols[at] == @fill }
}

pub spec fn Padding.is_whole_blocks(self, symbols: [T]) -> Bool {
  @block_size > 0 and symbols.size % @block_size == 0
}

// Whether the symbols are whole blocks: this message's string, and then less than a block of fill.
pub spec fn Padding.pads(self, words: [List<T>], message: [Size], symbols: [T]) -> Bool {
  @is_whole_blocks(symbols)
    and is_message(words, message)
    and spelling(words, message).is_prefix_of(symbols)
    and @is_fill_from(symbols, spelling(words, message).size)
}

// Whether this message is padded to these symbols, and no other is.
pub spec fn Padding.pads_only(self, words: [List<T>], message: [Size], symbols: [T]) -> Bool {
  @pads(words, message, symbols) and every other: Message {
    if @pads(words, other.words, symbols) { other.words == message }
  }
}

spec fn Padding.fill_run(self, size: Int) -> [T] {
  require size >= 0
  decreases size
  claim result.size == size, every symbol in result { symbol == @fill }

  if size == 0 { [] } else { @fill_run(size - 1) + [@fill] }
}

// A string, and then the fewest fill symbols that make whole blocks.
spec fn Padding.added_to(self, string: [T]) -> [T] {
  require @block_size > 0
  claim @is_whole_blocks(result), string.is_prefix_of(result), @is_fill_from(result, string.size)

  string + @fill_run((@block_size - string.size % @block_size) % @block_size)
}

// Whether the symbols are a message up to `end`, and then less than a block of fill.
spec fn Padding.could_end_at(self, words: [List<T>], symbols: [T], end: Int) -> Bool {
  @is_fill_from(symbols, end) and is_spelled(words, symbols[..end])
}

// Whether this is a true reason to refuse a padded string, and no earlier one applies.
pub spec fn Padding.is_decoding_failure(
  self,
  words: [List<T>],
  symbols: [T],
  error: PaddingError,
) -> Bool {
  match error {
    :zero_block_size => @block_size == 0
    :partial_block(length) =>
      @block_size > 0 and not @is_whole_blocks(symbols) and length == symbols.size
    :ambiguous_fill(first, second) => @is_whole_blocks(symbols)
      and first < second
      and @could_end_at(words, symbols, first)
      and @could_end_at(words, symbols, second)
  }
}

// Whether this is a true reason not to pad a message.
pub spec fn Padding.is_encoding_failure(
  self,
  words: [List<T>],
  message: [Size],
  error: PaddingError,
) -> Bool {
  require is_message(words, message)

  if @block_size == 0 { return error is :zero_block_size }
  error is :ambiguous_fill(_, _)
    and @is_decoding_failure(words, @added_to(spelling(words, message)), error)
}

// Whether another message is padded to the same string as this one.
pub spec fn Padding.shares_string(self, words: [List<T>], message: [Size]) -> Bool {
  @block_size > 0 and is_message(words, message) and any other: Message {
    other.words != message and @pads(words, other.words, @added_to(spelling(words, message)))
  }
}

// Whether no two different messages, however long, are padded to the same string.
pub spec fn Padding.is_safe_for(self, words: [List<T>]) -> Bool {
  every message: Message { not @shares_string(words, message.words) }
}
