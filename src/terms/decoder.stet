// What a decoder has read and released, and what it means for its refusal to be right.
part of decoder

// The table that it decodes by.
pub spec fn Decoder.words(self) -> [List<T>] { @trie.words() }

// The symbols of this message that it has accepted.
pub spec fn Decoder.input(self) -> [T] { @tree.input() }

// The words of this message that it has released, whether or not they've been taken.
pub spec fn Decoder.decoded(self) -> [Size] { @taken + @released }

// Whether the error is for the first symbol that no message has there, or else for the end.
pub spec fn DecodeError.is_true_of<T: Key + Copy + Owned>(
  self,
  words: [List<T>],
  symbols: [T],
) -> Bool {
  match self {
    :unexpected_symbol(at) => 0 <= at < symbols.size
      and begins_message(words, symbols[..at])
      and not begins_message(words, symbols[..at + 1])
    :unexpected_end(at) => at == symbols.size and begins_message(words, symbols)
  }
}
