// Rules that take several calls, proved of the calls that a user would make.

import ./codewords { Code, encode }
import ./src/terms { Message, could_be, only_reading, spelling }

// A message decodes to exactly the words that spelled it.
pub fn decoding_undoes_encoding<T: Key + Copy + Owned>(code: Code<T>, message: [Size]) -> Bool {
  require message.all(word => word < code.words.size)
  claim succeeds and result

  symbols = encode(code.words, message)
  prove spelling(code.words, Message { words: message }.words) == symbols
  decoded = code.decode(symbols)
  proof only_reading(code.words, decoded, message)
  decoded == message
}

// So does one that arrives a symbol at a time. No symbol is refused, and the words that have been
// taken are always the message's first ones.
pub fn streaming_undoes_encoding<T: Key + Copy + Owned>(code: Code<T>, message: [Size]) -> Bool {
  require message.all(word => word < code.words.size)
  claim succeeds and result

  spec sent = Message { words: message }
  symbols = encode(code.words, message)
  var decoder = code.decoder(), taken = List<Size>()
  for at, symbol in symbols {
    invariant decoder.words() == code.words and decoder.input() == symbols[..at]
    invariant decoder.taken == taken

    prove could_be(code.words, decoder.input() + [symbol], sent.words)
    decoder.push(symbol)
    taken.extend(decoder.take_words())
    if taken != message.first_items(taken.size) { return false }
  }

  prove spelling(code.words, sent.words) == decoder.input()
  taken.extend(decoder.finish())
  proof only_reading(code.words, taken, message)
  taken == message
}
