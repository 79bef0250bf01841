// Rules that take several calls, proved of the calls that a user would make.

// This covers the whole package. It can't go in codewords.stet, where a user's release would be
// rejected for each guard in generic code that takes a claim to prove.
must only panic explicitly

import ./codewords { Code, Padding, Request, decode_padded, encode, encode_padded }
import ./src/proofs/spellings {
  no_empty_word, only_reading, spelling_after_growth, spelling_after_push, spelling_splits,
}
import ./src/terms/codes {
  Message, are_rivals, could_be, is_enough_lookahead, is_settled, spelling,
}

// A message decodes to exactly the words that spelled it.
pub fn decoding_undoes_encoding<T: Key + Copy + Owned>(code: Code<T>, message: [Size]) -> Bool {
  require message.all(word => word < code.words.size)
  claim succeeds and result

  symbols = encode(code.words, message)
  decoded = code.decode(symbols)
  decoded == message
}

// So does one that arrives a symbol at a time. No symbol is refused, the words that have been
// taken are always the message's first ones, and each is released within the code's lookahead.
pub fn streaming_undoes_encoding<T: Key + Copy + Owned>(code: Code<T>, message: [Size]) -> Bool {
  require message.all(word => word < code.words.size)
  claim succeeds and result

  spec sent = Message { words: message }
  symbols = encode(code.words, message)
  var decoder = code.decoder(), taken = List<Size>()
  for at, symbol in symbols {
    invariant decoder.words() == code.words and decoder.input() == symbols[..at]
    invariant decoder.taken == taken

    prove could_be(code.words, decoder.input() + [symbol], sent.words)
    decoder.push(symbol)
    taken.extend(decoder.take_words())
    if taken != message.first_items(taken.size) { return false }
    if code.lookahead is :bounded(bound) and message.get(taken.size) is some(held) {
      proof no_empty_word(code.words, held)
      proof settles_in_time(code.words, decoder.input(), message, taken.size, bound)
      if decoder.held_symbols() >= code.words[held].size + bound { return false }
    }
  }

  taken.extend(decoder.finish())
  proof only_reading(code.words, taken, message)
  taken == message
}

// A message in the old code decodes to the same word numbers in a grown one.
pub fn growing_keeps_messages<T: Key + Copy + Owned>(
  code: Code<T>,
  request: Request<T>,
  message: [Size],
) -> Bool {
  require message.all(word => word < code.words.size)
  claim succeeds and result

  found = codewords.suggest(code, request) catch _ { return true }
  proof spelling_after_growth(code.words, found.code.words, message)
  decoded = found.code.decode(encode(code.words, message))
  decoded == message
}

// A message that was padded decodes to exactly the words that spelled it.
pub fn unpadding_undoes_padding<T: Key + Copy + Owned>(
  code: Code<T>,
  message: [Size],
  padding: Padding<T>,
) -> Bool {
  require message.all(word => word < code.words.size)
  claim succeeds and result

  symbols = encode_padded(code, message, padding) catch _ { return true }
  decoded = decode_padded(code, symbols, padding)
  decoded == message
}

// If a padding is called safe, no message is refused.
pub fn safe_padding_refuses_nothing<T: Key + Copy + Owned>(
  code: Code<T>,
  message: [Size],
  padding: Padding<T>,
) -> Bool {
  require message.all(word => word < code.words.size)
  claim succeeds and result

  is_safe = codewords.is_safe_padding(code, padding) catch _ { false }
  _ = encode_padded(code, message, padding) catch _ { return not is_safe }
  true
}

// With blocks of 1, no message is refused, and the strings and words are those without padding.
pub fn blocks_of_one_add_nothing<T: Key + Copy + Owned>(
  code: Code<T>,
  message: [Size],
  fill: T,
) -> Bool {
  require message.all(word => word < code.words.size)
  claim succeeds and result

  padding = Padding<T> { block_size: 1, fill }
  symbols = encode_padded(code, message, padding)
  decoded = decode_padded(code, symbols, padding)
  symbols == encode(code.words, message) and decoded == message
}

// Once the input has a message's next word and enough symbols after it, that word is settled too.
proof fn settles_in_time<T: Key + Copy + Owned>(
  words: [List<T>],
  input: [T],
  message: [Size],
  count: Int,
  bound: Int,
) {
  require 0 <= count < message.size, could_be(words, input, message), words[message[count]].size > 0
  require is_settled(words, input, message[..count]), bound >= 0, is_enough_lookahead(words, bound)
  claim if input.size
      >= spelling(words, message[..count]).size + words[message[count]].size + bound {
    is_settled(words, input, message[..count] + [message[count]])
  }

  (settled, next) = (message[..count], message[count])
  start = spelling(words, settled).size
  size = words[next].size + bound
  if input.size < start + size { return }
  spelling_after_push(words, settled, next)
  prove every other: Message {
    if could_be(words, input, other.words) { (settled + [next]).is_prefix_of(other.words) }
  } by {
    spelling_splits(words, other.words, count)
    other_rest = Message { words: other.words[count..] }

    // If their next words differed, the lookahead wouldn't be enough.
    prove not are_rivals(words, Message { words: message[count..] }.words, other_rest.words, bound)
  }
}

// A user who makes any claim has to prove the package again for their own type of symbol. So the
// functions below have it proved here for the kinds that have needed care.
pub type Mixed = plain | number(u8) | text(Text) | parts((Int, Text?), List<u8>)

fn round_trip<T: Key + Copy + Owned>(
  words: [List<T>],
  request: Request<T>,
  padding: Padding<T>,
  message: [Size],
) -> Bool {
  :sound(code) = codewords.check(words) else return true
  if not message.all(word => word < code.words.size) { return true }
  decoding_undoes_encoding(code, message)
    and streaming_undoes_encoding(code, message)
    and growing_keeps_messages(code, request, message)
    and unpadding_undoes_padding(code, message, padding)
    and safe_padding_refuses_nothing(code, message, padding)
    and blocks_of_one_add_nothing(code, message, padding.fill)
}

pub fn with_pairs(
  words: [List<(Int, Text?)>],
  request: Request<(Int, Text?)>,
  padding: Padding<(Int, Text?)>,
  message: [Size],
) -> Bool {
  round_trip(words, request, padding, message)
}

pub fn with_mixed(
  words: [List<Mixed>],
  request: Request<Mixed>,
  padding: Padding<Mixed>,
  message: [Size],
) -> Bool {
  round_trip(words, request, padding, message)
}

pub fn with_tallies(
  words: [List<()>],
  request: Request<()>,
  padding: Padding<()>,
  message: [Size],
) -> Bool {
  round_trip(words, request, padding, message)
}
