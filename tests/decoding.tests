import codewords { Code, Decoder }
import random
import ./model { Reading, Symbol, Word }
import ./tables { Family }

// A decoder and the model, which are given the same calls and compared after each one.
type Pair {
  decoder: Decoder<Symbol>,
  readings: List<Reading> = [Reading {}],
  position: Int = 0,
  taken: List<Size> = [],
}

// Returns whether the symbol was accepted.
fn Pair.push(edit self, words: [Word], symbol: Symbol) -> Bool {
  next = model.advance(words, @readings, symbol)
  if next.is_empty() {
    expect @decoder.push(symbol) fails :unexpected_symbol(at) and at == @position
  } else {
    @decoder.push(symbol)
    @readings = next
    @position += 1
  }

  @taken.extend(@decoder.take_words())
  expect @taken == model.settled_words(@readings)
  expect @decoder.held_symbols() == @position - @taken.sum(word => words[word].size)
  not next.is_empty()
}

fn Pair.finish(edit self) {
  if @readings.first_where(reading => reading.unread.is_empty()) is some(whole) {
    expect @taken + @decoder.finish() == whole.words
    self = Pair { decoder: @decoder }
  } else {
    expect @decoder.finish() fails :unexpected_end(at) and at == @position
  }
}

fn try_all_streams(words: [Word], pair: Pair, symbols_left: Int) {
  var ended = copy pair
  ended.finish()
  if symbols_left == 0 { return }
  for symbol in 0..3 {
    var next = copy pair
    if next.push(words, symbol) { try_all_streams(words, next, symbols_left - 1) }
  }
}

test "every small sound code decodes every stream of up to 8 symbols as the model does" {
  set_time_limit(120s)
  for words in tables.small_tables() {
    :sound(code) = codewords.check(words) else continue
    try_all_streams(words, Pair { decoder: code.decoder() }, 8)
  }
}

test "a decoder follows the model through bad symbols, early ends and many messages" (seed: u64) {
  var rng = random.new(seed)
  for _ in 0..5 {
    code = tables.random_code(edit rng)
    var pair = Pair { decoder: code.decoder() }
    for _ in 0..200 {
      if rng.below(30) == 0 { pair.finish() }
      _ = pair.push(code.words, rng.below(3))
    }
  }
}

test "a large code's decoder follows the model" (seed: u64, family: Family) {
  set_time_limit(120s)
  var rng = random.new(seed)
  words = tables.large_code(edit rng, family)
  :sound(code) = codewords.check(words) else panic("a sound code was called ambiguous")
  var pair = Pair { decoder: code.decoder() }
  for _ in 0..80 {
    // Random symbols would seldom get far into a word, so most of the stream is whole words.
    for symbol in words[rng.below(words.size)] {
      if rng.below(60) == 0 { pair.finish() }
      if rng.below(60) == 0 { _ = pair.push(words, symbol + 1) }
      if not pair.push(words, symbol) {
        fitting = model.next_symbols(words, pair.readings)
        expect pair.push(words, fitting[rng.below(fitting.size)])
      }
    }
  }
}

fn try_random_message(edit rng: random.Rng, code: Code<Symbol>) {
  message = List.filled_by(rng.below(40), _ => Size(rng.below(code.words.size)))
  var decoder = code.decoder(), taken = List<Size>()
  for symbol in codewords.encode(code.words, message) {
    decoder.push(symbol)
    taken.extend(decoder.take_words())
    expect taken == message[..taken.size]
    if code.lookahead is :bounded(bound) and message.get(taken.size) is some(held) {
      expect decoder.held_symbols() < code.words[held].size + bound
    }
  }

  expect taken + decoder.finish() == message
}

test "a message decodes to its own words, each within the reported lookahead" (seed: u64) {
  var rng = random.new(seed)
  for _ in 0..10 {
    code = tables.random_code(edit rng)
    try_random_message(edit rng, code)
  }
}

test "a large code's messages decode within its lookahead too" (seed: u64, family: Family) {
  set_time_limit(120s)
  var rng = random.new(seed)
  words = tables.large_code(edit rng, family)
  :sound(code) = codewords.check(words) else panic("a sound code was called ambiguous")
  for _ in 0..10 { try_random_message(edit rng, code) }
}

test "decoders of one code don't disturb each other" (seed: u64) {
  var rng = random.new(seed)
  code = tables.random_code(edit rng)
  var pairs = List.filled_by(3, _ => Pair { decoder: code.decoder() })
  for _ in 0..200 { _ = pairs[rng.below(3)].push(code.words, rng.below(3)) }
}
