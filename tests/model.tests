// A slow, plain model of a code, written from the spec. It knows nothing of leftovers or prefix
// trees, and just keeps every reading of a string as it goes along.

pub type Symbol = Int
pub type Word = List<Symbol>

// A sequence of words that spells the string so far, followed by `unread`.
pub data Reading { words: List<Size> = [], unread: List<Symbol> = [] }

// Returns the readings of a string that's one symbol longer.
pub fn advance(words: [Word], readings: [Reading], symbol: Symbol) -> List<Reading> {
  var next = List<Reading>()
  for reading in readings {
    if reading.unread.is_empty() {
      for index, word in words {
        if word[0] == symbol {
          next.push(Reading { words: reading.words + [index], unread: word[1..] })
        }
      }
    } else if reading.unread[0] == symbol {
      next.push(Reading { words: reading.words, unread: reading.unread[1..] })
    }
  }

  next
}

// Returns the symbols that some reading can go on with.
pub fn next_symbols(words: [Word], readings: [Reading]) -> List<Symbol> {
  var symbols = Set<Symbol>()
  for reading in readings {
    if reading.unread.first() is some(symbol) {
      symbols.add(symbol)
    } else {
      for word in words { symbols.add(word[0]) }
    }
  }

  symbols.keys()
}

// Tries all strings from the shortest up. It skips one whose readings have the same symbols left to
// read as an earlier one's, since the same endings follow both.
pub fn shortest_ambiguous_size(words: [Word]) -> Int? {
  var queue = Deque<(Int, List<Reading>)>(), seen = Set<List<Text>>()
  queue.push_back((0, [Reading {}]))
  while queue.pop_front() is some((size, readings)) {
    if readings.count(reading => reading.unread.is_empty()) > 1 { return size }
    if not seen.add(readings.map(reading => "{reading.unread}").sorted()) { continue }
    for symbol in next_symbols(words, readings) {
      queue.push_back((size + 1, advance(words, readings, symbol)))
    }
  }

  none
}

// Returns the most symbols after a sound code's word that it can take for all readings to begin
// with that word, or none if there's no bound.
pub fn lookahead(words: [Word]) -> Int? {
  var most = 0, known = Map<List<Text>, Int?>()
  for index, word in words {
    var readings: List<Reading> = [Reading {}]
    for symbol in word { readings = advance(words, readings, symbol) }
    most = max(most, try symbols_to_decide(words, index, readings, edit known))
  }

  most
}

// Tries every continuation, until all of the readings begin with this word or none does. `known`
// has the answers so far, by which readings begin with it and what each has left to read.
fn symbols_to_decide(
  words: [Word],
  word: Size,
  readings: [Reading],
  edit known: Map<List<Text>, Int?>,
) -> Int? {
  if not 0 < readings.count(reading => reading.words[0] == word) < readings.size { return 0 }
  state = readings.map(reading => "{reading.words[0] == word} {reading.unread}").sorted()
  if known.has(state) { return known[state] }

  // A continuation that comes back to this state can be repeated forever.
  known[state] = none
  var most = 0
  for symbol in next_symbols(words, readings) {
    next = advance(words, readings, symbol)
    most = max(most, try symbols_to_decide(words, word, next, edit known))
  }

  known[state] = most + 1
  most + 1
}

// Returns the complete words that all of these readings begin with. Any reading can be completed to
// a message, so these are the words that no continuation could change.
pub fn settled_words(readings: [Reading]) -> List<Size> {
  var settled = copy readings[0].words
  for reading in readings {
    complete = reading.words.size - Int(not reading.unread.is_empty())
    settled.truncate(complete)
    while settled != reading.words[..settled.size] { _ = settled.pop() }
  }

  settled
}

// Whether a table is sound, and needs no more than this lookahead. None is no limit.
pub fn is_sound_within(words: [Word], limit: Int?) -> Bool {
  if shortest_ambiguous_size(words) is not none { return false }
  most = limit else return true
  lookahead(words) is some(needed) and needed <= most
}

// Returns all of the strings of this length, in dictionary order.
pub fn strings(alphabet: [Symbol], length: Int) -> List<Word> {
  if length == 0 { return [[]] }
  strings(alphabet, length - 1).flat_map(stem => alphabet.map(symbol => stem + [symbol]))
}

// Returns the new words for a sound code, or none if no length gives enough. It tries every string
// of every length, whatever the room.
pub fn new_words(
  words: [Word],
  alphabet: [Symbol],
  count: Int,
  longest: Int,
  beginning: [Symbol],
  limit: Int?,
) -> List<Word>? {
  for length in 1..=longest {
    for most in [lookahead(words), limit] {
      var kept = List<Word>()
      for string in strings(alphabet, length) {
        if string.starts_with(beginning) and is_sound_within(words + kept + [string], most) {
          kept.push(string)
        }

        if kept.size == count { return kept }
      }
    }
  }

  none
}

// Returns a message's string, with fill added until it's whole blocks.
pub fn padded(words: [Word], message: [Size], block_size: Int, fill: Symbol) -> Word {
  var string = message.flat_map(word => words[word])
  while string.size % block_size != 0 { string.push(fill) }
  string
}

// Returns each message that's padded to this string, from the shortest up.
pub fn messages_padded_to(
  words: [Word],
  string: [Symbol],
  block_size: Int,
  fill: Symbol,
) -> List<List<Size>> {
  var readings: List<Reading> = [Reading {}], messages: List<List<Size>> = [[]]
  for symbol in string {
    readings = advance(words, readings, symbol)
    for reading in readings {
      if reading.unread.is_empty() { messages.push(reading.words) }
    }
  }

  messages.filter(message => padded(words, message, block_size, fill) == string)
}

// Whether no two messages are padded to the same string. It tries all strings, and fills out each
// that's a message, to see if another ends on the way. It skips one that's as far into its block as
// an earlier one, and whose readings have the same symbols left to read.
pub fn is_safe_padding(words: [Word], block_size: Int, fill: Symbol) -> Bool {
  var queue = Deque<(Int, List<Reading>)>(), seen = Set<(Int, List<Text>)>()
  queue.push_back((0, [Reading {}]))
  while queue.pop_front() is some((size, readings)) {
    state = readings.map(reading => "{reading.unread}").sorted()
    if not seen.add((size % block_size, state)) { continue }
    for symbol in next_symbols(words, readings) {
      queue.push_back((size + 1, advance(words, readings, symbol)))
    }

    if not readings.any(reading => reading.unread.is_empty()) { continue }
    var filled = readings
    for _ in size..size.round_up(block_size) {
      filled = advance(words, filled, fill)
      if filled.any(reading => reading.unread.is_empty()) { return false }
    }
  }

  true
}
