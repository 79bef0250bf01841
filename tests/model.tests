// A slow, plain model of a code, written from the spec. It knows nothing of leftovers or prefix
// trees, and just keeps every reading of a string as it goes along.

pub type Symbol = a | b | c
pub type Word = List<Symbol>

// A sequence of words that spells the string so far, followed by `unread`.
pub data Reading { words: List<Size> = [], unread: List<Symbol> = [] }

// Returns the readings of a string that's one symbol longer.
pub fn advance(words: [Word], readings: [Reading], symbol: Symbol) -> List<Reading> {
  var next = List<Reading>()
  for reading in readings {
    if reading.unread.is_empty() {
      for index, word in words {
        if word[0] == symbol {
          next.push(Reading { words: reading.words + [index], unread: word[1..] })
        }
      }
    } else if reading.unread[0] == symbol {
      next.push(Reading { words: reading.words, unread: reading.unread[1..] })
    }
  }

  next
}

// Tries all strings from the shortest up. It skips one whose readings have the same symbols left to
// read as an earlier one's, since the same endings follow both.
pub fn shortest_ambiguous_size(words: [Word]) -> Int? {
  var queue = Deque<(Int, List<Reading>)>(), seen = Set<List<Text>>()
  queue.push_back((0, [Reading {}]))
  while queue.pop_front() is some((size, readings)) {
    if readings.count(reading => reading.unread.is_empty()) > 1 { return size }
    if not seen.add(readings.map(reading => "{reading.unread}").sorted()) { continue }
    for symbol in Symbol.all {
      queue.push_back((size + 1, advance(words, readings, symbol)))
    }
  }

  none
}

// Returns the most symbols after a sound code's word that it can take for all readings to begin
// with that word, or none if there's no bound.
pub fn lookahead(words: [Word]) -> Int? {
  var most = 0
  for word in 0..words.size { most = max(most, try lookahead_after(words, word)) }
  most
}

fn lookahead_after(words: [Word], word: Size) -> Int? {
  var start: List<Reading> = [Reading {}]
  for symbol in words[word] { start = advance(words, start, symbol) }

  var strings: List<List<Reading>> = [start], seen = Set<List<Text>>(), ahead = 0
  loop {
    var in_doubt = Map<List<Text>, List<Reading>>()
    for readings in strings {
      if 0 < readings.count(reading => reading.words[0] == word) < readings.size {
        state = readings.map(reading => "{reading.words[0]} {reading.unread}").sorted()
        _ = seen.add(state)
        in_doubt[state] = readings
      }
    }

    if in_doubt.is_empty() { return ahead }

    // A string that has been in doubt for more steps than there are states has repeated one.
    if ahead > seen.size { return none }
    strings.clear()
    for _, readings in in_doubt {
      for symbol in Symbol.all { strings.push(advance(words, readings, symbol)) }
    }

    ahead += 1
  }
}

// Returns the complete words that all of these readings begin with. Any reading can be completed to
// a message, so these are the words that no continuation could change.
pub fn settled_words(readings: [Reading]) -> List<Size> {
  var settled = copy readings[0].words
  for reading in readings {
    complete = reading.words.size - Int(not reading.unread.is_empty())
    settled.truncate(complete)
    while settled != reading.words[..settled.size] { _ = settled.pop() }
  }

  settled
}
