// A slow, plain model of a code, written from the spec. It knows nothing of leftovers or prefix
// trees, and just keeps every reading of a string as it goes along.

pub type Symbol = a | b | c
pub type Word = List<Symbol>

// A sequence of words that spells the string so far, followed by `unread`.
pub data Reading { words: List<Size> = [], unread: List<Symbol> = [] }

// Returns the readings of a string that's one symbol longer.
pub fn advance(words: [Word], readings: [Reading], symbol: Symbol) -> List<Reading> {
  var next = List<Reading>()
  for reading in readings {
    if reading.unread.is_empty() {
      for index, word in words {
        if word[0] == symbol {
          next.push(Reading { words: reading.words + [index], unread: word[1..] })
        }
      }
    } else if reading.unread[0] == symbol {
      next.push(Reading { words: reading.words, unread: reading.unread[1..] })
    }
  }

  next
}

// Tries all strings from the shortest up. It skips one whose readings have the same symbols left to
// read as an earlier one's, since the same endings follow both.
pub fn shortest_ambiguous_size(words: [Word]) -> Int? {
  var queue = Deque<(Int, List<Reading>)>(), seen = Set<List<Text>>()
  queue.push_back((0, [Reading {}]))
  while queue.pop_front() is some((size, readings)) {
    if readings.count(reading => reading.unread.is_empty()) > 1 { return size }
    if not seen.add(readings.map(reading => "{reading.unread}").sorted()) { continue }
    for symbol in Symbol.all {
      queue.push_back((size + 1, advance(words, readings, symbol)))
    }
  }

  none
}
