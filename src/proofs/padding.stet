// Why a padding is safe exactly if no leftover is all fill, and less than a block.
part of padding

spec fn Padding.fills_no_leftover(self, outcome: Outcome<T>) -> Bool {
  every rivalry in outcome.rivalries { not @is_fill_from(rivalry.leftover, 0) }
}

// Whether one string is the other, and then less than a block of fill.
spec fn Padding.differ_by_fill(self, a: [T], b: [T]) -> Bool {
  (a.is_prefix_of(b) and @is_fill_from(b, a.size))
    or (b.is_prefix_of(a) and @is_fill_from(a, b.size))
}

proof fn safe_unless_fill_is_left<T: Key + Copy + Owned>(
  words: [List<T>],
  outcome: Outcome<T>,
  padding: Padding<T>,
) {
  require words.size <= Size.largest(), outcome.is_complete(words)
  claim padding.is_safe_for(words) == padding.fills_no_leftover(outcome)

  if outcome.rivalries.find_where(rivalry => padding.is_fill_from(rivalry.leftover, 0))
      is some(id) {
    (leader, trailer) = readings_of(words, outcome, id)
    fill_apart_is_unsafe(
      words,
      padding,
      leader.words,
      trailer.words,
      outcome.rivalries[id].leftover,
    )
    return
  }

  prove every a: Message {
    every b: Message {
      if padding.block_size > 0
          and is_message(words, a.words)
          and padding.pads(words, b.words, padding.added_to(spelling(words, a.words))) {
        a.words == b.words
      }
    }
  } by {
    messages_differ_by_more(words, outcome, padding, a.words, b.words)
  }
}

// After the words that they have in common, two different messages begin with an opening.
proof fn messages_differ_by_more<T: Key + Copy + Owned>(
  words: [List<T>],
  outcome: Outcome<T>,
  padding: Padding<T>,
  a: [Size],
  b: [Size],
) {
  require outcome.is_complete(words), padding.fills_no_leftover(outcome)
  require is_message(words, a), is_message(words, b)
  require padding.differ_by_fill(spelling(words, a), spelling(words, b))
  decreases a.size
  claim a == b

  if a.size > 0 and b.size > 0 and a[0] == b[0] {
    messages_differ_by_more(words, outcome, padding, a[1..], b[1..])
  } else if a.size > 0 {
    readings_differ_by_more(words, outcome, padding, a[0], a[1..], b)
  }
}

// If two readings differed only by fill, that would be left over when the trailer's words ran out.
proof fn readings_differ_by_more<T: Key + Copy + Owned>(
  words: [List<T>],
  outcome: Outcome<T>,
  padding: Padding<T>,
  id: Int,
  leader: [Size],
  trailer: [Size],
) {
  require outcome.is_complete(words), padding.fills_no_leftover(outcome)
  require 0 <= id < outcome.rivalries.size, trailer.size == 0 or trailer[0] != id
  require is_message(words, leader), is_message(words, trailer)
  decreases leader.size + trailer.size
  claim not padding.differ_by_fill(
    outcome.rivalries[id].leftover + spelling(words, leader),
    spelling(words, trailer),
  )

  (leftover, ahead) = (outcome.rivalries[id].leftover, spelling(words, leader))
  if trailer.size == 0 { return }
  if not padding.differ_by_fill(leftover + ahead, spelling(words, trailer)) { return }
  (word, rest) = (words[trailer[0]], trailer[1..])
  to = link_for(words, outcome, id, trailer[0]).to
  if word.size > leftover.size {
    readings_differ_by_more(words, outcome, padding, to, rest, leader)
  } else {
    readings_differ_by_more(words, outcome, padding, to, leader, rest)
  }
}

// As many copies of the leader as a block has symbols are whole blocks. With the trailer in place
// of the last copy, they're padded to the same string.
proof fn fill_apart_is_unsafe<T: Key + Copy + Owned>(
  words: [List<T>],
  padding: Padding<T>,
  leader: [Size],
  trailer: [Size],
  leftover: [T],
) {
  require is_message(words, leader), is_message(words, trailer)
  require spelling(words, leader) == spelling(words, trailer) + leftover
  require leftover.size > 0, padding.is_fill_from(leftover, 0)
  claim not padding.is_safe_for(words)

  start = repeated(words, leader, padding.block_size - 1)
  (long, short) = (Message { words: start + leader }, Message { words: start + trailer })
  spelling_splits(words, long.words, start.size)
  spelling_splits(words, short.words, start.size)
  symbols = spelling(words, long.words)
  prove padding.added_to(symbols) == symbols
  prove padding.pads(words, short.words, symbols)
}

spec fn repeated<T: Key + Copy + Owned>(words: [List<T>], message: [Size], count: Int) -> [Size] {
  opaque

  require is_message(words, message), count >= 0
  decreases count
  claim is_message(words, result)
  claim spelling(words, result).size == count * spelling(words, message).size

  if count == 0 { return [] }
  all = message + repeated(words, message, count - 1)
  proof spelling_splits(words, all, message.size)
  all
}
