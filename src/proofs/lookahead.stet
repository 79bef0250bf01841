// Why the lookahead is exact. Each doubt is the length of a string that two real readings share,
// and once its links are counted, no two readings share more. A rivalry that's left with an open
// link leads to another, so its readings can share any number of symbols.
part of lookahead

// Whether these further words keep two readings level for this many symbols past the trailer's end.
spec fn keep_level<T: Key + Copy + Owned>(
  words: [List<T>],
  leftover: [T],
  leader: [Size],
  trailer: [Size],
  symbols: Int,
) -> Bool {
  is_message(words, leader)
    and is_message(words, trailer)
    and agree_for(leftover + spelling(words, leader), spelling(words, trailer), symbols)
}

spec fn can_last<T: Key + Copy + Owned>(words: [List<T>], leftover: [T], symbols: Int) -> Bool {
  opaque

  any leader: Message {
    any trailer: Message {
      keep_level(words, leftover, leader.words, trailer.words, symbols)
    }
  }
}

proof fn lasts_with<T: Key + Copy + Owned>(
  words: [List<T>],
  leftover: [T],
  leader: [Size],
  trailer: [Size],
  symbols: Int,
) {
  require keep_level(words, leftover, leader, trailer, symbols)
  claim can_last(words, leftover, symbols)
}

proof fn lasts_while_matching<T: Key + Copy + Owned>(
  words: [List<T>],
  leftover: [T],
  symbols: Int,
) {
  require words.size <= Size.largest(), 0 <= symbols <= leftover.size
  require symbols == 0 or begins_word(words, leftover[..symbols])
  claim can_last(words, leftover, symbols)

  if words.find_where(word => leftover[..symbols].is_prefix_of(word)) is some(matching) {
    lasts_with(words, leftover, [], [Size(matching)], symbols)
  } else {
    lasts_with(words, leftover, [], [], symbols)
  }
}

// A move takes both readings past the shorter of its word and its leftover.
proof fn level_across_move<T: Key + Copy + Owned>(
  words: [List<T>],
  before: [T],
  word: Size,
  after: [T],
  leader: [Size],
  rest: [Size],
  symbols: Int,
) {
  require word < words.size, leaves(before, words[word], after), symbols >= 0
  require is_message(words, leader), is_message(words, rest)
  claim keep_level(
    words,
    before,
    leader,
    [word] + rest,
    min(before.size, words[word].size) + symbols,
  )
    == if words[word].size > before.size {
      keep_level(words, after, rest, leader, symbols)
    } else {
      keep_level(words, after, leader, rest, symbols)
    }
}

proof fn lasts_longer_before<T: Key + Copy + Owned>(
  words: [List<T>],
  before: [T],
  word: Size,
  after: [T],
  symbols: Int,
) {
  require word < words.size, leaves(before, words[word], after), can_last(words, after, symbols)
  claim can_last(words, before, min(before.size, words[word].size) + symbols)

  total = min(before.size, words[word].size) + symbols
  prove every a: Message {
    every b: Message {
      if keep_level(words, after, a.words, b.words, symbols) { can_last(words, before, total) }
    }
  } by {
    (leader, rest) = if words[word].size > before.size { (b, a) } else { (a, b) }
    level_across_move(words, before, word, after, leader.words, rest.words, symbols)
  }
}

// Whether no word agrees with a leftover for more than this many symbols.
spec fn matches_at_most<T: Key + Copy + Owned>(
  words: [List<T>],
  leftover: [T],
  symbols: Int,
) -> Bool {
  symbols >= leftover.size or (symbols >= 0 and not begins_word(words, leftover[..symbols + 1]))
}

// Whether the doubt before a link allows for the final one after it.
spec fn is_counted<T: Key + Copy + Owned>(
  words: [List<T>],
  rivalries: [Rivalry<T>],
  doubts: [Doubt],
  link: Link,
) -> Bool {
  Link { move, to } = link
  doubts.size == rivalries.size
    and move.rivalry < doubts.size
    and to < doubts.size
    and move.word < words.size
    and doubts[to].open_links == 0
    and doubts[move.rivalry].symbols
      >= min(rivalries[move.rivalry].leftover.size, words[move.word].size) + doubts[to].symbols
}

spec fn are_longest<T: Key + Copy + Owned>(
  words: [List<T>],
  outcome: Outcome<T>,
  doubts: [Doubt],
) -> Bool {
  doubts.size == outcome.rivalries.size and every id, doubt in doubts {
    leftover = outcome.rivalries[id].leftover
    if doubt.open_links == 0 {
      can_last(words, leftover, doubt.symbols)
        and matches_at_most(words, leftover, doubt.symbols)
        and every link in outcome.links {
          link.move.rivalry != id or is_counted(words, outcome.rivalries, doubts, link)
        }
    } else {
      any link in outcome.links { stays_open(doubts, id, link) }
    }
  }
}

spec fn stays_open(doubts: [Doubt], id: Int, link: Link) -> Bool {
  link.move.rivalry == id and link.to < doubts.size and doubts[link.to].open_links > 0
}

// Whether each list has the links that lead to its rivalry, once each.
spec fn lists_links(links_into: [List<Size>], links: [Link], count: Int) -> Bool {
  count <= links.size
    and (every edge in 0..count {
      links[edge].to < links_into.size
        and any listed in links_into[links[edge].to] { listed == edge }
    })
    and every id, edges in links_into {
      (every edge in edges { edge < count and links[edge].to == id }) and every j in 0..edges.size {
        every i in 0..j { edges[i] < edges[j] }
      }
    }
}

spec fn sources_of(links: [Link]) -> [Int] { links.map(link => Int(link.move.rivalry)) }

// Whether each rivalry with no open links is either done, or in `ready` once.
spec fn is_worklist(ready: [Size], doubts: [Doubt], sources: [Int], is_done: [Bool]) -> Bool {
  is_done.size == doubts.size
    and doubts.size <= Size.largest()
    and (every id in ready { id < doubts.size })
    and every id, doubt in doubts {
      doubt.open_links == sources.count_of(id)
        and ready.count_of(Size(id)) + Int(is_done[id]) == Int(doubt.open_links == 0)
    }
}

spec fn are_right_so_far<T: Key + Copy + Owned>(
  words: [List<T>],
  outcome: Outcome<T>,
  doubts: [Doubt],
  sources: [Int],
  is_done: [Bool],
) -> Bool {
  doubts.size == outcome.rivalries.size
    and is_done.size == doubts.size
    and sources.size == outcome.links.size
    and (every id, rivalry in outcome.rivalries {
      can_last(words, rivalry.leftover, doubts[id].symbols)
        and (not is_done[id] or matches_at_most(words, rivalry.leftover, doubts[id].symbols))
    })
    and every edge, link in outcome.links {
      if sources[edge] < 0 {
        is_counted(words, outcome.rivalries, doubts, link)
      } else {
        sources[edge] == link.move.rivalry
      }
    }
}

proof fn lasts_no_longer<T: Key + Copy + Owned>(
  words: [List<T>],
  outcome: Outcome<T>,
  doubts: [Doubt],
  id: Int,
  leader: [Size],
  trailer: [Size],
  symbols: Int,
) {
  require outcome.is_complete(words), are_longest(words, outcome, doubts)
  require words.size <= id < doubts.size, doubts[id].open_links == 0
  require keep_level(words, outcome.rivalries[id].leftover, leader, trailer, symbols)
  decreases leader.size + trailer.size
  claim symbols <= doubts[id].symbols

  if symbols <= doubts[id].symbols { return }
  leftover = outcome.rivalries[id].leftover
  (word, rest) = (trailer[0], trailer[1..])
  beyond = symbols - min(leftover.size, words[word].size)
  if beyond < 0 { return }

  to = link_for(words, outcome, id, word).to
  if words[word].size > leftover.size {
    lasts_no_longer(words, outcome, doubts, to, rest, leader, beyond)
  } else {
    lasts_no_longer(words, outcome, doubts, to, leader, rest, beyond)
  }
}

// Returns a doubt of at least this many symbols, by following open links.
spec fn doubt_beyond<T: Key + Copy + Owned>(
  words: [List<T>],
  outcome: Outcome<T>,
  doubts: [Doubt],
  id: Int,
  symbols: Int,
) -> Int {
  opaque

  require outcome.is_complete(words), are_longest(words, outcome, doubts)
  require 0 <= id < doubts.size, doubts[id].open_links > 0
  decreases symbols
  claim result >= symbols, can_last(words, outcome.rivalries[id].leftover, result)

  leftover = outcome.rivalries[id].leftover
  proof lasts_with(words, leftover, [], [], 0)
  if symbols <= 0 { return 0 }
  Link { move, to } = outcome.links.first_where(link => stays_open(doubts, id, link)) else never
  common = min(leftover.size, words[move.word].size)
  prove outcome.rivalries[move.word].leftover.size > 0
  later = doubt_beyond(words, outcome, doubts, to, max(symbols - common, 0))
  proof lasts_longer_before(words, leftover, move.word, outcome.rivalries[to].leftover, later)
  common + later
}

// Two readings that begin with different words, and then stay level, need more lookahead than that.
proof fn needs_more<T: Key + Copy + Owned>(
  words: [List<T>],
  move: Move,
  leftover: [T],
  symbols: Int,
  lookahead: Int,
) {
  require move.rivalry < words.size, move.word < words.size, move.word != move.rivalry
  require leaves(words[move.rivalry], words[move.word], leftover)
  require can_last(words, leftover, symbols), 0 <= lookahead <= symbols
  claim not is_enough_lookahead(words, lookahead)

  (long, short) = if words[move.word].size > words[move.rivalry].size {
    (move.word, move.rivalry)
  } else {
    (move.rivalry, move.word)
  }

  prove every leader: Message {
    every trailer: Message {
      if keep_level(words, leftover, leader.words, trailer.words, symbols) {
        not is_enough_lookahead(words, lookahead)
      }
    }
  } by {
    (a, b) = (Message { words: [short] + trailer.words }, Message { words: [long] + leader.words })

    // These are the two messages that it can't tell apart.
    prove are_rivals(words, a.words, b.words, lookahead)
  }
}

// Whether this lookahead outlasts the doubt that follows a link, if that's from an opening.
spec fn outlasts(lookahead: Int, doubts: [Doubt], link: Link, openings: Int) -> Bool {
  link.move.rivalry >= openings
    or (link.to < doubts.size
      and doubts[link.to].open_links == 0
      and doubts[link.to].symbols < lookahead)
}

proof fn needs_no_more<T: Key + Copy + Owned>(
  words: [List<T>],
  outcome: Outcome<T>,
  doubts: [Doubt],
  lookahead: Int,
) {
  require outcome.is_complete(words), are_longest(words, outcome, doubts), lookahead >= 0
  require every link in outcome.links { outlasts(lookahead, doubts, link, words.size) }
  claim is_enough_lookahead(words, lookahead)

  prove every a: Message {
    every b: Message { not are_rivals(words, a.words, b.words, lookahead) }
  } by {
    (first, rest) = (a.words[0], a.words[1..])
    (other, other_rest) = (b.words[0], b.words[1..])
    to = link_for(words, outcome, first, other).to
    beyond = words[first].size + lookahead - min(words[first].size, words[other].size)
    if words[other].size > words[first].size {
      lasts_no_longer(words, outcome, doubts, to, other_rest, rest, beyond)
    } else {
      lasts_no_longer(words, outcome, doubts, to, rest, other_rest, beyond)
    }
  }
}

// Comparing a sound code's lookahead with a limit tells whether the limit allows its words.
pub proof fn allowed_if_within<T: Key + Copy + Owned>(
  words: [List<T>],
  lookahead: Lookahead,
  limit: Lookahead,
) {
  require is_sound(words), lookahead.is_exact_for(words)
  claim lookahead.is_within(limit) == limit.allows(words)
}

pub proof fn looser_allows<T: Key + Copy + Owned>(
  words: [List<T>],
  tighter: Lookahead,
  limit: Lookahead,
) {
  require tighter.allows(words), tighter.is_within(limit)
  claim limit.allows(words)
}
