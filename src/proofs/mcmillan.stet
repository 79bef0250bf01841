// The Kraft-McMillan inequality: a sound code never takes more than all of the room. That's why a
// length with too little room needn't be searched.
//
// If the words take a share s of the room, the messages of n words take s^n of it. They all spell
// different strings, and the strings of each length only take all of it once. So s^n can't grow
// faster than those messages' longest length does, which means that s is at most 1.

import ../kraft { Room, parts_taken }
import ../terms/codes { Message, is_message, is_over, is_sound, spelling }
import ./spellings { only_reading, spelling_after_push }

// A word that's safe to add fits in the room that the table leaves.
pub proof fn safe_word_fits<T: Key + Copy + Owned>(
  words: [List<T>],
  alphabet: [T],
  room: Room,
  added: List<T>,
) {
  require words.size < Size.largest(), room.alphabet_size == alphabet.size, room.is_exact_for(words)
  require is_sound(words + [added]), every word in words + [added] { is_over(alphabet, word) }
  claim room.fits(1, added.size)

  prove every depth: Size {
    if room.is_exact_at(words, depth) { room.fits(1, added.size) }
  } by {
    radix = alphabet.size
    sound_code_fits(words + [added], alphabet, depth + added.size)
    finer_parts(words, radix, depth, added.size)
    power_of_sum(radix, depth, added.size)
    (whole, finer) = (radix.power(depth), radix.power(added.size))
    free = whole - parts_taken(words, radix, depth)
    prove whole <= free * finer
    prove room.denominator.value() * whole <= room.denominator.value() * free * finer
    prove room.denominator.value() * whole <= room.numerator.value() * finer * whole
  }
}

proof fn finer_parts<T: Key + Copy + Owned>(words: [List<T>], radix: Int, depth: Int, more: Int) {
  require more >= 0, every word in words { word.size <= depth }
  claim parts_taken(words, radix, depth + more)
    == parts_taken(words, radix, depth) * radix.power(more)

  last = words.last() else return
  finer_parts(words[..words.size - 1], radix, depth, more)
  power_of_sum(radix, depth - last.size, more)
}

proof fn sound_code_fits<T: Key + Copy + Owned>(words: [List<T>], alphabet: [T], depth: Int) {
  require words.size <= Size.largest(), is_sound(words), alphabet.size > 0, depth >= 0
  require every word in words { is_over(alphabet, word) and word.size <= depth }
  claim parts_taken(words, alphabet.size, depth) <= alphabet.size.power(depth)

  (taken, whole) = (parts_taken(words, alphabet.size, depth), alphabet.size.power(depth))
  if taken <= whole { return }
  count = 2 * depth * whole * whole + 2
  outgrows(taken, whole, depth, count)

  all = messages(words, [], count, words.size)
  parts_of_messages(words, alphabet.size, depth, [], count, words.size, count * depth)
  are_covered(words, alphabet, all, count * depth)
  power_of_power(alphabet.size, depth, count)
}

// The messages that go on from a stem for `count` more words, the first of which is below `limit`.
spec fn messages<T: Key + Copy + Owned>(
  words: [List<T>],
  stem: [Size],
  count: Int,
  limit: Int,
) -> [Message] {
  require words.size <= Size.largest(), limit <= words.size, is_message(words, stem), count >= 0
  decreases (count, max(limit, 0))
  claim every message in result {
    is_message(words, message.words)
      and message.words.size == stem.size + count
      and stem.is_prefix_of(message.words)
      and (count == 0 or message.words[stem.size] < limit)
  }

  claim every i in 0..result.size {
    every j in 0..i { result[i].words != result[j].words }
  }

  if count == 0 { return [Message { words: stem }] }
  if limit <= 0 { return [] }
  messages(words, stem, count, limit - 1)
    + messages(words, stem + [Size(limit - 1)], count - 1, words.size)
}

// How many of radix^depth parts these messages' strings take.
spec fn parts_spelled<T: Key + Copy + Owned>(
  words: [List<T>],
  radix: Int,
  depth: Int,
  list: [Message],
) -> Int {
  list.sum(message => radix.power(depth - spelled_size(words, message)))
}

spec fn spelled_size<T: Key + Copy + Owned>(words: [List<T>], message: Message) -> Int {
  if is_message(words, message.words) { spelling(words, message.words).size } else { 0 }
}

proof fn parts_of_messages<T: Key + Copy + Owned>(
  words: [List<T>],
  radix: Int,
  depth: Int,
  stem: [Size],
  count: Int,
  limit: Int,
  total: Int,
) {
  require words.size <= Size.largest(),
    0 <= limit <= words.size,
    is_message(words, stem),
    count >= 0
  require depth >= 0, every word in words { word.size <= depth }
  require total >= spelling(words, stem).size + count * depth
  decreases (count, limit)
  claim every message in messages(words, stem, count, limit) {
    spelled_size(words, message) <= total
  }

  claim parts_spelled(words, radix, total, messages(words, stem, count, limit))
    == radix.power(total - spelling(words, stem).size - count * depth)
      * if count == 0 {
        1
      } else {
        parts_taken(words[..limit], radix, depth)
          * parts_taken(words, radix, depth).power(count - 1)
      }

  if count == 0 or limit == 0 { return }
  word = Size(limit - 1)
  spelling_after_push(words, stem, word)
  parts_of_messages(words, radix, depth, stem, count, limit - 1, total)
  parts_of_messages(words, radix, depth, stem + [word], count - 1, words.size, total)
  power_of_sum(radix, total - spelling(words, stem).size - count * depth, depth - words[word].size)
  prove parts_taken(words[..limit], radix, depth)
    == parts_taken(words[..limit - 1], radix, depth) + radix.power(depth - words[word].size)
}

spec fn is_spelled_by_one_of<T: Key + Copy + Owned>(
  words: [List<T>],
  list: [Message],
  string: [T],
) -> Bool {
  any message in list {
    is_message(words, message.words) and spelling(words, message.words) == string
  }
}

// The parts that are taken by the strings that these messages spell, out of a stem and those that
// go on from it for up to `depth` symbols, the first of which is one of the alphabet's first
// `limit`.
spec fn covered<T: Key + Copy + Owned>(
  words: [List<T>],
  alphabet: [T],
  list: [Message],
  stem: [T],
  depth: Int,
  limit: Int,
) -> Int {
  require depth >= 0, 0 <= limit <= alphabet.size
  decreases (depth, limit)

  if depth == 0 or limit == 0 {
    return if is_spelled_by_one_of(words, list, stem) { alphabet.size.power(depth) } else { 0 }
  }

  covered(words, alphabet, list, stem, depth, limit - 1)
    + covered(words, alphabet, list, stem + [alphabet[limit - 1]], depth - 1, alphabet.size)
}

// The strings of each length take all of the parts at most once.
proof fn covered_at_most<T: Key + Copy + Owned>(
  words: [List<T>],
  alphabet: [T],
  list: [Message],
  stem: [T],
  depth: Int,
  limit: Int,
) {
  require depth >= 0, 0 <= limit <= alphabet.size
  decreases (depth, limit)
  claim covered(words, alphabet, list, stem, depth, limit) >= 0
  claim covered(words, alphabet, list, stem, depth, limit)
    <= alphabet.size.power(depth) + limit * depth * alphabet.size.power(depth - 1)

  if depth == 0 or limit == 0 { return }
  covered_at_most(words, alphabet, list, stem, depth, limit - 1)
  covered_at_most(words, alphabet, list, stem + [alphabet[limit - 1]], depth - 1, alphabet.size)
}

// A message with a new string covers that string's parts too.
proof fn covers_one_more<T: Key + Copy + Owned>(
  words: [List<T>],
  alphabet: [T],
  list: [Message],
  added: Message,
  stem: [T],
  depth: Int,
  limit: Int,
) {
  require depth >= 0, 0 <= limit <= alphabet.size, is_message(words, added.words)
  require not is_spelled_by_one_of(words, list, spelling(words, added.words)),
    is_over(alphabet, spelling(words, added.words))
  decreases (depth, limit)
  claim covered(words, alphabet, list + [added], stem, depth, limit)
    >= covered(words, alphabet, list, stem, depth, limit)
      + parts_within(alphabet, spelling(words, added.words), stem, depth, limit)

  if depth == 0 or limit == 0 { return }
  covers_one_more(words, alphabet, list, added, stem, depth, limit - 1)
  covers_one_more(
    words,
    alphabet,
    list,
    added,
    stem + [alphabet[limit - 1]],
    depth - 1,
    alphabet.size,
  )
}

// A string's parts, if it's one of those that `covered` looks at.
spec fn parts_within<T: Key + Copy + Owned>(
  alphabet: [T],
  string: [T],
  stem: [T],
  depth: Int,
  limit: Int,
) -> Int {
  claim result >= 0

  is_within = stem.is_prefix_of(string)
    and string.size <= stem.size + depth
    and (string.size == stem.size or alphabet.first_items(max(limit, 0)).has(string[stem.size]))
  if is_within { alphabet.size.power(stem.size + depth - string.size) } else { 0 }
}

proof fn are_covered<T: Key + Copy + Owned>(
  words: [List<T>],
  alphabet: [T],
  list: [Message],
  depth: Int,
) {
  require is_sound(words), depth >= 0, every word in words { is_over(alphabet, word) }
  require every message in list {
    is_message(words, message.words) and spelled_size(words, message) <= depth
  }

  require every i in 0..list.size {
    every j in 0..i { list[i].words != list[j].words }
  }

  claim parts_spelled(words, alphabet.size, depth, list)
    <= covered(words, alphabet, list, [], depth, alphabet.size)
  claim covered(words, alphabet, list, [], depth, alphabet.size)
    <= (depth + 1) * alphabet.size.power(depth)

  covered_at_most(words, alphabet, list, [], depth, alphabet.size)
  last = list.last() else return
  earlier = list[..list.size - 1]
  are_covered(words, alphabet, earlier, depth)
  spelling_is_over(words, alphabet, last.words)

  // This is where soundness is used: no earlier message spells the same string.
  prove every message in earlier {
    spelling(words, message.words) != spelling(words, last.words)
  } by {
    if spelling(words, message.words) == spelling(words, last.words) {
      only_reading(words, message.words, last.words)
    }
  }

  covers_one_more(words, alphabet, earlier, last, [], depth, alphabet.size)
}

proof fn spelling_is_over<T: Key + Copy + Owned>(words: [List<T>], alphabet: [T], message: [Size]) {
  require is_message(words, message), every word in words { is_over(alphabet, word) }
  claim is_over(alphabet, spelling(words, message))

  if message.size > 0 { spelling_is_over(words, alphabet, message[1..]) }
}

// A power of a fraction that's above 1 outgrows any multiple of its exponent.
proof fn outgrows(taken: Int, whole: Int, depth: Int, count: Int) {
  require taken > whole >= 1, depth >= 0, count == 2 * depth * whole * whole + 2
  claim taken.power(count) > (count * depth + 1) * whole.power(count)

  binomial_terms(whole, count)
  power_grows_with_base(whole + 1, taken, count)
  prove count * (count - 1) >= 2 * count * depth * whole * whole
  prove 2 * whole * whole + 2 * count * whole + count * (count - 1)
    > 2 * whole * whole * (count * depth + 1)
  prove whole.power(count) > 0
}

// The first three terms of (1 + 1 / base)^count, without the fractions.
proof fn binomial_terms(base: Int, count: Int) {
  require base >= 1, count >= 0
  claim 2 * base * base * (base + 1).power(count)
    >= (2 * base * base + 2 * count * base + count * (count - 1)) * base.power(count)

  if count == 0 { return }
  binomial_terms(base, count - 1)
  prove (count - 1) * (count - 2) >= 0
}
