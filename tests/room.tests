import big
import codewords { AlphabetTooSmall, Room }
import random
import ./tables

fn room_of(texts: [Str], alphabet_size: Int) -> Room {
  codewords.room(codewords.from_texts(texts), alphabet_size)
}

fn room_text(texts: [Str], alphabet_size: Int) -> Text { "{room_of(texts, alphabet_size)}" }

test room_text {
  [], 2                  => "1"
  ["0", "01"], 2         => "1/4"
  ["0", "01"], 3         => "5/9"
  ["00", "01"], 2        => "1/2"
  ["11", "0", "10"], 2   => "0"
  ["0", "1", "01"], 2    => "-1/4"
  ["0", "0", ""], 2      => "-1"
  ["aaa"], 1             => "0"
  ["a"], Int.max_value() => "9223372036854775806/9223372036854775807"
}

expect room_of(["ab", "c"], 2) fails AlphabetTooSmall { alphabet_size: 2, needed: 3 }
expect room_of([], each(0, -1)) fails AlphabetTooSmall { needed: 1, .. }
expect room_of([], 2).max_new_words(0).is_zero()

test "an alphabet is refused exactly if the table needs more symbols" (words: List<List<u8>>) {
  used = words.flat_map(word => word).sorted().chunks_by(symbol => symbol).size
  needed = max(used, 1)
  expect codewords.room(words, needed).alphabet_size == needed
  expect codewords.room(words, needed - 1) fails AlphabetTooSmall(error) and error.needed == needed
}

test "a full table has no room for a very long word" {
  expect room_of(["0", "1"], 2).max_new_words(1_000_000_000_000).is_zero()
}

// Otherwise the answer has about as many digits as the length, and so has to take a while.
test "if the answer doesn't grow with a word's length, any length is answered" (
  seed: u64,
  length: Size,
) {
  var rng = random.new(seed)
  alphabet_size = 1 + rng.below(5)

  // Replacing a word by all of those that are one symbol longer keeps a table full.
  var words: List<List<Int>> = [[]]
  for _ in 0..rng.below(8) {
    stem = words.swap_remove(rng.below(words.size))
    for symbol in 0..alphabet_size { words.push(stem + [symbol]) }
  }

  expect codewords.room(words, alphabet_size).max_new_words(length).is_zero()
  expect codewords.room(words + [words[0]], alphabet_size).max_new_words(length).is_zero()

  // One symbol makes just one word of each length.
  expect room_of([], 1).max_new_words(length).to_u64() == u64(length > 0)
}

test "a sliver of room that a float would lose is still reported" {
  words = List.filled_by(200, ones => List.filled(ones, true) + [false])
  room = codewords.room(words, 2)
  expect room.numerator.to_int() == 1 and room.denominator == big.Nat.from_u64(1).shl(200)
  expect not room.is_full()
  expect room.max_new_words(199).is_zero() and room.max_new_words(203).to_u64() == 8
}

test "the room is what's left after counting each word's share" (seed: u64) {
  var rng = random.new(seed)
  radix = 3 + rng.below(4)
  words = List.filled_by(rng.below(12), _ => List.filled(1 + rng.below(6), 'a'))
  whole = radix.pow(8)
  free = whole - words.sum(word => radix.pow(8 - word.size))
  common = whole.gcd(free.abs())

  room = codewords.room(words, radix)
  expect room.numerator.to_int() == free / common
  expect room.denominator.to_u64() == u64(whole / common)
  expect room.is_full() == (free == 0) and room.is_overfull() == (free < 0)
  for length in 1..=8 {
    expect room.max_new_words(length).to_u64() == u64(max(free, 0) / radix.pow(8 - length))
  }
}

// The first is McMillan's theorem, and the second is Schützenberger's.
test "no sound code is overfull, and a full one needs either no lookahead or unbounded lookahead" {
  for words in tables.small_tables() {
    :sound(code) = codewords.check(words) else continue
    room = codewords.room(words, 2)
    expect not room.is_overfull()
    if room.is_full() { expect code.lookahead is :bounded(0) | :unbounded }
  }
}

expect "{AlphabetTooSmall { alphabet_size: 2, needed: 3 }}"
  == "the alphabet's size is 2, but the table needs at least 3"
