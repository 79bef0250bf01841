// The tables on which the package is compared with the model.
import codewords { Code }
import random
import ./model { Symbol, Word }

// Returns every table of one to three binary words of up to four symbols, in one order each. A word
// may be repeated.
pub fn small_tables() -> List<List<Word>> {
  var words: List<Word> = [[0], [1]]
  for index in 0..14 {
    for symbol in 0..2 { words.push(words[index] + [symbol]) }
  }

  var tables = List<List<Word>>()
  for i, first in words {
    tables.push([first])
    for j in 0..=i {
      tables.push([words[j], first])
      for k in 0..=j { tables.push([words[j], first, words[k]]) }
    }
  }

  tables
}

// Returns up to seven words. Many go on from an earlier word, or from its ending, since words that
// are wholly random seldom overlap for long.
pub fn random_table(edit rng: random.Rng) -> List<Word> {
  var words = List<Word>()
  alphabet_size = if rng.below(4) == 0 { 3 } else { 2 }  // Binary words overlap more.
  for _ in 0..2 + rng.below(6) {
    var word = Word()
    if words.size > 0 and rng.below(3) > 0 {
      earlier = words[rng.below(words.size)]
      word.extend(earlier[rng.below(2) * rng.below(earlier.size)..])
    }

    for _ in 0..1 + rng.below(5) { word.push(rng.below(alphabet_size)) }

    // A repeat would end the search early, and the small tables have those.
    words.push_unique(word)
  }

  rng.shuffle(edit words)
  words
}

pub fn random_code(edit rng: random.Rng) -> Code<Symbol> {
  loop {
    if codewords.check(random_table(edit rng)) is :sound(code) { return code }
  }
}

// A large table of random words is nearly always ambiguous at once, or else a prefix code. So each
// of these is a way to build a sound one.
pub type Family = prefix | suffix | composed | grown

// Returns a sound table of some 30 to 400 words, over 2 to 256 symbols.
pub fn large_code(edit rng: random.Rng, family: Family) -> List<Word> {
  alphabet_size = [2, 2, 3, 5, 10, 26, 128, 256][rng.below(8)]
  size = 30 + rng.below([30, 120, 370][rng.below(3)])
  var words = match family {
    :prefix => prefix_code(edit rng, alphabet_size, size)
    :suffix => prefix_code(edit rng, alphabet_size, size).map(word => word.reversed())
    :composed => {
      inner = grown_code(edit rng, alphabet_size, 12)
      prefix_code(edit rng, inner.size, size).map(word => word.flat_map(symbol => inner[symbol]))
    }
    :grown => grown_code(edit rng, max(alphabet_size, 5), min(size, 150))
  }

  rng.shuffle(edit words)
  words
}

// Returns a large code with a few more words, which may make it ambiguous or lose its bound.
pub fn large_table(edit rng: random.Rng, family: Family) -> List<Word> {
  var words = large_code(edit rng, family)
  for _ in 0..1 + rng.below(4) { words.push_unique(overlapping_word(edit rng, words)) }
  rng.shuffle(edit words)
  words
}

// Splits random words until there are enough. Some are then left out, so that the code isn't full.
fn prefix_code(edit rng: random.Rng, alphabet_size: Int, size: Int) -> List<Word> {
  var words: List<Word> = [[]]
  spare = [0, size / 4, size][rng.below(3)]
  while words.size < size + spare {
    stem = words.swap_remove(rng.below(words.size))
    first = rng.below(alphabet_size)
    for step in 0..min(alphabet_size, 2 + rng.below(30)) {
      words.push(stem + [(first + step) % alphabet_size])
    }
  }

  rng.shuffle(edit words)
  words.truncate(size)
  words
}

// Adds one word at a time, as a designer might, and keeps it if the lookahead still has a bound.
fn grown_code(edit rng: random.Rng, alphabet_size: Int, size: Int) -> List<Word> {
  var words = List<Word>()
  for _ in 0..20 * size {
    if words.size == size { break }
    words.push(
      if words.is_empty() or rng.below(3) == 0 {
        List.filled_by(3 + rng.below(6), _ => rng.below(alphabet_size))
      } else {
        overlapping_word(edit rng, words)
      }
    )

    is_bounded = codewords.check(words) is :sound(code) and code.lookahead is :bounded(_)
    if not is_bounded { _ = words.pop() }
  }

  words
}

// Returns a piece of what three of the words spell, which begins in the first of them.
fn overlapping_word(edit rng: random.Rng, words: [Word]) -> Word {
  first = words[rng.below(words.size)]
  var word = copy first[rng.below(2) * rng.below(first.size)..]
  for _ in 0..2 { word.extend(words[rng.below(words.size)]) }
  word.truncate(2 + rng.below(min(word.size, 12)))
  word
}
