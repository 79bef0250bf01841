// The tables on which the package is compared with the model.
import random
import ./model { Symbol, Word }

// Returns every table of one to three binary words of up to four symbols, in one order each. A word
// may be repeated.
pub fn small_tables() -> List<List<Word>> {
  var words: List<Word> = [[:a], [:b]]
  for index in 0..14 {
    for symbol in [Symbol.a, :b] { words.push(words[index] + [symbol]) }
  }

  var tables = List<List<Word>>()
  for i, first in words {
    tables.push([first])
    for j in 0..=i {
      tables.push([words[j], first])
      for k in 0..=j { tables.push([words[j], first, words[k]]) }
    }
  }

  tables
}

// Returns up to seven words. Many go on from an earlier word, or from its ending, since words that
// are wholly random seldom overlap for long.
pub fn random_table(edit rng: random.Rng) -> List<Word> {
  var words = List<Word>()
  alphabet_size = if rng.below(4) == 0 { 3 } else { 2 }  // Binary words overlap more.
  for _ in 0..2 + rng.below(6) {
    var word = Word()
    if words.size > 0 and rng.below(3) > 0 {
      earlier = words[rng.below(words.size)]
      word.extend(earlier[rng.below(2) * rng.below(earlier.size)..])
    }

    for _ in 0..1 + rng.below(5) { word.push(Symbol.all[rng.below(alphabet_size)]) }

    // A repeat would end the search early, and the small tables have those.
    words.push_unique(word)
  }

  rng.shuffle(edit words)
  words
}
