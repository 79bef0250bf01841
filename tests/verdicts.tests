import codewords
import random
import ./model { Word }
import ./tables

fn compare_with_model(words: [Word]) {
  shortest = model.shortest_ambiguous_size(words)
  match codewords.check(words) {
    :sound(code) => {
      expect shortest is none
      match code.lookahead {
        :bounded(symbols) => expect model.lookahead(words) == symbols
        :unbounded => expect model.lookahead(words) is none
      }
    }
    :ambiguous(found) => {
      expect shortest == found.symbols.size
      expect found.first[0] < found.second[0]
      expect found.first.flat_map(word => words[word]) == found.symbols
      expect found.second.flat_map(word => words[word]) == found.symbols
    }
  }
}

test "every small table gets the model's verdict and lookahead" {
  for words in tables.small_tables() { compare_with_model(words) }
}

test "random tables get the model's verdict and lookahead" (seed: u64) {
  var rng = random.new(seed)
  for _ in 0..20 { compare_with_model(tables.random_table(edit rng)) }
}

test "random tables include plenty of each hard kind" {
  var rng = random.new(1), long_ambiguities = 0, long_lookaheads = 0, unbounded = 0
  for _ in 0..2000 {
    match codewords.check(tables.random_table(edit rng)) {
      :ambiguous(found) => long_ambiguities += Int(found.first.size + found.second.size >= 6)
      :sound(code) => match code.lookahead {
        :bounded(symbols) => long_lookaheads += Int(symbols >= 6)
        :unbounded => unbounded += 1
      }
    }
  }

  expect long_ambiguities >= 50 and long_lookaheads >= 50 and unbounded >= 50
}
