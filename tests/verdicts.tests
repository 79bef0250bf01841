import codewords
import random
import ./model { Word }
import ./tables { Family }

fn compare_with_model(words: [Word]) {
  shortest = model.shortest_ambiguous_size(words)
  match codewords.check(words) {
    :sound(code) => {
      expect shortest is none
      match code.lookahead {
        :bounded(symbols) => expect model.lookahead(words) == symbols
        :unbounded => expect model.lookahead(words) is none
      }
    }
    :ambiguous(found) => {
      expect shortest == found.symbols.size
      expect found.first[0] < found.second[0]
      expect found.first.flat_map(word => words[word]) == found.symbols
      expect found.second.flat_map(word => words[word]) == found.symbols
    }
  }
}

test "every small table gets the model's verdict and lookahead" {
  for words in tables.small_tables() { compare_with_model(words) }
}

test "random tables get the model's verdict and lookahead" (seed: u64) {
  var rng = random.new(seed)
  for _ in 0..20 { compare_with_model(tables.random_table(edit rng)) }
}

test "random tables include plenty of each hard kind" {
  var rng = random.new(1), long_ambiguities = 0, long_lookaheads = 0, unbounded = 0
  for _ in 0..2000 {
    match codewords.check(tables.random_table(edit rng)) {
      :ambiguous(found) => long_ambiguities += Int(found.first.size + found.second.size >= 6)
      :sound(code) => match code.lookahead {
        :bounded(symbols) => long_lookaheads += Int(symbols >= 6)
        :unbounded => unbounded += 1
      }
    }
  }

  expect long_ambiguities >= 50 and long_lookaheads >= 50 and unbounded >= 50
}

test "large tables get the model's verdict and lookahead" (seed: u64, family: Family) {
  set_time_limit(120s)
  var rng = random.new(seed)
  compare_with_model(tables.large_code(edit rng, family))
  compare_with_model(tables.large_table(edit rng, family))
}

test "large tables include plenty of each hard kind" {
  set_time_limit(120s)
  var rng = random.new(1), many_words = 0, many_symbols = 0
  var long_ambiguities = 0, long_lookaheads = 0, unbounded = 0
  for round in 0..200 {
    words = tables.large_table(edit rng, Family.all[round % Family.all.size])
    many_words += Int(words.size >= 200)
    many_symbols += Int(Set.of(words.flat_map(word => word)).size >= 100)
    match codewords.check(words) {
      :ambiguous(found) => long_ambiguities += Int(found.first.size + found.second.size >= 5)
      :sound(code) => match code.lookahead {
        :bounded(symbols) => long_lookaheads += Int(symbols >= 10)
        :unbounded => unbounded += 1
      }
    }
  }

  expect many_words >= 10 and many_symbols >= 10
  expect long_ambiguities >= 10 and long_lookaheads >= 10 and unbounded >= 10
}
