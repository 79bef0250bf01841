import codewords
import random
import ./model { Word }
import ./tables

fn compare_with_model(words: [Word]) {
  shortest = model.shortest_ambiguous_size(words)
  match codewords.check(words) {
    :sound => expect shortest is none
    :ambiguous(found) => {
      expect shortest == found.symbols.size
      expect found.first[0] < found.second[0]
      expect found.first.flat_map(word => words[word]) == found.symbols
      expect found.second.flat_map(word => words[word]) == found.symbols
    }
  }
}

test "every small table gets the model's verdict" {
  for words in tables.small_tables() { compare_with_model(words) }
}

test "random tables get the model's verdict" (seed: u64) {
  var rng = random.new(seed)
  for _ in 0..20 { compare_with_model(tables.random_table(edit rng)) }
}
