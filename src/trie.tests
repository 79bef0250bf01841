fn overlapping(words: [Str], text: Str) -> List<Size> {
  Trie<Char>.new(words.map(word => word.char_list())).overlapping_words(text.char_list())
}

test overlapping {
  ["a", "ab", "abc", "b"], "ab"  => [0, 1, 2]
  ["a", "ab", "abc", "b"], "abd" => [0, 1]
  ["a", "ab", "abc", "b"], "c"   => []
  ["ab", "", "ab"], "abc"        => [1, 0, 2]
}

test "it finds the words that a scan of the table finds" (
  words: List<List<Bool>>,
  bits: List<Bool>,
) {
  var expected = List<Size>()
  for index, word in words {
    common = min(word.size, bits.size)
    if word[..common] == bits[..common] { expected.push(index) }
  }

  expect Trie<Bool>.new(words).overlapping_words(bits).sorted() == expected
}
