// Whether a table is sound, and the ambiguity that's given if it isn't.
import codewords { check, from_texts }
import ./helpers { text_of }

fn ambiguity_of(texts: [Str]) -> (Text, List<Size>, List<Size>)? {
  :ambiguous(found) = check(from_texts(texts)) else return none
  (text_of(found.symbols), found.first, found.second)
}

test ambiguity_of {
  ["0", "01", "10"]                      => ("010", [0, 2], [1, 0])
  ["1", "011", "01110", "1110", "10011"] => ("111011", [0, 0, 0, 1], [3, 0, 0])
  ["aaaaa", "aaa"]                       => ("aaaaaaaa", [0, 1], [1, 0])
  ["é", "ñ", "éñ"]                       => ("éñ", [0, 1], [2])
  ["x", "ab", "ab"]                      => ("ab", [1], [2])
  ["a", ""]                              => ("", [], [1])
  ["0", "10", "11"]                      => none
  ["0", "01", "11"]                      => none
  ["aa"]                                 => none
  []                                     => none
}

test "the string is shortest in symbols, even if a longer one has fewer words" {
  expect ambiguity_of(["bbbbbb", "bbbbbb", "a", "aaaaa"]) == ("aaaaa", [2, 2, 2, 2, 2], [3])
}

type Signal = dot | dash

test "symbols can be the caller's own type" {
  morse: List<List<Signal>> = [[:dot], [:dash], [:dot, :dash]]
  expect check(morse) is :ambiguous(found) and found.symbols == [:dot, :dash]
}

test "symbols that are texts aren't run together" {
  phrases: List<List<Text>> = [["a", "b"], ["ab"]]
  expect check(phrases) is :sound(code) and code.decode(["ab", "a", "b"]) == [1, 0]
}

test "an ambiguity that takes thousands of moves is found and retraced" {
  expect check(from_texts(["aa", "a".repeat(2001)])) is :ambiguous(found)
    and found.symbols.size == 2003
  expect check(from_texts(["a", "a".repeat(2000)])) is :ambiguous(chain)
    and chain.first == List.filled(2000, Size(0))
}

test "a table that repeats a word many times isn't searched pair by pair" {
  expect check(List.filled(50_000, "abc".char_list())) is :ambiguous(found)
    and found.symbols.size == 3
}
