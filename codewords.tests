fn ambiguity_of(texts: [Str]) -> (Text, List<Size>, List<Size>)? {
  :ambiguous(found) = check(from_texts(texts)) else return none
  (found.symbols.map(symbol => "{symbol}").join(""), found.first, found.second)
}

test ambiguity_of {
  ["0", "01", "10"]                      => ("010", [0, 2], [1, 0])
  ["1", "011", "01110", "1110", "10011"] => ("111011", [0, 0, 0, 1], [3, 0, 0])
  ["aaaaa", "aaa"]                       => ("aaaaaaaa", [0, 1], [1, 0])
  ["é", "ñ", "éñ"]                       => ("éñ", [0, 1], [2])
  ["x", "ab", "ab"]                      => ("ab", [1], [2])
  ["a", ""]                              => ("", [], [1])
  ["0", "10", "11"]                      => none
  ["0", "01", "11"]                      => none
  ["aa"]                                 => none
  []                                     => none
}

test "the string is shortest in symbols, even if a longer one has fewer words" {
  expect ambiguity_of(["bbbbbb", "bbbbbb", "a", "aaaaa"]) == ("aaaaa", [2, 2, 2, 2, 2], [3])
}

type Signal = dot | dash

test "symbols can be the caller's own type" {
  morse: List<List<Signal>> = [[:dot], [:dash], [:dot, :dash]]
  expect check(morse) is :ambiguous(found) and found.symbols == [:dot, :dash]
}

test "symbols that are texts aren't run together" {
  phrases: List<List<Text>> = [["a", "b"], ["ab"]]
  expect check(phrases) is :sound(code) and code.decode(["ab", "a", "b"]) == [1, 0]
}

fn code_of(texts: [Str]) -> Code<Char> {
  :sound(code) = check(from_texts(texts)) else panic("the test's code is ambiguous")
  code
}

fn lookahead_of(texts: [Str]) -> Lookahead { code_of(texts).lookahead }

test lookahead_of {
  []                            => :bounded(0)
  ["0", "10", "11"]             => :bounded(0)
  ["0", "01"]                   => :bounded(1)
  ["a", "aaaab"]                => :bounded(4)
  ["a", "abcd", "bcx"]          => :bounded(3)
  ["a", "ab", "bc", "cd", "de"] => :bounded(4)
  ["0", "01", "11"]             => :unbounded
  ["a", "ab", "bc", "cb"]       => :unbounded
}

expect "{Lookahead.bounded(1)}, {Lookahead.bounded(2)}, {Lookahead.unbounded}"
  == "1 symbol, 2 symbols, unbounded"

test "a word is held until its rival dies" {
  var stream = code_of(["0", "01"]).decoder()
  stream.push('0')
  expect stream.take_words() == [] and stream.held_symbols() == 1
  stream.push('0')
  expect stream.take_words() == [0]
  stream.push('1')
  expect stream.take_words() == [1] and stream.held_symbols() == 0
}

test "with no bound on lookahead, a long run is held and then released at once" {
  ones = each(10_000, 10_001)
  var stream = code_of(["0", "01", "11"]).decoder()
  stream.push_all("0{"1".repeat(ones)}".char_list())
  expect stream.take_words() == [] and stream.held_symbols() == ones + 1
  stream.push('0')
  words = stream.take_words()
  expect words[0] == ones % 2 and words[1..] == List.filled(5000, Size(2))
}

test "a bad symbol loses none of the words before it" {
  var stream = code_of(["0", "01"]).decoder()
  expect stream.push_all("010x0".char_list()) fails :unexpected_symbol(3)
  expect stream.take_words() == [1]
  expect stream.finish() == [0]
}

test "a message that's cut short is refused, and can still be completed" {
  var stream = code_of(["0", "10"]).decoder()
  stream.push_all(['0', '1'])
  expect stream.finish() fails :unexpected_end(2)
  stream.push('0')
  expect stream.finish() == [0, 1] and stream.position == 0
}

test "an empty table has only the empty message" {
  expect code_of([]).decode([]) == []
  expect code_of([]).decode(['0']) fails :unexpected_symbol(0)
}

expect "{DecodeError.unexpected_symbol(3)}" == "no codeword fits the symbol at position 3"
expect "{DecodeError.unexpected_end(2)}" == "the stream ends inside a codeword, at position 2"

test "an ambiguity that takes thousands of moves is found and retraced" {
  expect check(from_texts(["aa", "a".repeat(2001)])) is :ambiguous(found)
    and found.symbols.size == 2003
  expect check(from_texts(["a", "a".repeat(2000)])) is :ambiguous(chain)
    and chain.first == List.filled(2000, Size(0))
}

test "a table that repeats a word many times isn't searched pair by pair" {
  expect check(List.filled(50_000, "abc".char_list())) is :ambiguous(found)
    and found.symbols.size == 3
}
