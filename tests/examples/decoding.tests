// When a decoder releases a word, and what it refuses.
import codewords { DecodeError }
import ./helpers { code_of }

test "a word is held until its rival dies" {
  var stream = code_of(["0", "01"]).decoder()
  stream.push('0')
  expect stream.take_words() == [] and stream.held_symbols() == 1
  stream.push('0')
  expect stream.take_words() == [0]
  stream.push('1')
  expect stream.take_words() == [1] and stream.held_symbols() == 0
}

test "with no bound on lookahead, a long run is held and then released at once" {
  ones = each(10_000, 10_001)
  var stream = code_of(["0", "01", "11"]).decoder()
  stream.push_all("0{"1".repeat(ones)}".char_list())
  expect stream.take_words() == [] and stream.held_symbols() == ones + 1
  stream.push('0')
  words = stream.take_words()
  expect words[0] == ones % 2 and words[1..] == List.filled(5000, Size(2))
}

test "a bad symbol loses none of the words before it" {
  var stream = code_of(["0", "01"]).decoder()
  expect stream.push_all("010x0".char_list()) fails :unexpected_symbol(3)
  expect stream.take_words() == [1]
  expect stream.finish() == [0]
}

test "a message that's cut short is refused, and can still be completed" {
  var stream = code_of(["0", "10"]).decoder()
  stream.push_all(['0', '1'])
  expect stream.finish() fails :unexpected_end(2)
  stream.push('0')
  expect stream.finish() == [0, 1] and stream.position == 0
}

test "an empty table has only the empty message" {
  expect code_of([]).decode([]) == []
  expect code_of([]).decode(['0']) fails :unexpected_symbol(0)
}

expect "{DecodeError.unexpected_symbol(3)}" == "no codeword fits the symbol at position 3"
expect "{DecodeError.unexpected_end(2)}" == "the stream ends inside a codeword, at position 2"
