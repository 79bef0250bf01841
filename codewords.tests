fn ambiguity_of(texts: [Str]) -> (Text, List<Size>, List<Size>)? {
  :ambiguous(found) = check(from_texts(texts)) else return none
  (found.symbols.map(symbol => "{symbol}").join(""), found.first, found.second)
}

test ambiguity_of {
  ["0", "01", "10"]                      => ("010", [0, 2], [1, 0])
  ["1", "011", "01110", "1110", "10011"] => ("111011", [0, 0, 0, 1], [3, 0, 0])
  ["aaaaa", "aaa"]                       => ("aaaaaaaa", [0, 1], [1, 0])
  ["é", "ñ", "éñ"]                       => ("éñ", [0, 1], [2])
  ["x", "ab", "ab"]                      => ("ab", [1], [2])
  ["a", ""]                              => ("", [], [1])
  ["0", "10", "11"]                      => none
  ["0", "01", "11"]                      => none
  ["aa"]                                 => none
  []                                     => none
}

test "the string is shortest in symbols, even if a longer one has fewer words" {
  expect ambiguity_of(["bbbbbb", "bbbbbb", "a", "aaaaa"]) == ("aaaaa", [2, 2, 2, 2, 2], [3])
}

type Signal = dot | dash

test "symbols can be the caller's own type" {
  morse: List<List<Signal>> = [[:dot], [:dash], [:dot, :dash]]
  expect check(morse) is :ambiguous(found) and found.symbols == [:dot, :dash]
}

test "symbols that are texts aren't run together" {
  phrases: List<List<Text>> = [["a", "b"], ["ab"]]
  expect check(phrases) is :sound(code) and code.decode(["ab", "a", "b"]) == [1, 0]
}

fn code_of(texts: [Str]) -> Code<Char> {
  :sound(code) = check(from_texts(texts)) else panic("the test's code is ambiguous")
  code
}

fn lookahead_of(texts: [Str]) -> Lookahead { code_of(texts).lookahead }

test lookahead_of {
  []                            => :bounded(0)
  ["0", "10", "11"]             => :bounded(0)
  ["0", "01"]                   => :bounded(1)
  ["a", "aaaab"]                => :bounded(4)
  ["a", "abcd", "bcx"]          => :bounded(3)
  ["a", "ab", "bc", "cd", "de"] => :bounded(4)
  ["0", "01", "11"]             => :unbounded
  ["a", "ab", "bc", "cb"]       => :unbounded
}

expect "{Lookahead.bounded(1)}, {Lookahead.bounded(2)}, {Lookahead.unbounded}"
  == "1 symbol, 2 symbols, unbounded"

test "a word is held until its rival dies" {
  var stream = code_of(["0", "01"]).decoder()
  stream.push('0')
  expect stream.take_words() == [] and stream.held_symbols() == 1
  stream.push('0')
  expect stream.take_words() == [0]
  stream.push('1')
  expect stream.take_words() == [1] and stream.held_symbols() == 0
}

test "with no bound on lookahead, a long run is held and then released at once" {
  ones = each(10_000, 10_001)
  var stream = code_of(["0", "01", "11"]).decoder()
  stream.push_all("0{"1".repeat(ones)}".char_list())
  expect stream.take_words() == [] and stream.held_symbols() == ones + 1
  stream.push('0')
  words = stream.take_words()
  expect words[0] == ones % 2 and words[1..] == List.filled(5000, Size(2))
}

test "a bad symbol loses none of the words before it" {
  var stream = code_of(["0", "01"]).decoder()
  expect stream.push_all("010x0".char_list()) fails :unexpected_symbol(3)
  expect stream.take_words() == [1]
  expect stream.finish() == [0]
}

test "a message that's cut short is refused, and can still be completed" {
  var stream = code_of(["0", "10"]).decoder()
  stream.push_all(['0', '1'])
  expect stream.finish() fails :unexpected_end(2)
  stream.push('0')
  expect stream.finish() == [0, 1] and stream.position == 0
}

test "an empty table has only the empty message" {
  expect code_of([]).decode([]) == []
  expect code_of([]).decode(['0']) fails :unexpected_symbol(0)
}

expect "{DecodeError.unexpected_symbol(3)}" == "no codeword fits the symbol at position 3"
expect "{DecodeError.unexpected_end(2)}" == "the stream ends inside a codeword, at position 2"

test "an ambiguity that takes thousands of moves is found and retraced" {
  expect check(from_texts(["aa", "a".repeat(2001)])) is :ambiguous(found)
    and found.symbols.size == 2003
  expect check(from_texts(["a", "a".repeat(2000)])) is :ambiguous(chain)
    and chain.first == List.filled(2000, Size(0))
}

test "a table that repeats a word many times isn't searched pair by pair" {
  expect check(List.filled(50_000, "abc".char_list())) is :ambiguous(found)
    and found.symbols.size == 3
}

const trillion = 1_000_000_000_000

fn asking(
  count: Size,
  alphabet: Str = "01",
  longest: Size = 8,
  beginning: Str = "",
  limit: Lookahead? = none,
  effort: Size = default_effort,
) -> Request<Char> {
  Request {
    alphabet: alphabet.char_list(),
    count,
    longest,
    beginning: beginning.char_list(),
    lookahead_limit: limit,
    effort,
  }
}

// Returns the new words, and the grown code's lookahead.
fn suggested(texts: [Str], request: Request<Char>) -> (Text, Lookahead) {
  Suggestion { words, code } = suggest(code_of(texts), request)
  expect code.words == from_texts(texts) + words
  (words.map(word => word.map(symbol => "{symbol}").join("")).join(" "), code.lookahead)
}

test suggested {
  ["0", "10"], asking(1)                       => ("11", :bounded(0))
  ["0", "10"], asking(2)                       => ("110 111", :bounded(0))
  ["0", "10"], asking(2, limit: :unbounded)    => ("110 111", :bounded(0))
  ["0", "10"], asking(3)                       => ("1100 1101 1110", :bounded(0))
  ["0", "10"], asking(3, "10")                 => ("1111 1110 1101", :bounded(0))
  ["0", "01"], asking(1)                       => ("011", :bounded(1))
  ["0", "01"], asking(1, limit: :unbounded)    => ("11", :unbounded)
  ["0", "01"], asking(2, limit: :bounded(3))   => ("0110 0111", :bounded(1))
  ["0", "1"], asking(0)                        => ("", :bounded(0))
  ["0", "1"], asking(2, "012")                 => ("20 21", :bounded(0))
  ["aaaaa", "b", "ab", "baa"], asking(1, "ab") => ("abaa", :unbounded)
  ["aaaaa", "b", "ab", "baa"], asking(3, "ab") => ("abaaab abaaba abaabb", :unbounded)
  [], asking(3)                                => ("00 01 10", :bounded(0))
  [], asking(1, "a")                           => ("a", :bounded(0))
}

test "a grown code decodes, and the old one is untouched" {
  code = code_of(["0", "10"])
  expect suggest(code, asking(3)).code.decode("0110110".char_list()) == [0, 3, 1]
  expect code.words == from_texts(["0", "10"])
}

test "a beginning may take more lookahead" {
  vowels = ["a", "y", "u"]
  expect suggested(vowels, asking(1, "auy'", beginning: "ya")) fails :none_fits
  expect suggested(vowels, asking(1, "auy'", beginning: "ya", limit: :bounded(1))) fails :none_fits
  expect suggested(vowels, asking(1, "auy'", beginning: "ya", limit: :bounded(2)))
    == ("ya'", :bounded(2))
}

test "a new word may be the beginning itself" {
  request = asking(1, "achs", beginning: "sh", limit: :bounded(1))
  expect suggested(["a", "s", "ch"], request) == ("sh", :bounded(1))
}

test "a bad alphabet is refused first, even if no words are wanted" {
  count = each(0, 1)
  expect suggested(["0", "1"], asking(count, "")) fails :empty_alphabet
  expect suggested(["0", "1"], asking(count, "0")) fails :missing_symbol('1')
  expect suggested(["0", "1"], asking(count, "010")) fails :repeated_symbol('0')
  expect suggested(["0", "1"], asking(count, beginning: "2")) fails :missing_symbol('2')
  expect suggested(["0", "1"], asking(count, "00", beginning: "2")) fails :repeated_symbol('0')
  expect suggested(
    ["0", "01"],
    asking(count, "0", beginning: "2", limit: :bounded(0)),
  ) fails :missing_symbol('1')
}

test "a limit below the code's lookahead is refused, even if the table is full" {
  count = each(0, 1)
  expect suggested(["0", "01"], asking(count, limit: :bounded(0))) fails :limit_too_low(:bounded(1))
  limit = Lookahead.bounded(each(0, 5, trillion))
  expect suggested(
    ["aaaaa", "b", "ab", "baa"],
    asking(count, "ab", limit: limit),
  ) fails :limit_too_low(:unbounded)
  expect suggested(["0", "01", "11"], asking(count, limit: limit)) fails :limit_too_low(:unbounded)
}

test "a full table, or too little room, is settled with no effort" {
  effort = each(0, default_effort)
  expect suggested(
    ["0", "1"],
    asking(1, longest: each(0, 8, trillion), effort: effort),
  ) fails :table_full
  expect suggested(["0", "10"], asking(3, longest: 3, effort: effort)) fails :none_fits
  expect suggested([], asking(2, "a", each(8, trillion), effort: effort)) fails :none_fits
  expect suggested([], asking(trillion, longest: 39, effort: effort)) fails :none_fits
  expect suggested([], asking(1, longest: 0, effort: effort)) fails :none_fits
  expect suggested([], asking(1, longest: 2, beginning: "000", effort: effort)) fails :none_fits
}

// The words 0, 10, 110 and so on.
fn comb(size: Size) -> List<Text> { List.filled_by(size, ones => "{"1".repeat(ones)}0") }

test "a prefix code of long words is answered without trying every string" {
  size = each(40, 1000)
  (texts, ones) = (comb(size), "1".repeat(size))
  words = texts.map(text => text[..])
  expect suggested(words, asking(1, longest: size + 24)) == (ones, :bounded(0))
  expect suggested(words, asking(2, longest: size + 24)) == ("{ones}0 {ones}1", :bounded(0))
}

test "a prefix code that's full after the beginning is settled with no effort" {
  request = asking(1, longest: trillion, beginning: each("0", "00", "001", "10", "101"), effort: 0)
  expect suggested(["00", "010", "011", "10"], request) fails :none_fits
}

test "a prefix code's search starts where there's room after the beginning" {
  words = comb(200).map(text => "1{text}")
  request = asking(1, longest: trillion, beginning: "1", effort: 100_000)
  expect suggested(words.map(word => word[..]), request).0 == "1".repeat(201)

  // With no effort, it gives up at the first length that it tries.
  expect suggested(words.map(word => word[..]), Request { ..request, effort: 0 }) fails :gave_up(
    201
  )
}

test "a trillion words are given up on, at the first length with room" {
  set_time_limit(120s)
  expect suggested([], asking(trillion, longest: 64)) fails :gave_up(40)
}

test "a code of 250 bytes gets 1,000 words of two" {
  bytes = List.filled_by(256, byte => u8(byte))
  :sound(code) = check(bytes[..250].map(byte => [byte].list())) else panic("the bytes differ")
  found = suggest(code, Request { alphabet: bytes, count: 1000, longest: 8 })
  expect found.words == List.filled_by(1000, at => [u8(250 + at / 256), u8(at % 256)].list())
  expect found.words[999] == [253, 231]
}

// The words 0, 01, 011 and so on.
fn marked(size: Size) -> List<Text> { List.filled_by(size, ones => "0{"1".repeat(ones)}") }

test "a code where 0 marks the start of each word gets the next of its series" {
  size = each(17, 64)
  texts = marked(size)
  expect suggested(texts.map(text => text[..]), asking(1, each("01", "10"), 100))
    == ("0{"1".repeat(size)}", :bounded(1))
}

test "the code 0, 01 gets 1,000 words" {
  set_time_limit(120s)
  words = List.filled_by(1000, number => "011{number.to_radix(2, 10)}")
  expect suggested(["0", "01"], asking(1000, longest: 64)) == (words.join(" "), :bounded(1))
}

test "with lookahead, strings that clash are skipped, and a search of the rest gives up" {
  // After 0, 01, 011 and so on, the next word is the last of 2^40 strings that begin with 0.
  texts = marked(40)
  words = texts.map(text => text[..])
  expect suggested(words, asking(1, longest: 64, beginning: "0"))
    == ("0{"1".repeat(40)}", :bounded(1))

  // Those that begin with 1 are skipped together, but with no limit each has to be checked.
  expect suggested(
    words,
    asking(1, longest: 64, beginning: "1", effort: 1_000_000),
  ) fails :none_fits
  expect suggested(
    words,
    asking(1, longest: 64, limit: :unbounded, effort: 1_000_000),
  ) fails :gave_up(40)
}

fn message_of(error: SuggestError<Char>) -> Text { "{error}" }

test message_of {
  :empty_alphabet             => "the alphabet is empty"
  :repeated_symbol('0')       => "the alphabet repeats the symbol 0"
  :missing_symbol('1')        => "the alphabet lacks the symbol 1"
  :limit_too_low(:bounded(1)) => "the limit is below the code's lookahead of 1 symbol"
  :limit_too_low(:bounded(2)) => "the limit is below the code's lookahead of 2 symbols"
  :limit_too_low(:unbounded)  => "the limit is below the code's lookahead, which is unbounded"
  :table_full                 => "the table is full for this alphabet"
  :none_fits                  => "no length up to the longest gives enough words"
  :gave_up(40)                => "the search ran out of effort at length 40"
}

const jpeg: [Str] = [
  "00", "010", "011", "100", "101", "110", "1110", "11110", "111110", "1111110", "11111110",
  "111111110",
]

fn unpadded(texts: [Str], block_size: Size, fill: Char, string: Str) -> List<Size> {
  decode_padded(code_of(texts), string.char_list(), Padding { block_size, fill })
}

test unpadded {
  jpeg, 8, '1', "00010111"              => [0, 1]
  jpeg, 8, '1', "00011111"              => [0, 2]
  jpeg, 8, '1', ""                      => []
  jpeg, 8, '1', "00010"                 => fails :partial_block(5)
  jpeg, 8, '1', "x"                     => fails :partial_block(1)
  jpeg, 8, '1', "00000001"              => fails :unexpected_end(8)
  jpeg, 8, '1', "0001001111111111"      => fails :unexpected_end(16)
  jpeg, 8, '1', "0011111111111111"      => fails :unexpected_symbol(10)
  jpeg, 1, '1', "000111"                => fails :unexpected_end(6)
  jpeg, 0, '1', "00"                    => fails :zero_block_size
  jpeg, 0, '1', ""                      => fails :zero_block_size
  ["0", "01", "11"], 4, 'x', "0x0x"     => fails :unexpected_symbol(1)
  ["0", "01", "11"], 4, 'x', "1xxx"     => fails :unexpected_symbol(1)
  ["0", "01", "11"], 4, 'x', "0111xxxx" => fails :unexpected_symbol(4)
  [], 2, 'x', "xx"                      => fails :unexpected_symbol(0)
}

test "a padded string with two readings is refused, and the code's others aren't" {
  expect unpadded(["0", "10", "11"], 4, '1', "0111") fails :ambiguous_fill(1, 3)
  expect unpadded(["0", "10", "11"], 4, '1', "0011") fails :ambiguous_fill(2, 4)
  expect unpadded(["0", "10", "11"], 4, '1', "0101") == [0, 1]
  expect unpadded(["0", "1"], 4, '1', "0111") fails :ambiguous_fill(1, 2)

  // No word is all fill here, but the fill turns one word into another.
  expect unpadded(["0", "01"], 4, '1', "0111") fails :ambiguous_fill(1, 2)

  // A whole block is never fill.
  expect unpadded(["0", "10", "11"], 2, '1', "1011") == [1, 2]
}

// Returns a message's padded string, which has to decode to it.
fn filled(texts: [Str], block_size: Size, fill: Char, message: [Size]) -> Text {
  symbols = encode_padded(code_of(texts), message, Padding { block_size, fill })
  string = symbols.map(symbol => "{symbol}").join("")
  expect unpadded(texts, block_size, fill, string) == message
  string
}

test filled {
  jpeg, 8, '1', [0, 1]                 => "00010111"
  jpeg, 8, '1', [0, 2]                 => "00011111"
  jpeg, 8, '1', [11]                   => "1111111101111111"
  jpeg, 8, '1', [0, 1, 2]              => "00010011"
  jpeg, 8, '1', []                     => ""
  jpeg, Size.largest(), '1', []        => ""
  jpeg, 1, '1', [0, 2]                 => "00011"
  jpeg, 0, '1', [0, 2]                 => fails :zero_block_size
  jpeg, 0, '1', []                     => fails :zero_block_size
  ["0", "01", "11"], 4, 'x', [0, 2]    => "011x"
  ["0", "01", "11"], 4, 'x', [1, 2]    => "0111"
  ["0", "01", "11"], 4, 'x', [0, 2, 2] => "01111xxx"
  ["0", "010"], 3, '1', [0, 0]         => "001"
  ["0", "010"], 3, '1', [1, 0]         => "010011"
  [], 8, '1', []                       => ""
}

test "messages that would share a padded string are refused, and the code's others aren't" {
  expect filled(["0", "10", "11"], 4, '1', [0]) fails :ambiguous_fill(1, 3)
  expect filled(["0", "10", "11"], 4, '1', [0, 2]) fails :ambiguous_fill(1, 3)
  expect filled(["0", "10", "11"], 4, '1', [0, 1]) == "0101"

  // This one needs no fill, but its last word looks like the fill of [0, 0].
  expect filled(["0", "10", "11"], 4, '1', [0, 0, 2]) fails :ambiguous_fill(2, 4)
}

fn is_safe(texts: [Str], block_size: Size, fill: Char) -> Bool {
  is_safe_padding(code_of(texts), Padding { block_size, fill })
}

test is_safe {
  ["0", "10", "11"], 1, '1'        => true
  ["0", "10", "11"], 2, '1'        => true
  ["0", "10", "11"], 3, '1'        => false
  ["0", "10", "11"], 8, '1'        => false
  ["0", "10", "11"], trillion, '1' => false
  ["0", "10", "11"], 1, '0'        => true
  ["0", "10", "11"], 2, '0'        => false
  ["0", "10", "11"], 0, '1'        => fails :zero_block_size
  ["0", "10", "11"], 0, 'x'        => fails :zero_block_size
  jpeg, 8, '1'                     => true
  jpeg, trillion, '1'              => true
  jpeg, Size.largest(), '1'        => true
  jpeg, 2, '0'                     => true
  jpeg, 3, '0'                     => false
  [], trillion, '0'                => true
  [], 0, '0'                       => fails :zero_block_size
  ["0", "01"], 2, '1'              => false
  ["0", "0101"], 2, '1'            => true
  ["0", "0101"], 8, '1'            => true
  ["0", "0101"], trillion, '1'     => true
  ["a", "ab", "bcc"], 2, 'c'       => true
  ["a", "ab", "bcc"], 3, 'c'       => false
}

test "a fill that the table lacks is safe" {
  expect is_safe(["0", "10", "11"], each(1, 2, 3, 8, trillion), 'x')
}

test "an unsafe padding refuses the messages that share a string, and no others" {
  expect filled(jpeg, 3, '0', [6]) fails :ambiguous_fill(4, 6)
  expect filled(jpeg, 3, '0', [6, 0]) fails :ambiguous_fill(4, 6)
  expect filled(["a", "ab", "bcc"], 3, 'c', [1, 1]) fails :ambiguous_fill(4, 6)
  expect filled(["a", "ab", "bcc"], 3, 'c', [1, 0, 2]) fails :ambiguous_fill(4, 6)
  expect filled(["0", "10", "11"], 8, '1', [1, 1, 1, 1]) == "10101010"
}

fn refusal_of(block_size: Size, string: Str) -> Text {
  "{unpadded(["0", "01"], block_size, '1', string)}" catch error { "{error}" }
}

test refusal_of {
  0, "0"  => "the block size is 0"
  2, "0"  => "a length of 1 isn't a whole number of blocks"
  2, "11" => "no codeword fits the symbol at position 0"
  2, "01" => "the fill can't be told from the message, which could end at position 1 or 2"
}
