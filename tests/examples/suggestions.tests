// Which new words a request gets, and why one is refused.
import codewords { Lookahead, Request, SuggestError, check, from_texts, suggest }
import ./helpers { asking, code_of, suggested, trillion }

test suggested {
  ["0", "10"], asking(1)                       => ("11", :bounded(0))
  ["0", "10"], asking(2)                       => ("110 111", :bounded(0))
  ["0", "10"], asking(2, limit: :unbounded)    => ("110 111", :bounded(0))
  ["0", "10"], asking(3)                       => ("1100 1101 1110", :bounded(0))
  ["0", "10"], asking(3, "10")                 => ("1111 1110 1101", :bounded(0))
  ["0", "01"], asking(1)                       => ("011", :bounded(1))
  ["0", "01"], asking(1, limit: :unbounded)    => ("11", :unbounded)
  ["0", "01"], asking(2, limit: :bounded(3))   => ("0110 0111", :bounded(1))
  ["0", "1"], asking(0)                        => ("", :bounded(0))
  ["0", "1"], asking(2, "012")                 => ("20 21", :bounded(0))
  ["aaaaa", "b", "ab", "baa"], asking(1, "ab") => ("abaa", :unbounded)
  ["aaaaa", "b", "ab", "baa"], asking(3, "ab") => ("abaaab abaaba abaabb", :unbounded)
  [], asking(3)                                => ("00 01 10", :bounded(0))
  [], asking(1, "a")                           => ("a", :bounded(0))
}

test "a grown code decodes, and the old one is untouched" {
  code = code_of(["0", "10"])
  expect suggest(code, asking(3)).code.decode("0110110".char_list()) == [0, 3, 1]
  expect code.words == from_texts(["0", "10"])
}

test "a beginning may take more lookahead" {
  vowels: List<Text> = ["a", "y", "u"]
  expect suggested(vowels, asking(1, "auy'", beginning: "ya")) fails :none_fits
  expect suggested(vowels, asking(1, "auy'", beginning: "ya", limit: :bounded(1))) fails :none_fits
  expect suggested(vowels, asking(1, "auy'", beginning: "ya", limit: :bounded(2)))
    == ("ya'", :bounded(2))
}

test "a looser limit can give an earlier word of the same length" {
  texts: List<Text> = ["a", "abc"]
  request = asking(1, "bca", 4, "bc")
  expect suggested(texts, request) fails :none_fits
  expect suggested(texts, Request { ..request, lookahead_limit: :bounded(2) }) fails :none_fits
  expect suggested(texts, Request { ..request, lookahead_limit: :bounded(3) })
    == ("bcc", :bounded(3))
  expect suggested(texts, Request { ..request, lookahead_limit: :unbounded })
    == ("bcb", :bounded(4))
}

test "whether several words fit can depend on the alphabet's order" {
  expect suggested(["100", "110"], asking(3, "01", 2, limit: :unbounded)) fails :none_fits
  expect suggested(["100", "110"], asking(3, "10", 2, limit: :unbounded))
    == ("11 10 00", :unbounded)
}

test "a new word may be the beginning itself" {
  request = asking(1, "achs", beginning: "sh", limit: :bounded(1))
  expect suggested(["a", "s", "ch"], request) == ("sh", :bounded(1))
}

test "a bad alphabet is refused first, even if no words are wanted" {
  count = each(0, 1)
  expect suggested(["0", "1"], asking(count, "")) fails :empty_alphabet
  expect suggested(["0", "1"], asking(count, "0")) fails :missing_symbol('1')
  expect suggested(["0", "1"], asking(count, "010")) fails :repeated_symbol('0')
  expect suggested(["0", "1"], asking(count, beginning: "2")) fails :missing_symbol('2')
  expect suggested(["0", "1"], asking(count, "00", beginning: "2")) fails :repeated_symbol('0')
  expect suggested(
    ["0", "01"],
    asking(count, "0", beginning: "2", limit: :bounded(0)),
  ) fails :missing_symbol('1')
}

test "a limit below the code's lookahead is refused, even if the table is full" {
  count = each(0, 1)
  expect suggested(["0", "01"], asking(count, limit: :bounded(0))) fails :limit_too_low(:bounded(1))
  limit = Lookahead.bounded(each(0, 5, trillion))
  expect suggested(
    ["aaaaa", "b", "ab", "baa"],
    asking(count, "ab", limit: limit),
  ) fails :limit_too_low(:unbounded)
  expect suggested(["0", "01", "11"], asking(count, limit: limit)) fails :limit_too_low(:unbounded)
}

test "a code of 250 bytes gets 1,000 words of two" {
  bytes = List.filled_by(256, byte => u8(byte))
  :sound(code) = check(bytes[..250].map(byte => [byte].list())) else panic("the bytes differ")
  found = suggest(code, Request { alphabet: bytes, count: 1000, longest: 8 })
  expect found.words == List.filled_by(1000, at => [u8(250 + at / 256), u8(at % 256)].list())
  expect found.words[999] == [253, 231]
}

fn message_of(error: SuggestError<Char>) -> Text { "{error}" }

test message_of {
  :empty_alphabet             => "the alphabet is empty"
  :repeated_symbol('0')       => "the alphabet repeats the symbol 0"
  :missing_symbol('1')        => "the alphabet lacks the symbol 1"
  :limit_too_low(:bounded(1)) => "the limit is below the code's lookahead of 1 symbol"
  :limit_too_low(:bounded(2)) => "the limit is below the code's lookahead of 2 symbols"
  :limit_too_low(:unbounded)  => "the limit is below the code's lookahead, which is unbounded"
  :table_full                 => "the table is full for this alphabet"
  :none_fits                  => "no length up to the longest gives enough words"
  :gave_up(40)                => "the search ran out of effort at length 40"
}
