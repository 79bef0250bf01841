// What the examples share. They write a word as a text, whose characters are its symbols.
import codewords { Code, Lookahead, Request, Suggestion, default_effort }

pub const trillion = 1_000_000_000_000

pub const jpeg: [Text] = [
  "00", "010", "011", "100", "101", "110", "1110", "11110", "111110", "1111110", "11111110",
  "111111110",
]

// The words 0, 10, 110 and so on.
pub fn comb(size: Size) -> List<Text> { List.filled_by(size, ones => "{"1".repeat(ones)}0") }

// The words 0, 01, 011 and so on.
pub fn marked(size: Size) -> List<Text> { List.filled_by(size, ones => "0{"1".repeat(ones)}") }

pub fn text_of(symbols: [Char]) -> Text { symbols.map(symbol => "{symbol}").join("") }

pub fn table_of(texts: [Text]) -> List<List<Char>> {
  codewords.from_texts(texts.map(text => text[..]))
}

pub fn code_of(texts: [Text]) -> Code<Char> {
  :sound(code) = codewords.check(table_of(texts)) else panic("the test's code is ambiguous")
  code
}

pub fn asking(
  count: Size,
  alphabet: Str = "01",
  longest: Size = 8,
  beginning: Str = "",
  limit: Lookahead? = none,
  effort: Size = default_effort,
) -> Request<Char> {
  Request {
    alphabet: alphabet.char_list(),
    count,
    longest,
    beginning: beginning.char_list(),
    lookahead_limit: limit,
    effort,
  }
}

// Returns the new words, and the grown code's lookahead.
pub fn suggested(texts: [Text], request: Request<Char>) -> (Text, Lookahead) {
  Suggestion { words, code } = codewords.suggest(code_of(texts), request)
  expect code.words == table_of(texts) + words
  (words.map(word => text_of(word)).join(" "), code.lookahead)
}
