// Returns the strings that a cursor stops at, if it always skips by the same size.
fn strings(alphabet: Str, beginning: Str, length: Size, size: Size) -> Text {
  require not alphabet.is_empty(), beginning.char_count() <= length

  symbols = alphabet.char_list()
  var cursor = Cursor<Char>.new(symbols, beginning.char_list(), length), found = List<Text>()
  loop {
    found.push(cursor.string.map(symbol => "{symbol}").join(""))
    if cursor.skip(size) is none { return found.join(" ") }
  }
}

test strings {
  "01", "", 2, 2    => "00 01 10 11"
  "ba", "", 2, 2    => "bb ba ab aa"
  "abc", "cb", 3, 3 => "cba cbb cbc"
  "01", "1", 4, 3   => "1000 1010 1100 1110"
  "01", "10", 4, 2  => "1000"
  "01", "10", 2, 2  => "10"
  "a", "", 3, 3     => "aaa"
}

test "a skip starts the later symbols again" {
  bits = [0, 1]
  var cursor = Cursor<Int>.new(bits, [], 3)
  expect cursor.skip(3) == 2 and cursor.skip(3) == 1 and cursor.skip(3) == 2
  expect cursor.string == [0, 1, 1]
  expect cursor.skip(1) == 0 and cursor.string == [1, 0, 0]
}
