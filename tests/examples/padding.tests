// How messages are padded and unpadded, and which paddings are safe.
import codewords { Padding, decode_padded, encode_padded, is_safe_padding }
import ./helpers { asking, code_of, jpeg, suggested, text_of, trillion }

fn unpadded(texts: [Text], block_size: Size, fill: Char, string: Str) -> List<Size> {
  decode_padded(code_of(texts), string.char_list(), Padding { block_size, fill })
}

test unpadded {
  jpeg, 8, '1', "00010111"              => [0, 1]
  jpeg, 8, '1', "00011111"              => [0, 2]
  jpeg, 8, '1', ""                      => []
  jpeg, 8, '1', "00010"                 => fails :partial_block(5)
  jpeg, 8, '1', "x"                     => fails :partial_block(1)
  jpeg, 8, '1', "00000001"              => fails :unexpected_end(8)
  jpeg, 8, '1', "0001001111111111"      => fails :unexpected_end(16)
  jpeg, 8, '1', "0011111111111111"      => fails :unexpected_symbol(10)
  jpeg, 1, '1', "000111"                => fails :unexpected_end(6)
  jpeg, 0, '1', "00"                    => fails :zero_block_size
  jpeg, 0, '1', ""                      => fails :zero_block_size
  ["0", "01", "11"], 4, 'x', "0x0x"     => fails :unexpected_symbol(1)
  ["0", "01", "11"], 4, 'x', "1xxx"     => fails :unexpected_symbol(1)
  ["0", "01", "11"], 4, 'x', "0111xxxx" => fails :unexpected_symbol(4)
  [], 2, 'x', "xx"                      => fails :unexpected_symbol(0)
}

test "a padded string with two readings is refused, and the code's others aren't" {
  expect unpadded(["0", "10", "11"], 4, '1', "0111") fails :ambiguous_fill(1, 3)
  expect unpadded(["0", "10", "11"], 4, '1', "0011") fails :ambiguous_fill(2, 4)
  expect unpadded(["0", "10", "11"], 4, '1', "0101") == [0, 1]
  expect unpadded(["0", "1"], 4, '1', "0111") fails :ambiguous_fill(1, 2)

  // No word is all fill here, but the fill turns one word into another.
  expect unpadded(["0", "01"], 4, '1', "0111") fails :ambiguous_fill(1, 2)

  // A whole block is never fill.
  expect unpadded(["0", "10", "11"], 2, '1', "1011") == [1, 2]
}

// Returns a message's padded string, which has to decode to it.
fn filled(texts: [Text], block_size: Size, fill: Char, message: [Size]) -> Text {
  symbols = encode_padded(code_of(texts), message, Padding { block_size, fill })
  string = text_of(symbols)
  expect unpadded(texts, block_size, fill, string) == message
  string
}

test filled {
  jpeg, 8, '1', [0, 1]                 => "00010111"
  jpeg, 8, '1', [0, 2]                 => "00011111"
  jpeg, 8, '1', [11]                   => "1111111101111111"
  jpeg, 8, '1', [0, 1, 2]              => "00010011"
  jpeg, 8, '1', []                     => ""
  jpeg, Size.largest(), '1', []        => ""
  jpeg, 1, '1', [0, 2]                 => "00011"
  jpeg, 0, '1', [0, 2]                 => fails :zero_block_size
  jpeg, 0, '1', []                     => fails :zero_block_size
  ["0", "01", "11"], 4, 'x', [0, 2]    => "011x"
  ["0", "01", "11"], 4, 'x', [1, 2]    => "0111"
  ["0", "01", "11"], 4, 'x', [0, 2, 2] => "01111xxx"
  ["0", "010"], 3, '1', [0, 0]         => "001"
  ["0", "010"], 3, '1', [1, 0]         => "010011"
  [], 8, '1', []                       => ""
}

test "messages that would share a padded string are refused, and the code's others aren't" {
  expect filled(["0", "10", "11"], 4, '1', [0]) fails :ambiguous_fill(1, 3)
  expect filled(["0", "10", "11"], 4, '1', [0, 2]) fails :ambiguous_fill(1, 3)
  expect filled(jpeg, 3, '0', [6]) fails :ambiguous_fill(4, 6)
  expect filled(jpeg, 3, '0', [6, 0]) fails :ambiguous_fill(4, 6)
  expect filled(["a", "ab", "bcc"], 3, 'c', [1, 1]) fails :ambiguous_fill(4, 6)
  expect filled(["a", "ab", "bcc"], 3, 'c', [1, 0, 2]) fails :ambiguous_fill(4, 6)
  expect filled(["0", "10", "11"], 4, '1', [0, 1]) == "0101"
  expect filled(["0", "10", "11"], 8, '1', [1, 1, 1, 1]) == "10101010"

  // This one needs no fill, but its last word looks like the fill of [0, 0].
  expect filled(["0", "10", "11"], 4, '1', [0, 0, 2]) fails :ambiguous_fill(2, 4)
}

fn is_called_safe(texts: [Text], block_size: Size, fill: Char) -> Bool {
  is_safe_padding(code_of(texts), Padding { block_size, fill })
}

test is_called_safe {
  ["0", "10", "11"], 1, '1'        => true
  ["0", "10", "11"], 2, '1'        => true
  ["0", "10", "11"], 3, '1'        => false
  ["0", "10", "11"], 8, '1'        => false
  ["0", "10", "11"], trillion, '1' => false
  ["0", "10", "11"], 1, '0'        => true
  ["0", "10", "11"], 2, '0'        => false
  ["0", "10", "11"], 0, '1'        => fails :zero_block_size
  ["0", "10", "11"], 0, 'x'        => fails :zero_block_size
  jpeg, 8, '1'                     => true
  jpeg, 16, '1'                    => true
  jpeg, trillion, '1'              => true
  jpeg, Size.largest(), '1'        => true
  jpeg, 2, '0'                     => true
  jpeg, 3, '0'                     => false
  [], trillion, '0'                => true
  [], 0, '0'                       => fails :zero_block_size
  ["0", "01"], 2, '1'              => false
  ["0", "0101"], 2, '1'            => true
  ["0", "0101"], 8, '1'            => true
  ["0", "0101"], trillion, '1'     => true
  ["a", "ab", "bcc"], 2, 'c'       => true
  ["a", "ab", "bcc"], 3, 'c'       => false
}

test "a fill that the table lacks is safe" {
  expect is_called_safe(["0", "10", "11"], each(1, 2, 3, 8, trillion), 'x')
}

test "a new word can make a safe padding unsafe" {
  (word, _) = suggested(jpeg, asking(1, longest: 16))
  expect word == "1".repeat(9)
  grown = jpeg + [word]
  expect is_called_safe(grown, each(8, 9), '1')
  expect not is_called_safe(grown, each(10, 16), '1')

  string = "00{"1".repeat(14)}"
  expect unpadded(grown, 8, '1', string) == [0, 12]
  expect unpadded(grown, 16, '1', string) fails :ambiguous_fill(2, 11)
}

fn refusal_of(block_size: Size, string: Str) -> Text {
  "{unpadded(["0", "01"], block_size, '1', string)}" catch error { "{error}" }
}

test refusal_of {
  0, "0"  => "the block size is 0"
  2, "0"  => "a length of 1 isn't a whole number of blocks"
  2, "11" => "no codeword fits the symbol at position 0"
  2, "01" => "the fill can't be told from the message, which could end at position 1 or 2"
}
