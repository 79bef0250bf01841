// Times padding against plain decoding, with long messages and large blocks, and asking whether
// it's safe against a check. The answers go to standard output, for test/large_blocks.sh, and the
// times to the log.
import codewords { Padding }

const jpeg: [Str] = [
  "00", "010", "011", "100", "101", "110", "1110", "11110", "111110", "1111110", "11111110",
  "111111110",
]

fn time_padding(title: Str, texts: [Str], message: [Size], block_size: Size) {
  :sound(code) =
    codewords.check(codewords.from_texts(texts)) else panic("the benchmark's codes are sound")
  padding = Padding<Char> { block_size, fill: '1' }
  symbols = codewords.encode_padded(code, message, padding) catch error {
    Console.print("{title}: {error}")
    return
  }

  start = Clock.monotonic()
  _ = code.decode(symbols) catch _ {}  // It refuses the fill, and is only here to be timed.
  middle = Clock.monotonic()
  decoded = codewords.decode_padded(code, symbols, padding)
  Log.line("{title}: plain {middle - start}, padded {Clock.monotonic() - middle}")
  Console.print("{title}: {symbols.size} symbols, decodes {decoded == message}")
}

fn time_asking(title: Str, texts: [Text], block_size: Size) {
  words = texts.map(text => text.char_list())
  start = Clock.monotonic()
  :sound(code) = codewords.check(words) else panic("the benchmark's codes are sound")
  middle = Clock.monotonic()
  is_safe = codewords.is_safe_padding(code, Padding { block_size, fill: '1' })
  Log.line("{title}: check {middle - start}, asking {Clock.monotonic() - middle}")
  Console.print("{title}: safe {is_safe}")
}

fn copies(word: Size, count: Size) -> List<Size> { List.filled(count, word) }

fn main() {
  time_padding("a million words", jpeg, copies(2, 1_000_000), 65_536)
  time_padding("ten million words", jpeg, copies(2, 10_000_000), 65_536)
  time_padding("a block that's nearly all fill", jpeg, [2], 100_000_000)
  time_padding("fill that begins a long word", ["0", "{"1".repeat(1_000_000)}0"], [0], 1_000_000)
  time_padding(
    "a run that's all held",
    ["2", "20", "00"],
    copies(0, 1) + copies(2, 2_000_000),
    65_536,
  )
  time_padding("fill that's a word", ["0", "1"], [0], 10_000_000)

  numbers = List.filled_by(100_000, number => "{number.to_radix(2, 17)}0")
  time_asking("100,000 words", numbers, Size.largest())
  time_asking("500 nested words", List.filled_by(500, size => "1{"0".repeat(size)}"), 1 << 40)
  time_asking("5,000 long leftovers", ["0", "{"0".repeat(5000)}{"1".repeat(5000)}"], 5000)
  time_asking("a block that's one longer", ["0", "{"0".repeat(5000)}{"1".repeat(5000)}"], 5001)
}
