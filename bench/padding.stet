// Times padding against plain decoding, with long messages and large blocks. The answers go to
// standard output, for test/large_blocks.sh, and the times to the log.
import codewords { Padding }

const jpeg: [Str] = [
  "00", "010", "011", "100", "101", "110", "1110", "11110", "111110", "1111110", "11111110",
  "111111110",
]

fn time_padding(title: Str, texts: [Str], message: [Size], block_size: Size) {
  :sound(code) =
    codewords.check(codewords.from_texts(texts)) else panic("the benchmark's codes are sound")
  padding = Padding<Char> { block_size, fill: '1' }
  symbols = codewords.encode_padded(code, message, padding) catch error {
    Console.print("{title}: {error}")
    return
  }

  start = Clock.monotonic()
  _ = code.decode(symbols) catch _ {}  // It refuses the fill, and is only here to be timed.
  middle = Clock.monotonic()
  decoded = codewords.decode_padded(code, symbols, padding)
  Log.line("{title}: plain {middle - start}, padded {Clock.monotonic() - middle}")
  Console.print("{title}: {symbols.size} symbols, decodes {decoded == message}")
}

fn copies(word: Size, count: Size) -> List<Size> { List.filled(count, word) }

fn main() {
  time_padding("a million words", jpeg, copies(2, 1_000_000), 65_536)
  time_padding("ten million words", jpeg, copies(2, 10_000_000), 65_536)
  time_padding("a block that's nearly all fill", jpeg, [2], 100_000_000)
  time_padding("fill that begins a long word", ["0", "{"1".repeat(1_000_000)}0"], [0], 1_000_000)
  time_padding(
    "a run that's all held",
    ["2", "20", "00"],
    copies(0, 1) + copies(2, 2_000_000),
    65_536,
  )
  time_padding("fill that's a word", ["0", "1"], [0], 10_000_000)
}
