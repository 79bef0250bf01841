// Times the package on tables and streams far larger than anyone designs by hand.
import codewords
import random

fn time_check(title: Str, words: [List<u8>]) {
  start = Clock.monotonic()
  verdict = match codewords.check(words) {
    :sound(code) => "sound, lookahead {code.lookahead}"
    :ambiguous(found) => "ambiguous in {found.symbols.size} symbols"
  }

  is_full = codewords.room(words, 2).is_full()
  Console.print("check {title}: {verdict}, full {is_full}, {Clock.monotonic() - start}")
}

fn time_decode(title: Str, words: [List<u8>], symbols: [u8]) {
  :sound(code) = codewords.check(words) else panic("the benchmark's codes are sound")
  start = Clock.monotonic()
  var decoder = code.decoder(), count = 0
  for chunk in symbols.chunks(4096) {
    decoder.push_all(chunk)
    count += decoder.take_words().size
  }

  count += decoder.finish().size
  Console.print(
    "decode {title}: {symbols.size} symbols, {count} words, {Clock.monotonic() - start}"
  )
}

// Makes a full prefix code, by splitting random words in two.
fn prefix_code(edit rng: random.Rng, size: Int) -> List<List<u8>> {
  var words: List<List<u8>> = [[]]
  while words.size < size {
    at = rng.below(words.size)
    words.push(words[at] + [1])
    words[at].push(0)
  }

  words
}

fn zeros(count: Size) -> List<u8> { List.filled(count, u8(0)) }

fn main() {
  var rng = random.new(1)
  large = prefix_code(edit rng, 100_000)
  time_check("a prefix code of 100,000 words", large)
  time_check("the same words reversed", large.map(word => word.reversed()))
  time_check("2,000 nested words", List.filled_by(2000, count => [u8(1)] + zeros(count)))
  time_check("100,000 copies of a word", List.filled(100_000, zeros(10)))
  time_check("a word of 20,000 symbols", [[0], zeros(19_999) + [1]])
  time_check("runs of 10,000 and 10,001", [zeros(10_000), zeros(10_001)])

  small = prefix_code(edit rng, 256)
  reversed = small.map(word => word.reversed())
  message = List.filled_by(2_000_000, _ => Size(rng.below(256)))
  time_decode("a prefix code", small, codewords.encode(small, message))
  time_decode("the same words reversed", reversed, codewords.encode(reversed, message))
  time_decode("a run that's all held", [[1], [1, 0], [0, 0]], [u8(1)] + zeros(10_000_000))
}
