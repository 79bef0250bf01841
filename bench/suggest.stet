// Times the requests that use up the default effort, or nearly do, with each kind of work. The
// answers go to standard output, for test/large_requests.sh, and the times to the log.
import codewords { Lookahead, Request }
import random

const trillion = 1_000_000_000_000

fn time_request(
  title: Str,
  words: [List<u8>],
  alphabet_size: Size,
  count: Size,
  beginning: [u8] = [],
  limit: Lookahead? = none,
) {
  :sound(code) = codewords.check(words) else panic("the benchmark's codes are sound")
  alphabet = List.filled_by(alphabet_size, symbol => u8(symbol))
  request = Request { alphabet, count, longest: trillion, beginning, lookahead_limit: limit }
  start = Clock.monotonic()
  answer = "length {codewords.suggest(code, request).words[0].size}" catch error { "{error}" }
  Log.line("{title}: {Clock.monotonic() - start}")
  Console.print("{title}: {answer}")
}

fn bits_of(number: Size) -> List<u8> { List.filled_by(9, bit => u8((number >> bit) & 1)) }

fn run(symbol: u8, size: Size) -> List<u8> { List.filled(size, symbol) }

fn main() {
  var rng = random.new(1)
  bytes = List.filled_by(250, byte => run(u8(byte), 1))
  comb = List.filled_by(5000, ones => run(1, ones) + [0])
  time_request("1,000 words after 250 bytes", bytes, 256, 1000)
  time_request("1,000 long words after 250 bytes", bytes, 256, 1000, run(255, 10_000))
  time_request("1,000 words after 5,000 long ones", comb, 2, 1000)
  time_request("a million words", [], 2, 1_000_000)
  time_request("a trillion words", [], 2, trillion)
  time_request("1,000 words with lookahead", bytes + [[0, 255]], 256, 1000)

  time_request(
    "many checks of a large table",
    List.filled_by(500, bits_of),
    2,
    1000,
    [0],
    :unbounded,
  )
  time_request("many checks of a small table", [[0], [1, 0]], 2, 1000, [0, 0], :unbounded)
  time_request("many lengths", [[0], [1]], 3, 1, [0, 0], :bounded(1))
  time_request("one slow check", [[0]], 2, 1, run(0, 11_000) + [1], :unbounded)
  time_request("one check that's too slow", [[0]], 2, 1, run(0, 1_000_000), :unbounded)
  time_request(
    "a very long beginning",
    [[0], [0, 1]],
    3,
    1,
    [u8(2)] + List.filled_by(3_500_000, _ => u8(rng.below(2))),
  )
}
