// What the two benchmarks of `suggest` share.
import codewords { Lookahead, Request }

pub const trillion = 1_000_000_000_000

// Prints a request's failure, or a description of its new words. The log gets the time that it
// took, and the time that a check of the grown table takes.
pub fn time_request<T: Key + Copy + Owned + Shown>(
  title: Str,
  words: [List<T>],
  request: Request<T>,
  describe: fn(Request<T>, [List<T>]) -> Text,
) {
  :sound(code) = codewords.check(words) else panic("the benchmark's codes are sound")
  start = Clock.monotonic()
  found = codewords.suggest(code, request) catch error {
    Log.line("{title}: failing {Clock.monotonic() - start}")
    Console.print("{title}: {error}")
    return
  }

  middle = Clock.monotonic()
  _ = codewords.check(found.code.words)
  Log.line("{title}: growing {middle - start}, check {Clock.monotonic() - middle}")
  Console.print("{title}: {describe(request, found.words)}")
}

// A request for words of any length, whose symbols are the first few bytes.
pub fn any_length(
  alphabet_size: Size,
  count: Size,
  beginning: [u8] = [],
  limit: Lookahead? = none,
) -> Request<u8> {
  alphabet = List.filled_by(alphabet_size, symbol => u8(symbol))
  Request { alphabet, count, longest: trillion, beginning, lookahead_limit: limit }
}

pub fn their_length(_request: Request<u8>, words: [List<u8>]) -> Text { "length {words[0].size}" }

pub fn run(symbol: u8, size: Size) -> List<u8> { List.filled(size, symbol) }

pub fn single_bytes(count: Size) -> List<List<u8>> {
  List.filled_by(count, byte => run(u8(byte), 1))
}
