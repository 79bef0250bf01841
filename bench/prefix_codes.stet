// Times the largest requests that a prefix code is promised, against a check of the grown table.
// The answers go to standard output, for test/large_prefix_codes.sh, and the times to the log.
import codewords { Request }
import random

fn text_of(word: [Char]) -> Text { word.map(symbol => "{symbol}").join("") }

// Prints the first and last new words, without their beginning.
fn time_request(
  title: Str,
  texts: [Text],
  alphabet: Str,
  count: Size,
  longest: Size,
  beginning: Str = "",
) {
  :sound(code) = codewords.check(texts.map(text => text.char_list()))
    else panic("the benchmark's codes are sound")
  request = Request {
    alphabet: alphabet.char_list(),
    count,
    longest,
    beginning: beginning.char_list(),
  }

  start = Clock.monotonic()
  found = codewords.suggest(code, request) catch error {
    Console.print("{title}: {error}")
    return
  }

  middle = Clock.monotonic()
  _ = codewords.check(found.code.words)
  Log.line("{title}: growing {middle - start}, check {Clock.monotonic() - middle}")
  ends = [0, count - 1].map(at => text_of(found.words[at][beginning.size..]))
  Console.print("{title}: {ends.join(" to ")}")
}

// The string at this place in dictionary order.
fn barcode(place: Int, length: Size) -> Text {
  text_of(List.filled_by(length, at => Char("ACGT"[(place >> (2 * (length - 1 - at))) & 3])))
}

fn main() {
  barcodes = List.filled_by(50_000, place => "{barcode(place, 10)}AA")
  time_request("50,000 barcodes", barcodes, "ACGT", 1_000_000, 20)

  var rng = random.new(1), drawn = Set<Text>()
  while drawn.size < 200_000 { drawn.add(barcode(rng.below(1 << 24), 12)) }
  time_request("200,000 random barcodes", drawn.keys(), "ACGT", 1_000_000, 20)

  (digits, maker) = ("0123456789", "9780000000000")
  serials = List.filled_by(1_000_000, number => "{maker}{number.zero_pad(7)}")
  time_request("two serial numbers", [serials[0], "{maker}1000000"], digits, 999_999, 20, maker)
  time_request("a million serial numbers", serials, digits, 1_000_000, 20, maker)

  zeros = "0".repeat(9988)
  long = List.filled_by(1050, number => "{zeros}{number.to_radix(2, 11)}00000000")
  time_request("1,050 long words", long, "01", 1000, 20_000, zeros)

  // There's room for a word ten lengths before one is free, and each of those passes every stem.
  stems = List.filled_by(1024, number => "{zeros[..5000]}{number.to_radix(2, 10)}")
  deep = List.filled_by(1024, number => "{stems[0]}{number.to_radix(2, 10)}00")
  time_request("ten lengths that fall short", stems[1..] + deep, "01", 1, 20_000, zeros[..5000])
}
