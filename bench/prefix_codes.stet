// Times the search for new words when the lookahead limit is 0: the largest requests that a prefix
// code is promised, and one that uses up the default effort. The answers go to standard output, for
// test/large_prefix_codes.sh, and the times to the log.
import codewords { Request }
import random
import ./requests { any_length, run, single_bytes, their_length, time_request, trillion }

fn text_of(word: [Char]) -> Text { word.map(symbol => "{symbol}").join("") }

fn table_of(texts: [Text]) -> List<List<Char>> { texts.map(text => text.char_list()) }

fn asking(alphabet: Str, count: Size, longest: Size, beginning: Str = "") -> Request<Char> {
  Request { alphabet: alphabet.char_list(), count, longest, beginning: beginning.char_list() }
}

// The first and last new words, without their beginning.
fn their_range(request: Request<Char>, words: [List<Char>]) -> Text {
  [0, request.count - 1].map(at => text_of(words[at][request.beginning.size..])).join(" to ")
}

// The string at this place in dictionary order.
fn barcode(place: Int, length: Size) -> Text {
  text_of(List.filled_by(length, at => Char("ACGT"[(place >> (2 * (length - 1 - at))) & 3])))
}

fn time_bytes() {
  bytes = single_bytes(250)
  time_request("1,000 words after 250 bytes", bytes, any_length(256, 1000), their_length)
  long = any_length(256, 1000, run(255, 10_000))
  time_request("1,000 long words after 250 bytes", bytes, long, their_length)

  comb = List.filled_by(5000, ones => run(1, ones) + [0])
  time_request("1,000 words after 5,000 long ones", comb, any_length(2, 1000), their_length)
  time_request("a million words", [], any_length(2, 1_000_000), their_length)
  time_request("a trillion words", [], any_length(2, trillion), their_length)
}

fn time_barcodes() {
  request = asking("ACGT", 1_000_000, 20)
  barcodes = List.filled_by(50_000, place => "{barcode(place, 10)}AA")
  time_request("50,000 barcodes", table_of(barcodes), request, their_range)

  var rng = random.new(1), drawn = Set<Text>()
  while drawn.size < 200_000 { drawn.add(barcode(rng.below(1 << 24), 12)) }
  time_request("200,000 random barcodes", table_of(drawn.keys()), request, their_range)
}

fn time_serial_numbers() {
  maker = "9780000000000"
  request = asking("0123456789", 1_000_000, 20, maker)
  serials = List.filled_by(1_000_000, number => "{maker}{number.zero_pad(7)}")
  two = table_of([serials[0], "{maker}1000000"])
  time_request("two serial numbers", two, Request { ..request, count: 999_999 }, their_range)
  time_request("a million serial numbers", table_of(serials), request, their_range)
}

fn time_long_words() {
  zeros = "0".repeat(9988)
  long = List.filled_by(1050, number => "{zeros}{number.to_radix(2, 11)}00000000")
  time_request("1,050 long words", table_of(long), asking("01", 1000, 20_000, zeros), their_range)

  // There's room for a word ten lengths before one is free, and each of those passes every stem.
  stems = List.filled_by(1024, number => "{zeros[..5000]}{number.to_radix(2, 10)}")
  deep = List.filled_by(1024, number => "{stems[0]}{number.to_radix(2, 10)}00")
  request = asking("01", 1, 20_000, zeros[..5000])
  time_request("ten lengths that fall short", table_of(stems[1..] + deep), request, their_range)
}

fn main() {
  time_bytes()
  time_barcodes()
  time_serial_numbers()
  time_long_words()
}
