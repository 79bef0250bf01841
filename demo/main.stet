// A program that uses the package. It reports on three binary codes, and decodes a stream in each
// one that's sound.
import codewords { Code }

fn spelled(texts: [Str], message: [Size]) -> Text { message.map(word => texts[word]).join(" ") }

fn report(texts: [Str], stream: Str) {
  words = codewords.from_texts(texts)
  Console.print("Code {texts.join(", ")}")
  match codewords.check(words) {
    :ambiguous(found) => {
      Console.print(
        "  ambiguous: [{spelled(texts, found.first)}] or [{spelled(texts, found.second)}]"
      )
    }
    :sound(code) => {
      Console.print("  sound, lookahead {code.lookahead}, room {codewords.room(words, 2)}")
      decode_slowly(texts, code, stream)
    }
  }
}

fn decode_slowly(texts: [Str], code: Code<Char>, stream: Str) {
  var decoder = code.decoder()
  for symbol in stream.chars {
    decoder.push(symbol)
    Console.print("  {symbol} releases [{spelled(texts, decoder.take_words())}]")
  }

  Console.print("  the end releases [{spelled(texts, decoder.finish())}]")
}

fn main() {
  report(["0", "01", "10"], "010")
  report(["0", "01"], "0010")
  report(["0", "01", "11"], "01110")
}
