# codewords

A Stet package that decides whether a table of codewords can always be decoded in one way. If it can't, you get a shortest ambiguous string and two readings of it. If it can, you get a streaming decoder and the lookahead that it needs. It follows the words' leftover endings, by the Sardinas-Patterson method.

Add it to your project with `stet add PATH/TO/THIS/FOLDER local/codewords`, and then:

```stet
import local/codewords

fn main() {
  words = codewords.from_texts(["0", "01"])
  match codewords.check(words) {
    :ambiguous(found) => Console.print("{found.symbols} is both {found.first} and {found.second}")
    :sound(code) => {
      Console.print("lookahead: {code.lookahead}")       // lookahead: 1 symbol
      Console.print("room: {codewords.room(words, 2)}")  // room: 1/4

      var decoder = code.decoder()
      for symbol in "0010".chars {
        decoder.push(symbol)
        for word in decoder.take_words() { Console.print("word {word}") }  // word 0, word 1
      }

      // The last 0 might have been the start of 01, so it's held until the end.
      for word in decoder.finish() { Console.print("word {word}") }  // word 0
    }
  }
}
```

Add the word `"10"`, and it prints `['0', '1', '0'] is both [0, 2] and [1, 0]` instead. demo/main.stet is a longer example.

A word is a `List<T>`, where T is any type that can be a Map's key: bits, bytes, characters, texts, or your own variants and records. Results refer to a word by its position in the table, starting at 0.

| Call | What it does |
|-|-|
| `check(words)` | Returns `:sound(code)` or `:ambiguous(found)`. A table with a repeated or empty word is ambiguous. |
| `room(words, alphabet_size)` | Returns the room that's left for more words. It fails if the table uses more symbols than that. |
| `encode(words, message)` | Returns the string that a sequence of words spells. |
| `from_texts(texts)` | Makes a table whose symbols are characters. |
| `code.lookahead` | Is `:bounded(symbols)` or `:unbounded`. |
| `code.decode(symbols)` | Decodes a whole message. |
| `code.decoder()` | Starts decoding a stream. |
| `decoder.push(symbol)`, `push_all(symbols)` | Reads symbols. It fails with `:unexpected_symbol(position)` at the first that no message could have there, and keeps those before it. |
| `decoder.take_words()` | Returns the newly released words. A word is released as soon as it's complete and no continuation could change it. |
| `decoder.held_symbols()` | Counts the symbols read since the end of the last released word. |
| `decoder.finish()` | Ends the message, returns its remaining words and starts a new one. It fails with `:unexpected_end(position)` in the middle of a word. |

## Lookahead
This is the most symbols past the end of a word that the decoder may need before it releases that word.

| Code | Lookahead | Why |
|-|-|-|
| 0, 10, 11 | `:bounded(0)` | No word begins another. |
| 0, 01 | `:bounded(1)` | The symbol after a 0 decides. |
| 0, 01, 11 | `:unbounded` | In 0111…, the first word depends on whether the run of 1s is odd or even. |

With no bound, a decoder's memory grows for as long as a stream stays in doubt. If you don't trust the sender, give up when `held_symbols()` passes a limit of your own.

## Room
With an alphabet of k symbols, a word of n symbols takes 1/k^n of the room, and a sound code never takes more than all of it (the Kraft-McMillan inequality). A `Room` is what's left, as an exact `numerator` and `denominator`. If it `is_full()`, no word can be added. If it `is_overfull()`, no words of those lengths are sound. `max_new_words(length)` is an upper limit, since a word that fits the room can still clash with the others, so `check` the new table.

## Speed
A table of 100,000 words is checked in about a second, and typical codes decode at 9 to 40 million symbols a second (bench/main.stet). A check's time can grow with the square of a word's length, so one repetitive word of 20,000 symbols takes 6 seconds. Each symbol costs the decoder a step for each rival reading, and there are never more of those than the longest word has symbols.

## What's proved
These hold whenever the call returns. They're checked for symbols of Int, and the terms that they use are in src/terms.stet.
- If a code is called sound, no two different messages spell the same string.
- An ambiguous verdict comes with two different word sequences that both spell its string, and no ambiguous string is shorter.
- `encode` returns the message's words, joined in order.
- A `push` or a `finish` that fails leaves the decoder as it was.

## What's only tested
- The decoder releases each word exactly when no continuation could change it, and refuses exactly the streams that no message spells. It's compared after every symbol with a model that keeps every reading. That covers all streams of up to 8 symbols in all sound binary codes of up to three words of up to four symbols, and longer streams in random codes.
- The lookahead is exact, or rightly labeled as unbounded. It's compared with the same model.
- The room is exact. It's compared with plain arithmetic.
- Calls end, and don't panic. Indexes and sums that aren't proved safe are checked at run time, as is each word number that's given to `encode`.
