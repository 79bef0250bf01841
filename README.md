# codewords

A code is a table of words, such as 0, 01, 10, and a message is sent by joining some of them. If one word begins another, two messages may turn out to be the same string. This Stet package decides whether that can happen. If it can, the table is *ambiguous*, and you get a shortest string that has two readings. If it can't, the code is *sound*, and you get a decoder for it. The package follows the words' leftover endings, by the Sardinas-Patterson method.

You can also [decode a stream](#streams-and-lookahead), [pad messages](#padding) to whole blocks, measure the [room](#room) that a table leaves, and ask for [new words](#new-words) that are safe to add. The verdict and the decoder are [proved](#whats-proved) right, and some details are [only tested](#whats-only-tested). If your input comes from outside, read [which sizes need a limit](#sizes-that-need-a-limit).

## Checking a table
Add the package to your project with `stet add PATH/TO/THIS/FOLDER local/codewords`. Put this in src/main.stet, and run it with `stet run src/main.stet`.

```stet
import local/codewords

fn report(texts: [Str]) {
  match codewords.check(codewords.from_texts(texts)) {
    :ambiguous(found) => Console.print("{found.symbols} is both {found.first} and {found.second}")
    :sound(code) => Console.print("sound, and 0010 is {code.decode("0010".char_list())}")
  }
}

fn main() {
  report(["0", "01", "10"])
  report(["0", "01"])
}
```

```text
['0', '1', '0'] is both [0, 2] and [1, 0]
sound, and 0010 is [0, 1, 0]
```

Results refer to a word by its position in the table, starting at 0. So the first table is ambiguous because 010 is both 0 10 and 01 0, and in the second, 0010 can only be 0 01 0. demo/main.stet is a longer example.

A word is a `List<T>`, where T is any type that can be a Map's key and doesn't borrow: bits, bytes, characters, texts (as `Text`, not `Str`), or your own variants and records.

| Call | What it does |
|-|-|
| `from_texts(texts)` | Makes a table whose symbols are characters. |
| `check(words)` | Returns `:sound(code)` or `:ambiguous(found)`. A table with a repeated or empty word is ambiguous. |
| `encode(words, message)` | Returns the string that a sequence of words spells. |
| `code.decode(symbols)` | Decodes a whole message. It fails with a `DecodeError` if no words spell the string. |

## Streams and lookahead
A decoder reads a symbol at a time. It releases a word as soon as that's complete and no continuation could change it.

```stet
import local/codewords

fn main() {
  :sound(code) = codewords.check(codewords.from_texts(["0", "01"])) else return
  Console.print("lookahead: {code.lookahead}")

  var decoder = code.decoder()
  for symbol in "0010".chars {
    decoder.push(symbol)
    for word in decoder.take_words() { Console.print("word {word}") }
  }

  // The last 0 might have been the start of 01, so it's held until the end.
  for word in decoder.finish() { Console.print("word {word}") }
}
```

```text
lookahead: 1 symbol
word 0
word 1
word 0
```

| Call | What it does |
|-|-|
| `code.decoder()` | Starts decoding a stream. |
| `decoder.push(symbol)`, `push_all(symbols)` | Reads symbols. It fails with `:unexpected_symbol(position)` at the first that no message could have there, and keeps those before it. |
| `decoder.take_words()` | Returns the newly released words. |
| `decoder.held_symbols()` | Counts the symbols read since the end of the last released word. |
| `decoder.finish()` | Ends the message, returns its remaining words and starts a new one. It fails with `:unexpected_end(position)` in the middle of a word. |

`code.lookahead` is the most symbols past the end of a word that the decoder may need before it releases that word. It's `:bounded(symbols)` or `:unbounded`. A code in which no word begins another is a *prefix code*, and needs none.

| Code | Lookahead | Why |
|-|-|-|
| 0, 10, 11 | `:bounded(0)` | No word begins another. |
| 0, 01 | `:bounded(1)` | The symbol after a 0 decides. |
| 0, 01, 11 | `:unbounded` | In 0111…, the first word depends on whether the run of 1s is odd or even. |

With no bound, a decoder's memory grows for as long as a stream stays in doubt. If you don't trust the sender, give up when `held_symbols()` passes a limit of your own.

## Padding
To store messages in whole bytes or records, give a `Padding`: a `block_size` in symbols, and a `fill` symbol, which your table may or may not use. `encode_padded(code, message, padding)` adds the fewest fill symbols that make whole blocks, so the empty message stays empty. `decode_padded(code, symbols, padding)` decodes a whole padded string and takes them off, even if the last word ends in the same symbol.

```stet
import local/codewords

fn main() {
  words = codewords.from_texts(["00", "010", "011", "10", "110", "1110"])
  :sound(code) = codewords.check(words) else return
  padding = codewords.Padding<Char> { block_size: 4, fill: '1' }
  if not codewords.is_safe_padding(code, padding) {
    Console.print("some messages would be refused, so choose another fill or a smaller block")
    return
  }

  symbols = codewords.encode_padded(code, [0, 2], padding)
  Console.print(symbols.map(symbol => "{symbol}").join(""))
  Console.print("{codewords.decode_padded(code, symbols, padding)}")
}
```

```text
00011111
[0, 2]
```

**A sound code doesn't make every fill safe, so ask first.** With 0, 10, 11, blocks of 4 and the fill 1, word 0 alone and words 0, 2 would both be stored as 0111, so both are refused. A message that needs no fill can be refused too, if its ending looks like fill. If a word is all fill, most messages may be refused, and a full prefix code, such as a Huffman code, has such a word for each of its symbols.

`is_safe_padding(code, padding)` returns true exactly if no two different messages, however long, are padded to the same string, so that `encode_padded` accepts them all. That always holds for a fill that no word ends in, or in a prefix code where no word is all fill, such as JPEG's with the fill 1. Otherwise it can depend on the block size: for 0, 10, 11, the fill 1 is safe with blocks of 1 or 2, and with no others. Ask again after you add words, since a new one can make a safe padding unsafe.

The first of these failures that applies is given. The third is a `DecodeError`, and the others are a `PaddingError`. Each prints as a sentence.

| Failure | From | Why |
|-|-|-|
| `:zero_block_size` | Asking, encoding, decoding | The block size is 0. |
| `:partial_block(length)` | Decoding | The string isn't a whole number of blocks. |
| `:unexpected_symbol(position)`, `:unexpected_end(position)` | Decoding | The string isn't a message and then less than a block of fill. This is what `code.decode` says of the same string. |
| `:ambiguous_fill(first, second)` | Encoding, decoding | Two messages are padded to this string. These are the first two positions where one could end. |

With an unsafe padding, just the strings with two readings are refused, and the messages that are padded to them. The others still work, whether or not you asked first.

## Room
With an alphabet of k symbols, a word of n symbols takes 1/k^n of the room, and a sound code never takes more than all of it (the Kraft-McMillan inequality). `room(words, alphabet_size)` returns a `Room`, which is what's left, as an exact `numerator` and `denominator`. It fails if the table uses more symbols than `alphabet_size`.

If the room `is_full()`, no word can be added. If it `is_overfull()`, no words of those lengths are sound. `max_new_words(length)` is an upper limit, since a word that fits the room can still clash with the others. So `check` the new table, or let `suggest` choose.

## New words
`suggest(code, request)` returns the new `words` and the grown `code`, which is ready to decode. Its table is your words, with their numbers unchanged, and then the new ones.

```stet
import local/codewords

fn main() {
  words = codewords.from_texts(["0", "01"])
  :sound(code) = codewords.check(words) else return
  Console.print("room: {codewords.room(words, 2)}")

  request = codewords.Request { alphabet: ['0', '1'], count: 1, longest: 8 }
  grown = codewords.suggest(code, request)
  Console.print("safe to add: {grown.words}")
}
```

```text
room: 1/4
safe to add: [['0', '1', '1']]
```

| In a `Request` | What it is |
|-|-|
| `alphabet` | All of the symbols that words may use, in your order of preference. |
| `count`, `longest` | How many words you want, and the most symbols that one may have. |
| `beginning` | Optional. Every new word starts with this, and may equal it. |
| `lookahead_limit` | Optional. `:bounded(symbols)`, or `:unbounded` for no limit. If you leave it out, it's the code's present lookahead. |
| `effort` | Optional. How many steps the search may take. It's `default_effort`, which is 500 million, unless you raise or lower it. |

The new words all have one length, and lengths are tried from the shortest up. At each, the search goes through the strings in dictionary order by your alphabet, and keeps each that's safe with those kept so far and needs no more than the code's present lookahead. If that falls short and your limit is looser, it starts that length afresh under your limit. So 0, 01 gets 011, but with no limit it gets the shorter 11.

For one word, no shorter one would do. For several, this is a first fit, and a cleverer choice might be shorter, or might fit where this finds too few. Even the alphabet's order can decide that: with no lookahead limit, 100, 110 gets three words of 2 symbols from the alphabet 1, 0, but not from 0, 1.

A failure is a `SuggestError`, and the first of these that applies is given. A request for zero words can only fail in the first two ways.

| Failure | Why |
|-|-|
| `:empty_alphabet`, `:repeated_symbol(symbol)`, `:missing_symbol(symbol)` | The alphabet is empty, repeats a symbol, or lacks one that the table or the beginning uses. |
| `:limit_too_low(lookahead)` | Your limit is below the code's present lookahead, which this holds. |
| `:table_full` | The table has no room, for this alphabet. |
| `:none_fits` | For one word, none up to `longest` fits. For several, the first fit fell short at every length. You never get a partial list. |
| `:gave_up(length)` | The effort ran out at this length, and no shorter one gives enough. More effort may find words. |

A failure prints as a sentence if its type of symbol can be printed.

### Effort
Effort is counted in steps and not time, so a request gets the same answer on any machine, and more effort never changes which words you get. A full table, and a length with too little room for your count, take no effort, so they're settled even with an effort of 0.

**With a limit of 0,** which is what a prefix code has unless you give another, each length that's tried gets the whole effort. It pays a price that grows with the length, even if it has no word, and then for each word that it keeps. So a very low effort can give up at a length that has no word. The strings that the table rules out cost nothing, so the default is enough for 1,000 new words of 10,000 symbols, or a million of 20, whatever the table, alphabet and beginning.

**With any other limit, or none,** all of the lengths share the effort, and the search may have to check the table again for each string. Under a limit, it skips many that would break it.

## Speed
These times are for optimized builds. The programs in bench/ measure most of them.

### What's fast
| Job | Time |
|-|-|
| Checking a table of 100,000 short words | About a second. |
| Decoding a typical code | 9 to 40 million symbols a second. |
| `decode_padded`, whatever the block size | About as long as `decode`, and a quick look at each fill symbol. A million JPEG words in blocks of 65,536 take under 0.2 seconds. |
| `encode_padded` | As long as `decode_padded`, since it decodes its string to see that it has one reading. |
| `is_safe_padding`, however large the block | No longer than about a check of the table. |
| `suggest` with a limit of 0, once the room is measured | Up to about twice as long as a check of the grown table. That's under a millisecond for 1,000 words over 256 symbols, and about a second after words of up to 5,000 symbols. |
| `suggest` under a code's own lookahead | 0, 01 gets 1,000 words in about a second. The first 64 words of 0, 01, 011 and so on get their next in milliseconds. |

### Sizes that need a limit
The package sets no limit on these, so set your own on any that comes from outside.

- **The size of a table that you check.** The time can grow with the square of each word's length. One repetitive word of 20,000 symbols takes 6 seconds, a random one of 100,000 can take 9, and 1,000 repetitive words of 1,000 symbols take 12.
- **The length of its words, for `room` and `suggest`.** The room's time can grow with the square of the longest word's length, and with the alphabet's size. Twenty words of up to 300,000 symbols take up to 5 seconds for an alphabet of 256, and 20 to 25 for one of 1,114,112. `suggest` pays the same before it searches, and with a limit of 0 it can pay it twice. No effort limits that, and however low the effort, a request can also take about as long as a check of the table.
- **The length of its words, for decoding.** Each symbol costs a step for each rival reading, and there are never more of those than the longest word has symbols.
- **How long a stream stays in doubt.** With no bound on lookahead, a decoder's memory grows for that long, so watch `held_symbols()`. `decode_padded` copies its decoder once, so a message that stays in doubt to its end takes twice the memory and half as long again.
- **A block size.** `encode_padded` builds the fill in memory.
- **The length that you give `max_new_words`.** If there's room, the answer has about that many digits.
- **A request's effort.** Time and memory can grow in proportion to it, and a step takes longer if the symbols are large. With the default effort and a few hundred short words, the slowest requests that were found take under 4 seconds and 700 MB, with bytes as symbols. With short texts they take up to 6 seconds and more memory, and with a beginning of thousands of symbols, up to 10.

## What's proved
The claims are on the functions in codewords.stet and on the methods of the types that it names, and those that take several calls are in proved.stet. The terms that they use are all defined in src/terms/.

**The verdict**
- If a code is called sound, no two different messages spell the same string.
- An ambiguous verdict comes with two different word sequences that both spell its string, and no ambiguous string is shorter.

**The decoder**
- It decodes by the words that were checked, and those are sound.
- After every call, it has released exactly the words that are complete and that no continuation could change. `take_words` and `finish` hand each of them over once, in order, and `held_symbols` counts the symbols after them.
- `push` refuses a symbol exactly if no message goes on that way, and `finish` fails exactly if the stream isn't a whole message. Either failure leaves the decoder as it was. Their errors, and `decode`'s, give the right position.
- `encode` returns a message's words, joined in order. That string decodes to the same message, whether it arrives whole or a symbol at a time.

**Padding**
- A padded string is a whole number of blocks: the message's plain string, and then less than one block of fill. It decodes to that message.
- `decode_padded` returns a message exactly if that message, and no other, is padded to the string. Otherwise it gives the first failure that applies. A `DecodeError` has plain decoding's reason and position, and `:ambiguous_fill` names two places where the message could end.
- `encode_padded` refuses a message exactly if the block size is 0, or its padded string is another's too.
- If `is_safe_padding` returns true, no message is refused. If it returns false, some message is, though it may be too long to fit in memory. It fails exactly if the block size is 0.
- With a block size of 1, the strings and words are those without padding.

**The lookahead**
- If the lookahead is `:bounded(n)`, the decoder releases each word within n symbols of its end. No smaller number would be enough for every message.
- A code is labeled `:unbounded` exactly if no bound is enough.

**The room**
- If `room` returns a fraction, it's exact. Reducing it relies on a library's greatest common divisor, which is checked on every call to be a common factor.
- `is_full` and `is_overfull` say whether that fraction is zero or negative, and `max_new_words` is the most words of a length that fit in it.

**New words**
- A grown code is sound and within your limit, and every old message decodes to the same word numbers. Its table is your words and then as many new ones as you asked for. Those are all one length, up to your `longest`, use only your `alphabet` and start with your `beginning`.
- If you ask for one word and get it, no shorter word would meet your request.
- If you ask for one word and get `:none_fits` or `:table_full`, no word would meet your request. After `:gave_up(length)`, no word shorter than that length would. For several words, these three answers are only tested.
- With a limit of 0 and the default effort or more, a request for up to 1,000 words never gives up at a length of 10,000 or less, nor one for up to a million at 20 or less. For several words, that it doesn't pass over the right length on its way is only tested.
- A request is refused for its alphabet exactly if that's bad, and otherwise for its limit exactly if that's too low. Apart from those, a request for zero words succeeds.

**Ending and panics**
- `check`, `decode`, `decode_padded`, `is_safe_padding`, `push` and `finish` always end, and don't panic unless a count of symbols overflows. That takes a stream of 2^63 symbols, or two readings that stay rivals for 2^56.
- `suggest`'s search always ends. It measures the room first, and that part is only tested to end.
- No index, sum or conversion in the rest of the package's own code can fail either.

### Where the proofs stop
- They assume that memory doesn't run out, and don't say how long a call takes. A symbol of a recursive type could be nested deeply enough to use up the stack.
- They're made for sample types of symbol, and not for all types at once, though the code only copies, compares and hashes symbols. The room is proved for bytes and characters. The rest is proved for the three types in proved.stet, which between them hold numbers, texts, lists, optionals, cases and `()`. If your program has any claim of its own, your first release repeats some of the proofs for your type, which can take a minute.
- `encode` and `encode_padded` check at run time that each word number is in the table, and panic if one isn't.
- `stet add` doesn't read proofs, so it reports 2 calls of `panic`, 47 unproved guards and 9 loops that may not terminate. The two panics are the overflow and the divisor's check, and the claims rule out the rest. For the same reason, a program that says `must terminate` can't use the package, but your function that calls `check` can `claim terminates`. A program that says `must not panic` can't use it either, but one that says `must only panic explicitly` can.

## What's only tested
- The room is in lowest terms, and an alphabet is refused exactly if it's too small. That `room`, `max_new_words` and `suggest`'s measuring of the room end, and that the big numbers under them don't panic, is only tested too.
- That the new words are the first fit in your alphabet's order, and that lookahead is spent only where it buys shorter words. For several words, that the length is the first with enough, and that `:none_fits` is right.
- That `suggest` gives up no sooner than it should, beyond what's proved above for a limit of 0, and that the effort doesn't change the words. Which fault of an alphabet is named, and that a full table gets `:table_full` and no other does.
- That an `:ambiguous_fill`'s positions are the first two, and that the two kinds of fill that are named under Padding are always safe.
- Which of an ambiguity's readings comes `first`, what `from_texts` makes, and how results and errors are printed.

In case a claim says the wrong thing, the answers are also compared with the plain model in tests/model.tests. Each comparison covers all binary tables of up to three words of up to four symbols, and more:
- The verdict, the lookahead and the decoder are compared with a model that keeps every reading, on small random tables too, and on tables of up to 400 words over as many as 256 symbols.
- Suggestions are compared with a model that tries every string, on small random requests too. They're also compared with the known answers for codes like 0, 01, 011.
- Padding is compared with a model that pads every reading, on random messages too, whole or damaged. Its safety is compared with a model that fills out every message, on small random tables too.

## Working on the package
Run `stet prove --thorough` and then `stet test --thorough --scripts` before you commit. AGENTS.md says where things are, and NOTES.md lists the rules that must hold.

test/large_requests.sh and test/large_prefix_codes.sh run the largest requests, and test/large_blocks.sh pads long messages and large blocks. test/plain_release.sh releases each example above in a new project, and compares what it prints. slow/user_release.sh, which you run by hand, releases a program that has a claim and thirteen types of symbol.
